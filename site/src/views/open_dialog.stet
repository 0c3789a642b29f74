import ../dialogs
import ./vessel_dialog { NewVesselDialog, VesselDialog }

pub view OpenDialog() {
  current = dialogs.current else return

  match current {
    :vessel(id) => <VesselDialog id={id}/>
    :new_vessel => <NewVesselDialog/>
  }
}
