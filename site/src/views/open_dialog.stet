import ../dialogs
import ./move_dialog { MoveDialog }
import ./vessel_dialog { NewVesselDialog, VesselDialog }

pub view OpenDialog() {
  current = dialogs.current else return

  match current {
    :vessel(id) => <VesselDialog id={id}/>
    :new_vessel => <NewVesselDialog/>
    :move(card, stage) => <MoveDialog card={card} stage={stage}/>
  }
}
