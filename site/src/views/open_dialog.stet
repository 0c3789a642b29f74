import ../dialogs
import ./amend_dialog { AmendDialog }
import ./book_menu { RestoreDialog }
import ./correction_dialog { CorrectionDialog }
import ./harvest_dialog { HarvestDialog }
import ./move_dialog { MoveDialog }
import ./vessel_dialog { NewVesselDialog, VesselDialog }

pub view OpenDialog() {
  current = dialogs.current else return

  match current {
    :vessel(id) => <VesselDialog id={id}/>
    :new_vessel => <NewVesselDialog/>
    :harvest => <HarvestDialog/>
    :restore => <RestoreDialog/>
    :amend(step) => <AmendDialog step={step}/>
    :correction(line) => <CorrectionDialog line={line}/>
    :move(card, stage) => <MoveDialog card={card} stage={stage}/>
  }
}
