// Which dialog is open. There's never more than one.
import ./rules/cards { Card }
import ./rules/plan { Step }
import ./rules/vessel { VesselId }
import ./rules/wine { Stage }

pub type Dialog =
  | vessel(VesselId)
  | new_vessel
  | harvest
  | restore
  | amend(Step)
  | correction(line: Size)
  | move(card: Card, to: Stage)

pub var current: Dialog? = none

pub fn open(dialog: Dialog) { @current = dialog }

pub fn close() { @current = none }
