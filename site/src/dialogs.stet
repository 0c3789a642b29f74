// Which dialog is open. There's never more than one.
import ./rules/vessel { VesselId }

pub type Dialog = vessel(VesselId) | new_vessel

pub var current: Dialog? = none

pub fn open(dialog: Dialog) { @current = dialog }

pub fn close() { @current = none }
