// A loss that was entered by itself, and so can be corrected.
import ./vessel { Amount, Lot, VesselId }

// `lot` is the wine as it was first recorded lost, and `given_back` is the total of all the
// corrections since, which can never be more.
pub data Loss { vessel: VesselId, lot: Lot, given_back: Amount = 0 } where given_back <= lot.liters

// The liters that now stand as lost.
pub fn Loss.standing(self) -> Amount { @lot.liters - @given_back }
