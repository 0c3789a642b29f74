// A loss that was entered by itself, and so can be corrected.
import ./act { Refusal }
import ./vessel { Amount, Liters, Lot, VesselId }

// `lot` is the wine as it was first recorded lost, and `given_back` is the total of all the
// corrections since, which can never be more.
pub data Loss { vessel: VesselId, lot: Lot, given_back: Amount = 0 } where given_back <= lot.liters

// The liters that now stand as lost.
pub fn Loss.standing(self) -> Amount { @lot.liters - @given_back }

// The wine that goes back if only `really_lost` liters were lost, which is none if that's all.
pub fn Loss.excess(self, really_lost: Amount) -> Lot? {
  if really_lost > @standing() { fail Refusal.more_than_stands(@standing()) }
  Lot { ..@lot, liters: try Liters.of(@standing() - really_lost) }
}
