// The smallest pieces of cellar work, and the reasons for which the cellar refuses one.
import ./vessel { Amount, Liters, VesselId }
import ./wine { Fate, Stage }

// `stage` is the wine's stage once it has arrived.
pub data Pour { from: VesselId, to: VesselId, liters: Liters, stage: Stage }

pub type Act =
  | pour(Pour)
  | remove(from: VesselId, liters: Liters, fate: Fate)
  | advance(vessel: VesselId)  // The wine goes on to its next stage where it is.
  | wash(vessel: VesselId)

// The vessel where the act begins.
pub fn Act.vessel(self) -> VesselId {
  match self {
    :pour(pour) => pour.from
    :remove(id, _, _) | :advance(id) | :wash(id) => id
  }
}

pub fn Act.liters(self) -> Int {
  match self {
    :pour(pour) => pour.liters
    :remove(_, liters, _) => liters
    :advance(_) | :wash(_) => 0
  }
}

pub fn Act.moves_liters_of(self, id: VesselId) -> Bool {
  match self {
    :pour(pour) => id == pour.from or id == pour.to
    :remove(from, _, _) => id == from
    :advance(_) | :wash(_) => false
  }
}

pub type Refusal =
  | unknown
  | same_vessel
  | too_little(VesselId)
  | overfills(VesselId)
  | smaller_than_contents(VesselId)
  | unwashed(VesselId)
  | occupied(VesselId)
  | needs_no_wash(VesselId)
  | wrong_stage
  | not_permitted(VesselId)
  | same_wine
  | blend_exists
  | retired(VesselId)
  | at_earlier_stage(VesselId)
  | never_lost
  | more_than_stands(Amount)
