// What the family has asked the planner for, and the sequence that they're working through.
import ./act { Act }
import ./allowances { Allowances, keeps_to }
import ./cellar { Cellar }
import ./laws { gain, sediment_from }
import ./plan { Plan, Step, rehearse }
import ./vessel { Lot, VesselId }
import ./wine { WineId }

// The sediment expected under a lot. It holds only while the vessel has just that lot in it.
pub data Estimate { vessel: VesselId, lot: Lot, liters: Int } where 0 <= liters <= lot.liters

pub data Request {
  left_out: List<WineId> = [],
  estimates: List<Estimate> = [],
  allowances: Allowances = Allowances {},
}

pub fn Request.include(edit self, wine: WineId, is_included: Bool) {
  @left_out.retain(other => other != wine)
  if not is_included { @left_out.push(wine) }
}

pub spec fn Request.estimates_for(self, id: VesselId) -> [Estimate] {
  @estimates.filter(estimate => estimate.vessel == id)
}

// The liters of the estimate that holds for a vessel with this lot in it, if there is one.
pub spec fn Request.expects(self, id: VesselId, lot: Lot?) -> Int? {
  @estimates_for(id).filter(estimate => lot == estimate.lot).last()?.liters
}

pub fn Request.estimate(edit self, estimate: Estimate) {
  claim every id: VesselId {
    @estimates_for(id)
      == if id == estimate.vessel { [estimate] } else { (old self).estimates_for(id) }
  }

  @drop_estimates(estimate.vessel)
  @estimates.push(estimate)
}

// A loss or its correction has changed the lot in a vessel, and left its sediment where it was.
pub fn Request.carry_over(edit self, vessel: VesselId, before: Lot?, after: Lot?) {
  claim self == Request { ..old self, estimates: @estimates }
  claim every id: VesselId {
    id == vessel or @estimates_for(id) == (old self).estimates_for(id)
  }

  claim if (old self).expects(vessel, before) is some(liters) and after is some(lot) {
    @expects(vessel, after) == min(liters, lot.liters)
  } else {
    @expects(vessel, after) is none
  }

  held = @estimates.filter(it => it.vessel == vessel).filter(it => before == it.lot).last()?.liters
  if held is some(liters) and after is some(lot) {
    @estimate(Estimate { vessel, lot, liters: min(liters, lot.liters) })
  } else {
    // One that had lapsed would hold again if the vessel came back to the liters that it was for.
    @drop_estimates(vessel)
  }
}

fn Request.drop_estimates(edit self, vessel: VesselId) {
  claim every id: VesselId {
    @estimates_for(id) == if id == vessel { [] } else { (old self).estimates_for(id) }
  }

  prove every id: VesselId { drops_just(@estimates, vessel, id) } by {
    dropping(@estimates, vessel, id)
  }

  @estimates.retain(other => other.vessel != vessel)
}

spec fn drops_just(estimates: [Estimate], dropped: VesselId, id: VesselId) -> Bool {
  estimates.filter(it => it.vessel != dropped).filter(it => it.vessel == id)
    == if id == dropped { [] } else { estimates.filter(it => it.vessel == id) }
}

// Dropping one vessel's estimates leaves any other's as they were.
proof fn dropping(estimates: [Estimate], dropped: VesselId, id: VesselId) {
  claim drops_just(estimates, dropped, id)

  if estimates.size > 0 { dropping(estimates[..estimates.size - 1], dropped, id) }
}

pub data Agenda {
  wines: List<WineId>,
  blends: List<WineId> = [],  // The search found these to be needed.
  steps: List<Step>,  // These are still to do.
  done: List<Text> = [],  // These are the titles of the steps that came before.
  is_outdated: Bool = false,  // The request has changed since, or work has disturbed its sediment.
  aged_in_place: List<VesselId> = [],  // Their wine has since been left to age on its sediment.
}

// `wines` are the ones that the plan was found for.
pub fn Agenda.of(plan: Plan, wines: [WineId]) -> Agenda {
  claim result.wines == wines and result.steps == plan.steps
  claim every id in 0..plan.end().wines.size { result.blends.has(id) == plan.makes(id) }

  Agenda { wines, blends: plan.blends(), steps: plan.steps }
}

// This is none if the steps aren't sound for the cellar as it is now, or are no longer wanted.
pub fn Agenda.plan(self, cellar: Cellar, allowances: Allowances) -> Plan? {
  claim if result is some(plan) { plan.steps == @steps and plan.serves(cellar, @wines) }
  claim if result is some(plan) { keeps_to(allowances, cellar, plan.end()) }
  claim if @is_outdated { result is none }

  // Whatever has been put in its vessels since, it makes no blend that it wasn't found to need.
  claim if result is some(plan) {
    every id in 0..plan.end().wines.size {
      if plan.makes(id) { @blends.has(id) }
    }
  }

  // It takes sediment from under aging wine only if it has seen that wine left there.
  claim every id, vessel in cellar.vessels {
    if result is not none and vessel.is_at(:aging) and takes_sediment_from(@steps, id) {
      @aged_in_place.has(id)
    }
  }

  if @is_outdated { return none }

  // Earlier versions of the page didn't note work done by hand, so such wine may be clear.
  unseen = @vessels_to_rack().filter(id => not @aged_in_place.has(id))
  if unseen.any(id => cellar.vessels.get(id)?.is_at(:aging) == true) { return none }

  plan = rehearse(cellar, @steps, @wines, allowances) catch _ { return none }
  if plan.blends().all(blend => @blends.has(blend)) { plan } else { none }
}

// Once liters have gone into or out of a vessel, the same amount of the same wine there may well
// be clear. So a sequence that has still to take that vessel's sediment stops working for good.
pub fn Agenda.note_work_by_hand(edit self, acts: [Act]) {
  claim self == Agenda { ..old self, is_outdated: @is_outdated, aged_in_place: @aged_in_place }
  claim @is_outdated == (old @is_outdated or disturbs_sediment(acts, @steps))
  claim every id: VesselId {
    is_left_there = takes_sediment_from(@steps, id) and acts.has(:advance(id))
    @aged_in_place.has(id) == (old @aged_in_place.has(id) or is_left_there)
  }

  if @vessels_to_rack().any(id => acts.any(act => act.moves_liters_of(id))) { @is_outdated = true }
  @aged_in_place.append(@vessels_to_rack().filter(id => acts.has(:advance(id))))
}

// A corrected loss puts liters into a vessel, so it's such work too.
pub fn Agenda.note_correction(edit self, id: VesselId) {
  claim self == Agenda { ..old self, is_outdated: @is_outdated }
  claim @is_outdated == (old @is_outdated or takes_sediment_from(@steps, id))

  if @vessels_to_rack().has(id) { @is_outdated = true }
}

// The vessels that it has still to take sediment from.
fn Agenda.vessels_to_rack(self) -> List<VesselId> {
  claim every id: VesselId { result.has(id) == takes_sediment_from(@steps, id) }

  var found = List<VesselId>()
  for step in @steps {
    for act in step.acts {
      if act is :remove(from, _, :sediment) { found.push(from) }
    }
  }

  found
}

pub spec fn disturbs_sediment(acts: [Act], steps: [Step]) -> Bool {
  any id: VesselId {
    takes_sediment_from(steps, id) and (any act in acts { gain(act, id) != 0 })
  }
}

pub spec fn takes_sediment_from(steps: [Step], id: Int) -> Bool {
  any step in steps {
    any act in step.acts { sediment_from(act, id) > 0 }
  }
}

// The step that washes this vessel, provided that no step uses the vessel before then. A wash that
// follows a use will still be needed, whatever is done today.
pub fn Agenda.awaited_wash(self, id: VesselId) -> Size? {
  at = try @steps.find_where(step => step.uses(id))
  if @steps[at].is_wash() { at } else { none }
}

pub fn wash_title(cellar: Cellar, id: VesselId) -> Text { "Wash {cellar.vessels[id].name}" }
