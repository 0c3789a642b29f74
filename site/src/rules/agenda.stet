// The sequence that the family is working through, as it's saved.
import ./act { Act }
import ./allowances { Allowances, keeps_to }
import ./cellar { Cellar }
import ./laws { gain, sediment_from }
import ./plan { Plan, Step, rehearse }
import ./vessel { VesselId }
import ./wine { WineId }

pub data Agenda {
  wines: List<WineId>,
  blends: List<WineId> = [],  // The search found these to be needed.
  steps: List<Step>,  // These are still to do.
  done: List<Text> = [],  // These are the titles of the steps that came before.
  is_outdated: Bool = false,  // The request has changed since, or work has disturbed its sediment.
  aged_in_place: List<VesselId> = [],  // Their wine has since been left to age on its sediment.
}

// `wines` are the ones that the plan was found for.
pub fn Agenda.of(plan: Plan, wines: [WineId]) -> Agenda {
  claim result.wines == wines and result.steps == plan.steps
  claim every id in 0..plan.end().wines.size { result.blends.has(id) == plan.makes(id) }

  Agenda { wines, blends: plan.blends(), steps: plan.steps }
}

// This is none if the steps aren't sound for the cellar as it is now, or are no longer wanted.
pub fn Agenda.plan(self, cellar: Cellar, allowances: Allowances) -> Plan? {
  claim if result is some(plan) { plan.steps == @steps and plan.serves(cellar, @wines) }
  claim if result is some(plan) { keeps_to(allowances, cellar, plan.end()) }
  claim if @is_outdated { result is none }

  // Whatever has been put in its vessels since, it makes no blend that it wasn't found to need.
  claim if result is some(plan) {
    every id in 0..plan.end().wines.size {
      if plan.makes(id) { @blends.has(id) }
    }
  }

  // It takes sediment from under aging wine only if it has seen that wine left there.
  claim every id, vessel in cellar.vessels {
    if result is not none and vessel.is_at(:aging) and takes_sediment_from(@steps, id) {
      @aged_in_place.has(id)
    }
  }

  if @is_outdated { return none }

  // Earlier versions of the page didn't note work done by hand, so such wine may be clear.
  unseen = @vessels_to_rack().filter(id => not @aged_in_place.has(id))
  if unseen.any(id => cellar.vessels.get(id)?.is_at(:aging) == true) { return none }

  plan = rehearse(cellar, @steps, @wines, allowances) catch _ { return none }
  if plan.blends().all(blend => @blends.has(blend)) { plan } else { none }
}

// Once liters have gone into or out of a vessel, the same amount of the same wine there may well
// be clear. So a sequence that has still to take that vessel's sediment stops working for good.
pub fn Agenda.note_work_by_hand(edit self, acts: [Act]) {
  claim self == Agenda { ..old self, is_outdated: @is_outdated, aged_in_place: @aged_in_place }
  claim @is_outdated == (old @is_outdated or disturbs_sediment(acts, @steps))
  claim every id: VesselId {
    is_left_there = takes_sediment_from(@steps, id) and acts.has(:advance(id))
    @aged_in_place.has(id) == (old @aged_in_place.has(id) or is_left_there)
  }

  if @vessels_to_rack().any(id => acts.any(act => act.moves_liters_of(id))) { @is_outdated = true }
  @aged_in_place.append(@vessels_to_rack().filter(id => acts.has(:advance(id))))
}

// A corrected loss puts liters into a vessel, so it's such work too.
pub fn Agenda.note_correction(edit self, id: VesselId) {
  claim self == Agenda { ..old self, is_outdated: @is_outdated }
  claim @is_outdated == (old @is_outdated or takes_sediment_from(@steps, id))

  if @vessels_to_rack().has(id) { @is_outdated = true }
}

// The vessels that it has still to take sediment from.
fn Agenda.vessels_to_rack(self) -> List<VesselId> {
  claim every id: VesselId { result.has(id) == takes_sediment_from(@steps, id) }

  var found = List<VesselId>()
  for step in @steps {
    for act in step.acts {
      if act is :remove(from, _, :sediment) { found.push(from) }
    }
  }

  found
}

pub spec fn disturbs_sediment(acts: [Act], steps: [Step]) -> Bool {
  any id: VesselId {
    takes_sediment_from(steps, id) and (any act in acts { gain(act, id) != 0 })
  }
}

pub spec fn takes_sediment_from(steps: [Step], id: Int) -> Bool {
  any step in steps {
    any act in step.acts { sediment_from(act, id) > 0 }
  }
}

// The step that washes this vessel, provided that no step uses the vessel before then. A wash that
// follows a use will still be needed, whatever is done today.
pub fn Agenda.awaited_wash(self, id: VesselId) -> Size? {
  at = try @steps.find_where(step => step.uses(id))
  if @steps[at].is_wash() { at } else { none }
}

pub fn wash_title(cellar: Cellar, id: VesselId) -> Text { "Wash {cellar.vessels[id].name}" }
