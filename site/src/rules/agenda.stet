// What the family has asked the planner for, and the sequence that they're working through.
import ./cellar { Cellar }
import ./plan { Plan, Step, rehearse }
import ./vessel { Lot, VesselId }
import ./wine { WineId }

// The sediment expected under a lot. It lapses when the vessel's contents change.
pub data Estimate { vessel: VesselId, lot: Lot, liters: Int } where 0 <= liters <= lot.liters

pub data Request { left_out: List<WineId> = [], estimates: List<Estimate> = [] }

pub fn Request.include(edit self, wine: WineId, is_included: Bool) {
  @left_out.retain(other => other != wine)
  if not is_included { @left_out.push(wine) }
}

pub fn Request.estimate(edit self, estimate: Estimate) {
  @estimates.retain(other => other.vessel != estimate.vessel)
  @estimates.push(estimate)
}

pub data Agenda {
  wines: List<WineId>,
  blends: List<WineId> = [],  // The search found these to be needed.
  steps: List<Step>,          // These are still to do.
  done: List<Text> = [],      // These are the titles of the steps that came before.
  is_outdated: Bool = false,  // The family has changed its request since this was found.
}

// `wines` are the ones that the plan was found for.
pub fn Agenda.of(plan: Plan, wines: [WineId]) -> Agenda {
  claim result.wines == wines and result.steps == plan.steps
  claim every id in 0..plan.end().wines.size { result.blends.has(id) == plan.makes(id) }

  Agenda { wines, blends: plan.blends(), steps: plan.steps }
}

// This is none if the steps aren't sound for the cellar as it is now, or are no longer wanted.
pub fn Agenda.plan(self, cellar: Cellar) -> Plan? {
  claim if result is some(plan) { plan.steps == @steps and plan.serves(cellar, @wines) }
  claim if @is_outdated { result is none }

  // Whatever has been put in its vessels since, it makes no blend that it wasn't found to need.
  claim if result is some(plan) {
    every id in 0..plan.end().wines.size {
      if plan.makes(id) { @blends.has(id) }
    }
  }

  if @is_outdated { return none }
  plan = rehearse(cellar, @steps, @wines) catch _ { return none }
  if plan.blends().all(blend => @blends.has(blend)) { plan } else { none }
}

// The step that washes this vessel, provided that no step uses the vessel before then. A wash that
// follows a use will still be needed, whatever is done today.
pub fn Agenda.awaited_wash(self, id: VesselId) -> Size? {
  at = try @steps.find_where(step => step.uses(id))
  if @steps[at].is_wash() { at } else { none }
}

pub fn wash_title(cellar: Cellar, id: VesselId) -> Text { "Wash {cellar.vessels[id].name}" }
