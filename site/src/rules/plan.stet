// A sequence of transfers and washes that has been rehearsed on a copy of the cellar. The search
// may propose anything, but the page shows only a Plan, and only `rehearse` can make one.
import ./act { Act }
import ./allowances { Allowances, keeps_to }
import ./cellar { Cellar }
import ./laws { sediment_from, touches }
import ./vessel { FillLevel, Vessel, VesselId }
import ./wine { WineId }

// Work that's done in one go: a wash, or the pours that make up one transfer.
pub data Step { acts: List<Act> }

pub fn Step.is_wash(self) -> Bool { @acts is [:wash(_)] }

pub fn Step.uses(self, id: VesselId) -> Bool {
  claim result == any act in @acts { touches(act, id) }

  @acts.any(act => act.vessel() == id or (act is :pour(pour) and pour.to == id))
}

// What a step's acts come to in this cellar. Wine takes its stages in order, so settling wine
// reaches aging, where it is, just before a step bottles it.
pub fn in_stages(cellar: Cellar, acts: [Act]) -> List<Act> {
  claim if (every act in acts { act is not :remove(_, _, :bottles) }) { result == acts }

  // It leaves no act out, keeps their order, and adds nothing but a change of stage.
  claim result.filter(act => act is not :advance(_)) == acts.filter(act => act is not :advance(_))

  var work = List<Act>()
  for act in acts {
    if act is :remove(from, _, :bottles) and cellar.vessels.get(from)?.is_at(:settling) == true {
      work.push(:advance(from))
    }

    work.push(act)
  }

  work
}

pub fn after_step(cellar: Cellar, acts: [Act]) -> Cellar { cellar.after(in_stages(cellar, acts)) }

pub type Flaw =
  | leaves_wine_low
  | leaves_wine_settling
  | records_a_loss
  | takes_other_sediment
  | disturbs_other_wine
  | bottles_too_much

// `states[i]` is the cellar before `steps[i]`, and the last state is the cellar at the end.
pub type Plan { pub readonly steps: List<Step>, pub readonly states: List<Cellar> }
  claim @states.size == @steps.size + 1
  // The cellar accepts every act, so none overfills a vessel, uses an unwashed one or mixes wines
  // without permission.
  claim every i, step in @steps {
    after_step(@states[i], step.acts) succeeds
      and @states[i + 1] == after_step(@states[i], step.acts)
  }
  // It asks for a wash only when the vessel needs one.
  claim every i, step in @steps {
    if step.acts is [:wash(id)] { @states[i].vessels.get(id)?.contents == :unwashed }
  }
  // The family can stop after any step: a vessel that's low then is one that the step didn't
  // change.
  claim every i in 0..@steps.size { is_safe_stop(@states[i], @states[i + 1], @states[0].level) }
  // At the end, all the aging wine is at the chosen level.
  claim every vessel in @states[@steps.size].vessels { not vessel.is_low(@states[0].level) }
  // It never makes wine fit by writing it off as a loss.
  claim every step in @steps {
    every act in step.acts {
      if act is :remove(_, _, fate) { fate != :loss }
    }
  }

pub fn Plan.end(self) -> read Cellar { @states[@steps.size] }

pub fn Plan.blends(self) -> List<WineId> { @end().blends_made_since(@states[0]) }

// Whether different wines are poured together as this blend at any point in the sequence.
pub spec fn Plan.makes(self, blend: Int) -> Bool {
  blended_in(@end(), blend) > blended_in(@states[0], blend)
}

spec fn blended_in(cellar: Cellar, blend: Int) -> Int {
  cellar.wines.get(blend)?.account.blended_in else 0
}

// The liters that the sequence takes out of this vessel as sediment.
pub fn Plan.sediment_taken_from(self, id: VesselId) -> Int {
  claim result == @steps.sum(step => step.acts.sum(act => sediment_from(act, id)))

  @steps.sum(step => step.acts.sum(act => sediment_taken_by(act, id)))
}

fn sediment_taken_by(act: Act, id: VesselId) -> Int {
  if act is :remove(from, liters, :sediment) and from == id { liters } else { 0 }
}

spec fn is_safe_stop(before: Cellar, after: Cellar, level: FillLevel) -> Bool {
  every id, vessel in after.vessels {
    if vessel.is_low(level) { before.vessels.get(id) == vessel }
  }
}

// Whether the plan is one for this very cellar and these chosen wines.
pub spec fn Plan.serves(self, start: Cellar, wines: [WineId]) -> Bool {
  @states[0] == start
    and has_none_settling(@states[@steps.size], wines)
    and (every state in @states { leaves_others_alone(start, state, wines) })
    and (every i, step in @steps { takes_only_from(wines, step, @states[i]) })
}

spec fn has_none_settling(cellar: Cellar, wines: [WineId]) -> Bool {
  every vessel in cellar.vessels {
    if vessel.contents is :holds(lot) and wines.has(lot.wine) { lot.stage != :settling }
  }
}

// Fermenting wine, and settling wine that wasn't chosen, are just as they were.
spec fn leaves_others_alone(start: Cellar, now: Cellar, wines: [WineId]) -> Bool {
  every id, was in start.vessels {
    if was.contents is :holds(lot)
        and (lot.stage == :fermenting or (lot.stage == :settling and not wines.has(lot.wine))) {
      now.vessels.get(id) == was
    }
  }
}

// Sediment is taken only from under a chosen wine.
spec fn takes_only_from(wines: [WineId], step: Step, cellar: Cellar) -> Bool {
  every act in step.acts {
    if act is :remove(from, _, :sediment) {
      cellar.vessels.get(from)?.contents is some(:holds(lot)) and wines.has(lot.wine)
    }
  }
}

// Tries `steps`, which are meant to bring all that's settling of `wines` to aging.
pub fn rehearse(start: Cellar, steps: [Step], wines: [WineId], allowances: Allowances) -> Plan {
  claim if succeeds { result.steps == steps and result.serves(start, wines) }
  claim if succeeds { keeps_to(allowances, start, result.end()) }

  if steps.any(step => step.records_a_loss()) { fail Flaw.records_a_loss }

  var states: List<Cellar> = [start]
  for i, step in steps {
    invariant every done in 0..i {
      after_step(states[done], steps[done].acts) returns after and states[done + 1] == after
    }

    // Each state so far has passed the three checks below.
    invariant every done in 0..i { is_safe_stop(states[done], states[done + 1], start.level) }
    invariant every state in states { leaves_others_alone(start, state, wines) }
    invariant every done in 0..i { takes_only_from(wines, steps[done], states[done]) }

    next = after_step(states[i], step.acts)
    if lowers_a_vessel(states[i], next, start.level) { fail Flaw.leaves_wine_low }
    if step.takes_from_others(states[i], wines) { fail Flaw.takes_other_sediment }
    if disturbs_others(start, next, wines) { fail Flaw.disturbs_other_wine }
    states.push(next)
  }

  end = states[steps.size]
  if end.vessels.any(vessel => vessel.is_low(start.level)) { fail Flaw.leaves_wine_low }
  if is_any_settling(end, wines) { fail Flaw.leaves_wine_settling }
  if not allowances.cover(start, end) { fail Flaw.bottles_too_much }
  Plan { steps, states }
}

fn Step.records_a_loss(self) -> Bool { @acts.any(act => act is :remove(_, _, :loss)) }

// A saved sequence names vessels, and other wine may have come into one since it was found.
fn Step.takes_from_others(self, cellar: Cellar, wines: [WineId]) -> Bool {
  @acts.any(
    act => act is :remove(from, _, :sediment) and not holds_one_of(cellar.vessels[from], wines)
  )
}

fn disturbs_others(start: Cellar, now: Cellar, wines: [WineId]) -> Bool {
  claim result == not leaves_others_alone(start, now, wines)

  for id, was in start.vessels {
    stays = was.is_at(:fermenting) or (was.is_at(:settling) and not holds_one_of(was, wines))
    if stays and now.vessels.get(id) != was { return true }
  }

  false
}

fn holds_one_of(vessel: Vessel, wines: [WineId]) -> Bool {
  vessel.contents is :holds(lot) and wines.has(lot.wine)
}

fn lowers_a_vessel(before: Cellar, after: Cellar, level: FillLevel) -> Bool {
  claim result == not is_safe_stop(before, after, level)

  for id, vessel in after.vessels {
    if vessel.is_low(level) and before.vessels.get(id) != vessel { return true }
  }

  false
}

fn is_any_settling(cellar: Cellar, wines: [WineId]) -> Bool {
  cellar.vessels.any(
    vessel => vessel.contents is :holds(lot) and lot.stage == :settling and wines.has(lot.wine)
  )
}
