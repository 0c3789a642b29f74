// Searches for a short sequence. It can miss one, but it can't propose a bad one, since its answer
// is rehearsed.
import ../rules/allowances { keeps_to }
import ../rules/cellar { Cellar }
import ../rules/plan { Plan, rehearse }
import ../rules/request { Goal }
import ../rules/vessel { VesselId }
import ./beam { all_beams, quick_beams }
import ./explore { closest_route }
import ./improve { improved }
import ./offer { last_resort }
import ./route { Route }

// `stuck` has the vessels whose wine was still settling or low when the search came closest.
pub type Outcome = found(Plan) | stuck(List<VesselId>)

// The beams look for a route, and `improved` makes the best of it. If they find none there's a last
// resort, which then also gets a chance to keep more wines apart.
pub fn search(cellar: Cellar, goal: Goal) -> Outcome {
  claim if result is :found(plan) { plan.serves(cellar, goal.wines) }

  // It bottles only the wines that are listed, and no more of each than its own allowance.
  claim if result is :found(plan) { keeps_to(goal.usable_allowances(cellar), cellar, plan.end()) }

  // A sequence takes just the expected sediment, and only from the vessels that it's to rack.
  claim if result is :found(plan) {
    every id, vessel in cellar.vessels {
      is_racked =
        vessel.contents is :holds(lot) and lot.stage == :settling and goal.wines.has(lot.wine)
      plan.sediment_taken_from(id) == if is_racked { goal.sediment_in(cellar, id) } else { 0 }
    }
  }

  start = Route(cellar, goal)
  closest = closest_route(start, all_beams)
  route = if closest.is_finished() {
    improved(start, closest)
  } else {
    last_resort(start, goal) else return :stuck(closest.origins_of_problems())
  }

  steps = with_fewer_blends_by_last_resort(cellar, goal, route).steps
  plan = rehearse(cellar, steps, goal.wines, goal.usable_allowances(cellar)) catch _ {
    panic("the search broke a rule")
  }

  if not takes_expected_sediment(plan, cellar, goal) {
    panic("the search lost count of the sediment")
  }

  :found(plan)
}

// `improved` has given up every blend that a beam can do without, but `last_resort` might do
// without another. That's far slower and itself calls `improved`, so it's asked only here, at the
// end. It takes too long to do for a route that bottles, as each offer of bottling would have to.
fn with_fewer_blends_by_last_resort(cellar: Cellar, goal: Goal, route: Route) -> Route {
  if route.bottled > 0 { return route }
  for blend in route.blends {
    var stricter = copy cellar
    for other in cellar.permitted_blends() {
      stricter.set_permitted(other, other != blend and route.blends.has(other)) catch _ {
        panic("a permitted blend has a recipe")
      }
    }

    if last_resort(Route(stricter, goal), goal) is some(better) {
      return with_fewer_blends_by_last_resort(stricter, goal, better)
    }
  }

  route
}

fn takes_expected_sediment(plan: Plan, cellar: Cellar, goal: Goal) -> Bool {
  racked = cellar.vessels_with(goal.wines, :settling)
  for id in 0..cellar.vessels.size {
    expected = if racked.has(id) { goal.sediment_in(cellar, id) } else { 0 }
    if plan.sediment_taken_from(id) != expected { return false }
  }

  true
}

// Whenever this is true, `search` finds a sequence too.
pub fn is_easily_solved(cellar: Cellar, goal: Goal) -> Bool {
  start = Route(cellar, goal)
  not start.is_hopeless() and closest_route(start, quick_beams).is_finished()
}
