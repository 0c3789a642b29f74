// Works out how much a dead end should offer to bottle. That may turn out to be no more than is
// allowed already, so it's also the search's last resort.
import ../rules/allowances { Allowances }
import ../rules/cellar { Cellar }
import ../rules/request { Goal }
import ../rules/vessel { most_liters }
import ./beam { bottling_beams, in_turns_bottling, wide_bottling }
import ./explore { closest_route, explore }
import ./improve { improved }
import ./route { Route }

// The allowances, with the fewest liters in all, that are found to be enough. Once the goal's own
// have been raised to these, `search` finds a sequence.
pub fn least_allowances(cellar: Cellar, goal: Goal) -> Allowances? {
  least_offer(cellar, goal, bottling_freely(cellar, copy goal))?.allowances
}

// A beam that's held to the allowances can miss a route that needs no more than they give. So once
// all have failed, this works out the very sequence that an offer of bottling would lead to.
pub fn last_resort(start: Route, goal: Goal) -> Route? {
  if start.is_hopeless() { return none }
  free = bottling_freely(start.cellar, copy goal)
  if start.first_allowed(free) is some(route) { return improved(start, route) }

  offer = try least_offer(start.cellar, goal, free)
  raised = Route(start.cellar, raised_to(offer.allowances, copy goal))
  start.first_allowed([improved(raised, offer.route)])
}

// Routes with any permitted blends and the largest allowances in range. The last bottles least.
fn bottling_freely(cellar: Cellar, take goal: Goal) -> List<Route> {
  for wine in cellar.wine_ids() { goal.allowances.set(wine, most_liters) }
  (start, blends) = (Route(cellar, goal), cellar.permitted_blends())
  first = explore(start, wide_bottling, blends)
  second = explore(start, in_turns_bottling, blends, to_beat: first)
  [first, second].filter(route => route.is_finished())
}

// Allowances that are enough, and the route that a search finds once they've been given.
data Offer { allowances: Allowances, route: Route }

// The search that a route's allowances lead to has room in its beam for others, which may bottle
// less.
fn least_offer(cellar: Cellar, goal: Goal, free: [Route]) -> Offer? {
  var offer: Offer? = none
  var allowances = Allowances.used(cellar, (try free.last()).cellar)
  loop {
    raised = Route(cellar, raised_to(allowances, copy goal))
    closest = closest_route(raised, bottling_beams)
    route = if closest.is_finished() {
      closest
    } else {
      raised.first_allowed(free) else return offer
    }

    if route.bottled >= allowances.total() { return Offer { allowances, route } }
    fewer = Allowances.used(cellar, route.cellar)
    offer = Offer { allowances: replace(edit allowances, fewer), route }
  }
}

fn raised_to(least: Allowances, take goal: Goal) -> Goal {
  goal.allowances.raise_to(least)
  goal
}
