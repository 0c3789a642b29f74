// The beams that a search can use: how wide each is, what it may do, and what it counts as better.
import ../rules/allowances { Allowances }
import ../rules/wine { WineId }
import ./route { Route }
import ./transfer { Pool, Transfer, pour_effort }

// A route may have this many detours. A turn counts as one, unless the beam takes turns.
const max_detours = 2

// `width` routes are kept for each count of problems left, and `ways` transfers tried for a pool.
pub data Beam {
  width: Size,
  ways: Size,
  may_bottle: Bool = false,
  takes_turns: Bool = false,      // Any number of wines may be set aside, one at a time.
  keeps_to_layout: Bool = false,  // No wine ages in a vessel that the layout keeps for another.
  // The liters that are blended count, and remainders may be split off.
  blends_least: Bool = false,
  most_blends: Int? = none,
}

const narrow = Beam { width: 6, ways: 6 }
const wide = Beam { width: 40, ways: 16 }
const in_turns = Beam { width: 10, ways: 6, takes_turns: true }
const laid_out = Beam { width: 3, ways: 4, takes_turns: true, keeps_to_layout: true }
pub const plain_beams: List<Beam> = [narrow, wide, in_turns, laid_out]

// Here the wide beam goes first, since it often bottles less.
pub const wide_bottling = Beam { width: 40, ways: 8, may_bottle: true }
const narrow_bottling = Beam { ..narrow, may_bottle: true }
pub const in_turns_bottling = Beam { ..in_turns, width: 6, may_bottle: true }
const laid_out_bottling = Beam { ..laid_out, may_bottle: true }

pub const bottling_beams: List<Beam> = [
  wide_bottling,
  narrow_bottling,
  in_turns_bottling,
  laid_out_bottling,
]

// This one only improves on a route that another has found.
pub const sparing = Beam { width: 12, ways: 6, takes_turns: true, blends_least: true }

pub const all_beams = plain_beams + bottling_beams
pub const quick_beams = [narrow, laid_out, narrow_bottling, laid_out_bottling]

// The route as this beam sets out on it, which is none if it would only repeat a plain beam.
pub fn Beam.first_route(self, start: Route) -> Route? {
  if not @may_bottle { return Route { ..start, allowances: Allowances {} } }
  if start.allowances.liters.is_empty() { none } else { start }
}

// The wine that this beam lets the route move next.
pub fn Beam.pools_for(self, route: Route, blends: [WineId]) -> List<Pool> {
  has_enough_blends = @most_blends is some(most) and route.blends.size >= most
  var pools = route.pools(if has_enough_blends { route.blends } else { blends })
  if route.detours + (if @takes_turns { 0 } else { route.turns }) >= max_detours {
    pools.retain(pool => match route.purpose_of(pool) {
      :progress => true
      :turn => @takes_turns
      :detour => false
    })
  }

  pools
}

// What a beam weighs routes by, in the order that these count.
pub data Cost { bottled: Int, blended: Int, effort: Int }

pub Cost is Ordered

pub fn Beam.cost_of(self, route: Route) -> Cost {
  Cost {
    bottled: route.bottled,
    blended: if @blends_least { route.blended } else { 0 },
    effort: route.effort,
  }
}

pub fn Beam.cost_after(self, route: Route, transfer: Transfer) -> Cost {
  Cost {
    bottled: route.bottled + transfer.bottled,
    blended: if @blends_least { route.blended_by_then(route.cellar_after(transfer)) } else { 0 },
    effort: route.effort + transfer.effort,
  }
}

pub fn Beam.prefers(self, route: Route, other: Route) -> Bool {
  (route.problems().size, @cost_of(route)) < (other.problems().size, @cost_of(other))
}

// A route with this many problems left has to cost less than this, or it can't do better than
// `best`. It takes at least a pour to settle two problems.
pub fn Beam.cost_to_beat(self, best: Route, problems: Int) -> Cost {
  if not best.is_finished() {
    return Cost { bottled: Int.max_value(), blended: 0, effort: 0 }
  }

  Cost { ..@cost_of(best), effort: best.effort - problems * pour_effort / 2 }
}
