// The beams that a search can use: how wide each is, what it may do, and what it counts as better.
import ./route { Route }
import ./transfer { Transfer }

// `width` routes are kept for each count of problems left, and `ways` transfers tried for a pool.
pub data Beam {
  width: Size,
  ways: Size,
  may_bottle: Bool = false,
  takes_turns: Bool = false,      // Any number of wines may be set aside, one at a time.
  keeps_to_layout: Bool = false,  // No wine ages in a vessel that the layout keeps for another.
  // The liters that are blended count, and remainders may be split off.
  blends_least: Bool = false,
  most_blends: Int? = none,
}

const narrow = Beam { width: 6, ways: 6 }
const wide = Beam { width: 40, ways: 16 }
const in_turns = Beam { width: 10, ways: 6, takes_turns: true }
const laid_out = Beam { width: 3, ways: 4, takes_turns: true, keeps_to_layout: true }
pub const plain_beams: List<Beam> = [narrow, wide, in_turns, laid_out]

// Here the wide beam goes first, since it often bottles less.
pub const wide_bottling = Beam { width: 40, ways: 8, may_bottle: true }
const narrow_bottling = Beam { ..narrow, may_bottle: true }
pub const in_turns_bottling = Beam { ..in_turns, width: 6, may_bottle: true }
const laid_out_bottling = Beam { ..laid_out, may_bottle: true }

pub const bottling_beams: List<Beam> = [
  wide_bottling,
  narrow_bottling,
  in_turns_bottling,
  laid_out_bottling,
]

// This one only improves on a route that another has found.
pub const sparing = Beam { width: 12, ways: 6, takes_turns: true, blends_least: true }

pub const all_beams = plain_beams + bottling_beams
pub const quick_beams = [narrow, laid_out, narrow_bottling, laid_out_bottling]

// What a beam weighs routes by, in the order that these count.
pub data Cost { bottled: Int, blended: Int, effort: Int }

pub Cost is Ordered

pub fn Beam.cost_of(self, route: Route) -> Cost {
  Cost {
    bottled: route.bottled,
    blended: if @blends_least { route.blended } else { 0 },
    effort: route.effort,
  }
}

pub fn Beam.cost_after(self, route: Route, transfer: Transfer) -> Cost {
  Cost {
    bottled: route.bottled + transfer.bottled,
    blended: if @blends_least { route.blended_by_then(route.cellar_after(transfer)) } else { 0 },
    effort: route.effort + transfer.effort,
  }
}

pub fn Beam.rank(self, route: Route) -> (Int, Cost) { (route.problems().size, @cost_of(route)) }
