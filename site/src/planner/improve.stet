// Improves a finished route, by searching again for each of the family's aims in turn.
import ../rules/wine { WineId }
import ./beam { Beam, all_beams, plain_beams, sparing, wide_bottling }
import ./explore { explore }
import ./route { Route }

// Keeping wines apart comes first, then bottling the fewest liters, then blending the fewest, and
// last saving work. The passes run in that order. One that comes to a route with other blends puts
// it through the first pass again, since those may not all be needed.
pub fn improved(start: Route, finished: Route) -> Route {
  first = with_fewer_blends_by_beams(start, finished)
  second = with_fewer_liters_bottled(start, first)
  third = with_fewer_liters_by_same_blends(start, second)
  with_fewer_liters_by_other_blends(start, third)
}

// Gives up one blend at a time, whatever that adds to the work, until all that are left are needed.
fn with_fewer_blends_by_beams(start: Route, finished: Route) -> Route {
  claim if finished.is_finished() { result.is_finished() }

  // However many it has given up, no beam can do without one more of those that are left.
  spec kept = result.cellar.blends_made_since(start.cellar)
  claim kept.size <= 1 or every blend in kept {
    every beam in all_beams { is_needed(blend, kept, start, beam) }
  }

  made = finished.cellar.blends_made_since(start.cellar)

  // `closest_route` has already tried to do without any.
  if made.size <= 1 { return finished }
  for beam in all_beams {
    for at, blend in made {
      invariant every done in 0..at { is_needed(made[done], made, start, beam) }

      other = explore(start, beam, made.filter(it => it != blend))
      if other.is_finished() { return with_fewer_blends_by_beams(start, other) }
    }
  }

  finished
}

spec fn is_needed(blend: WineId, blends: [WineId], start: Route, beam: Beam) -> Bool {
  not explore(start, beam, blends.filter(it => it != blend)).is_finished()
}

// Looks for the blends, no more of them than the route's, that leave least to bottle.
fn with_fewer_liters_bottled(start: Route, route: Route) -> Route {
  permitted = start.cellar.permitted_blends()

  // `closest_route` has already tried to bottle less with none of the blends, and with all.
  if route.bottled == 0 or route.blends.is_empty() or route.blends.size == permitted.size {
    return route
  }

  for beam in plain_beams {
    other = explore(start, beam, route.blends.sorted())
    if other.is_finished() { return with_fewer_blends_by_beams(start, other) }
  }

  other = explore(start, Beam { ..wide_bottling, most_blends: route.blends.size }, permitted)
  if not other.is_finished() or other.bottled >= route.bottled { return route }
  if other.blends.sorted() == route.blends.sorted() { return other }
  with_fewer_liters_bottled(start, with_fewer_blends_by_beams(start, other))
}

// The route may have bottled wines that could have taken turns, or blended more than the
// remainders.
fn with_fewer_liters_by_same_blends(start: Route, route: Route) -> Route {
  if route.bottled == 0 and route.blends.is_empty() { return route }
  beam = Beam { ..sparing, may_bottle: route.bottled > 0 }
  other = explore(start, beam, route.blends.sorted(), to_beat: route)
  if other.blends.size == route.blends.size { return other }
  with_fewer_liters_by_same_blends(start, with_fewer_blends_by_beams(start, other))
}

// Other blends may take fewer liters, and so may one more, provided that each is needed. A rival
// goes through the first and third passes before it's compared, as the route has.
fn with_fewer_liters_by_other_blends(start: Route, route: Route) -> Route {
  permitted = start.cellar.permitted_blends()
  if route.blends.is_empty() or route.blends.size == permitted.size { return route }

  for most_blends in [route.blends.size + 1, route.blends.size] {
    beam = Beam { ..sparing, may_bottle: route.bottled > 0, most_blends }
    found = explore(start, beam, permitted, to_beat: route)
    if found == route { break }
    rival = with_fewer_liters_by_same_blends(start, with_fewer_blends_by_beams(start, found))
    is_worth_its_blends = rival.blends.size <= route.blends.size or rival.blended < route.blended
    if is_worth_its_blends and beam.cost_of(rival) < beam.cost_of(route) { return rival }
  }

  route
}
