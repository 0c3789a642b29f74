// Improves a route that's finished.
import ../rules/wine { WineId }
import ./beam { Beam, all_beams, plain_beams, sparing, wide_bottling }
import ./explore { explore }
import ./route { Route }

// Keeping wines apart comes first, then bottling the fewest liters, and then blending the fewest.
pub fn improved(start: Route, finished: Route) -> Route {
  with_least_blended(start, with_least_bottled(start, finished))
}

// Other blends may take fewer liters, and so may one more, provided that each is needed.
fn with_least_blended(start: Route, finished: Route) -> Route {
  route = polished(start, finished)
  permitted = start.cellar.permitted_blends()
  if route.blends.is_empty() or route.blends.size == permitted.size { return route }

  for most_blends in [route.blends.size + 1, route.blends.size] {
    beam = Beam { ..sparing, may_bottle: route.bottled > 0, most_blends }
    found = explore(start, beam, permitted, to_beat: route)
    if found == route { break }
    other = polished(start, without_needless_blends(start, found))
    is_worth_its_blends = other.blends.size <= route.blends.size or other.blended < route.blended
    if is_worth_its_blends and beam.cost_of(other) < beam.cost_of(route) { return other }
  }

  route
}

// The route may have bottled wines that could have taken turns, or blended more than the
// remainders.
fn polished(start: Route, route: Route) -> Route {
  if route.bottled == 0 and route.blends.is_empty() { return route }
  beam = Beam { ..sparing, may_bottle: route.bottled > 0 }
  other = explore(start, beam, route.blends.sorted(), to_beat: route)
  if other.blends.size == route.blends.size { return other }
  polished(start, without_needless_blends(start, other))
}

// Makes only the blends that are needed, and of those the ones that leave least to bottle.
fn with_least_bottled(start: Route, finished: Route) -> Route {
  route = without_needless_blends(start, finished)
  permitted = start.cellar.permitted_blends()

  // `closest_route` has already tried to bottle less with none of the blends, and with all.
  if route.bottled == 0 or route.blends.is_empty() or route.blends.size == permitted.size {
    return route
  }

  for beam in plain_beams {
    other = explore(start, beam, route.blends.sorted())
    if other.is_finished() { return without_needless_blends(start, other) }
  }

  // Other blends, though no more of them, may bottle less.
  other = explore(start, Beam { ..wide_bottling, most_blends: route.blends.size }, permitted)
  if not other.is_finished() or other.bottled >= route.bottled { return route }
  if other.blends.sorted() == route.blends.sorted() {
    other
  } else {
    with_least_bottled(start, other)
  }
}

// Gives up one blend at a time, whatever that adds to the work, until all that are left are needed.
fn without_needless_blends(start: Route, finished: Route) -> Route {
  claim if finished.is_finished() { result.is_finished() }

  // However many it has given up, no beam can do without one more of those that are left.
  spec kept = result.cellar.blends_made_since(start.cellar)
  claim kept.size <= 1 or every blend in kept {
    every beam in all_beams { is_needed(blend, kept, start, beam) }
  }

  made = finished.cellar.blends_made_since(start.cellar)

  // `closest_route` has already tried to do without any.
  if made.size <= 1 { return finished }
  for beam in all_beams {
    for at, blend in made {
      invariant every done in 0..at { is_needed(made[done], made, start, beam) }

      other = explore(start, beam, made.filter(it => it != blend))
      if other.is_finished() { return without_needless_blends(start, other) }
    }
  }

  finished
}

spec fn is_needed(blend: WineId, blends: [WineId], start: Route, beam: Beam) -> Bool {
  not explore(start, beam, blends.filter(it => it != blend)).is_finished()
}
