// The beam search. Each round adds one transfer to the most promising routes so far.
import ../rules/vessel { Contents, VesselId }
import ../rules/wine { WineId }
import ./beam { Beam, Cost }
import ./fit { Fit, JarSets }
import ./layout { Layout }
import ./route { Route }
import ./split { splits }
import ./transfer { Pool, Transfer, homes, transfer_into }

// Blending can't be undone, so even a permitted blend is tried only when nothing else has worked.
pub fn closest_route(start: Route, beams: [Beam]) -> Route {
  claim if (any beam in beams { attempt(start, beam, []).is_finished() }) {
    result.is_finished() and (any beam in beams { result == attempt(start, beam, []) })
  }

  permitted = start.cellar.permitted_blends()
  var closest = start
  for may_blend in [false, true] {
    if may_blend and permitted.is_empty() { break }
    for beam in beams {
      best = attempt(start, beam, if may_blend { permitted } else { [] })
      if best.is_finished() { return best }
      if best.problems().size < closest.problems().size { closest = best }
    }
  }

  closest
}

// A dead end names the vessels that the closest route leaves. So once every permitted blend is in
// play, it's worth going on even if no route can finish, unless the beam needs a layout to keep to.
fn attempt(start: Route, beam: Beam, blends: [WineId]) -> Route {
  if beam.keeps_to_layout or blends.size < start.cellar.permitted_blends().size {
    return explore(start, beam, blends)
  }

  best_from(beam.first_route(start) else return start, beam, blends, :unknown, start)
}

// The route that leaves the fewest problems, and then costs least. That's `to_beat`, if none is
// found that's better, or if the layout shows that none could finish.
pub fn explore(start: Route, beam: Beam, blends: [WineId], to_beat: read Route? = none) -> Route {
  best = to_beat else start
  first = beam.first_route(start) else return best
  layout = first.layout(blends)
  if layout == :impossible { return best }
  best_from(first, beam, blends, if beam.keeps_to_layout { layout } else { :unknown }, best)
}

// Runs the rounds, until no route leads anywhere new that could beat the best.
fn best_from(
  first: Route,
  beam: Beam,
  blends: [WineId],
  layout: Layout,
  take best: Route,
) -> Route {
  var known = JarSets()
  var routes = opening_routes(first, beam, edit known)
  var seen = Set.of(routes.map(route => route.contents()))
  for route in routes {
    if beam.prefers(route, best) { best = route }
  }

  while not routes.is_empty() {
    var branches = branches_of(routes, beam, blends, layout, edit known), followed = List<Route>()

    // Routes compete only with those that are as far along, so one that's making room survives.
    for problems in branches.keys().sorted() {
      bar = beam.cost_to_beat(best, problems)
      followed.append(follow_best(routes, edit branches[problems], beam, bar, edit seen))
    }

    routes = followed
    if routes.first() is some(leader) and beam.prefers(leader, best) { best = leader }
  }

  best
}

// A beam that takes turns also sets out from where every wine that can simply be poured back has
// been. So however many of those there are, it's never too narrow to find that.
fn opening_routes(first: Route, beam: Beam, edit known: JarSets) -> List<Route> {
  if not beam.takes_turns { return [first] }
  poured_back = first.with_wines_poured_back(edit known)
  if poured_back.steps.size == first.steps.size { [first] } else { [first, poured_back] }
}

// A route with one more transfer, which is ranked before any cellar is copied for it. Few are ever
// followed, so until one's turn comes it has only a fit, and `cost` is the least it could be.
data Branch { number: Int, parent: Size, pool: Frozen<Pool>, way: Way, cost: Cost }
type Way = fit(Fit) | transfer(Transfer)

fn is_before(a: Branch, b: Branch) -> Bool {
  if a.cost == b.cost { a.number < b.number } else { a.cost < b.cost }
}

// Branches that leave as many problems. A route that has only put off a wine's bottling would look
// better than one that has done it, as would one that has put off a turn, so in such beams they
// queue by the problems left.
type Rivals = Map<List<VesselId>, Heap<Branch>>

// The branches, by the number of problems that they leave.
fn branches_of(
  routes: [Route],
  beam: Beam,
  blends: [WineId],
  layout: Layout,
  edit known: JarSets,
) -> Map<Int, Rivals> {
  var branches = Map<Int, Rivals>()
  for parent, route in routes {
    problems = route.problems().size
    origins = if beam.may_bottle or beam.takes_turns { route.origins_of_problems() } else { [] }
    for each_pool in take beam.pools_for(route, blends) {
      pool = Frozen.of(each_pool)
      liters = pool.liters(route.cellar)
      fits = homes(route.cellar, pool, route.allowances, beam.ways, edit known, layout: layout)
      if fits.is_empty() { continue }
      edit rivals = branches.get_or_insert(problems - route.problems_solved_by(pool), Map())
      edit queue = rivals.get_or_insert(pool.leaves(origins), Heap())
      if beam.blends_least {
        surplus = max(liters - (fits.map(fit => fit.most).max() else 0), 0)
        for transfer in take splits(route.cellar, pool, surplus, route.allowances, edit known) {
          cost = beam.cost_after(route, transfer)
          queue.push(
            Branch { number: queue.size, parent, pool, way: :transfer(transfer), cost },
            is_before,
          )
        }
      }

      for fit in take fits {
        (bottled, effort) =
          (route.bottled + max(liters - fit.most, 0), route.effort + fit.least_effort)
        cost = Cost { ..beam.cost_of(route), bottled, effort }
        queue.push(Branch { number: queue.size, parent, pool, way: :fit(fit), cost }, is_before)
      }
    }
  }

  branches
}

// Takes from each queue in turn until the beam is full.
fn follow_best(
  routes: [Route],
  edit rivals: Rivals,
  beam: Beam,
  bar: Cost,
  edit seen: Set<List<Contents>>,
) -> List<Route> {
  var followed = List<Route>()
  while followed.size < beam.width {
    var round = List<Route>()
    for _, edit queue in rivals {
      if follow_next(routes, edit queue, beam, bar, edit seen) is some(route) { round.push(route) }
    }

    if round.is_empty() { break }
    round.sort_by(route => beam.cost_of(route))
    followed.append(round)
  }

  followed.truncate(beam.width)
  followed
}

// The first of the branches that leads somewhere new, unless it fails to beat `bar`.
fn follow_next(
  routes: [Route],
  edit queue: Heap<Branch>,
  beam: Beam,
  bar: Cost,
  edit seen: Set<List<Contents>>,
) -> Route? {
  loop {
    branch = try queue.pop(is_before)
    if branch.cost >= bar { return none }
    parent = routes[branch.parent]
    match branch.way {
      :transfer(transfer) => {
        route = parent.then(branch.pool, transfer)
        if seen.add(route.contents()) { return route }
      }
      :fit(fit) => {
        transfer =
          transfer_into(parent.cellar, branch.pool, fit.vessels(), parent.allowances) else continue
        cost = beam.cost_after(parent, transfer)
        queue.push(Branch { ..branch, way: :transfer(transfer), cost }, is_before)
      }
    }
  }
}
