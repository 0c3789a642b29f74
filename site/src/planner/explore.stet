// The beam search. Each round adds one transfer to the most promising routes so far.
import ../rules/allowances { Allowances }
import ../rules/vessel { Contents, VesselId }
import ../rules/wine { WineId }
import ./beam { Beam, Cost }
import ./fit { Fit, JarSets }
import ./layout { Layout }
import ./route { Route }
import ./split { splits }
import ./transfer { Pool, Transfer, homes, pour_effort, transfer_into }

// Blending can't be undone, so even a permitted blend is tried only when nothing else has worked.
pub fn closest_route(start: Route, beams: [Beam]) -> Route {
  claim if (any beam in beams { explore(start, beam, []).is_finished() }) {
    result.is_finished() and (any beam in beams { result == explore(start, beam, []) })
  }

  permitted = start.cellar.permitted_blends()
  var closest = start
  for may_blend in [false, true] {
    if may_blend and permitted.is_empty() { break }
    for beam in beams {
      best = explore(start, beam, if may_blend { permitted } else { [] })
      if best.is_finished() { return best }
      if best.problems().size < closest.problems().size { closest = best }
    }
  }

  closest
}

// The route that leaves the fewest problems, and then costs least. That's
// `to_beat`, if none is found that's better.
pub fn explore(start: Route, beam: Beam, blends: [WineId], to_beat: read Route? = none) -> Route {
  var best: Route = to_beat else start
  if beam.may_bottle and start.allowances.liters.is_empty() { return best }

  var first = Route { ..start, takes_turns: beam.takes_turns }
  if not beam.may_bottle { first.allowances = Allowances {} }

  // With all the permitted blends it goes on even so, to find the vessels that a dead end names.
  layout = first.layout(blends)
  has_fewer_blends = blends.size < start.cellar.permitted_blends().size
  if layout == :impossible and (has_fewer_blends or beam.keeps_to_layout) { return best }
  kept_to = if beam.keeps_to_layout { layout } else { Layout.unknown }

  var routes: List<Route> = [first], seen = Set.of([start.contents()]), known = JarSets()

  // However many wines can simply be poured back, no beam is too narrow to find that.
  if beam.takes_turns {
    plain = first.with_wines_poured_back(edit known)
    if beam.rank(plain) < beam.rank(best) { best = plain }
    if seen.add(plain.contents()) { routes.push(plain) }
  }

  while not routes.is_empty() {
    var branches = branches_of(routes, beam, blends, kept_to, edit known), followed = List<Route>()

    // Routes compete only with those that are as far along, so one that's making room survives.
    for problems in branches.keys().sorted() {
      // It takes at least a pour to settle two problems, which rules out routes that can't win.
      bar = if best.is_finished() {
        Cost { ..beam.cost_of(best), effort: best.effort - problems * pour_effort / 2 }
      } else {
        Cost { bottled: Int.max_value(), blended: 0, effort: 0 }
      }

      followed.append(follow_best(routes, edit branches[problems], beam, bar, edit seen))
    }

    routes = followed
    if routes.first() is some(leader) and beam.rank(leader) < beam.rank(best) { best = leader }
  }

  best
}

// A route with one more transfer, which is ranked before any cellar is copied for it. Few are ever
// followed, so until one's turn comes it has only a fit, and `cost` is the least it could be.
data Branch { number: Int, parent: Size, pool: Frozen<Pool>, way: Way, cost: Cost }
type Way = fit(Fit) | transfer(Transfer)

fn is_before(a: Branch, b: Branch) -> Bool {
  if a.cost == b.cost { a.number < b.number } else { a.cost < b.cost }
}

// Branches that leave as many problems. A route that has only put off a wine's bottling would look
// better than one that has done it, as would one that has put off a turn, so in such beams they
// queue by the problems left.
type Rivals = Map<List<VesselId>, Heap<Branch>>

// The branches, by the number of problems that they leave.
fn branches_of(
  routes: [Route],
  beam: Beam,
  blends: [WineId],
  layout: Layout,
  edit known: JarSets,
) -> Map<Int, Rivals> {
  var branches = Map<Int, Rivals>()
  for parent, route in routes {
    problems = route.problems().size
    has_enough = beam.most_blends is some(most) and route.blends.size >= most
    for each_pool in take route.pools(if has_enough { route.blends } else { blends }) {
      pool = Frozen.of(each_pool)
      liters = pool.liters(route.cellar)
      fits = homes(route.cellar, pool, route.allowances, beam.ways, edit known, layout: layout)
      if fits.is_empty() { continue }
      edit rivals = branches.get_or_insert(problems - route.problems_solved_by(pool), Map())
      left = if beam.may_bottle or beam.takes_turns { route.origins_left_by(pool) } else { [] }
      edit queue = rivals.get_or_insert(left, Heap())
      if beam.blends_least {
        surplus = max(liters - (fits.map(fit => fit.most).max() else 0), 0)
        for transfer in take splits(route.cellar, pool, surplus, route.allowances, edit known) {
          cost = beam.cost_after(route, transfer)
          queue.push(
            Branch { number: queue.size, parent, pool, way: :transfer(transfer), cost },
            is_before,
          )
        }
      }

      for fit in take fits {
        (bottled, effort) =
          (route.bottled + max(liters - fit.most, 0), route.effort + fit.least_effort)
        cost = Cost { ..beam.cost_of(route), bottled, effort }
        queue.push(Branch { number: queue.size, parent, pool, way: :fit(fit), cost }, is_before)
      }
    }
  }

  branches
}

// Takes from each queue in turn until the beam is full.
fn follow_best(
  routes: [Route],
  edit rivals: Rivals,
  beam: Beam,
  bar: Cost,
  edit seen: Set<List<Contents>>,
) -> List<Route> {
  var followed = List<Route>()
  while followed.size < beam.width {
    var round = List<Route>()
    for _, edit queue in rivals {
      if follow_next(routes, edit queue, beam, bar, edit seen) is some(route) { round.push(route) }
    }

    if round.is_empty() { break }
    round.sort_by(route => beam.cost_of(route))
    followed.append(round)
  }

  followed.truncate(beam.width)
  followed
}

// The first of the branches that leads somewhere new, unless it fails to beat `bar`.
fn follow_next(
  routes: [Route],
  edit queue: Heap<Branch>,
  beam: Beam,
  bar: Cost,
  edit seen: Set<List<Contents>>,
) -> Route? {
  loop {
    branch = try queue.pop(is_before)
    if branch.cost >= bar { return none }
    parent = routes[branch.parent]
    match branch.way {
      :transfer(transfer) => {
        route = parent.then(branch.pool, transfer)
        if seen.add(route.contents()) { return route }
      }
      :fit(fit) => {
        transfer =
          transfer_into(parent.cellar, branch.pool, fit.vessels(), parent.allowances) else continue
        cost = beam.cost_after(parent, transfer)
        queue.push(Branch { ..branch, way: :transfer(transfer), cost }, is_before)
      }
    }
  }
}
