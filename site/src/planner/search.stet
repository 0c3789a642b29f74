// A beam search for a short sequence. Each round adds one transfer to the most promising routes so
// far. It can miss a sequence, but it can't propose a bad one, since its answer is rehearsed.
import ../rules/allowances { Allowances }
import ../rules/cellar { Cellar }
import ../rules/plan { Plan, rehearse }
import ../rules/vessel { Contents, VesselId }
import ../rules/wine { WineId }
import ./fit { Fit, JarSets }
import ./route { Goal, Route }
import ./transfer { Pool, Transfer, homes, pour_effort, transfer_into }

// `width` routes are kept for each count of problems left, and `ways` transfers tried for a pool.
data Beam { width: Size, ways: Size }

const narrow = Beam { width: 6, ways: 6 }
const wide = Beam { width: 40, ways: 16 }

// `stuck` has the vessels whose wine was still settling or low when the search came closest.
pub type Outcome = found(Plan) | stuck(List<VesselId>)

pub fn search(cellar: Cellar, goal: Goal) -> Outcome {
  claim if result is :found(plan) { plan.serves(cellar, goal.wines) }

  // A sequence discards just the expected sediment, and only from the vessels that it's to rack.
  claim if result is :found(plan) {
    every id, vessel in cellar.vessels {
      is_racked =
        vessel.contents is :holds(lot) and lot.stage == :settling and goal.wines.has(lot.wine)
      plan.discarded_from(id) == if is_racked { goal.sediment_in(cellar, id) } else { 0 }
    }
  }

  start = Route(cellar, goal)
  closest = closest_route(start, [narrow, wide])
  if not closest.is_finished() { return :stuck(closest.origins_of_problems()) }

  steps = without_needless_blends(start, closest).steps
  plan = rehearse(cellar, steps, goal.wines, Allowances {}) catch _ { panic("the search broke a rule") }
  if not discards_as_expected(plan, cellar, goal) { panic("the search lost count of the sediment") }
  :found(plan)
}

fn discards_as_expected(plan: Plan, cellar: Cellar, goal: Goal) -> Bool {
  racked = cellar.vessels_with(goal.wines, :settling)
  for id in 0..cellar.vessels.size {
    expected = if racked.has(id) { goal.sediment_in(cellar, id) } else { 0 }
    if plan.discarded_from(id) != expected { return false }
  }

  true
}

// Whenever this is true, `search` finds a sequence too.
pub fn is_easily_solved(cellar: Cellar, goal: Goal) -> Bool {
  closest_route(Route(cellar, goal), [narrow]).is_finished()
}

// Blending can't be undone, so even a permitted blend is tried only when nothing else has worked.
fn closest_route(start: Route, beams: [Beam]) -> Route {
  claim if (any beam in beams { explore(start, beam, []).is_finished() }) {
    result.is_finished() and (any beam in beams { result == explore(start, beam, []) })
  }

  permitted = start.cellar.permitted_blends()
  var closest = start
  for may_blend in [false, true] {
    if may_blend and permitted.is_empty() { break }
    for beam in beams {
      best = explore(start, beam, if may_blend { permitted } else { [] })
      if best.is_finished() { return best }
      if best.problems().size < closest.problems().size { closest = best }
    }
  }

  closest
}

// Gives up one blend at a time, whatever that adds to the work, until all that are left are needed.
fn without_needless_blends(start: Route, finished: Route) -> Route {
  claim if finished.is_finished() { result.is_finished() }

  // However many it has given up, neither beam can do without one more of those that are left.
  spec kept = result.cellar.blends_made_since(start.cellar)
  claim kept.size <= 1 or every blend in kept {
    is_needed(blend, kept, start, narrow) and is_needed(blend, kept, start, wide)
  }

  made = finished.cellar.blends_made_since(start.cellar)

  // `closest_route` has already tried to do without any.
  if made.size <= 1 { return finished }
  for beam in [narrow, wide] {
    for at, blend in made {
      invariant every done in 0..at { is_needed(made[done], made, start, beam) }

      other = explore(start, beam, made.filter(it => it != blend))
      if other.is_finished() { return without_needless_blends(start, other) }
    }
  }

  finished
}

spec fn is_needed(blend: WineId, blends: [WineId], start: Route, beam: Beam) -> Bool {
  not explore(start, beam, blends.filter(it => it != blend)).is_finished()
}

// A route with one more transfer, which is ranked before any cellar is copied for it. Few are ever
// followed, so until one's turn comes it has no `transfer`, and `effort` is the least it could be.
data Branch {
  number: Int,
  parent: Size,
  pool: Frozen<Pool>,
  fit: Fit,
  effort: Int,
  transfer: Transfer? = none,
}

fn is_before(a: Branch, b: Branch) -> Bool { (a.effort, a.number) < (b.effort, b.number) }

// The route that leaves the fewest problems, and of those the one that's least work.
fn explore(start: Route, beam: Beam, blends: [WineId]) -> Route {
  var best = start, routes: List<Route> = [start]
  var seen = Set.of([start.contents()]), known = JarSets()
  while not routes.is_empty() {
    var branches = branches_of(routes, beam, blends, edit known), followed = List<Route>()

    // Routes compete only with those that are as far along, so one that's making room survives.
    for problems in branches.keys().sorted() {
      // It takes at least a pour to settle two problems, which rules out routes that can't win.
      bar = if best.is_finished() {
        best.effort - problems * pour_effort / 2
      } else {
        Int.max_value()
      }

      followed.append(follow_best(routes, edit branches[problems], beam, bar, edit seen))
    }

    routes = followed
    if routes.first() is some(leader) and leader.rank() < best.rank() { best = leader }
  }

  best
}

// The branches, by the number of problems that they leave.
fn branches_of(
  routes: [Route],
  beam: Beam,
  blends: [WineId],
  edit known: JarSets,
) -> Map<Int, Heap<Branch>> {
  var branches = Map<Int, Heap<Branch>>()
  for parent, route in routes {
    problems = route.problems().size
    for each_pool in take route.pools(blends) {
      pool = Frozen.of(each_pool)
      edit rivals = branches.get_or_insert(problems - route.problems_solved_by(pool), Heap())
      for fit in take homes(route.cellar, pool, beam.ways, edit known) {
        effort = route.effort + fit.effort
        rivals.push(Branch { number: rivals.size, parent, pool, fit, effort }, is_before)
      }
    }
  }

  branches
}

// The first of the branches that lead somewhere new, for less effort than `bar`.
fn follow_best(
  routes: [Route],
  edit branches: Heap<Branch>,
  beam: Beam,
  bar: Int,
  edit seen: Set<List<Contents>>,
) -> List<Route> {
  var followed = List<Route>()
  while followed.size < beam.width
      and branches.pop(is_before) is some(branch)
      and branch.effort < bar {
    parent = routes[branch.parent]
    if branch.transfer is some(transfer) {
      route = parent.then(branch.pool, transfer)
      if seen.add(route.contents()) { followed.push(route) }
    } else {
      transfer = transfer_into(parent.cellar, branch.pool, branch.fit.vessels())
      if transfer.acts.is_empty() { continue }
      branches.push(
        Branch { ..branch, effort: parent.effort + transfer.effort, transfer },
        is_before,
      )
    }
  }

  followed
}
