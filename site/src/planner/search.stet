// A beam search for a short sequence. Each round adds one transfer to the most promising routes so
// far. It can miss a sequence, but it can't propose a bad one, since its answer is rehearsed.
import ../rules/cellar { Cellar }
import ../rules/plan { Plan, rehearse }
import ../rules/vessel { Contents, VesselId }
import ./route { Goal, Route }
import ./transfer { Pool, Transfer, pour_effort, transfers }

// `width` routes are kept for each count of problems left, and `ways` transfers tried for a pool.
data Beam { width: Size, ways: Size }

const narrow = Beam { width: 6, ways: 6 }
const wide = Beam { width: 40, ways: 16 }

// `stuck` has the vessels that were still settling or low when the search came closest.
pub type Outcome = found(Plan) | stuck(List<VesselId>)

pub fn search(cellar: Cellar, goal: Goal) -> Outcome { search_with(cellar, goal, [narrow, wide]) }

// Whenever this is true, `search` finds a sequence too.
pub fn is_easily_solved(cellar: Cellar, goal: Goal) -> Bool {
  search_with(cellar, goal, [narrow]) is :found(_)
}

// Blending can't be undone, so even a permitted blend is tried only when nothing else has worked.
fn search_with(cellar: Cellar, goal: Goal, beams: [Beam]) -> Outcome {
  start = Route(cellar, goal)
  has_blends = cellar.wines.any(wine => wine.recipe?.is_permitted else false)
  var closest = start.problems()
  for may_blend in [false, true] {
    if may_blend and not has_blends { break }
    for beam in beams {
      best = explore(start, beam, may_blend)
      if best.problems().is_empty() {
        return :found(rehearse(cellar, best.steps, goal.wines) catch _ {
          panic("the search broke a rule")
        })
      }

      if best.problems().size < closest.size { closest = best.problems() }
    }
  }

  :stuck(closest)
}

// A route with one more transfer, which is ranked before any cellar is copied for it.
data Branch { parent: Size, pool: Pool, transfer: Transfer, problems: Int, effort: Int }

// The route that leaves the fewest problems, and of those the one that's least work.
fn explore(start: Route, beam: Beam, may_blend: Bool) -> Route {
  var best = start, routes: List<Route> = [start]
  var seen = Set.of([start.contents()])
  while not routes.is_empty() {
    var branches = branches_of(routes, beam, may_blend)

    // It takes at least a pour to settle two problems, which rules out routes that can't win.
    if best.problems().is_empty() {
      branches.retain(it => it.effort + it.problems * pour_effort / 2 < best.effort)
    }

    routes = follow_best(routes, branches, beam, edit seen)
    if routes.first() is some(leader) and leader.rank() < best.rank() { best = leader }
  }

  best
}

fn branches_of(routes: [Route], beam: Beam, may_blend: Bool) -> List<Branch> {
  var branches = List<Branch>()
  for parent, route in routes {
    for pool in route.pools(may_blend) {
      problems = route.problems().size - route.problems_solved_by(pool)
      for transfer in transfers(route.cellar, pool, beam.ways) {
        effort = route.effort + transfer.effort
        branches.push(Branch { parent, pool, transfer, problems, effort })
      }
    }
  }

  branches.sort_by(branch => (branch.problems, branch.effort))
  branches
}

// Routes compete only with those that are as far along, so that one that's making room survives.
fn follow_best(
  routes: [Route],
  branches: [Branch],
  beam: Beam,
  edit seen: Set<List<Contents>>,
) -> List<Route> {
  var followed = List<Route>(), kept = Map<Int, Int>()
  for branch in branches {
    edit count = kept.get_or_insert(branch.problems, 0)
    if count >= beam.width { continue }
    route = routes[branch.parent].then(branch.pool, branch.transfer)
    if seen.add(route.contents()) {
      followed.push(route)
      count += 1
    }
  }

  followed
}
