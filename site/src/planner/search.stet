// A beam search for a short sequence. Each round adds one transfer to the most promising routes so
// far. It can miss a sequence, but it can't propose a bad one, since its answer is rehearsed.
import ../rules/allowances { Allowances, keeps_to }
import ../rules/cellar { Cellar }
import ../rules/plan { Plan, rehearse }
import ../rules/request { Goal }
import ../rules/vessel { Contents, VesselId, most_liters }
import ../rules/wine { WineId }
import ./fit { Fit, JarSets }
import ./layout { Layout }
import ./route { Route }
import ./split { splits }
import ./transfer { Pool, Transfer, homes, pour_effort, transfer_into }

// `width` routes are kept for each count of problems left, and `ways` transfers tried for a pool.
data Beam {
  width: Size,
  ways: Size,
  may_bottle: Bool = false,
  takes_turns: Bool = false,      // Any number of wines may be set aside, one at a time.
  keeps_to_layout: Bool = false,  // No wine ages in a vessel that the layout keeps for another.
  // The liters that are blended count, and remainders may be split off.
  blends_least: Bool = false,
  most_blends: Int? = none,
}

const narrow = Beam { width: 6, ways: 6 }
const wide = Beam { width: 40, ways: 16 }
const in_turns = Beam { width: 10, ways: 6, takes_turns: true }
const laid_out = Beam { width: 3, ways: 4, takes_turns: true, keeps_to_layout: true }
const plain_beams: List<Beam> = [narrow, wide, in_turns, laid_out]

// Here the wide beam goes first, since it often bottles less.
const wide_bottling = Beam { width: 40, ways: 8, may_bottle: true }
const narrow_bottling = Beam { ..narrow, may_bottle: true }
const in_turns_bottling = Beam { ..in_turns, width: 6, may_bottle: true }
const laid_out_bottling = Beam { ..laid_out, may_bottle: true }

const bottling_beams: List<Beam> = [
  wide_bottling,
  narrow_bottling,
  in_turns_bottling,
  laid_out_bottling,
]

// This one only improves on a route that another has found.
const sparing = Beam { width: 12, ways: 6, takes_turns: true, blends_least: true }

const all_beams = plain_beams + bottling_beams
const quick_beams = [narrow, laid_out, narrow_bottling, laid_out_bottling]

// `stuck` has the vessels whose wine was still settling or low when the search came closest.
pub type Outcome = found(Plan) | stuck(List<VesselId>)

pub fn search(cellar: Cellar, goal: Goal) -> Outcome {
  claim if result is :found(plan) { plan.serves(cellar, goal.wines) }

  // It bottles only the wines that are listed, and no more of each than its own allowance.
  claim if result is :found(plan) { keeps_to(goal.usable_allowances(cellar), cellar, plan.end()) }

  // A sequence takes just the expected sediment, and only from the vessels that it's to rack.
  claim if result is :found(plan) {
    every id, vessel in cellar.vessels {
      is_racked =
        vessel.contents is :holds(lot) and lot.stage == :settling and goal.wines.has(lot.wine)
      plan.sediment_taken_from(id) == if is_racked { goal.sediment_in(cellar, id) } else { 0 }
    }
  }

  start = Route(cellar, goal)
  closest = closest_route(start, all_beams)
  route = if closest.is_finished() {
    improved(start, closest)
  } else {
    as_offered(start, goal) else return :stuck(closest.origins_of_problems())
  }

  steps = with_blends_withdrawn(cellar, goal, route).steps
  plan = rehearse(cellar, steps, goal.wines, goal.usable_allowances(cellar)) catch _ {
    panic("the search broke a rule")
  }

  if not takes_expected_sediment(plan, cellar, goal) {
    panic("the search lost count of the sediment")
  }

  :found(plan)
}

fn takes_expected_sediment(plan: Plan, cellar: Cellar, goal: Goal) -> Bool {
  racked = cellar.vessels_with(goal.wines, :settling)
  for id in 0..cellar.vessels.size {
    expected = if racked.has(id) { goal.sediment_in(cellar, id) } else { 0 }
    if plan.sediment_taken_from(id) != expected { return false }
  }

  true
}

// Whenever this is true, `search` finds a sequence too.
pub fn is_easily_solved(cellar: Cellar, goal: Goal) -> Bool {
  start = Route(cellar, goal)
  not start.is_hopeless() and closest_route(start, quick_beams).is_finished()
}

// The allowances, with the fewest liters in all, that are found to be enough. Once the goal's own
// have been raised to these, `search` finds a sequence.
pub fn least_allowances(cellar: Cellar, goal: Goal) -> Allowances? {
  offer_for(cellar, goal, bottling_freely(cellar, copy goal))?.allowances
}

// Allowances that are enough, and the route that a search finds once they've been given.
data Offered { allowances: Allowances, route: Route }

// The search that a route's allowances lead to has room in its beam for others, which may bottle
// less.
fn offer_for(cellar: Cellar, goal: Goal, free: [Route]) -> Offered? {
  var offered: Offered? = none
  var allowances = Allowances.used(cellar, (try free.last()).cellar)
  loop {
    raised = Route(cellar, raised_to(allowances, copy goal))
    closest = closest_route(raised, bottling_beams)
    route = if closest.is_finished() {
      closest
    } else {
      raised.first_allowed(free) else return offered
    }

    if route.bottled >= allowances.total() { return Offered { allowances, route } }
    fewer = Allowances.used(cellar, route.cellar)
    offered = Offered { allowances: replace(edit allowances, fewer), route }
  }
}

fn raised_to(least: Allowances, take goal: Goal) -> Goal {
  goal.allowances.raise_to(least)
  goal
}

// A beam that's held to the allowances can miss a route that needs no more than they give. So once
// all have failed, this works out the very sequence that an offer of bottling would lead to.
fn as_offered(start: Route, goal: Goal) -> Route? {
  if start.is_hopeless() { return none }
  free = bottling_freely(start.cellar, copy goal)
  if start.first_allowed(free) is some(route) { return improved(start, route) }

  offered = try offer_for(start.cellar, goal, free)
  raised = Route(start.cellar, raised_to(offered.allowances, copy goal))
  start.first_allowed([improved(raised, offered.route)])
}

// No beam can do without one of the route's blends, but with that one withdrawn `as_offered` might.
// Asking takes too long to do for a route that bottles, as each offer of bottling would have to.
fn with_blends_withdrawn(cellar: Cellar, goal: Goal, route: Route) -> Route {
  if route.bottled > 0 { return route }
  for blend in route.blends {
    var stricter = copy cellar
    for other in cellar.permitted_blends() {
      stricter.set_permitted(other, other != blend and route.blends.has(other)) catch _ {
        panic("a permitted blend has a recipe")
      }
    }

    if as_offered(Route(stricter, goal), goal) is some(better) {
      return with_blends_withdrawn(stricter, goal, better)
    }
  }

  route
}

// Routes with any permitted blends and the largest allowances in range. The last bottles least.
fn bottling_freely(cellar: Cellar, take goal: Goal) -> List<Route> {
  for wine in cellar.wine_ids() { goal.allowances.set(wine, most_liters) }
  (start, blends) = (Route(cellar, goal), cellar.permitted_blends())
  first = explore(start, wide_bottling, blends)
  second = explore(start, in_turns_bottling, blends, to_beat: first)
  [first, second].filter(route => route.is_finished())
}

// Blending can't be undone, so even a permitted blend is tried only when nothing else has worked.
fn closest_route(start: Route, beams: [Beam]) -> Route {
  claim if (any beam in beams { explore(start, beam, []).is_finished() }) {
    result.is_finished() and (any beam in beams { result == explore(start, beam, []) })
  }

  permitted = start.cellar.permitted_blends()
  var closest = start
  for may_blend in [false, true] {
    if may_blend and permitted.is_empty() { break }
    for beam in beams {
      best = explore(start, beam, if may_blend { permitted } else { [] })
      if best.is_finished() { return best }
      if best.problems().size < closest.problems().size { closest = best }
    }
  }

  closest
}

// Keeping wines apart comes first, then bottling the fewest liters, and then blending the fewest.
fn improved(start: Route, finished: Route) -> Route {
  with_least_blended(start, with_least_bottled(start, finished))
}

// Other blends may take fewer liters, and so may one more, provided that each is needed.
fn with_least_blended(start: Route, finished: Route) -> Route {
  route = polished(start, finished)
  permitted = start.cellar.permitted_blends()
  if route.blends.is_empty() or route.blends.size == permitted.size { return route }

  for most_blends in [route.blends.size + 1, route.blends.size] {
    beam = Beam { ..sparing, may_bottle: route.bottled > 0, most_blends }
    found = explore(start, beam, permitted, to_beat: route)
    if found == route { break }
    other = polished(start, without_needless_blends(start, found))
    is_worth_its_blends = other.blends.size <= route.blends.size or other.blended < route.blended
    if is_worth_its_blends and beam.cost_of(other) < beam.cost_of(route) { return other }
  }

  route
}

// The route may have bottled wines that could have taken turns, or blended more than the
// remainders.
fn polished(start: Route, route: Route) -> Route {
  if route.bottled == 0 and route.blends.is_empty() { return route }
  beam = Beam { ..sparing, may_bottle: route.bottled > 0 }
  other = explore(start, beam, route.blends.sorted(), to_beat: route)
  if other.blends.size == route.blends.size { return other }
  polished(start, without_needless_blends(start, other))
}

// Makes only the blends that are needed, and of those the ones that leave least to bottle.
fn with_least_bottled(start: Route, finished: Route) -> Route {
  route = without_needless_blends(start, finished)
  permitted = start.cellar.permitted_blends()

  // `closest_route` has already tried to bottle less with none of the blends, and with all.
  if route.bottled == 0 or route.blends.is_empty() or route.blends.size == permitted.size {
    return route
  }

  for beam in plain_beams {
    other = explore(start, beam, route.blends.sorted())
    if other.is_finished() { return without_needless_blends(start, other) }
  }

  // Other blends, though no more of them, may bottle less.
  other = explore(start, Beam { ..wide_bottling, most_blends: route.blends.size }, permitted)
  if not other.is_finished() or other.bottled >= route.bottled { return route }
  if other.blends.sorted() == route.blends.sorted() {
    other
  } else {
    with_least_bottled(start, other)
  }
}

// Gives up one blend at a time, whatever that adds to the work, until all that are left are needed.
fn without_needless_blends(start: Route, finished: Route) -> Route {
  claim if finished.is_finished() { result.is_finished() }

  // However many it has given up, no beam can do without one more of those that are left.
  spec kept = result.cellar.blends_made_since(start.cellar)
  claim kept.size <= 1 or every blend in kept {
    every beam in all_beams { is_needed(blend, kept, start, beam) }
  }

  made = finished.cellar.blends_made_since(start.cellar)

  // `closest_route` has already tried to do without any.
  if made.size <= 1 { return finished }
  for beam in all_beams {
    for at, blend in made {
      invariant every done in 0..at { is_needed(made[done], made, start, beam) }

      other = explore(start, beam, made.filter(it => it != blend))
      if other.is_finished() { return without_needless_blends(start, other) }
    }
  }

  finished
}

spec fn is_needed(blend: WineId, blends: [WineId], start: Route, beam: Beam) -> Bool {
  not explore(start, beam, blends.filter(it => it != blend)).is_finished()
}

// What a beam weighs routes by, in the order that these count.
data Cost { bottled: Int, blended: Int, effort: Int }

Cost is Ordered

fn Beam.cost_of(self, route: Route) -> Cost {
  Cost {
    bottled: route.bottled,
    blended: if @blends_least { route.blended } else { 0 },
    effort: route.effort,
  }
}

fn Beam.cost_after(self, route: Route, transfer: Transfer) -> Cost {
  Cost {
    bottled: route.bottled + transfer.bottled,
    blended: if @blends_least { route.blended_by_then(route.cellar_after(transfer)) } else { 0 },
    effort: route.effort + transfer.effort,
  }
}

fn Beam.rank(self, route: Route) -> (Int, Cost) { (route.problems().size, @cost_of(route)) }

// A route with one more transfer, which is ranked before any cellar is copied for it. Few are ever
// followed, so until one's turn comes it has only a fit, and `cost` is the least it could be.
data Branch { number: Int, parent: Size, pool: Frozen<Pool>, way: Way, cost: Cost }
type Way = fit(Fit) | transfer(Transfer)

fn is_before(a: Branch, b: Branch) -> Bool {
  if a.cost == b.cost { a.number < b.number } else { a.cost < b.cost }
}

// Branches that leave as many problems. A route that has only put off a wine's bottling would look
// better than one that has done it, as would one that has put off a turn, so in such beams they
// queue by the problems left.
type Rivals = Map<List<VesselId>, Heap<Branch>>

// The route that leaves the fewest problems, and then costs least. That's
// `to_beat`, if none is found that's better.
fn explore(start: Route, beam: Beam, blends: [WineId], to_beat: read Route? = none) -> Route {
  var best: Route = to_beat else start
  if beam.may_bottle and start.allowances.liters.is_empty() { return best }

  var first = Route { ..start, takes_turns: beam.takes_turns }
  if not beam.may_bottle { first.allowances = Allowances {} }

  // With all the permitted blends it goes on even so, to find the vessels that a dead end names.
  layout = first.layout(blends)
  has_fewer_blends = blends.size < start.cellar.permitted_blends().size
  if layout == :impossible and (has_fewer_blends or beam.keeps_to_layout) { return best }
  kept_to = if beam.keeps_to_layout { layout } else { Layout.unknown }

  var routes: List<Route> = [first], seen = Set.of([start.contents()]), known = JarSets()

  // However many wines can simply be poured back, no beam is too narrow to find that.
  if beam.takes_turns {
    plain = first.with_wines_poured_back(edit known)
    if beam.rank(plain) < beam.rank(best) { best = plain }
    if seen.add(plain.contents()) { routes.push(plain) }
  }

  while not routes.is_empty() {
    var branches = branches_of(routes, beam, blends, kept_to, edit known), followed = List<Route>()

    // Routes compete only with those that are as far along, so one that's making room survives.
    for problems in branches.keys().sorted() {
      // It takes at least a pour to settle two problems, which rules out routes that can't win.
      bar = if best.is_finished() {
        Cost { ..beam.cost_of(best), effort: best.effort - problems * pour_effort / 2 }
      } else {
        Cost { bottled: Int.max_value(), blended: 0, effort: 0 }
      }

      followed.append(follow_best(routes, edit branches[problems], beam, bar, edit seen))
    }

    routes = followed
    if routes.first() is some(leader) and beam.rank(leader) < beam.rank(best) { best = leader }
  }

  best
}

// The branches, by the number of problems that they leave.
fn branches_of(
  routes: [Route],
  beam: Beam,
  blends: [WineId],
  layout: Layout,
  edit known: JarSets,
) -> Map<Int, Rivals> {
  var branches = Map<Int, Rivals>()
  for parent, route in routes {
    problems = route.problems().size
    has_enough = beam.most_blends is some(most) and route.blends.size >= most
    for each_pool in take route.pools(if has_enough { route.blends } else { blends }) {
      pool = Frozen.of(each_pool)
      liters = pool.liters(route.cellar)
      fits = homes(route.cellar, pool, route.allowances, beam.ways, edit known, layout: layout)
      if fits.is_empty() { continue }
      edit rivals = branches.get_or_insert(problems - route.problems_solved_by(pool), Map())
      left = if beam.may_bottle or beam.takes_turns { route.origins_left_by(pool) } else { [] }
      edit queue = rivals.get_or_insert(left, Heap())
      if beam.blends_least {
        surplus = max(liters - (fits.map(fit => fit.most).max() else 0), 0)
        for transfer in take splits(route.cellar, pool, surplus, route.allowances, edit known) {
          cost = beam.cost_after(route, transfer)
          queue.push(
            Branch { number: queue.size, parent, pool, way: :transfer(transfer), cost },
            is_before,
          )
        }
      }

      for fit in take fits {
        (bottled, effort) =
          (route.bottled + max(liters - fit.most, 0), route.effort + fit.least_effort)
        cost = Cost { ..beam.cost_of(route), bottled, effort }
        queue.push(Branch { number: queue.size, parent, pool, way: :fit(fit), cost }, is_before)
      }
    }
  }

  branches
}

// Takes from each queue in turn until the beam is full.
fn follow_best(
  routes: [Route],
  edit rivals: Rivals,
  beam: Beam,
  bar: Cost,
  edit seen: Set<List<Contents>>,
) -> List<Route> {
  var followed = List<Route>()
  while followed.size < beam.width {
    var round = List<Route>()
    for _, edit queue in rivals {
      if follow_next(routes, edit queue, beam, bar, edit seen) is some(route) { round.push(route) }
    }

    if round.is_empty() { break }
    round.sort_by(route => beam.cost_of(route))
    followed.append(round)
  }

  followed.truncate(beam.width)
  followed
}

// The first of the branches that leads somewhere new, unless it fails to beat `bar`.
fn follow_next(
  routes: [Route],
  edit queue: Heap<Branch>,
  beam: Beam,
  bar: Cost,
  edit seen: Set<List<Contents>>,
) -> Route? {
  loop {
    branch = try queue.pop(is_before)
    if branch.cost >= bar { return none }
    parent = routes[branch.parent]
    match branch.way {
      :transfer(transfer) => {
        route = parent.then(branch.pool, transfer)
        if seen.add(route.contents()) { return route }
      }
      :fit(fit) => {
        transfer =
          transfer_into(parent.cellar, branch.pool, fit.vessels(), parent.allowances) else continue
        cost = beam.cost_after(parent, transfer)
        queue.push(Branch { ..branch, way: :transfer(transfer), cost }, is_before)
      }
    }
  }
}
