// A sequence that's partly worked out, and the wine that it could move next.
import ../rules/allowances { Allowances }
import ../rules/cellar { Cellar }
import ../rules/plan { Step, after_step }
import ../rules/request { Goal }
import ../rules/vessel { Contents, VesselId }
import ../rules/wine { WineId }
import ./fit { JarSets }
import ./layout { Layout, Need, lay_out }
import ./transfer { Pool, Racking, Transfer, homes, spaces_in, transfer_into }

// What a transfer does for a route. If it solves no problem, it only makes room for another. That's
// a turn if it sets wine aside while no other is, and otherwise a detour.
pub type Purpose = progress | turn | detour

// `waiting` is the settling wine that has yet to reach aging, and `allowances` are what's left.
pub data Route {
  cellar: Cellar,
  waiting: List<Racking>,
  allowances: Allowances,
  steps: List<Step> = [],
  blends: List<WineId> = [],
  bottled: Int = 0,
  blended: Int = 0,  // These are the liters that have been turned into a blend.
  effort: Int = 0,
  turns: Int = 0,
  detours: Int = 0,
}

pub fn Route.new(cellar: Cellar, goal: Goal) -> Route {
  waiting = cellar.vessels_with(goal.wines, :settling)
    .map(id => Racking { vessel: id, sediment: goal.sediment_in(cellar, id) })

  Route { cellar, waiting, allowances: goal.usable_allowances(cellar) }
}

// The vessels that still need something done.
pub fn Route.problems(self) -> List<VesselId> {
  @waiting.map(racking => racking.vessel) + @cellar.low_vessels()
}

// Where that same wine was before the route began, which is where the family sees it.
pub fn Route.origins_of_problems(self) -> List<VesselId> {
  var origins = @cellar.low_vessels()
  for racking in @waiting {
    if not origins.has(racking.origin()) { origins.push(racking.origin()) }
  }

  origins.sorted()
}

pub fn Route.is_finished(self) -> Bool { @problems().is_empty() }

// Whether there can be no sequence. This is far quicker than a search that fails.
pub fn Route.is_hopeless(self) -> Bool { @layout(@cellar.permitted_blends()) == :impossible }

// Where the wines could end up, if these blends may be made.
pub fn Route.layout(self, blends: [WineId]) -> Layout {
  if not @has_room_to_rack() { return :impossible }

  // A small wine has few vessels to choose from, so it goes first.
  var needs = families(@cellar, blends).map(wines => Need {
    wines,
    liters: @whole_of(wines).liters(@cellar),
    most_over: wines.sum(wine => Int(@allowances.for_wine(wine))),
  })

  needs.retain(need => need.liters > need.most_over)
  needs.sort_by(need => need.liters)

  // A vessel that has aging wine is the last to be tried.
  var usable =
    @cellar.vessels_where(it => it.is_free() or it.is_at(:aging)) + @waiting.map(it => it.vessel)
  usable.sort_by(id => (@cellar.vessels[id].is_at(:aging), -@cellar.vessels[id].capacity))
  lay_out(needs, spaces_in(@cellar, usable, :aging))
}

// A vessel's clear wine needs room elsewhere before the vessel can be used again. That's easiest
// if the smallest go first.
fn Route.has_room_to_rack(self) -> Bool {
  open = @cellar.vessels.filter(it => it.is_free() or it.is_at(:aging))
  var room = open.sum(vessel => vessel.room()) + @allowances.total()
  for racking in @waiting.sorted_by(it => it.clear_liters(@cellar)) {
    room -= racking.clear_liters(@cellar)
    if room < 0 { return false }
    room += @cellar.vessels[racking.vessel].capacity
  }

  true
}

// The wines, in the groups that these blends would let meet.
fn families(cellar: Cellar, blends: [WineId]) -> List<List<WineId>> {
  var found = cellar.wine_ids().map(wine => List.filled(1, wine))
  for blend in blends {
    joined = found.filter(wines => wines.any(wine => cellar.is_part_of(wine, blend)))
    found.retain(wines => not joined.has(wines))
    found.push(joined.flat_map(wines => wines))
  }

  found
}

// The first of these routes, which go on from this one, that keeps to its allowances.
pub fn Route.first_allowed(self, routes: [Route]) -> Route? {
  routes.first_where(route => @allowances.cover(@cellar, route.cellar))
}

pub fn Route.contents(self) -> List<Contents> { @cellar.vessels.map(vessel => vessel.contents) }

pub fn Route.problems_solved_by(self, pool: Pool) -> Int {
  if pool.stage != :aging { return 0 }
  pool.racked.size + pool.held.count(id => @cellar.vessels[id].is_low(@cellar.level))
}

// `blends` are the permitted blends that the search may make.
pub fn Route.pools(self, blends: [WineId]) -> List<Pool> {
  var pools = List<Pool>()
  for id, wine in @cellar.wines {
    pools.append(@pools_of([id]))
    if blends.has(id) and wine.recipe is some(recipe) {
      for pool in take @pools_of([id, recipe.first, recipe.second]) {
        if not pools.has(pool) { pools.push(pool) }
      }
    }
  }

  // Settling wine can also wait somewhere else, which frees its vessel.
  for racking in @waiting {
    pools.push(Pool { racked: [racking], held: [], stage: :settling })
  }

  pools
}

pub fn Route.purpose_of(self, pool: Pool) -> Purpose {
  if @problems_solved_by(pool) > 0 { return :progress }
  if pool.stage == :settling and @waiting.all(it => it.came_from is none) { :turn } else { :detour }
}

fn Route.pools_of(self, wines: [WineId]) -> List<Pool> {
  whole = @whole_of(wines)
  var groups = groups_of(whole.racked)
  if not whole.held.is_empty() { groups.push([]) }
  groups.map(racked => Pool { racked, held: whole.held, stage: :aging })
}

// All of these wines that's waiting or aging.
fn Route.whole_of(self, wines: [WineId]) -> Pool {
  settling = @cellar.vessels_with(wines, :settling)
  racked = @waiting.filter(racking => settling.has(racking.vessel))
  Pool { racked, held: @cellar.vessels_with(wines, :aging), stage: :aging }
}

// A wine's vessels are racked one at a time, or all together.
fn groups_of(rackings: [Racking]) -> List<List<Racking>> {
  var groups = List<List<Racking>>()
  for racking in rackings { groups.push([racking]) }
  if rackings.size > 1 { groups.push(rackings) }
  groups
}

pub fn Route.cellar_after(self, transfer: Transfer) -> Cellar {
  after_step(@cellar, transfer.steps().flat_map(step => step.acts)) catch _ {
    panic("a transfer broke a rule")
  }
}

// The liters that it would have blended in all, if it went on to this cellar.
pub fn Route.blended_by_then(self, later: Cellar) -> Int {
  @blended + blended_in(later) - blended_in(@cellar)
}

fn blended_in(cellar: Cellar) -> Int { cellar.wines.sum(wine => Int(wine.account.blended_in)) }

pub fn Route.then(self, pool: Pool, transfer: Transfer) -> Route {
  cellar = @cellar_after(transfer)

  // Wine that was only set aside is still waiting, though it has left its sediment behind.
  var waiting = @waiting.filter(racking => not pool.racked.has(racking))
  for id, vessel in cellar.vessels {
    if vessel.is_at(:settling) and @cellar.vessels[id].is_free() {
      waiting.push(Racking { vessel: id, sediment: 0, came_from: pool.racked[0].origin() })
    }
  }

  purpose = @purpose_of(pool)
  var allowances = @allowances
  allowances.spend(@cellar, cellar)
  Route {
    cellar,
    waiting,
    allowances,
    steps: @steps + transfer.steps(),
    blends: @blends + cellar.blends_made_since(@cellar).filter(it => not @blends.has(it)),
    bottled: @bottled + transfer.bottled,
    blended: @blended_by_then(cellar),
    effort: @effort + transfer.effort,
    turns: if purpose == :turn { @turns + 1 } else { @turns },
    detours: if purpose == :detour { @detours + 1 } else { @detours },
  }
}

// Sets each wine aside in turn, washes its vessel and pours it back, wherever that leaves the
// vessel properly full. The same vessels are free afterward, so no wine gets in another's way.
pub fn Route.with_wines_poured_back(self, edit known: JarSets) -> Route {
  var route = self
  for racking in @waiting {
    if racking.clear_liters(@cellar) < @cellar.vessels[racking.vessel].least(@cellar.level) {
      continue
    }

    out = Pool { racked: [racking], held: [], stage: :settling }
    spares = homes(route.cellar, out, Allowances {}, 1, edit known).first()?.vessels() else continue
    aside = route.after_pouring(out, spares)
    racked = aside.waiting.filter(it => spares.has(it.vessel))
    route = aside.after_pouring(Pool { racked, held: [], stage: :aging }, [racking.vessel])
  }

  route
}

fn Route.after_pouring(self, pool: Pool, into: [VesselId]) -> Route {
  @then(pool, transfer_into(@cellar, pool, into, Allowances {}) else panic("the wine fits there"))
}
