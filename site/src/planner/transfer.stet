// Works out single transfers. Racking, topping up and moving to a smaller qvevri are all the same
// job here: pool some wine, and share it among a set of vessels that it fills properly.
import ../rules/act { Act }
import ../rules/allowances { Allowances }
import ../rules/cellar { Cellar }
import ../rules/plan { Step }
import ../rules/shares { Share, pours }
import ../rules/vessel { VesselId }
import ../rules/wine { Stage, WineId }
import ./fit { Fit, JarSets, Space, Spaces, fits, overflowing_fits }
import ./layout { Layout }

// These weigh one sequence against another. Scrubbing a qvevri is more work than rinsing a jar.
pub const pour_effort = 10
const qvevri_wash_effort = 12
const jar_wash_effort = 5

// A vessel of settling wine that's to be emptied, and the liters of sediment expected in it.
// If the wine was set aside there, `came_from` is where it was before the sequence began.
pub data Racking { vessel: VesselId, sediment: Int, came_from: VesselId? = none }

pub fn Racking.origin(self) -> VesselId { @came_from else @vessel }

// The wine in `racked` has to move. The wine in `held` is aging already, and may stay or move.
pub data Pool { racked: List<Racking>, held: List<VesselId>, stage: Stage }

pub data Transfer { washes: List<VesselId>, acts: List<Act>, bottled: Int, effort: Int }

pub fn Transfer.steps(self) -> List<Step> {
  @washes.map(id => Step { acts: [:wash(id)] }) + [Step { acts: @acts }]
}

// Sets of vessels that the pool could be shared among: up to `limit` that hold it all, and about as
// many that leave a surplus which the allowances might cover. Wine ages only where `layout` lets
// it.
pub fn homes(
  cellar: Cellar,
  pool: Pool,
  allowances: Allowances,
  limit: Size,
  edit known: JarSets,
  layout: Layout = :unknown,
) -> List<Fit> {
  wine = pool.first_wine(cellar)
  var spaces = Spaces {}
  for id, vessel in cellar.vessels {
    if not vessel.is_free() and not pool.held.has(id) { continue }
    if pool.stage == :aging and layout.bars(wine, id) { continue }
    add_space(edit spaces, cellar, id, pool.stage)
  }

  liters = pool.liters(cellar)
  var found = fits(liters, spaces, limit, edit known)
  if pool.stage == :aging and not allowances.liters.is_empty() {
    most_over = bottlings(cellar, pool.sources(cellar), liters, allowances).sum(it => it.liters)
    if most_over > 0 {
      found.append(overflowing_fits(liters, most_over, spaces, limit, edit known))
    }
  }

  found
}

// Takes as much as it can of `surplus` from the sources in turn, each under its own wine's
// allowance.
pub fn bottlings(
  cellar: Cellar,
  sources: [Share],
  take surplus: Int,
  allowances: Allowances,
) -> List<Share> {
  var taken = List<Share>()
  for source in sources {
    lot = cellar.vessels[source.vessel].lot() else continue
    spent =
      taken.filter(it => cellar.vessels[it.vessel].liters_of(lot.wine) > 0).sum(it => it.liters)
    liters = min(min(surplus, source.liters), allowances.for_wine(lot.wine) - spent)
    if liters > 0 { taken.push(Share { ..source, liters }) }
    surplus -= liters
  }

  taken
}

// Those of the `origins` whose wine would still need something done after a transfer of this pool.
pub fn Pool.leaves(self, origins: [VesselId]) -> List<VesselId> {
  if @stage != :aging { return origins }
  origins.filter(id => not @held.has(id) and not @racked.any(it => it.origin() == id))
}

fn Pool.first_wine(self, cellar: Cellar) -> WineId {
  id = @racked.first()?.vessel else @held[0]
  cellar.vessels[id].lot()?.wine else panic("a pool's vessels have wine in them")
}

// The clear wine in each of the pool's vessels.
pub fn Pool.sources(self, cellar: Cellar) -> List<Share> {
  @racked.map(it => Share { vessel: it.vessel, liters: it.clear_liters(cellar) })
    + @held.map(id => Share { vessel: id, liters: cellar.vessels[id].liters() })
}

pub fn Racking.clear_liters(self, cellar: Cellar) -> Int {
  cellar.vessels[@vessel].liters() - @sediment
}

pub fn Pool.liters(self, cellar: Cellar) -> Int {
  @racked.sum(racking => racking.clear_liters(cellar))
    + @held.sum(id => cellar.vessels[id].liters())
}

// Only aging wine has a level to reach.
fn least_in(cellar: Cellar, id: VesselId, stage: Stage) -> Int {
  if stage == :aging { cellar.vessels[id].least(cellar.level) } else { 1 }
}

fn wash_effort(cellar: Cellar, id: VesselId) -> Int {
  if cellar.vessels[id].kind == :jar { jar_wash_effort } else { qvevri_wash_effort }
}

pub fn space_in(cellar: Cellar, id: VesselId, stage: Stage) -> Space {
  vessel = cellar.vessels[id]
  effort = match vessel.contents {
    :clean => pour_effort
    :unwashed => pour_effort + wash_effort(cellar, id)
    else => if vessel.is_low(cellar.level) { 0 } else { -pour_effort }
  }

  Space { vessel: id, least: least_in(cellar, id, stage), most: vessel.capacity, effort }
}

// Each kind keeps the order that its vessels are given in.
pub fn spaces_in(cellar: Cellar, vessels: [VesselId], stage: Stage) -> Spaces {
  var spaces = Spaces {}
  for id in vessels { add_space(edit spaces, cellar, id, stage) }
  spaces
}

fn add_space(edit spaces: Spaces, cellar: Cellar, id: VesselId, stage: Stage) {
  edit same_kind = if cellar.vessels[id].kind == :jar { spaces.jars } else { spaces.qvevri }
  same_kind.push(space_in(cellar, id, stage))
}

// This is none if no wine would move, or if the allowances don't cover what's left over.
pub fn transfer_into(
  cellar: Cellar,
  pool: Pool,
  chosen: [VesselId],
  allowances: Allowances,
) -> Transfer? {
  sources = pool.sources(cellar)
  var giving = sources.filter(it => not chosen.has(it.vessel)), getting = List<Share>()

  // A vessel that's kept is bottled from last, and never emptied, since it would then need a wash.
  kept =
    sources.filter(it => chosen.has(it.vessel)).map(it => Share { ..it, liters: it.liters - 1 })
  surplus = max(pool.liters(cellar) - chosen.sum(id => Int(cellar.vessels[id].capacity)), 0)
  bottled = bottlings(cellar, giving + kept, surplus, allowances)
  if bottled.sum(it => it.liters) < surplus { return none }

  for edit share in giving { share.liters -= liters_from(share.vessel, bottled) }
  for share in final_shares(cellar, pool.liters(cellar), pool.stage, chosen) {
    gain = share.liters - cellar.vessels[share.vessel].liters() + liters_from(share.vessel, bottled)
    if gain > 0 { getting.push(Share { ..share, liters: gain }) }
    if gain < 0 { giving.push(Share { ..share, liters: -gain }) }
  }

  // A vessel that's kept is bottled from before the pours, which may turn its wine into a blend.
  var acts = pours(giving, getting, pool.stage)
  for share in bottled {
    acts.insert(
      if chosen.has(share.vessel) { 0 } else { acts.size },
      :remove(share.vessel, share.liters, :bottles),
    )
  }

  transfer = transfer_of(cellar, pool, chosen, acts)
  if transfer.acts.is_empty() { none } else { transfer }
}

// Adds the washes and the sediment to the acts that move the pool's clear wine.
pub fn transfer_of(
  cellar: Cellar,
  pool: Pool,
  chosen: [VesselId],
  take acts: List<Act>,
) -> Transfer {
  bottled = acts.sum(act => if act is :remove(_, _, :bottles) { act.liters() } else { 0 })
  washes = chosen.filter(id => cellar.vessels[id].contents == :unwashed)
  effort = acts.size * pour_effort + washes.sum(id => wash_effort(cellar, id))
  for racking in pool.racked {
    if racking.sediment > 0 {
      acts.push(:remove(racking.vessel, racking.sediment, :sediment))
    }
  }

  Transfer { washes, acts, bottled, effort }
}

pub fn liters_from(id: VesselId, shares: [Share]) -> Int {
  shares.first_where(share => share.vessel == id)?.liters else 0
}

// What each chosen vessel ends with. One that's full enough already is opened only if it must be.
pub fn final_shares(cellar: Cellar, total: Int, stage: Stage, chosen: [VesselId]) -> List<Share> {
  var opened = List<Share>(), sealed = List<Share>()
  for id in chosen {
    (liters, least) = (cellar.vessels[id].liters(), least_in(cellar, id, stage))
    edit shares = if liters < least { opened } else { sealed }
    shares.push(Share { vessel: id, liters: max(liters, least) })
  }

  // What's over goes to the opened vessels in proportion to their room, so that each has a margin.
  var spare = total - (opened + sealed).sum(share => share.liters)
  var room_left = opened.sum(share => cellar.vessels[share.vessel].capacity - share.liters)
  for edit share in opened {
    if spare <= 0 or room_left == 0 { break }
    room = cellar.vessels[share.vessel].capacity - share.liters
    extra = min(room, spare * room / room_left)
    share.liters += extra
    spare -= extra
    room_left -= room
  }

  // The sealed ones take anything that's still over, or give what's lacking.
  for edit share in sealed {
    least = least_in(cellar, share.vessel, stage)
    liters = (share.liters + spare).clamp(least, cellar.vessels[share.vessel].capacity)
    spare -= liters - share.liters
    share.liters = liters
  }

  opened + sealed
}
