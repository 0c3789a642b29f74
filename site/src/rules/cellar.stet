// The cellar and its rules. No other file can change a Cellar, so whatever is claimed here holds
// for work done by hand and for every planned sequence alike.
import ./act { Act, Pour, Refusal }
import ./vessel { FillLevel, Kind, Liters, Lot, Vessel, VesselId }
import ./wine { Account, Color, Fate, Stage, Wine, WineId }

pub type Cellar {
  pub readonly vessels: List<Vessel>,
  pub readonly wines: List<Wine>,
  pub readonly level: FillLevel,
}
  // No vessel is overfilled.
  claim every vessel in @vessels { vessel.liters() <= vessel.capacity }
  // Every liter in a vessel belongs to a wine, and each wine's account matches its vessels.
  claim every vessel in @vessels {
    if vessel.contents is :holds(lot) { lot.wine < @wines.size }
  }
  claim every id in 0..@wines.size {
    @wines[id].account.remaining() == @vessels.sum(vessel => vessel.liters_of(id))
  }
  // Every harvested liter is wine, in a vessel or in bottles, or sediment, or a recorded loss.
  claim @wines.sum(wine => wine.account.harvested)
    == @vessels.sum(vessel => vessel.liters())
      + @wines.sum(wine => wine.account.bottled)
      + @wines.sum(wine => wine.account.sediment)
      + @wines.sum(wine => wine.account.lost)

pub fn Cellar.new() -> Cellar { Cellar { vessels: [], wines: [], level: 95 } }

pub fn Cellar.set_level(edit self, level: FillLevel) { @level = level }

pub fn Cellar.add_vessel(edit self, name: Str, kind: Kind, capacity: Liters) -> ignorable VesselId {
  @vessels.push(Vessel { name, kind, capacity })
  @vessels.size - 1
}

pub fn Cellar.add_wine(edit self, name: Str, color: Color) -> WineId {
  @wines.push(Wine { name, color })
  @wines.size - 1
}

// Puts newly pressed wine in a clean vessel. This is the only way that liters enter the cellar.
pub fn Cellar.harvest(edit self, wine: WineId, to: VesselId, liters: Liters) {
  claim if succeeds { (old @vessels)[to].contents == :clean } else { identical(self, old self) }

  if wine >= @wines.size or to >= @vessels.size { fail Refusal.unknown }
  if @vessels[to].contents == :unwashed { fail Refusal.unwashed(to) }
  if @vessels[to].contents != :clean { fail Refusal.occupied(to) }
  if liters > @vessels[to].capacity { fail Refusal.overfills(to) }
  @vessels[to].contents = :holds(Lot { wine, stage: :fermenting, liters })
  @wines[wine].account.harvested += liters
}

pub fn Cellar.apply(edit self, act: Act) {
  claim if fails { identical(self, old self) }
  claim @level == old @level and @vessels.size == old @vessels.size

  // An unwashed vessel stays empty until it's washed, and an emptied one always needs a wash.
  claim every id, was in old @vessels {
    if was.contents == :unwashed and act != :wash(id) { @vessels[id].contents == :unwashed }
  }

  claim every id, was in old @vessels {
    if was.liters() > 0 and @vessels[id].liters() == 0 { @vessels[id].contents == :unwashed }
  }

  // The rules can't be met by stretching a vessel, or by rewriting a harvest.
  claim every id, was in old @vessels { @vessels[id].capacity == was.capacity }
  claim every id, was in old @wines { @wines[id].account.harvested == was.account.harvested }

  match act {
    :pour(pour) => @pour(pour)
    :remove(from, liters, fate) => @remove(from, liters, fate)
    :advance(id) => @advance(id)
    :wash(id) => @wash(id)
  }
}

// The cellar as it would be after all these acts. It fails if any of them is refused.
pub fn Cellar.after(self, acts: [Act]) -> Cellar {
  var cellar = self
  for act in acts { cellar.apply(act) }
  cellar
}

// The wine that a vessel would hold once `wine` was poured in, if it may be.
pub fn Cellar.wine_after_pouring(self, wine: WineId, stage: Stage, to: VesselId) -> WineId {
  target = @vessels.get(to) else fail Refusal.unknown
  match target.contents {
    :clean => wine
    :unwashed => fail Refusal.unwashed(to)
    :retired => fail Refusal.unknown
    :holds(lot) => {
      if lot.stage != stage { fail Refusal.occupied(to) }
      if lot.wine != wine { fail Refusal.not_permitted(to) }
      wine
    }
  }
}

fn Cellar.pour(edit self, pour: Pour) {
  claim if succeeds {
    @vessels[pour.from].liters() == (old @vessels)[pour.from].liters() - pour.liters
      and @vessels[pour.to].liters() == (old @vessels)[pour.to].liters() + pour.liters
  }

  Pour { from, to, liters, stage } = pour
  if from == to { fail Refusal.same_vessel }
  source = @lot_with(from, liters)
  if not can_pour_as(source.stage, stage) { fail Refusal.wrong_stage }
  wine = @wine_after_pouring(source.wine, stage, to)
  if liters > @vessels[to].room() { fail Refusal.overfills(to) }

  @vessels[to].contents = :holds(Lot { wine, stage, liters: @vessels[to].liters() + liters })
  @vessels[from].contents = source.without(liters)
}

// Wine never skips a stage or goes back to one, so aging wine can't escape its fill level.
table can_pour_as(from: Stage, to: Stage) -> Bool {
  :fermenting | :fermenting or :settling => true
  :settling   | :settling or :aging      => true
  :aging      | :aging                   => true
  _           | _                        => false
}

fn Cellar.remove(edit self, from: VesselId, liters: Liters, fate: Fate) {
  source = @lot_with(from, liters)
  if fate == :bottles and source.stage != :aging { fail Refusal.wrong_stage }

  @vessels[from].contents = source.without(liters)
  match fate {
    :sediment => @wines[source.wine].account.sediment += liters
    :loss => @wines[source.wine].account.lost += liters
    :bottles => @wines[source.wine].account.bottled += liters
  }
}

fn Cellar.advance(edit self, id: VesselId) {
  lot = @lot_with(id, 1)
  stage = lot.stage.next() else fail Refusal.wrong_stage
  if stage == :bottled { fail Refusal.wrong_stage }
  @vessels[id].contents = :holds(Lot { ..lot, stage })
}

fn Cellar.wash(edit self, id: VesselId) {
  if id >= @vessels.size { fail Refusal.unknown }
  if @vessels[id].contents != :unwashed { fail Refusal.needs_no_wash(id) }
  @vessels[id].contents = :clean
}

// What's in a vessel, provided that it's at least this many liters.
fn Cellar.lot_with(self, id: VesselId, liters: Liters) -> Lot {
  vessel = @vessels.get(id) else fail Refusal.unknown
  lot = vessel.lot() else fail Refusal.too_little(id)
  if lot.liters < liters { fail Refusal.too_little(id) }
  lot
}
