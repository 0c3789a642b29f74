// The cellar and its rules. No other file can change a Cellar, so whatever is claimed here holds
// for work done by hand and for every planned sequence alike.
import json { Json }
import ./act { Act, Pour, Refusal }
import ./laws {
  all_removed, arrives_as_poured, blends_as_permitted, books_its_blend, books_its_removal,
  can_give_back, changes_only_contents, comes_of, covers, differ_only_at, is_given_back, is_sound,
  keeps_stages_in_order, moves_its_liters, permits, permits_as, total, waits_for_a_wash,
}
import ./vessel { FillLevel, Kind, Liters, Lot, Vessel, VesselId }
import ./wine { Account, Color, Fate, Recipe, Stage, Wine, WineId }

pub type Cellar {
  pub readonly vessels: List<Vessel>,
  pub readonly wines: List<Wine>,
  pub readonly level: FillLevel,
}
  // No vessel is overfilled.
  claim every vessel in @vessels { vessel.liters() <= vessel.capacity }
  // Every liter in a vessel belongs to a wine, and each wine's account matches its vessels.
  claim every vessel in @vessels {
    if vessel.contents is :holds(lot) { lot.wine < @wines.size }
  }
  // allow(slow-guard): A family has dozens of wines and vessels at most.
  claim every id in 0..@wines.size {
    remaining(@wines[id].account) == @vessels.sum(vessel => vessel.liters_of(id))
  }
  // Every harvested liter is wine, in a vessel or in bottles, or sediment, or a recorded loss.
  claim @wines.sum(wine => wine.account.harvested)
    == @vessels.sum(vessel => vessel.liters())
      + @wines.sum(wine => wine.account.bottled)
      + @wines.sum(wine => wine.account.sediment)
      + @wines.sum(wine => wine.account.lost)
  // Wine in a vessel is never called bottled, which would take it off the board.
  claim every vessel in @vessels { not vessel.is_at(:bottled) }
  // A blend is made of two earlier wines that had none, so withdrawing it keeps them apart.
  // allow(slow-guard): A family has dozens of wines at most.
  claim every id, wine in @wines {
    if wine.recipe is some(Recipe { first, second, .. }) {
      first < id
        and second < id
        and first != second
        and (every earlier in 0..id { not covers(@wines, earlier, first, second) })
    }
  }
  // The rest are about changes, and bind any method that's added later too.
  claim every method {
    if fails { identical(self, old self) }
  }
  claim every method {
    @vessels.size >= old @vessels.size and @wines.size >= old @wines.size
  }
  // An emptied vessel is unwashed, and only a wash makes it fit for wine again.
  claim every method {
    every id, was in old @vessels {
      if was.contents is :holds(_) { @vessels[id].contents is :holds(_) | :unwashed }
    }
  }
  claim every pub method except [apply] {
    every id, was in old @vessels {
      if was.contents == :unwashed { @vessels[id].contents is :unwashed | :retired }
    }
  }
  // A retired vessel is never used again.
  claim every method {
    every id, was in old @vessels {
      if was.contents == :retired { @vessels[id].contents == :retired }
    }
  }
  // Only an act moves or changes wine that's in a vessel, and only a harvest or a corrected loss
  // brings more.
  claim every pub method except [apply, harvest, give_back] {
    (every id, was in old @vessels { @vessels[id].lot() == was.lot() })
      and (every id, was in old @wines { @wines[id].account == was.account })
  }
  // No other work grants or withdraws a permission, or moves the fill level.
  claim every method except [set_permitted] {
    every id, was in old @wines { @wines[id].recipe == was.recipe }
  }
  claim every method except [add_blend] {
    every id in old @wines.size..@wines.size { @wines[id].recipe is none }
  }
  claim every method except [set_level] { @level == old @level }

// The liters that an account says are still in vessels.
spec fn remaining(account: Account) -> Int {
  account.harvested
    + account.blended_in
    - account.blended_out
    - account.bottled
    - account.sediment
    - account.lost
}

// A saved cellar that breaks one of those claims isn't loaded.
pub Cellar is Json

pub fn Cellar.new() -> Cellar { Cellar { vessels: [], wines: [], level: 95 } }

pub fn Cellar.vessels_where(self, is_wanted: fn(Vessel) -> Bool) -> List<VesselId> {
  var found = List<VesselId>()
  for id, vessel in @vessels {
    if is_wanted(vessel) { found.push(id) }
  }

  found
}

pub fn Cellar.vessels_with(self, wines: [WineId], stage: Stage) -> List<VesselId> {
  claim every id, vessel in @vessels {
    result.has(id)
      == (vessel.contents is :holds(lot) and lot.stage == stage and wines.has(lot.wine))
  }

  @vessels_where(it => it.contents is :holds(lot) and lot.stage == stage and wines.has(lot.wine))
}

pub fn Cellar.vessels_of(self, kind: Kind) -> List<VesselId> {
  @vessels_where(it => it.kind == kind and it.contents != :retired)
}

pub fn Cellar.low_vessels(self) -> List<VesselId> {
  claim every id, vessel in @vessels { result.has(id) == vessel.is_low(@level) }

  @vessels_where(it => it.is_low(@level))
}

pub fn Cellar.wine_name_in(self, id: VesselId) -> Text {
  if @vessels[id].contents is :holds(lot) { @wines[lot.wine].name } else { "" }
}

pub fn Cellar.set_level(edit self, level: FillLevel) {
  claim @level == level and @vessels == old @vessels and @wines == old @wines

  @level = level
}

pub fn Cellar.add_vessel(edit self, name: Str, kind: Kind, capacity: Liters) -> ignorable VesselId {
  claim @vessels == old @vessels + [Vessel { name, kind, capacity, contents: :clean }]
  claim result == old @vessels.size and @wines == old @wines

  @vessels.push(Vessel { name, kind, capacity })
  @vessels.size - 1
}

pub fn Cellar.edit_vessel(edit self, id: VesselId, name: Str, kind: Kind, capacity: Liters) {
  claim succeeds == (id < old @vessels.size and capacity >= (old @vessels)[id].liters())
  claim if succeeds {
    @vessels[id] == Vessel { name, kind, capacity, contents: (old @vessels)[id].contents }
  }

  claim differ_only_at(id, old @vessels, @vessels) and @wines == old @wines

  if id >= @vessels.size { fail Refusal.unknown }
  if capacity < @vessels[id].liters() { fail Refusal.smaller_than_contents(id) }
  @vessels[id] = Vessel { name, kind, capacity, contents: @vessels[id].contents }
}

pub fn Cellar.retire(edit self, id: VesselId) {
  claim succeeds == (id < old @vessels.size and (old @vessels)[id].contents is :clean | :unwashed)
  claim if succeeds {
    @vessels[id] == Vessel { ..(old @vessels)[id], contents: :retired }
  }

  claim differ_only_at(id, old @vessels, @vessels) and @wines == old @wines

  if id >= @vessels.size { fail Refusal.unknown }
  if not @vessels[id].is_free() { fail Refusal.occupied(id) }
  @vessels[id].contents = :retired
}

pub fn Cellar.add_wine(edit self, name: Str, color: Color) -> WineId {
  claim @wines == old @wines + [Wine { name, color, account: Account {}, recipe: none }]
  claim result == old @wines.size and @vessels == old @vessels

  @wines.push(Wine { name, color })
  @wines.size - 1
}

// Names a blend of two wines, and permits it.
pub fn Cellar.add_blend(edit self, name: Str, color: Color, first: WineId, second: WineId) {
  // A pair has one blend at most, so withdrawing that one keeps the two apart.
  spec is_new_pair = every blend in 0..old @wines.size {
    not covers(old @wines, blend, first, second)
  }

  claim succeeds == (max(first, second) < old @wines.size and first != second and is_new_pair)
  claim if succeeds {
    @wines
      == old @wines + [Wine { name, color, recipe: Recipe { first, second, is_permitted: true } }]
  }

  claim @vessels == old @vessels

  if first >= @wines.size or second >= @wines.size { fail Refusal.unknown }
  if first == second { fail Refusal.same_wine }
  for id in 0..@wines.size {
    if @is_part_of(first, id) and @is_part_of(second, id) { fail Refusal.blend_exists }
  }

  @wines.push(Wine { name, color, recipe: Recipe { first, second, is_permitted: true } })
}

// Withdrawing a permission stops any more blending, and leaves alone what's been blended.
pub fn Cellar.set_permitted(edit self, blend: WineId, is_permitted: Bool) {
  claim succeeds == (blend < old @wines.size and (old @wines)[blend].recipe is not none)
  claim if succeeds and (old @wines)[blend].recipe is some(was) {
    @wines[blend] == Wine { ..(old @wines)[blend], recipe: Recipe { ..was, is_permitted } }
  }

  claim differ_only_at(blend, old @wines, @wines) and @vessels == old @vessels

  recipe = @wines.get(blend)?.recipe else fail Refusal.unknown
  @wines[blend].recipe = Recipe { ..recipe, is_permitted }
}

// The wine that two make together, or none if they mustn't meet.
pub fn Cellar.mix(self, a: WineId, b: WineId) -> WineId? {
  claim (result is not none) == (a == b or permits(@wines, a, b))
  claim if result is some(wine) {
    if a == b { wine == a } else { permits_as(@wines, wine, a, b) }
  }

  if a == b { return a }
  for id in 0..@wines.size {
    if @is_permitted(id) and @is_part_of(a, id) and @is_part_of(b, id) { return id }
  }

  none
}

pub fn Cellar.is_permitted(self, blend: WineId) -> Bool {
  @wines[blend].recipe is some(recipe) and recipe.is_permitted
}

pub fn Cellar.permitted_blends(self) -> List<WineId> { @wine_ids().filter(id => @is_permitted(id)) }

// The blends that other wine has been poured into since `before`, which includes topping one up.
pub fn Cellar.blends_made_since(self, before: Cellar) -> List<WineId> {
  claim every id in result { id < @wines.size }
  claim every id, wine in @wines {
    result.has(id) == (wine.account.blended_in > before.wines[id].account.blended_in)
  }

  @wine_ids().filter(id => @wines[id].account.blended_in > before.wines[id].account.blended_in)
}

pub fn Cellar.wine_ids(self) -> List<WineId> { List.filled_by(@wines.size, id => id) }

// A blend counts as a part of itself, so that either of its wines can top it up.
pub fn Cellar.is_part_of(self, wine: WineId, blend: WineId) -> Bool {
  if wine == blend { return true }
  @wines[blend].recipe is some(recipe) and (wine == recipe.first or wine == recipe.second)
}

// Puts newly pressed wine in a clean vessel. This is the only way that liters enter the cellar.
pub fn Cellar.harvest(edit self, wine: WineId, to: VesselId, liters: Liters) {
  spec fits =
    (old @vessels).get(to) is some(was) and was.contents == :clean and liters <= was.capacity
  claim succeeds == (wine < old @wines.size and fits)
  claim if succeeds {
    was = (old @wines)[wine].account
    @vessels[to] == Vessel {
      ..(old @vessels)[to],
      contents: :holds(Lot { wine, stage: :fermenting, liters }),
    }
      and @wines[wine].account == Account { ..was, harvested: @wines[wine].account.harvested }
      and @wines[wine].account.harvested == was.harvested + liters
  }

  claim differ_only_at(to, old @vessels, @vessels) and differ_only_at(wine, old @wines, @wines)

  if wine >= @wines.size or to >= @vessels.size { fail Refusal.unknown }
  if @vessels[to].contents == :unwashed { fail Refusal.unwashed(to) }
  if @vessels[to].contents != :clean { fail Refusal.occupied(to) }
  if liters > @vessels[to].capacity { fail Refusal.overfills(to) }
  @vessels[to].contents = :holds(Lot { wine, stage: :fermenting, liters })
  @wines[wine].account.harvested += liters
}

// Puts back wine that was booked as lost. It takes the stage of any wine that it meets, which has
// usually gone on in that vessel since.
pub fn Cellar.give_back(edit self, lost: Lot, to: VesselId) {
  claim succeeds == can_give_back(lost, to, old @vessels, old @wines)
  claim if succeeds { is_given_back(lost, to, old self, self) }
  claim @vessels.size == old @vessels.size and @wines.size == old @wines.size

  target = @vessels.get(to) else fail Refusal.unknown
  if lost.liters > (@wines.get(lost.wine)?.account.lost else 0) { fail Refusal.never_lost }
  if target.contents == :retired { fail Refusal.retired(to) }
  stage = target.lot()?.stage else lost.stage
  wine = @wine_after_pouring(lost.wine, stage, to)
  if stage == :bottled { fail Refusal.wrong_stage }
  if Int(stage) < Int(lost.stage) { fail Refusal.at_earlier_stage(to) }
  if lost.liters > target.room() { fail Refusal.overfills(to) }

  @wines[lost.wine].account.lost -= lost.liters
  fill(edit @vessels[to], edit @wines, lost.wine, Lot { wine, stage, liters: lost.liters })
}

pub fn Cellar.apply(edit self, act: Act) {
  claim succeeds == is_sound(act, old @vessels, old @wines)
  claim changes_only_contents(old self, self)
  claim waits_for_a_wash(act, old self, self)
  claim if succeeds { moves_its_liters(act, old self, self) }
  claim if succeeds { books_its_removal(act, old self, self) }
  claim if succeeds { keeps_stages_in_order(act, old self, self) }
  claim if succeeds { arrives_as_poured(act, old self, self) }
  claim if succeeds { blends_as_permitted(act, old self, self) }
  claim if succeeds { books_its_blend(act, old self, self) }

  match act {
    :pour(pour) => @pour(pour)
    :remove(from, liters, fate) => @remove(from, liters, fate)
    :advance(id) => @advance(id)
    :wash(id) => @wash(id)
  }
}

// The cellar as it would be after all these acts. It fails if any of them is refused.
pub fn Cellar.after(self, acts: [Act]) -> Cellar {
  claim succeeds == (replayed(self, acts) succeeds)
  claim if succeeds { result == replayed(self, acts) }
  claim if acts is [act] { succeeds == is_sound(act, @vessels, @wines) }
  claim if succeeds { result.level == @level and comes_of(acts, self, result) }

  var cellar = self
  for at, act in acts {
    invariant replayed(self, acts[..at]) returns done and identical(cellar, done)
    invariant every fate: Fate {
      total(cellar.wines, fate) == total(@wines, fate) + all_removed(acts[..at], fate)
    }

    cellar.apply(act)
  }

  cellar
}

// Each act is applied once, in order, and nothing else is done.
pub spec fn replayed(start: Cellar, acts: [Act]) -> Cellar fails Refusal {
  last = acts.last() else return start
  applied(replayed(start, acts[..acts.size - 1]), last)
}

// A claim can't call `apply` itself, since that edits the cellar.
fn applied(start: Cellar, act: Act) -> Cellar {
  var cellar = start
  cellar.apply(act)
  cellar
}

// The vessels that could take some of this wine, perhaps after a wash.
pub fn Cellar.homes_for(self, wine: WineId, stage: Stage) -> List<VesselId> {
  @vessels_where(vessel => {
    lot = vessel.lot() else return vessel.is_free()
    vessel.room() > 0 and lot.stage == stage and @mix(wine, lot.wine) is not none
  })
}

// The wine that a vessel would hold once `wine` was poured in, if it may be.
fn Cellar.wine_after_pouring(self, wine: WineId, stage: Stage, to: VesselId) -> WineId {
  target = @vessels.get(to) else fail Refusal.unknown
  match target.contents {
    :clean => wine
    :unwashed => fail Refusal.unwashed(to)
    :retired => fail Refusal.unknown
    :holds(lot) => {
      if lot.stage != stage { fail Refusal.occupied(to) }
      @mix(wine, lot.wine) else fail Refusal.not_permitted(to)
    }
  }
}

fn Cellar.pour(edit self, pour: Pour) {
  claim if succeeds {
    @vessels[pour.from].liters() == (old @vessels)[pour.from].liters() - pour.liters
      and @vessels[pour.to].liters() == (old @vessels)[pour.to].liters() + pour.liters
  }

  Pour { from, to, liters, stage } = pour
  if from == to { fail Refusal.same_vessel }
  source = @lot_with(from, liters)
  if not can_pour_as(source.stage, stage) { fail Refusal.wrong_stage }
  wine = @wine_after_pouring(source.wine, stage, to)
  if liters > @vessels[to].room() { fail Refusal.overfills(to) }

  fill(edit @vessels[to], edit @wines, source.wine, Lot { wine, stage, liters })
  @vessels[from].contents = source.without(liters)
}

// Adds some of the `poured` wine to a vessel, where it arrives as `lot`. If this makes a blend, the
// liters that are poured and those that they meet both join it.
fn fill(edit vessel: Vessel, edit wines: [Wine], poured: WineId, lot: Lot) {
  if poured != lot.wine {
    wines[poured].account.blended_out += lot.liters
    wines[lot.wine].account.blended_in += lot.liters
  }

  if vessel.contents is :holds(met) and met.wine != lot.wine {
    wines[met.wine].account.blended_out += met.liters
    wines[lot.wine].account.blended_in += met.liters
  }

  vessel.contents = :holds(Lot { ..lot, liters: vessel.liters() + lot.liters })
}

// Wine never skips a stage or goes back to one, so aging wine can't escape its fill level.
table can_pour_as(from: Stage, to: Stage) -> Bool {
  :fermenting | :fermenting or :settling => true
  :settling   | :settling or :aging      => true
  :aging      | :aging                   => true
  _           | _                        => false
}

fn Cellar.remove(edit self, from: VesselId, liters: Liters, fate: Fate) {
  source = @lot_with(from, liters)
  if fate == :bottles and source.stage != :aging { fail Refusal.wrong_stage }

  @vessels[from].contents = source.without(liters)
  match fate {
    :sediment => @wines[source.wine].account.sediment += liters
    :loss => @wines[source.wine].account.lost += liters
    :bottles => @wines[source.wine].account.bottled += liters
  }
}

fn Cellar.advance(edit self, id: VesselId) {
  lot = @lot_with(id, 1)
  stage = lot.stage.next() else fail Refusal.wrong_stage
  if stage == :bottled { fail Refusal.wrong_stage }
  @vessels[id].contents = :holds(Lot { ..lot, stage })
}

fn Cellar.wash(edit self, id: VesselId) {
  if id >= @vessels.size { fail Refusal.unknown }
  if @vessels[id].contents != :unwashed { fail Refusal.needs_no_wash(id) }
  @vessels[id].contents = :clean
}

// What's in a vessel, provided that it's at least this many liters.
fn Cellar.lot_with(self, id: VesselId, liters: Liters) -> Lot {
  vessel = @vessels.get(id) else fail Refusal.unknown
  lot = vessel.lot() else fail Refusal.too_little(id)
  if lot.liters < liters { fail Refusal.too_little(id) }
  lot
}
