// Cellars in which many wines have to take turns in one spare qvevri.
import random
import ../rules/allowances { Allowances }
import ../rules/cellar { Cellar }
import ../rules/helpers { aging, cellar_of, fermenting, settling }
import ../rules/request { Goal }
import ../rules/vessel { Contents, Liters }
import ./remedy { remedies }
import ./search { search }

// The vessels of a cellar that's being drawn, and the sediment in each that has some.
data Sketch { vessels: List<(Liters, Contents)> = [], sediment: Map<Size, Int> = Map() }

fn Sketch.add_free(edit self, capacity: Liters, edit rng: random.Rng) {
  @vessels.push((capacity, if rng.below(3) == 0 { :unwashed } else { :clean }))
}

fn Sketch.add_settling(edit self, capacity: Liters, wine: Size, clear: Int, edit rng: random.Rng) {
  sediment = rng.below(min(capacity - clear, 50) + 1)
  @sediment[@vessels.size] = sediment
  @vessels.push((capacity, settling(wine, clear + sediment)))
}

// Wines 0 and 1 may be blended, which is often an easier way out.
fn Sketch.question(self, level: Int) -> (Cellar, Goal) {
  var cellar = cellar_of(@vessels, wines: List.filled_by(12, wine => "Wine {wine}"))
  cellar.set_level(level)
  cellar.add_blend("Both", :gold, 0, 1)
  wines = cellar.wine_ids().filter(wine => not cellar.vessels_with([wine], :settling).is_empty())
  (cellar, Goal { wines, sediment: @sediment })
}

// Each of these vessels, of up to 1,000 L, would be properly full of its own clear wine.
fn full_vessels(count: Int, level: Int, edit rng: random.Rng) -> Sketch {
  var sketch = Sketch {}
  for at in 0..count {
    capacity = 1 + rng.below(if rng.below(8) == 0 { 50 } else { 1000 })
    clear = capacity - rng.below(capacity * (100 - level) / 100 + 1)
    sketch.add_settling(
      capacity,
      if rng.below(4) == 0 { rng.below(8) } else { at % 8 },
      clear,
      edit rng,
    )
  }

  sketch
}

// The blends that the sequence makes, and the liters that it bottles.
fn harm(cellar: Cellar, goal: Goal) -> (Int, Int)? {
  :found(plan) = search(cellar, goal) else return none
  (plan.blends().size, Allowances.used(cellar, plan.end()).total())
}

test "wines that could each be set aside and poured back are never blended or bottled" (seed: u32) {
  set_time_limit(120s)
  var rng = random.new(seed)
  level = 80 + rng.below(21)
  var sketch = full_vessels(1 + rng.below(9), level, edit rng)
  sketch.add_free(sketch.vessels.map(it => it.0).max() else 1, edit rng)
  for _ in 0..rng.below(3) { sketch.add_free(1 + rng.below(300), edit rng) }
  sketch.vessels.push((500, [aging(0, 500), fermenting(1, 400)][rng.below(2)]))

  var (cellar, goal) = sketch.question(level)
  if rng.below(2) == 0 { goal.allowances.set(0, 20_000) }
  expect harm(cellar, goal) == (0, 0)
}

test "however many wines there are, they all take their turn" {
  set_time_limit(120s)
  var rng = random.new(1)
  var sketch = full_vessels(16, 100, edit rng)
  sketch.add_free(1000, edit rng)
  (cellar, goal) = sketch.question(100)
  expect harm(cellar, goal) == (0, 0)
}

test "wines take turns in the spare beside other work, which may free it or need it" (seed: u32) {
  set_time_limit(120s)
  var rng = random.new(seed)
  var sketch = full_vessels(3 + rng.below(3), 95, edit rng)
  if rng.below(2) == 0 {
    sketch.add_free(1100, edit rng)
  } else {
    sketch.add_settling(1100, 8, 120, edit rng)
    sketch.add_free(120, edit rng)
  }

  // This one has to end in the spare, and leaves only smaller qvevri free.
  for _ in 0..2 * rng.below(2) { sketch.add_settling(600, 9, 545, edit rng) }
  if rng.below(2) == 0 {
    sketch.vessels += [(260, aging(10, 240)), (10, aging(10, 10))]
  }

  // This one goes back with a jar of the same wine, without which it would be low.
  if rng.below(2) == 0 {
    sketch.add_settling(400, 11, 370, edit rng)
    sketch.vessels.push((20, aging(11, 20)))
  }

  (cellar, goal) = sketch.question(95)
  expect harm(cellar, goal) == (0, 0)
}

test "bottling that one wine needs is no reason to bottle those that could take turns" (seed: u32) {
  set_time_limit(120s)
  var rng = random.new(seed), sketch = Sketch {}
  for wine in 2..5 + rng.below(2) {
    capacity = 200 * wine + rng.below(100)
    sketch.add_settling(capacity, wine, capacity, edit rng)
  }

  sketch.add_free(9000, edit rng)
  sketch.add_settling(8000, 8, 115, edit rng)
  sketch.add_free(100, edit rng)

  var (cellar, goal) = sketch.question(100)
  expect remedies(cellar, goal).any(remedy => remedy is :bottle(least) and least.total() == 15)
  for wine in goal.wines { goal.allowances.set(wine, [15, 20_000][seed % 2]) }
  expect harm(cellar, goal) == (0, 15)
}

test "a remedy is offered even if many wines would then have to take turns" {
  var rng = random.new(1), sketch = Sketch {}
  for wine in 2..7 { sketch.add_settling(200 * wine, wine, 188 * wine, edit rng) }
  sketch.add_free(9000, edit rng)
  (cellar, goal) = sketch.question(95)
  expect remedies(cellar, goal).has(:lower_level(94))
}
