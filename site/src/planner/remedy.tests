import random
import ../rules/helpers as setup { aging, allowing, cellar_of, settling }
import ../rules/vessel { Amount, Contents }
import ./drawn
import ./helpers { plan_for }
import ./search { search }

fn offer_of(liters: [Amount]) -> Remedy { :bottle(allowing(liters)) }

test "wine that falls just short needs a lower level" {
  cellar = cellar_of([(400, settling(0, 300)), (305, :clean)])
  expect remedies(cellar, Goal { wines: [0] }) == [:lower_level(93), offer_of([285])]
}

test "wine with a remainder needs a jar of that size" {
  cellar = cellar_of([(400, settling(0, 300)), (270, :clean)])
  expect remedies(cellar, Goal { wines: [0] }) == [offer_of([15]), :add_jar(20)]
}

test "of two wines that need the same qvevri, either can wait" {
  cellar = cellar_of([(400, settling(0, 300)), (500, settling(1, 300)), (290, :clean)])
  expect remedies(cellar, Goal { wines: [0, 1] })
    == [:leave_out([0]), :leave_out([1]), offer_of([0, 285])]
}

expect remedies(cellar_of([(400, aging(0, 200))]), Goal { wines: [] }) == [offer_of([200])]

test "bottling is offered only while allowances in range would do" {
  goal = Goal { wines: [0], sediment: Map.of([0, 1], id => (id, 0)) }
  for (more, offered) in [(10_000, true), (10_001, false)] {
    cellar = cellar_of([(20_000, settling(0, 10_000)), (20_000, settling(0, more))])
    expect remedies(cellar, goal) == if offered { [offer_of([20_000])] } else { [] }
  }
}

test "the other remedies count on the allowances as they stand" {
  cellar = cellar_of([(600, settling(0, 500)), (400, :clean), (30, :clean)])
  expect remedies(cellar, Goal { wines: [0] }) == [offer_of([45]), :add_jar(50)]
  expect remedies(cellar, Goal { wines: [0], allowances: allowing([44]) })
    == [offer_of([45]), :add_jar(5)]
}

test "a remedy doesn't count on the allowance of a wine that it takes off the list" {
  // At 94% Mtsvane is no longer low, so it couldn't be bottled to make room for Kisi.
  cellar = cellar_of([(600, settling(0, 400)), (404, aging(1, 380))])
  goal = Goal { wines: [0], allowances: allowing([0, 380]) }
  expect remedies(cellar, goal) == [:leave_out([0]), offer_of([380, 380])]
}

test "the fewest liters may be those that a permitted blend leaves over" {
  var cellar = cellar_of([(500, settling(0, 200)), (450, settling(1, 200)), (375, :clean)])
  cellar.add_blend("Both", :gold, 0, 1)
  expect remedies(cellar, Goal { wines: [0, 1] }).has(offer_of([5]))
}

test "bottling is always offered, and any one of the remedies leads to a sequence" (seed: u32) {
  set_time_limit(120s)
  var rng = random.new(seed)
  cellar = if seed % 3 == 0 { drawn.family_cellar(edit rng) } else { drawn.untidy_cellar(edit rng) }
  var goal = drawn.untidy_goal(cellar, edit rng)
  if seed % 2 == 0 { goal.allowances = allowing(drawn.allowances(3, edit rng)) }
  if search(cellar, goal) is :found(_) { return }

  offered = remedies(cellar, goal)
  expect offered.count(remedy => remedy is :bottle(_)) == 1
  for remedy in offered {
    var changed = copy cellar, asked = copy goal
    match remedy {
      :lower_level(level) => changed.set_level(level)
      :leave_out(wines) => asked.wines.retain(wine => not wines.has(wine))
      :bottle(least) => asked.allowances.raise_to(least)
      :add_jar(size) => changed.add_vessel("New", :jar, size)
    }

    plan = plan_for(changed, asked)
    if remedy is :bottle(_) { expect not goal.allowances.cover(cellar, plan.end()) }
  }
}

fn left_out(cellar: Cellar) -> List<List<WineId>> {
  remedies(cellar, Goal { wines: cellar.wine_ids() })
    .filter_map(remedy => if remedy is :leave_out(wines) { some(wines) } else { none })
}

// Each wine settles in a qvevri that's too large to age any of them.
fn with_spares(liters: [Liters], spares: [Liters]) -> Cellar {
  var vessels = List<(Liters, Contents)>()
  for wine, amount in liters { vessels.push((5000, settling(wine, amount))) }
  names = List.filled_by(liters.size, wine => "Wine {wine}")
  cellar_of(vessels + spares.map(capacity => (capacity, Contents.clean)), wines: names)
}

test "the wines that are left out are those with the fewest liters, however many they are" {
  expect left_out(with_spares([500, 420, 400], [400])) == [[0, 2]]
  expect left_out(with_spares([600, 200, 200, 200, 150], [190, 190, 190])) == [[0, 4]]
  expect left_out(with_spares([100, 100, 100, 400, 500], [95, 95, 95, 95])) == [[0, 1, 2, 4]]
}

test "leaving out every wine is offered only if a low vessel can then be put right" {
  expect left_out(with_spares([500, 420], [100])).is_empty()

  stuck: List<(Liters, Contents)> = [
    (900, settling(0, 500)), (900, settling(1, 420)), (200, aging(2, 100)),
  ]
  goal = Goal { wines: [0, 1] }
  expect remedies(cellar_of(stuck + [(100, :clean)]), goal).has(:leave_out([0, 1]))
  expect remedies(cellar_of(stuck), goal) == [offer_of([475, 199, 100])]
}

test "with too many wines to try every choice, two small ones still beat the largest" {
  set_time_limit(120s)
  liters = List.filled(20, Liters(150)) + [410, 210, 210]
  expect left_out(with_spares(liters, [200, 200])) == [List.filled_by(21, wine => wine)]
}

test "no choice of wines that has a sequence leaves fewer liters than the one offered" (seed: u32) {
  set_time_limit(120s)
  var rng = random.new(seed)
  cellar = drawn.family_cellar(edit rng)
  goal = Goal {
    wines: [0, 1, 2]
      .filter(wine => not cellar.vessels_with([wine], :settling).is_empty())
      .map(it => WineId(it)),
    allowances: allowing([0, 1, 2].map(_ => rng.below(2) * rng.below(200))),
  }

  if search(cellar, goal) is :found(_) { return }

  var working = List<(Int, Int)>()
  for choice in 0..8 {
    var asked = copy goal
    asked.wines.retain(wine => choice / 2.pow(wine) % 2 == 0)
    if search(cellar, asked) is :found(plan) and not plan.steps.is_empty() {
      liters = plan.end().vessels.filter(it => it.is_at(:settling)).sum(it => it.liters())
      working.push((goal.wines.size - asked.wines.size, liters))
    }
  }

  var offered = List<Int>()
  for remedy in remedies(cellar, goal) {
    if remedy is :leave_out(wines) and wines.size > 1 {
      offered.push(settling_liters(cellar, wines))
    }
  }

  fewest = working.map(it => it.1).min()
  expect offered.first() == if working.any(it => it.0 == 1) { none } else { fewest }
}
