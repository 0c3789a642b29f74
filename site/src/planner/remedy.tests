import random
import ../rules/helpers { aging, allowing, cellar_of, settling }
import ../rules/vessel { Amount, Contents }
import ./helpers as drawn
import ./search { search }

fn bottling(liters: [Amount]) -> Remedy { :bottle(allowing(liters)) }

test "wine that falls just short needs a lower level" {
  cellar = cellar_of([(400, settling(0, 300)), (305, :clean)])
  expect remedies(cellar, Goal { wines: [0] }) == [:lower_level(93), bottling([285])]
}

test "wine with a remainder needs a jar of that size" {
  cellar = cellar_of([(400, settling(0, 300)), (270, :clean)])
  expect remedies(cellar, Goal { wines: [0] }) == [bottling([15]), :add_jar(20)]
}

test "of two wines that need the same qvevri, either can wait" {
  cellar = cellar_of([(400, settling(0, 300)), (500, settling(1, 300)), (290, :clean)])
  expect remedies(cellar, Goal { wines: [0, 1] })
    == [:leave_out(0), :leave_out(1), bottling([0, 285])]
}

expect remedies(cellar_of([(400, aging(0, 200))]), Goal { wines: [] }) == [bottling([200])]

test "bottling is offered only while allowances in range would do" {
  goal = Goal { wines: [0], sediment: Map.of([0, 1], id => (id, 0)) }
  for (more, offered) in [(10_000, true), (10_001, false)] {
    cellar = cellar_of([(20_000, settling(0, 10_000)), (20_000, settling(0, more))])
    expect remedies(cellar, goal) == if offered { [bottling([20_000])] } else { [] }
  }
}

test "the other remedies count on the allowances as they stand" {
  cellar = cellar_of([(600, settling(0, 500)), (400, :clean), (30, :clean)])
  expect remedies(cellar, Goal { wines: [0] }) == [bottling([45]), :add_jar(50)]
  expect remedies(cellar, Goal { wines: [0], allowances: allowing([44]) })
    == [bottling([45]), :add_jar(5)]
}

test "a remedy doesn't count on the allowance of a wine that it takes off the list" {
  // At 94% Mtsvane is no longer low, so it couldn't be bottled to make room for Kisi.
  cellar = cellar_of([(600, settling(0, 400)), (404, aging(1, 380))])
  goal = Goal { wines: [0], allowances: allowing([0, 380]) }
  expect remedies(cellar, goal) == [:leave_out(0), bottling([380, 380])]
}

test "the fewest liters may be those that a permitted blend leaves over" {
  var cellar = cellar_of([(500, settling(0, 200)), (450, settling(1, 200)), (375, :clean)])
  cellar.add_blend("Both", :gold, 0, 1)
  expect remedies(cellar, Goal { wines: [0, 1] }).has(bottling([5]))
}

test "bottling is always offered, and any one of the remedies leads to a sequence" (seed: u32) {
  set_time_limit(120s)
  var rng = random.new(seed)
  cellar = if seed % 3 == 0 { drawn.family_cellar(edit rng) } else { drawn.untidy_cellar(edit rng) }
  var goal = drawn.untidy_goal(cellar, edit rng)
  if seed % 2 == 0 { goal.allowances = allowing(drawn.allowances(3, edit rng)) }
  if search(cellar, goal) is :found(_) { return }

  offered = remedies(cellar, goal)
  expect offered.count(remedy => remedy is :bottle(_)) == 1
  for remedy in offered {
    var changed = copy cellar, asked = copy goal
    match remedy {
      :lower_level(level) => changed.set_level(level)
      :leave_out(wine) => asked.wines.retain(other => other != wine)
      :bottle(least) => asked.allowances.raise_to(least)
      :add_jar(size) => changed.add_vessel("New", :jar, size)
    }

    expect search(changed, asked) is :found(_)
  }
}
