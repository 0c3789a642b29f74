import random
import ../rules/helpers { aging, cellar_of, settling }
import ./helpers as drawn
import ./search { search }

test "wine that falls just short needs a lower level" {
  cellar = cellar_of([(400, settling(0, 300)), (305, :clean)])
  expect remedies(cellar, Goal { wines: [0] }) == [:lower_level(93)]
}

test "wine with a remainder needs a jar of that size" {
  cellar = cellar_of([(400, settling(0, 300)), (270, :clean)])
  expect remedies(cellar, Goal { wines: [0] }) == [:add_jar(20)]
}

test "of two wines that need the same qvevri, either can wait" {
  cellar = cellar_of([(400, settling(0, 300)), (500, settling(1, 300)), (290, :clean)])
  expect remedies(cellar, Goal { wines: [0, 1] }) == [:leave_out(0), :leave_out(1)]
}

expect remedies(cellar_of([(400, aging(0, 200))]), Goal { wines: [] }).is_empty()

test "any one of the remedies that are offered leads to a sequence" (seed: u32) {
  set_time_limit(120s)
  var rng = random.new(seed)
  cellar = drawn.untidy_cellar(edit rng)
  goal = drawn.untidy_goal(cellar, edit rng)
  if search(cellar, goal) is :found(_) { return }

  for remedy in remedies(cellar, goal) {
    var changed = copy cellar, asked = copy goal
    match remedy {
      :lower_level(level) => changed.set_level(level)
      :leave_out(wine) => asked.wines.retain(other => other != wine)
      :add_jar(size) => changed.add_vessel("New", :jar, size)
    }

    expect search(changed, asked) is :found(_)
  }
}
