import random
import ../rules/helpers { aging, allowing, cellar_of, settling }
import ./drawn
import ./search { search }

test "wine that no vessels could hold is hopeless, until enough of it may be bottled" {
  cellar = cellar_of([(400, aging(0, 200)), (150, :unwashed), (200, settling(2, 9))])
  for (allowed, is_hopeless) in [(49, true), (50, false)] {
    goal = Goal { wines: [], allowances: allowing([allowed]) }
    expect Route(cellar, goal).is_hopeless() == is_hopeless
  }
}

test "a cellar is hopeless if two wines need the same vessel, or none has room to be racked" {
  goal = Goal { wines: [0, 1] }
  for (spare, is_hopeless) in [(100, true), (290, false)] {
    rivals =
      cellar_of([(400, settling(0, 300)), (500, settling(1, 300)), (290, :clean), (spare, :clean)])
    expect Route(rivals, goal).is_hopeless() == is_hopeless
  }

  for (spare, is_hopeless) in [(464, true), (465, false)] {
    full = cellar_of([(500, settling(0, 500)), (200, settling(1, 200)), (spare, :clean)])
    expect Route(full, goal).is_hopeless() == is_hopeless
  }
}

test "a cellar that has a sequence is never called hopeless" (seed: u32) {
  set_time_limit(120s)
  var rng = random.new(seed)
  cellar = if seed % 2 == 0 { drawn.family_cellar(edit rng) } else { drawn.untidy_cellar(edit rng) }
  var goal = drawn.untidy_goal(cellar, edit rng)
  goal.allowances = allowing(drawn.allowances(3, edit rng))
  :found(plan) = search(cellar, goal) else return
  start = Route(cellar, goal)
  expect not start.is_hopeless() and start.layout(plan.blends()) != :impossible
}
