import ./act { Refusal }
import ./helpers { aging, allowing, cellar_of, settling, to_age }

const nothing = Allowances {}

fn step(acts: [Act]) -> Step { Step { acts } }

fn one_to_rack() -> Cellar {
  cellar_of([(120, settling(0, 110)), (100, :unwashed), (10, :clean)])
}

test "a sound sequence is accepted, with the cellar after each step" {
  steps = [step([:wash(1)]), step([to_age(0, 1, 95), to_age(0, 2, 10), :remove(0, 5, :sediment)])]
  plan = rehearse(one_to_rack(), steps, [0], nothing)
  expect plan.states.map(state => state.vessels.map(vessel => vessel.liters()))
    == [[110, 0, 0], [110, 0, 0], [0, 95, 10]]
}

test "a sequence that breaks a rule is refused" {
  start = one_to_rack()
  wash = step([:wash(1)])
  expect rehearse(start, [step([to_age(0, 1, 100)])], [0], nothing) fails Refusal.unwashed(1)
  expect rehearse(start, [wash, step([to_age(0, 1, 101)])], [0], nothing) fails Refusal.overfills(1)
  expect rehearse(start, [wash, step([to_age(0, 1, 94)])], [0], nothing) fails Flaw.leaves_wine_low
  expect rehearse(
    start,
    [wash, step([to_age(0, 1, 100)])],
    [0],
    nothing,
  ) fails Flaw.leaves_wine_settling
  expect rehearse(start, [step([:remove(0, 110, :loss)])], [0], nothing) fails Flaw.records_a_loss
}

test "aging wine can't be left low even between two steps" {
  steps = [step([:wash(1)]), step([to_age(0, 1, 50)]), step([to_age(0, 1, 50), to_age(0, 2, 10)])]
  expect rehearse(one_to_rack(), steps, [0], nothing) fails Flaw.leaves_wine_low
}

test "a vessel that was low to begin with has to be put right" {
  start = cellar_of([(100, aging(0, 90)), (5, aging(0, 5))])
  expect rehearse(start, [], [], nothing) fails Flaw.leaves_wine_low
  expect rehearse(start, [step([to_age(1, 0, 5)])], [], nothing).states[1].vessels[0].liters() == 95
}

test "a sequence may bottle a wine up to its own allowance, and settling wine ages first" {
  acts: List<Act> = [to_age(0, 1, 100), :remove(0, 5, :bottles), :remove(0, 5, :sediment)]
  (start, steps) = (one_to_rack(), [step([:wash(1)]), step(acts)])
  expect rehearse(start, steps, [0], allowing([5])).end().wines[0].account.bottled == 5
  expect rehearse(start, steps, [0], allowing([4, 100])) fails Flaw.bottles_too_much
  expect in_stages(start, acts) == [acts[0], :advance(0), acts[1], acts[2]]
}

test "an allowance doesn't let a sequence bottle settling wine that wasn't chosen" {
  steps = [step([:remove(0, 110, :bottles)])]
  expect rehearse(one_to_rack(), steps, [], allowing([110])) fails Flaw.disturbs_other_wine
}
