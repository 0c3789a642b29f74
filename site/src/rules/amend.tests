import ./helpers { aging, cellar_of, settling, to_age }

// The step empties vessel 0, and borrows a little from vessel 2.
fn with_amounts(amounts: [Amount]) -> List<Act> {
  cellar = cellar_of([(120, settling(0, 100)), (100, :clean), (200, aging(0, 200))])
  step = Step { acts: [to_age(0, 1, 90), to_age(2, 1, 6), :remove(0, 10, :sediment)] }
  amended(cellar, step, amounts)
}

test "the amounts that were measured are recorded, each as what it was planned to be" {
  expect with_amounts([88, 9, 12]) == [to_age(0, 1, 88), to_age(2, 1, 9), :remove(0, 12, :sediment)]
}

test "what's missing is a loss only from a vessel that was to be emptied" {
  expect with_amounts([85, 2, 11])
    == [to_age(0, 1, 85), to_age(2, 1, 2), :remove(0, 11, :sediment), :remove(0, 4, :loss)]
}

test "an amount of 0 leaves out its own act and no other" {
  expect with_amounts([93, 0, 7]) == [to_age(0, 1, 93), :remove(0, 7, :sediment)]
  expect with_amounts([0, 0, 0]) == [:remove(0, 100, :loss)]
}

test "amounts that the cellar can't bear out are refused" {
  expect with_amounts([90, 6, 11]) fails :too_little(0)
  expect with_amounts([90, 11, 10]) fails :overfills(1)
}
