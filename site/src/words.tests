import ./rules/helpers { aging, cellar_of, to_age }

test "a move is warned of for each vessel that it changes and leaves low, and no other" {
  before = cellar_of([(100, aging(0, 96)), (100, aging(0, 80)), (100, aging(1, 50))])
  expect warnings(before, before.after([to_age(0, 1, 2)])) == [
    "V0 would be only 94% full, and aging wine needs 95%.",
    "V1 would be only 82% full, and aging wine needs 95%.",
  ]
}
