import ../rules/helpers { aging, cellar_of, settling }

test "wine that falls just short needs a lower level" {
  cellar = cellar_of([(400, settling(0, 300)), (305, :clean)])
  expect remedies(cellar, Goal { wines: [0] }) == [:lower_level(93)]
}

test "wine with a remainder needs a jar of that size" {
  cellar = cellar_of([(400, settling(0, 300)), (270, :clean)])
  expect remedies(cellar, Goal { wines: [0] }) == [:add_jar(20)]
}

test "of two wines that need the same qvevri, either can wait" {
  cellar = cellar_of([(400, settling(0, 300)), (500, settling(1, 300)), (290, :clean)])
  expect remedies(cellar, Goal { wines: [0, 1] }) == [:leave_out(0), :leave_out(1)]
}

expect remedies(cellar_of([(400, aging(0, 200))]), Goal { wines: [] }).is_empty()
