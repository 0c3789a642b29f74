import ./helpers { two_pairs }

// The page never harvests a blend, but a backup can say so, and is restored if it adds up.
test "a blend has a row once it has any liters, however it came by them" {
  var cellar = two_pairs([(100, :clean)])
  expect balances(cellar).map(row => row.id) == [0, 1, 2, 3]
  cellar.harvest(5, 0, 67)
  expect balances(cellar).map(row => (row.id, row.in_vessels)).last() == (5, 67)
}
