import ../rules/helpers { aging, cellar_of, settling, to_age }

fn cheapest(cellar: Cellar, racked: [Racking], held: [VesselId]) -> Transfer {
  var known = JarSets()
  pool = Pool { racked, held, stage: :aging }
  chosen = homes(cellar, pool, Allowances {}, 5, edit known)[0].vessels()
  transfer_into(cellar, pool, chosen, Allowances {}) else panic("no wine moves")
}

test "wine is racked off its sediment, with a jar for the remainder" {
  cellar = cellar_of([(400, settling(0, 340)), (300, :unwashed), (20, :clean)])
  transfer = cheapest(cellar, [Racking { vessel: 0, sediment: 25 }], [])
  expect transfer.washes == [1]
  expect transfer.acts == [to_age(0, 1, 295), to_age(0, 2, 20), :remove(0, 25, :sediment)]
}

test "a low qvevri is topped up from a jar, and a full one stays sealed" {
  cellar = cellar_of([(300, aging(0, 275)), (200, aging(0, 190)), (20, aging(0, 20))])
  expect cheapest(cellar, [], [0, 1, 2]).acts == [to_age(2, 0, 20)]
}

test "a brimming qvevri can spare a little for a low one" {
  cellar = cellar_of([(300, aging(0, 280)), (200, aging(0, 200))])
  expect cheapest(cellar, [], [0, 1]).acts == [to_age(1, 0, 5)]
}

test "wine with nothing to top it up moves to a smaller qvevri" {
  cellar = cellar_of([(300, aging(0, 195)), (200, :clean)])
  expect cheapest(cellar, [], [0]).acts == [to_age(0, 1, 195)]
}
