import random
import ./helpers { aging, cellar_of, settling, to_age }

fn cellar() -> Cellar {
  cellar_of([(400, settling(0, 340)), (300, :clean), (10, :clean), (50, aging(0, 49))])
}

fn racking(sediment: Amount, choices: [Choice]) -> Move {
  Move { draws: [Draw { vessel: 0, liters: 340, sediment, loss: 2 }], stage: :aging, choices }
}

test "aging wine is shared so that every vessel reaches the level, whenever it can be" {
  sediment = each(28..=43)
  acts = racking(sediment, [Choice { vessel: 2 }, Choice { vessel: 1 }]).acts(cellar())
  after = cellar().after(acts)
  expect after.low_vessels().is_empty() and after.vessels[0].contents == :unwashed
}

test "liters that were typed are kept, and the other vessels take the rest" {
  acts = racking(40, [Choice { vessel: 1 }, Choice { vessel: 2, liters: 4 }]).acts(cellar())
  expect acts
    == [to_age(0, 1, 294), to_age(0, 2, 4), :remove(0, 40, :sediment), :remove(0, 2, :loss)]
}

test "every liter that's drawn has to go somewhere" {
  expect racking(30, [Choice { vessel: 1 }]).acts(cellar()) fails :unplaced(8)
  expect racking(40, [Choice { vessel: 1, liters: 300 }]).acts(cellar()) fails :overplaced(2)
  expect racking(339, []).acts(cellar()) fails :too_much_waste(0)
}

test "bottling needs no vessel" {
  move = Move { draws: [Draw { vessel: 3, liters: 30, sediment: 3 }], stage: :bottled }
  expect move.acts(cellar()) == [:remove(3, 27, :bottles), :remove(3, 3, :sediment)]
}

test "a move takes just what was entered out of each vessel, and gives each its share" (seed: u32) {
  var rng = random.new(seed)
  before = cellar_of([
    (90, settling(0, 80)), (60, settling(0, 45)), (40, settling(0, 7)),
    (100, :clean), (40, :clean), (5, :clean), (70, aging(0, 60)),
  ])
  draws = [0, 1, 2].map(vessel => {
    liters = 1 + rng.below(before.vessels[vessel].liters())
    sediment = rng.below(liters + 1)
    Draw { vessel, liters, sediment, loss: rng.below((liters - sediment) / 3 + 1) }
  })

  move = Move { draws, stage: :aging, choices: [3, 4, 5, 6].map(vessel => Choice { vessel }) }
  acts = move.acts(before)
  after = before.after(acts)
  for draw in draws {
    id = draw.vessel
    expect after.vessels[id].liters() == before.vessels[id].liters() - draw.liters
    expect draw.sediment == 0 or acts.has(:remove(id, draw.sediment, :sediment))
    expect draw.loss == 0 or acts.has(:remove(id, draw.loss, :loss))
  }

  for share in move.shares(before) {
    id = share.vessel
    expect after.vessels[id].liters() == before.vessels[id].liters() + share.liters
  }
}
