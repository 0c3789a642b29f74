import ../rules/agenda { Estimate }
import ../rules/helpers { aging, cellar_of, fermenting, settling }
import ../rules/vessel { Lot }

test "the goal has each settling wine that isn't left out" {
  cellar = cellar_of([
    (50, settling(2, 9)), (50, aging(1, 49)), (50, fermenting(1, 9)), (50, settling(0, 9)),
  ])
  var request = Request {}
  expect goal_for(cellar, request).wines == [0, 2]
  request.include(0, false)
  expect goal_for(cellar, request).wines == [2]
  request.include(0, true)
  expect goal_for(cellar, request).wines == [0, 2]
}

test "the latest estimate of the sediment holds until the vessel's contents change" {
  cellar = cellar_of([(400, settling(0, 300)), (400, settling(0, 300))])
  lot = Lot { wine: 0, stage: :settling, liters: 300 }
  var request = Request {}
  for liters in [70, 0] { request.estimate(Estimate { vessel: 0, lot, liters }) }
  request.estimate(Estimate { vessel: 1, lot, liters: 40 })
  expect sediment(cellar, request) == [0, 40]
  expect sediment(cellar.after([:remove(1, 1, :loss)]), request) == [0, 14]
}

fn sediment(cellar: Cellar, request: Request) -> List<Int> {
  [0, 1].map(id => goal_for(cellar, request).sediment_in(cellar, id))
}
