import random
import ./book { Book }
import ./helpers { aging, cellar_of, day, fermenting, settling }

test "the goal has each settling wine that isn't left out" {
  cellar = cellar_of([
    (50, settling(2, 9)), (50, aging(1, 49)), (50, fermenting(1, 9)), (50, settling(0, 9)),
  ])
  var request = Request {}
  expect goal_for(cellar, request).wines == [0, 2]
  request.include(0, false)
  expect goal_for(cellar, request).wines == [2]
  request.include(0, true)
  expect goal_for(cellar, request).wines == [0, 2]
}

test "the latest estimate of the sediment holds until other work changes the vessel's contents" {
  cellar = cellar_of([(400, settling(0, 300)), (400, settling(0, 300))])
  lot = Lot { wine: 0, stage: :settling, liters: 300 }
  var request = Request {}
  for liters in [70, 0] { request.estimate(Estimate { vessel: 0, lot, liters }) }
  request.estimate(Estimate { vessel: 1, lot, liters: 40 })
  expect sediment(cellar, request) == [0, 40]
  expect sediment(cellar.after([:remove(1, 1, :loss)]), request) == [0, 14]
}

fn sediment(cellar: Cellar, request: Request) -> List<Int> {
  [0, 1].map(id => goal_for(cellar, request).sediment_in(cellar, id))
}

// The amounts are small, so a vessel often comes back to liters that it once had an estimate for.
test "the search gets each estimate as losses and corrections have left it" (seed: u32) {
  var rng = random.new(seed), typed: List<Int?> = [none, none]
  var book = Book.of(cellar_of([(50, settling(0, 44)), (50, settling(1, 6))]))
  for _ in 0..40 {
    id = rng.below(2)
    _ = {
      match rng.below(4) {
        0 => if book.cellar.vessels[id].lot() is some(lot) {
          liters = rng.below(lot.liters + 1)
          book.estimate(Estimate { vessel: id, lot, liters })
          typed[id] = liters
        }
        1 => book.record_loss(id, 1 + rng.below(3), day())
        2 => book.correct_loss(rng.below(book.journal.size + 1), rng.below(2), day())
        else => book.record([:wash(id)], day())
      }
    } catch _ {}

    liters = book.cellar.vessels.map(vessel => vessel.liters())
    for at, left in liters {
      typed[at] = if left == 0 { none } else { typed[at].map(it => min(it, left)) }
      expect sediment(book.cellar, book.request)[at] == (typed[at] else (left * 5 / 100))
    }
  }
}
