import random
import ./helpers { cellar_of, day, fermenting, settling, to_age }
import ./move { check_placed }
import ./sample { sample_book }
import ./shares { Choice, share_out }

fn lines(book: Book) -> List<Text> {
  book.journal.map(entry => "{entry.work.label}|{entry.wine}|{entry.detail}|{entry.liters else 0}")
}

test "each act is written in the journal" {
  var book = Book { cellar: cellar_of([(100, settling(0, 50)), (90, settling(1, 40))]) }
  book.cellar.add_blend("Both", :gold, 0, 1)
  acts: List<Act> = [
    :advance(1), to_age(0, 1, 45), :remove(0, 3, :sediment), :remove(0, 2, :loss), :wash(0),
  ]
  book.record(acts, day(), reason: "spilled")
  expect lines(book) == [
    "New stage|Mtsvane|Stays in V1, aging|40",
    "Transfer|Kisi|V0 → V1, aging as Both|45",
    "Sediment|Kisi|From V0|3",
    "Loss|Kisi|From V0: spilled|2",
    "Wash||V0|0",
  ]
}

test "a book reads back as it was saved, unless its liters have been tampered with" {
  book = sample_book(day())
  saved = json.encode(book)
  expect json.try_decode<Book>(saved) == book
  expect json.try_decode<Book>(saved.replace(`"liters":552`, `"liters":553`)) is none
  expect json.try_decode<Book>(saved.replace(`"capacity":600`, `"capacity":500`)) is none
}

test "a harvest is recorded in full if its amounts can be met, and else is refused" (seed: u32) {
  var rng = random.new(seed), ids = [0, 1, 2, 3]
  before = Book { cellar: cellar_of([(150, :clean), (25, :clean), (5, :clean), (1, :clean)]) }
  total = 1 + rng.below(if rng.below(2) == 0 { 10 } else { 200 })
  rng.shuffle(edit ids)
  var choices = List<Choice>()
  for vessel in ids[..rng.below(5)] {
    choices.push(match rng.below(6) {
      0 => Choice { vessel, liters: total }
      1 => Choice { vessel, liters: rng.below(total + 1) }
      else => Choice { vessel }
    })
  }

  capacities = before.cellar.vessels.map(vessel => vessel.capacity)
  least = choices.sum(it => it.liters else 0)
  most = choices.sum(it => it.liters else capacities[it.vessel])
  can_be_met =
    least <= total <= most and choices.all(it => (it.liters else 0) <= capacities[it.vessel])

  var book = copy before
  shares = share_out(book.cellar, total, choices, :fermenting)
  _ = {
    check_placed(total, shares)
    book.harvest("Chinuri", :straw, shares, day())
  } catch _ {
    expect not can_be_met and book == before
    return
  }

  expect can_be_met and book.cellar.vessels.sum(it => it.liters_of(3)) == total
  expect choices.all(
    it => it.liters is none or it.liters == book.cellar.vessels[it.vessel].liters()
  )
  filled = book.cellar.vessels.filter(it => it.contents != :clean)
  expect filled.all(it => it.contents == fermenting(3, it.liters()))
  expect lines(book).sorted() == filled.map(it => "Harvest|Chinuri|Into {it.name}|{it.liters()}")
}
