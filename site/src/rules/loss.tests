import json
import random
import ./act { Act, Pour }
import ./agenda { Agenda }
import ./book { Book, Work }
import ./helpers { aging, cellar_of, day, fermenting, settling, to_age }
import ./plan { Step }
import ./request { Estimate }

test "only a loss that's entered by itself can be corrected" {
  var book = Book.of(cellar_of([(100, aging(0, 90)), (100, settling(1, 90))]))
  book.record([:remove(0, 5, :loss)], day())
  book.finish_step([:remove(0, 6, :loss)], "Done", day())
  expect book.record_loss(1, 91, day()) fails :too_little(1)
  expect book.losses.is_empty()

  book.record_loss(1, 90, day())
  expect book.losses.keys() == [2]
  expect book.losses[2] == Loss { vessel: 1, lot: Lot { wine: 1, stage: :settling, liters: 90 } }
}

test "a backup isn't read if a loss could give back more than its line shows" {
  var book = Book.of(cellar_of([(100, aging(0, 90))]))
  book.record_loss(0, 20, day())
  saved = json.encode(book)
  expect json.try_decode<Book>(saved) == book

  edited = each(`21},"given_back":0`, `20},"given_back":-1`, `20},"given_back":21`)
  expect json.try_decode<Book>(saved.replace(`20},"given_back":0`, edited)) is none
}

test "a correction is dated when it's made, and names the wine that was lost" {
  var book = Book.of(cellar_of([(100, aging(0, 90)), (10, aging(1, 10))]))
  book.add_blend("Both", :gold, 0, 1)
  book.record_loss(0, 20, day())
  book.record([to_age(1, 0, 10)], day())
  expect book.correct_loss(1, 0, day()) fails :never_lost

  next_day = day().plus_days(1) else panic("that is a date")
  book.correct_loss(0, 2, next_day)
  expect book.cellar.vessels[0].contents == aging(3, 98)
  expect book.journal.last() is some(entry)
    and (entry.day, entry.wine, entry.detail) == (next_day, "Kisi", "Back into V0")
  expect book.correct_loss(0, 3, next_day) fails :more_than_stands(2)
}

// The sequence racks the Kisi out of vessel 0, and doesn't use vessel 2. Each has had a loss.
fn about_to_rack() -> Book {
  var book = Book.of(cellar_of([(100, settling(0, 100)), (85, :clean), (100, fermenting(1, 100))]))
  book.record_loss(0, 10, day())
  book.record_loss(2, 10, day())
  book.follow(Agenda {
    wines: [0],
    steps: [Step { acts: [to_age(0, 1, 85), :remove(0, 5, :sediment)] }],
  })

  book
}

test "a correction stops a sequence for good only if it has sediment to take from that vessel" {
  var book = about_to_rack()
  book.correct_loss(1, 0, day())
  book.correct_loss(0, 10, day())
  expect book.plan() is not none

  book.correct_loss(0, 7, day())
  expect book.agenda?.is_outdated == true and book.plan() is none
}

test "carrying an estimate over a loss and its correction doesn't stop a sequence" {
  lot = Lot { wine: 0, stage: :settling, liters: 85 }
  var book = Book.of(cellar_of([(100, :holds(lot)), (85, :clean)]))
  book.estimate(Estimate { vessel: 0, lot, liters: 0 })
  book.follow(Agenda { wines: [0], steps: [Step { acts: [to_age(0, 1, 85)] }] })
  book.record_loss(0, 10, day())
  expect book.plan() is none
  book.correct_loss(0, 0, day())
  expect book.plan() is not none and book.request.estimates.map(it => it.liters) == [0]
}

fn any_act(edit rng: random.Rng, book: Book) -> Act {
  (from, to) = (rng.below(4), rng.below(4))
  lot = book.cellar.vessels[from].lot() else return :wash(from)
  if rng.below(6) == 0 { return :advance(from) }
  liters = if rng.below(2) == 0 { lot.liters } else { 1 + rng.below(lot.liters) }
  :pour(Pour { from, to, liters, stage: lot.stage })
}

test "whatever work comes between, corrections give back no more than was lost" (seed: u32) {
  var rng = random.new(seed), recorded = List<(Size, Int)>()
  var book = Book.of(cellar_of([
    (60, fermenting(0, 50)), (60, fermenting(1, 50)), (60, fermenting(2, 20)), (60, :clean),
  ]))
  book.add_blend("Both", :gold, 0, 1)
  for _ in 0..60 {
    before = copy book
    _ = {
      match rng.below(3) {
        0 => book.record([any_act(edit rng, book)], day())
        1 => {
          liters = 1 + rng.below(20)
          book.record_loss(rng.below(4), liters, day())
          recorded.push((before.journal.size, liters))
        }
        else => if not recorded.is_empty() {
          (at, really_lost) = (rng.below(recorded.size), rng.below(15))
          (line, standing) = copy recorded[at]
          book.correct_loss(line, really_lost, day())
          expect really_lost <= standing
          recorded[at] = (line, really_lost)
        }
      }
    } catch _ {
      expect book == before
    }

    lost = recorded.sum(it => it.1)
    expect book.cellar.vessels.sum(it => it.liters()) == 120 - lost
    expect book.cellar.wines.sum(it => Int(it.account.lost)) == lost
    expect liters_under(:loss, book) - liters_under(:correction, book) == lost
  }

  expect json.try_decode<Book>(json.encode(book)) == book
}

fn liters_under(work: Work, book: Book) -> Int {
  book.journal.filter(entry => entry.work == work).sum(entry => entry.liters else 0)
}
