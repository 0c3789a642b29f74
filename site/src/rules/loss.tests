import json
import ./book { Book }
import ./helpers { aging, cellar_of, day, settling }

test "only a loss that's entered by itself can be corrected" {
  var book = Book.of(cellar_of([(100, aging(0, 90)), (100, settling(1, 90))]))
  book.record([:remove(0, 5, :loss)], day())
  book.finish_step([:remove(0, 6, :loss)], "Done", day())
  expect book.record_loss(1, 91, day()) fails :too_little(1)
  expect book.losses.is_empty()

  book.record_loss(1, 90, day())
  expect book.losses.keys() == [2]
  expect book.losses[2] == Loss { vessel: 1, lot: Lot { wine: 1, stage: :settling, liters: 90 } }
}

test "a backup isn't read if a loss could give back more than its line shows" {
  var book = Book.of(cellar_of([(100, aging(0, 90))]))
  book.record_loss(0, 20, day())
  saved = json.encode(book)
  expect json.try_decode<Book>(saved) == book

  edited = each(`21},"given_back":0`, `20},"given_back":-1`, `20},"given_back":21`)
  expect json.try_decode<Book>(saved.replace(`20},"given_back":0`, edited)) is none
}
