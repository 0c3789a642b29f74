import ./helpers { cellar_of, day, settling, to_age }
import ./sample { sample_book }

fn lines(book: Book) -> List<Text> {
  book.journal.map(entry => "{entry.work.label}|{entry.wine}|{entry.detail}|{entry.liters else 0}")
}

test "each act is written in the journal" {
  var book = Book { cellar: cellar_of([(100, settling(0, 50)), (90, settling(1, 40))]) }
  book.cellar.add_blend("Both", :gold, 0, 1)
  acts: List<Act> = [
    :advance(1), to_age(0, 1, 45), :remove(0, 3, :sediment), :remove(0, 2, :loss), :wash(0),
  ]
  book.record(acts, day(), reason: "spilled")
  expect lines(book) == [
    "New stage|Mtsvane|Stays in V1, aging|40",
    "Transfer|Kisi|V0 → V1, aging as Both|45",
    "Sediment|Kisi|From V0|3",
    "Loss|Kisi|From V0: spilled|2",
    "Wash||V0|0",
  ]
}

test "a book reads back as it was saved, unless its liters have been tampered with" {
  book = sample_book(day())
  saved = json.encode(book)
  expect json.try_decode<Book>(saved) == book
  expect json.try_decode<Book>(saved.replace(`"liters":552`, `"liters":553`)) is none
  expect json.try_decode<Book>(saved.replace(`"capacity":600`, `"capacity":500`)) is none
}
