import random
import ./act { Pour }
import ./helpers { aging, allowing, cellar_of, day, fermenting, settling, to_age, two_pairs }
import ./move { check_placed }
import ./plan { Step }
import ./sample { sample_book }
import ./shares { Choice, share_out }

fn lines(book: Book) -> List<Text> {
  book.journal.map(entry => "{entry.work.label}|{entry.wine}|{entry.detail}|{entry.liters else 0}")
}

test "each act is written in the journal" {
  var book = Book { cellar: cellar_of([(100, settling(0, 50)), (90, settling(1, 40))]) }
  book.cellar.add_blend("Both", :gold, 0, 1)
  acts: List<Act> = [
    :advance(1), to_age(0, 1, 45), :remove(0, 3, :sediment), :remove(0, 2, :loss), :wash(0),
  ]
  book.record(acts, day(), reason: "spilled")
  expect lines(book) == [
    "New stage|Mtsvane|Stays in V1, aging|40",
    "Transfer|Kisi|V0 → V1, aging as Both|45",
    "Sediment|Kisi|From V0|3",
    "Loss|Kisi|From V0: spilled|2",
    "Wash||V0|0",
  ]
}

test "a book reads back as it was saved, unless its liters have been tampered with" {
  book = sample_book(day())
  saved = json.encode(book)
  expect json.try_decode<Book>(saved) == book
  expect json.try_decode<Book>(saved.replace(`"liters":552`, `"liters":553`)) is none
  expect json.try_decode<Book>(saved.replace(`"capacity":600`, `"capacity":500`)) is none
}

test "a backup isn't read if a vessel holds bottled wine" {
  saved = json.encode(Book.of(cellar_of([(100, settling(0, 50))])))
  expect json.try_decode<Book>(saved.replace(`"settling"`, `"aging"`)) is not none
  expect json.try_decode<Book>(saved.replace(`"settling"`, `"bottled"`)) is none
}

fn reads_with_last_recipe(first: Int, second: Int) -> Bool {
  saved = json.encode(Book.of(two_pairs([])))
  edited = saved.replace(`"first":2,"second":3`, "\"first\":{first},\"second\":{second}")
  json.try_decode<Book>(edited) is not none
}

test "a backup is read only if the page would have accepted its blend" {
  (first, second) = (each(0..=6), each(0..=6))
  var cellar = cellar_of([], wines: ["Rkatsiteli", "Mtsvane", "Saperavi", "Tavkveri"])
  cellar.add_blend("White", :gold, 0, 1)
  _ = cellar.add_blend("Red", :ruby, first, second) catch _ {}
  expect reads_with_last_recipe(first, second) == (cellar.wines.size == 6)
}

test "a harvest is recorded in full if its amounts can be met, and else is refused" (seed: u32) {
  var rng = random.new(seed), ids = [0, 1, 2, 3]
  before = Book { cellar: cellar_of([(150, :clean), (25, :clean), (5, :clean), (1, :clean)]) }
  total = 1 + rng.below(if rng.below(2) == 0 { 10 } else { 200 })
  rng.shuffle(edit ids)
  var choices = List<Choice>()
  for vessel in ids[..rng.below(5)] {
    choices.push(match rng.below(6) {
      0 => Choice { vessel, liters: total }
      1 => Choice { vessel, liters: rng.below(total + 1) }
      else => Choice { vessel }
    })
  }

  capacities = before.cellar.vessels.map(vessel => vessel.capacity)
  least = choices.sum(it => it.liters else 0)
  most = choices.sum(it => it.liters else capacities[it.vessel])
  can_be_met =
    least <= total <= most and choices.all(it => (it.liters else 0) <= capacities[it.vessel])

  var book = copy before
  shares = share_out(book.cellar, total, choices, :fermenting)
  _ = {
    check_placed(total, shares)
    book.harvest("Chinuri", :straw, shares, day())
  } catch _ {
    expect not can_be_met and book == before
    return
  }

  expect can_be_met and book.cellar.vessels.sum(it => it.liters_of(3)) == total
  expect choices.all(
    it => it.liters is none or it.liters == book.cellar.vessels[it.vessel].liters()
  )
  filled = book.cellar.vessels.filter(it => it.contents != :clean)
  expect filled.all(it => it.contents == fermenting(3, it.liters()))
  expect lines(book).sorted() == filled.map(it => "Harvest|Chinuri|Into {it.name}|{it.liters()}")
}

fn set_aside(from: Size, to: Size) -> Act { :pour(Pour { from, to, liters: 50, stage: :settling }) }

// Two wines wander among five vessels, so that most of those are washed more than once. The last
// two steps age them where they are.
fn wandering_book(edit rng: random.Rng) -> Book {
  var start = cellar_of([
    (60, settling(0, 50)), (60, settling(1, 50)), (60, :unwashed), (60, :unwashed), (60, :clean),
  ])
  start.set_level(80)
  var cellar = copy start, steps = List<Step>()
  while steps.size < 14 {
    from = rng.below(5)
    act = if rng.below(3) == 0 { Act.wash(from) } else { set_aside(from, rng.below(5)) }
    cellar.apply(act) catch _ { continue }
    steps.push(Step { acts: [act] })
  }

  for id in cellar.vessels_with([0, 1], :settling) { steps.push(Step { acts: [:advance(id)] }) }
  Book { cellar: start, agenda: Agenda { wines: [0, 1], steps } }
}

test "a sequence stays sound to its end, however its washes are done" (seed: u32) {
  var rng = random.new(seed)
  var book = wandering_book(edit rng)
  var left = copy (book.agenda?.steps else panic("the book has a sequence"))
  while not left.is_empty() {
    expect book.plan()?.steps == left
    expect book.agenda?.done.size == 16 - left.size

    lines_before = book.journal.size
    id = rng.below(5)
    if book.cellar.vessels[id].contents == :unwashed {
      book.record([:wash(id)], day())
      if left.find(Step { acts: [:wash(id)] }) is some(at) { left.remove(at) }
    } else {
      book.finish_step(left.remove(0).acts, "Done", day())
    }

    expect book.journal.size == lines_before + 1
  }

  expect book.agenda is none
}

test "a wash that only puts a vessel back as the sequence had it crosses nothing off" {
  acts = [set_aside(0, 1), set_aside(1, 2), :wash(1), set_aside(2, 1), :advance(1)]
  agenda = Agenda { wines: [0], steps: acts.map(act => Step { acts: [act] }) }
  var book = Book { cellar: cellar_of([(60, settling(0, 50)), (60, :clean), (60, :clean)]), agenda }
  book.cellar.set_level(80)
  book.harvest("Chinuri", :straw, [Share { vessel: 1, liters: 5 }], day())
  book.record([:remove(1, 5, :loss)], day())
  expect book.plan() is none
  book.record([:wash(1)], day())
  expect book.plan()?.steps == agenda.steps
}

// The first step bottles 45 L of Kisi as it's racked, and the second 20 L of aging Mtsvane.
fn about_to_bottle() -> Book {
  var book = Book.of(cellar_of([
    (600, settling(0, 500)), (430, :clean), (100, aging(1, 20)), (50, aging(0, 50)),
  ]))
  book.allow(0, 100)
  book.allow(1, 20)
  racking = Step { acts: [to_age(0, 1, 430), :remove(0, 45, :bottles), :remove(0, 25, :sediment)] }
  book.follow(Agenda { wines: [0], steps: [racking, Step { acts: [:remove(2, 20, :bottles)] }] })
  book
}

test "a step takes what it really bottled off that wine's allowance, and the sequence goes on" {
  (bottled, left) = each((45, 55), (40, 60), (50, 50))
  var book = about_to_bottle()
  acts: List<Act> = [
    to_age(0, 1, 430),
    :remove(0, bottled, :bottles),
    :remove(0, 70 - bottled, :sediment),
  ]
  book.finish_step(acts, "Done", day())
  expect book.request.allowances == allowing([left, 20]) and book.plan()?.steps.size == 1
  expect lines(book)[1..3]
    == ["New stage|Kisi|Stays in V0, aging|70", "Bottling|Kisi|From V0|{bottled}"]
}

test "an allowance stops at 0 when a step bottles more" {
  var book = about_to_bottle()
  book.finish_step([:remove(0, 475, :bottles), :remove(0, 25, :sediment)], "Done", day())
  expect book.request.allowances == allowing([0, 20])
}

test "bottling by hand changes no allowance, and settling wine still can't be bottled that way" {
  var book = about_to_bottle()
  expect book.record([:remove(0, 45, :bottles)], day()) fails :wrong_stage
  book.record([:remove(3, 1, :bottles)], day())
  expect book.request.allowances == allowing([100, 20]) and book.plan() is not none
}

test "changing an allowance ends the sequence, and entering the same one again doesn't" {
  var book = about_to_bottle()
  book.allow(0, 100)
  book.allow(2, 0)
  expect book.plan() is not none
  book.allow(0, 101)
  book.allow(0, 100)
  expect book.plan() is none
}

test "wine that's left to age on its sediment can still be racked and bottled by its sequence" {
  var book = about_to_bottle()
  book.record([:advance(0)], day())
  expect book.plan()?.end().wines[0].account.bottled == 45
}

test "work in a vessel that a sequence only bottles from stops it just while it doesn't work" {
  var book = about_to_bottle()
  book.add_vessel("Spare", :jar, 20)
  book.record([to_age(2, 4, 20), :wash(2)], day())
  expect book.plan() is none
  book.record([to_age(4, 2, 20)], day())
  expect book.plan() is not none
}

test "allowances are saved, and an older save has none" {
  book = about_to_bottle()
  expect json.try_decode<Book>(json.encode(book)) == book

  older = `{"cellar":{"vessels":[],"wines":[],"level":95},"request":{"left_out":[],"estimates":[]}}`
  expect json.try_decode<Book>(older) == Book()
}
