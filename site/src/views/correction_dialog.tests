import json
import random
import test_tabs { BrowserTab, css, open_tab, wait }
import ../helpers {
  choose, correct, journal, lose, open_book, open_correction, problems, restore, save_elsewhere,
  saved, vessel, wash,
}
import ../rules/act { Act, Pour }
import ../rules/book { Book }
import ../rules/helpers as setup
import ../rules/vessel as vessels { Lot }
import ../rules/wine { Stage }

with test_tabs

const field = "Liters really lost"

// The sample, as the page backed it up before a loss could be corrected.
const older_backup: Str = embed "backup_before_corrections.json"

fn send(tab: BrowserTab, entry: Str) {
  tab.type(field, entry)
  tab.click("Save the correction")
}

fn cells(tab: BrowserTab, row: Int) -> List<Text> {
  tab.texts(css(".journal tbody tr:nth-child({row}) > *"))
}

// The work, the wine, the details, the liters and any button.
fn line(tab: BrowserTab, row: Int) -> Text {
  ([cells(tab, row)[0]] + cells(tab, row)[2..]).join("|")
}

fn account(tab: BrowserTab, wine: Int) -> Text {
  tab.texts(css(".accounts tbody tr:nth-child({wine + 1}) > *")).join("|")
}

fn buttons(tab: BrowserTab) -> Int { tab.count(css(".journal tbody button")) }

fn on_board(tab: BrowserTab, name: Str) -> Text {
  tab.click("Cellar")
  vessel(tab, name)
}

test "a correction reaches the board, the ledger and the journal, and is saved" {
  set_time_limit(120s)
  tab = open_tab("/")
  expect tab.is_visible("Put right")
  correct(tab, 1, 2)
  expect not tab.is_visible(field)
  tab.reload()
  expect vessel(tab, "Alazani") == "Kisi, 572 / 600 L, Aging · 95%"
  expect not tab.is_visible("Put right")

  expect journal(tab).size == 24 and tab.is_visible("3,720 L harvested, and where it is now")
  expect tab.texts(css(".parts dd")) == ["3,377 L", "75 L", "266 L", "2 L"]
  expect account(tab, 1) == "Kisi|680|0|602|0|76|2"
  expect line(tab, 1) == "Correction|Kisi|Back into Alazani|20|"
  expect line(tab, 2) == "Loss|Kisi|From Alazani: seeped into the clay|22|Correct"

  // A test's clock starts on this day, and the sample's loss was two days earlier.
  expect cells(tab, 1)[1] == "2027-03-01" and cells(tab, 2)[1] == "2027-02-27"
}

test "a loss is corrected again from what stands, and at 0 its button goes until Undo" {
  set_time_limit(120s)
  tab = open_tab("/")
  correct(tab, 1, 2)
  tab.reload()
  open_correction(tab, 2)
  expect tab.value(field) == "2"
  send(tab, "3")
  expect problems(tab) == ["Enter the whole liters really lost, from 0 to 2."]
  send(tab, "0")
  expect tab.texts(css(".parts dd"))[3] == "0 L" and buttons(tab) == 0
  expect line(tab, 1) == "Correction|Kisi|Back into Alazani|2|"
  expect on_board(tab, "Alazani") == "Kisi, 574 / 600 L, Aging · 95%"

  tab.click("Undo")
  expect vessel(tab, "Alazani") == "Kisi, 572 / 600 L, Aging · 95%"
  expect journal(tab).size == 24 and buttons(tab) == 1
}

test "anything but whole liters in range is refused, and the same amount just closes the form" {
  set_time_limit(120s)
  tab = open_tab("/")
  before = saved(tab)
  open_correction(tab, 1)
  expect tab.count(css("dialog input")) == 1 and tab.value(field) == "22"
  for entry in ["", "2.5", "-1", "23", "  ", "some", "20001"] {
    send(tab, entry)
    expect problems(tab) == ["Enter the whole liters really lost, from 0 to 22."]
  }

  send(tab, "22")
  expect not tab.is_visible(field) and saved(tab) == before
  expect journal(tab).size == 23 and tab.is_disabled("Undo")
}

test "a button corrects its own loss, however the journal is sorted" {
  set_time_limit(120s)
  tab = open_tab("/")
  lose(tab, "Babua", 200)
  lose(tab, "Babua", 5)
  tab.reload()
  tab.click("Ledger")
  tab.click("Liters")
  expect line(tab, 1) == "Loss|Rkatsiteli|From Babua: a supra|5|Correct"
  row = tab.texts(css(".journal tbody tr > :nth-child(5)")).find("200") else panic("it's listed")
  correct(tab, row + 1, 20)
  expect account(tab, 4) == "Rkatsiteli|920|0|895|0|0|25"

  open_correction(tab, 1)
  expect tab.value(field) == "5"
  tab.click("Close")
  expect on_board(tab, "Babua") == "Rkatsiteli, 895 / 1,200 L, Fermenting"
}

test "a loss follows its vessel through a new name and a backup" {
  set_time_limit(120s)
  tab = open_tab("/")
  tab.click("Open Mzia")
  tab.type("Liters lost", "50")
  tab.click("Record the loss")
  tab.click("Open Mzia")
  tab.click("Edit this vessel")
  tab.type("Name", "Eka")
  tab.click("Save the vessel")
  choose(tab, "Download a backup")
  choose(tab, "Start an empty cellar")
  tab.click("Replace it")
  restore(tab, tab.downloads()[0].text())

  correct(tab, 1, 5)
  expect line(tab, 1) == "Correction|Khikhvi|Back into Eka|45|"
  expect line(tab, 2) == "Loss|Khikhvi|From Mzia|50|Correct"
  expect on_board(tab, "Eka") == "Khikhvi, 250 / 260 L, Aging · 96%"
}

test "a loss in a move has no button, even if it's the whole move" {
  set_time_limit(120s)
  tab = open_tab("/")
  tab.click("Bottle Khikhvi")
  tab.type("Liters taken out of Mzia", each("100", "10"))
  tab.type("Lost from Mzia", "10")
  tab.click("Record it")
  tab.click("Ledger")
  expect line(tab, 1) == "Loss|Khikhvi|From Mzia|10|" and buttons(tab) == 1
}

test "an older backup restores with all its lines, and its losses have no button" {
  set_time_limit(120s)
  tab = open_tab("/")
  lines = journal(tab)
  restore(tab, older_backup)
  expect journal(tab) == lines and lines.size == 23 and buttons(tab) == 0
  expect line(tab, 1) == "Loss|Kisi|From Alazani: seeped into the clay|22|"
}

test "a loss that emptied its vessel is corrected once that has been washed" {
  set_time_limit(120s)
  tab = open_tab("/")
  lose(tab, "Jar 1", 30)
  correct(tab, 1, 3)
  expect problems(tab) == ["Jar 1 has to be washed first."]
  tab.click("Close")
  expect on_board(tab, "Jar 1") == "Empty, 30 L, Unwashed"

  wash(tab, "Jar 1")
  open_correction(tab, 2)
  tab.type(field, "3")
  expect tab.texts(css(".alert.warning")) == [
    "Jar 1 is empty now. It will have 27 L of Kisi, aging.",
    "Jar 1 would be only 90% full, and aging wine needs 95%.",
  ]
  tab.click("Save the correction")
  expect on_board(tab, "Jar 1") == "Kisi, 27 / 30 L, Low · 90%"
}

test "the form warns before it puts liters back into a vessel that its wine has left" {
  set_time_limit(120s)
  tab = open_tab("/")
  lose(tab, "Giorgi", 200)
  for button in ["Settle Tavkveri", "Into Patara", "Record it"] { tab.click(button) }
  wash(tab, "Giorgi")
  open_correction(tab, 3)
  tab.type(field, "20")
  expect tab.texts(css(".alert.warning"))
    == ["Giorgi is empty now. It will have 180 L of Tavkveri, fermenting."]
  tab.type(field, "200")
  expect tab.count(css(".alert.warning")) == 0
  send(tab, "20")
  expect on_board(tab, "Giorgi") == "Tavkveri, 180 / 350 L, Fermenting"

  open_correction(tab, 5)
  tab.type(field, "2")
  expect tab.has_text(css(".loss-line"), "From Alazani") and tab.count(css(".alert.warning")) == 0
}

// V0 lost all its 20 L of aging Kisi, and has been washed. That loss is the journal's last row.
fn emptied_by_a_loss() -> Book {
  var book = Book.of(setup.cellar_of([
    (100, setup.aging(0, 20)), (100, setup.aging(0, 90)), (100, setup.aging(1, 80)),
    (100, setup.settling(0, 50)),
  ]))
  book.record_loss(0, 20, setup.day())
  book.record([:wash(0)], setup.day())
  book
}

test "the form says that a vessel is empty just when saving would put wine in it" (seed: u32) {
  var rng = random.new(seed)
  stage = Stage.all[rng.below(3)]
  var book =
    Book.of(setup.cellar_of([(2000, :holds(Lot { wine: 1, stage, liters: 2000 })), (2000, :clean)]))
  book.record_loss(0, [2000, 1 + rng.below(2000)][rng.below(2)], setup.day())

  // The rest of the wine may move out, and back again once its vessel has been washed.
  for _ in 0..rng.below(6) {
    from = rng.below(2)
    act: Act = if book.cellar.vessels[from].lot() is some(lot) {
      :pour(Pour { from, to: 1 - from, liters: lot.liters, stage })
    } else {
      :wash(from)
    }

    _ = book.record([act], setup.day()) catch _ {}
  }

  (before, loss) = (copy book.cellar, copy book.losses[0])
  really_lost = [0, loss.standing(), rng.below(loss.standing() + 9)][rng.below(3)]
  _ = book.correct_loss(0, really_lost, setup.day()) catch _ {}

  var expected = List<Text>()
  liters = book.cellar.vessels[0].liters()
  if before.vessels[0].liters() == 0 and liters > 0 {
    expected.push(
      "V0 is empty now. It will have {liters.with_commas()} L of Mtsvane, {stage.name}."
    )
  }

  expect warnings_for(before, loss, really_lost).filter(it => it.contains("empty")) == expected
}

test "a correction that would break one of the cellar's rules says why, and changes nothing" {
  set_time_limit(120s)
  var book = emptied_by_a_loss()
  reason = match each(0..4) {
    0 => {
      book.record([setup.to_age(1, 0, 90)], setup.day())
      "V0 has room for only 10 L."
    }
    1 => {
      book.record([setup.to_age(2, 0, 80)], setup.day())
      "V0 has a different wine, and that blend isn’t permitted."
    }
    2 => {
      book.record([:pour(Pour { from: 3, to: 0, liters: 50, stage: :settling })], setup.day())
      "The wine in V0 is at an earlier stage, and wine never goes back a stage."
    }
    else => {
      book.retire(0)
      "V0 has been retired, and takes no wine."
    }
  }

  tab = open_book(book)
  correct(tab, book.journal.size, 2)
  expect problems(tab) == [reason] and tab.value(field) == "2"
  tab.click("Close")
  expect saved(tab) == json.encode(book) and tab.is_disabled("Undo")
}

test "a correction that makes a permitted blend says so first" {
  set_time_limit(120s)
  var book = emptied_by_a_loss()
  book.add_blend("Both", :gold, 0, 1)
  book.record([setup.to_age(2, 0, 80)], setup.day())
  tab = open_book(book)
  open_correction(tab, 3)
  tab.type(field, "2")
  expect tab.texts(css(".alert.warning")) == ["This blends different wines as Both."]
  tab.click("Save the correction")
  expect account(tab, 0) == "Kisi|160|-18|140|0|0|2"
  expect on_board(tab, "V0") == "Both, 98 / 100 L, Aging · 98%"
}

test "two tabs can't both give back the same liters" {
  set_time_limit(120s)
  (here, there) = (open_tab("/"), open_tab("/"))
  open_correction(here, 1)
  correct(there, 1, 2)
  expect not here.is_visible(field)
  open_correction(here, 2)
  expect here.value(field) == "2"
}

test "a form that another tab's work has overtaken unheard saves nothing, and says why" {
  set_time_limit(120s)
  var book = emptied_by_a_loss()
  tab = open_book(book)
  open_correction(tab, 2)
  book.correct_loss(0, 10, setup.day())
  save_elsewhere(tab, json.encode(book), is_heard: false)
  send(tab, each("5", "15"))
  expect tab.screen().contains("changed in another tab, so this correction wasn’t saved.")
  expect saved(tab) == json.encode(book) and not tab.is_visible(field)
}

fn fits(tab: BrowserTab, target: Str, width: F64) -> Bool {
  box = tab.bounding_box(target)
  box.x >= 0.0 and box.x + box.width <= width
}

test "the button and the form fit a phone, with the most liters and the longest reason" {
  set_time_limit(120s)
  var book = Book.of(setup.cellar_of([(20_000, setup.aging(0, 20_000))]))
  book.record_loss(0, 19_999, setup.day(), reason: "W".repeat(60))
  tab = open_book(book)
  tab.resize(320, 640)
  tab.click("Ledger")
  expect fits(tab, "Correct", 320.0) and not tab.overflows_horizontally(css("html"))

  correct(tab, 1, 20_000)
  wait(1s)
  expect problems(tab) == ["Enter the whole liters really lost, from 0 to 19,999."]
  expect fits(tab, field, 320.0) and fits(tab, "Save the correction", 320.0)
  expect not tab.overflows_horizontally(css("dialog"))
  send(tab, "0")
  expect line(tab, 1) == "Correction|Kisi|Back into V0|19999"  // A card hides its empty cells.
}
