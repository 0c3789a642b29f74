// What other work does to the sequence that's on show: it may outlast the work, stop, or cross off
// a wash.
import json
import test_tabs { BrowserTab, css, open_tab }
import ../helpers {
  amounts, correct, find_sequence, finish_steps, has_stopped, journal, lose, open_cellar,
  save_elsewhere, steps, to_go, vessel, wash, work_unheard,
}
import ../rules/book { Book }
import ../rules/helpers as setup
import ../rules/vessel as vessels { Contents }

with test_tabs

test "a sequence outlasts other work, until that makes it unsound" {
  tab = open_tab("/")
  find_sequence(tab)
  lose(tab, "Mzia", 8)
  expect steps(tab).size == 5
  lose(tab, "Mzia", 1)
  expect has_stopped(tab)
}

test "a sequence that was overtaken doesn't come back to rack another wine" {
  set_time_limit(120s)
  cellar = setup.cellar_of([
    (400, setup.settling(0, 300)), (290, :clean), (300, :unwashed), (500, setup.fermenting(1, 350)),
  ])
  tab = open_cellar(cellar)
  find_sequence(tab)
  expect amounts(tab) == ["285 L from V0 into V1", "15 L of sediment out of V0"]

  for button in ["Age Kisi", "Mark V2 as washed", "Into V2", "Record it"] { tab.click(button) }
  for button in ["Settle Mtsvane", "Mark V0 as washed", "Into V0", "Record it"] {
    tab.click(button)
  }

  expect vessel(tab, "V0") == "Mtsvane, 350 / 400 L, Settling"
  expect has_stopped(tab)
}

test "a sequence that had stopped working doesn't come back against a later tick or estimate" {
  set_time_limit(120s)
  tab = open_tab("/")
  find_sequence(tab)
  lose(tab, "Mzia", 9)
  if each(true, false) {
    tab.click("Bring Saperavi to aging")
  } else {
    tab.type("Sediment expected in Tamada", "60")
    tab.press("enter")
  }

  // Mzia is full enough at this level, so the old steps would be sound again.
  tab.type("Keep aging vessels at least", "94% full")
  expect has_stopped(tab)
  find_sequence(tab)
  expect steps(tab).has("Rack Mtsvane for aging")
}

test "a sequence that kept two wines apart doesn't turn into one that blends them" {
  var cellar =
    setup.cellar_of([(400, setup.settling(0, 300)), (300, :clean), (10, setup.aging(1, 10))])
  cellar.add_blend("Both", :gold, 0, 1)
  tab = open_cellar(cellar)
  find_sequence(tab)
  expect amounts(tab) == ["285 L from V0 into V1", "15 L of sediment out of V0"]

  for button in ["Transfer Mtsvane, aging", "Into V1", "Record it"] { tab.click(button) }
  expect steps(tab) == []
  find_sequence(tab)
  expect steps(tab) == ["Wash V2", "Move Mtsvane", "Wash V1", "Rack Kisi for aging"]
}

const racking: List<Text> = ["285 L from Babua into Nino", "15 L of sediment out of Babua"]

// This opens the ledger.
fn sediment_in_ledger(tab: BrowserTab) -> Text {
  tab.click("Ledger")
  tab.texts(css(".parts dd"))[2]
}

fn about_to_rack_kisi() -> BrowserTab {
  cellar = setup.cellar_of([
    (300, setup.settling(0, 300)), (290, :clean), (300, :clean), (15, setup.aging(0, 15)),
  ])
  tab = open_cellar(setup.with_names(cellar, ["Babua", "Nino", "Giorgi", "Jar 1"]))
  find_sequence(tab)
  expect amounts(tab) == racking
  tab
}

fn rack_by_hand_and_refill(tab: BrowserTab) {
  tab.click("Age Kisi")
  tab.type("Sediment in Babua", "15")
  for button in ["Into Giorgi", "Record it"] { tab.click(button) }
  wash(tab, "Babua")
  for button in ["Transfer Kisi, aging", "From Giorgi", "Into Babua", "Record it"] {
    tab.click(button)
  }

  expect vessel(tab, "Babua") == "Kisi, 300 / 300 L, Aging · 100%"
}

test "a sequence doesn't come back to take sediment from clear wine" {
  set_time_limit(120s)
  tab = about_to_rack_kisi()
  rack_by_hand_and_refill(tab)
  expect has_stopped(tab)
  tab.reload()
  expect has_stopped(tab) and sediment_in_ledger(tab) == "15 L"
}

test "undoing the work that stopped a sequence brings it back" {
  set_time_limit(120s)
  tab = about_to_rack_kisi()
  rack_by_hand_and_refill(tab)
  for _ in 0..3 { tab.click("Undo") }
  expect amounts(tab) == racking
}

test "wine that's left on its sediment can still be racked, until that's taken out by hand" {
  set_time_limit(120s)
  tab = about_to_rack_kisi()
  for button in ["Age Kisi", "Leave it where it is, on its sediment", "Record it"] {
    tab.click(button)
  }

  expect amounts(tab) == racking

  for button in ["Transfer Kisi, aging", "From Jar 1", "From Babua"] { tab.click(button) }
  tab.type("Liters taken out of Babua", "15")
  tab.type("Sediment in Babua", "15")
  tab.click("Record it")
  for button in ["Transfer Kisi, aging", "Into Babua", "Record it"] { tab.click(button) }
  expect vessel(tab, "Babua") == "Kisi, 300 / 300 L, Aging · 100%"
  expect has_stopped(tab)
}

test "a sequence outlasts work on vessels that it takes no sediment from" {
  set_time_limit(120s)
  tab = open_tab("/")
  find_sequence(tab)
  tab.click("Bottle Khikhvi")
  tab.type("Liters taken out of Mzia", "5")
  tab.click("Record it")
  wash(tab, "Nino")
  expect to_go(tab) == "3 transfers and 1 wash"
}

test "a tab that missed another's work can't finish a step which that work has stopped" {
  set_time_limit(120s)
  here = about_to_rack_kisi()
  work_unheard(here, there => rack_by_hand_and_refill(there))
  here.click("Mark as done")
  expect has_stopped(here) and sediment_in_ledger(here) == "15 L"
}

test "a correction leaves a sequence on show, unless that is to rack the same vessel" {
  set_time_limit(120s)
  tab = open_tab("/")
  lose(tab, "Bebia", 2)
  lose(tab, "Babua", 200)
  find_sequence(tab)
  found = steps(tab)
  correct(tab, 1, 20)
  tab.click("Cellar")
  expect steps(tab) == found and not found.is_empty()

  correct(tab, 3, 1)
  tab.click("Cellar")
  expect has_stopped(tab)
}

test "a wash that's done ahead of its turn is crossed off, in one change that's saved" {
  set_time_limit(120s)
  tab = open_tab("/")
  find_sequence(tab)
  wash(tab, "Nino")
  rest: List<Text> = [
    "Top up Kisi",
    "Rack Mtsvane for aging",
    "Wash Tamada",
    "Rack Saperavi for aging",
  ]
  expect to_go(tab) == "3 transfers and 1 wash" and steps(tab) == rest
  expect tab.texts(css(".steps .done")) == ["Wash Nino"]

  tab.click("Undo")
  expect vessel(tab, "Nino") == "Empty, 480 L, Unwashed"
  expect to_go(tab) == "3 transfers and 2 washes" and steps(tab)[1] == "Wash Nino"
  tab.click("Redo")
  tab.reload()
  expect steps(tab) == rest

  finish_steps(tab, rest.size)
  expect vessel(tab, "Alazani") == "Kisi, 582 / 600 L, Aging · 97%"
  expect vessel(tab, "Nino") == "Mtsvane, 474 / 480 L, Aging · 98%"
  expect vessel(tab, "Tamada") == "Saperavi, 745 / 750 L, Aging · 99%"
  expect journal(tab).count(line => line == "Wash: Nino") == 1
}

test "a jar that the sequence has emptied can be washed long before its turn" {
  set_time_limit(120s)
  tab = open_tab("/")
  tab.click("Bottle Khikhvi")
  tab.type("Liters taken out of Mzia", "60")
  tab.click("Record it")
  find_sequence(tab)
  expect to_go(tab) == "4 transfers and 3 washes" and steps(tab)[5] == "Wash Jar 1"

  tab.click("Mark as done")
  wash(tab, "Jar 1")
  expect to_go(tab) == "3 transfers and 2 washes"
  expect steps(tab) == [
    "Wash Nino",
    "Rack Mtsvane for aging",
    "Wash Tamada",
    "Rack Saperavi for aging",
    "Move Khikhvi",
  ]
  expect tab.texts(css(".steps li:last-child p")).has("30 L from Mzia into Jar 1")
}

test "a wash in a form's list of vessels counts too" {
  opener = each("Add a wine", "Age Mtsvane")
  tab = open_tab("/")
  find_sequence(tab)
  tab.click("Mark as done")
  for button in [opener, "Mark Nino as washed", "Close"] { tab.click(button) }
  expect steps(tab) == ["Rack Mtsvane for aging", "Wash Tamada", "Rack Saperavi for aging"]
}

// The page once saved no more of a sequence than this, whatever had been done by hand since.
const earlier_agenda = `{"wines":[0],"blends":[],"done":[],"is_outdated":false,"steps":[{"acts":[`
  + `{"pour":{"from":0,"to":1,"liters":285,"stage":"aging"}},{"remove":[0,15,"sediment"]}]}]}`

fn with_earlier_sequence(contents: Contents) -> BrowserTab {
  older = json.encode(Book.of(setup.cellar_of([(300, contents), (290, :clean)])))
  tab = open_tab("/")
  save_elsewhere(tab, older[..older.size - 1] + `,"agenda":` + earlier_agenda + "}")
  expect tab.is_visible("Open V0")
  tab
}

test "a sequence that an earlier version saved takes no sediment from wine that may be clear" {
  expect has_stopped(with_earlier_sequence(setup.aging(0, 300)))
}

test "a sequence that an earlier version saved goes on if its wine is still settling" {
  tab = with_earlier_sequence(setup.settling(0, 300))
  for button in ["Age Kisi", "Leave it where it is, on its sediment", "Record it"] {
    tab.click(button)
  }

  tab.reload()
  expect amounts(tab) == ["285 L from V0 into V1", "15 L of sediment out of V0"]
}
