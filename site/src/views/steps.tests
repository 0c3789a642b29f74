// What work done by hand does to the sequence that's on show.
import json
import test_tabs { BrowserTab, css, open_tab }
import ../helpers {
  amounts, find_sequence, has_stopped, open_cellar, save_elsewhere, steps, to_go, vessel, wash,
  work_unheard,
}
import ../rules/book { Book }
import ../rules/helpers as setup
import ../rules/vessel as vessels { Contents }

with test_tabs

const racking: List<Text> = ["285 L from Babua into Nino", "15 L of sediment out of Babua"]

// This opens the ledger.
fn sediment_in_ledger(tab: BrowserTab) -> Text {
  tab.click("Ledger")
  tab.texts(css(".parts dd"))[2]
}

fn about_to_rack_kisi() -> BrowserTab {
  cellar = setup.cellar_of([
    (300, setup.settling(0, 300)), (290, :clean), (300, :clean), (15, setup.aging(0, 15)),
  ])
  tab = open_cellar(setup.with_names(cellar, ["Babua", "Nino", "Giorgi", "Jar 1"]))
  find_sequence(tab)
  expect amounts(tab) == racking
  tab
}

fn rack_by_hand_and_refill(tab: BrowserTab) {
  tab.click("Age Kisi")
  tab.type("Sediment in Babua", "15")
  for button in ["Into Giorgi", "Record it"] { tab.click(button) }
  wash(tab, "Babua")
  for button in ["Transfer Kisi, aging", "From Giorgi", "Into Babua", "Record it"] {
    tab.click(button)
  }

  expect vessel(tab, "Babua") == "Kisi, 300 / 300 L, Aging · 100%"
}

test "a sequence doesn't come back to take sediment from clear wine" {
  set_time_limit(120s)
  tab = about_to_rack_kisi()
  rack_by_hand_and_refill(tab)
  expect has_stopped(tab)
  tab.reload()
  expect has_stopped(tab) and sediment_in_ledger(tab) == "15 L"
}

test "undoing the work that stopped a sequence brings it back" {
  set_time_limit(120s)
  tab = about_to_rack_kisi()
  rack_by_hand_and_refill(tab)
  for _ in 0..3 { tab.click("Undo") }
  expect amounts(tab) == racking
}

test "wine that's left on its sediment can still be racked, until that's taken out by hand" {
  set_time_limit(120s)
  tab = about_to_rack_kisi()
  for button in ["Age Kisi", "Leave it where it is, on its sediment", "Record it"] {
    tab.click(button)
  }

  expect amounts(tab) == racking

  for button in ["Transfer Kisi, aging", "From Jar 1", "From Babua"] { tab.click(button) }
  tab.type("Liters taken out of Babua", "15")
  tab.type("Sediment in Babua", "15")
  tab.click("Record it")
  for button in ["Transfer Kisi, aging", "Into Babua", "Record it"] { tab.click(button) }
  expect vessel(tab, "Babua") == "Kisi, 300 / 300 L, Aging · 100%"
  expect has_stopped(tab)
}

test "a sequence outlasts work on vessels that it takes no sediment from" {
  set_time_limit(120s)
  tab = open_tab("/")
  find_sequence(tab)
  tab.click("Bottle Khikhvi")
  tab.type("Liters taken out of Mzia", "5")
  tab.click("Record it")
  wash(tab, "Nino")
  expect to_go(tab) == "3 transfers and 1 wash"
}

test "a tab that missed another's work can't finish a step which that work has stopped" {
  set_time_limit(120s)
  here = about_to_rack_kisi()
  work_unheard(here, there => rack_by_hand_and_refill(there))
  here.click("Mark as done")
  expect has_stopped(here) and sediment_in_ledger(here) == "15 L"
}

// The page once saved no more of a sequence than this, whatever had been done by hand since.
const earlier_agenda = `{"wines":[0],"blends":[],"done":[],"is_outdated":false,"steps":[{"acts":[`
  + `{"pour":{"from":0,"to":1,"liters":285,"stage":"aging"}},{"remove":[0,15,"sediment"]}]}]}`

fn with_earlier_sequence(contents: Contents) -> BrowserTab {
  older = json.encode(Book.of(setup.cellar_of([(300, contents), (290, :clean)])))
  tab = open_tab("/")
  save_elsewhere(tab, older[..older.size - 1] + `,"agenda":` + earlier_agenda + "}")
  expect tab.is_visible("Open V0")
  tab
}

test "a sequence that an earlier version saved takes no sediment from wine that may be clear" {
  expect has_stopped(with_earlier_sequence(setup.aging(0, 300)))
}

test "a sequence that an earlier version saved goes on if its wine is still settling" {
  tab = with_earlier_sequence(setup.settling(0, 300))
  for button in ["Age Kisi", "Leave it where it is, on its sediment", "Record it"] {
    tab.click(button)
  }

  tab.reload()
  expect amounts(tab) == ["285 L from V0 into V1", "15 L of sediment out of V0"]
}
