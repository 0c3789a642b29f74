import test_tabs { BrowserTab, css, open_tab, wait }
import ../helpers {
  amounts, cards, find_sequence, finish_steps, has_stopped, journal, lose, open_cellar, steps,
  take_offer, to_go, vessel, wash,
}
import ../rules/helpers as setup
import ../rules/vessel as vessels { Liters }

with test_tabs

test "the sample's sequence is found, and working through it fills every aging vessel" {
  tab = open_tab("/")
  expect tab.texts(css(".shortfall")) == ["Alazani is 18 L short of Kisi"]
  find_sequence(tab)
  expect to_go(tab) == "3 transfers and 2 washes"
  expect tab.texts(css(".steps h3, .steps p")) == [
    "Top up Kisi", "30 L from Jar 1 into Alazani",
    "Wash Nino",
    "Rack Mtsvane for aging", "474 L from Tamada into Nino", "20 L from Tamada into Jar 3",
    "26 L of sediment out of Tamada",
    "Wash Tamada",
    "Rack Saperavi for aging", "745 L from Bebia into Tamada", "25 L from Bebia into Jar 2",
    "40 L of sediment out of Bebia",
  ]

  finish_steps(tab, 5)
  expect vessel(tab, "Alazani") == "Kisi, 582 / 600 L, Aging · 97%"
  expect vessel(tab, "Nino") == "Mtsvane, 474 / 480 L, Aging · 98%"
  expect vessel(tab, "Tamada") == "Saperavi, 745 / 750 L, Aging · 99%"
  expect vessel(tab, "Bebia") == "Empty, 900 L, Unwashed"
  expect cards(tab, :settling).is_empty() and tab.has_text(css(".planner"), "nothing to plan")
}

test "the level, the ticks and the sediment all go into the search" {
  tab = open_tab("/")
  tab.type("Keep aging vessels at least", "92% full")
  expect vessel(tab, "Alazani") == "Kisi, 552 / 600 L, Aging · 92%"
  tab.click("Bring Saperavi to aging")
  tab.type("Sediment expected in Tamada", "521")
  tab.press("enter")
  expect tab.is_visible("Tamada has only 520 L.")
    and tab.value("Sediment expected in Tamada") == "26"
  tab.type("Sediment expected in Tamada", "70")
  find_sequence(tab)
  expect amounts(tab) == ["450 L from Tamada into Nino", "70 L of sediment out of Tamada"]
}

test "a sequence that's half done survives a reload, and Undo takes back a step" {
  tab = open_tab("/")
  find_sequence(tab)
  tab.click("Mark as done")
  tab.reload()
  expect tab.texts(css(".steps .done")) == ["Top up Kisi"] and steps(tab).size == 4
  tab.click("Mark as done")
  tab.click("Undo")
  expect steps(tab)[0] == "Wash Nino" and vessel(tab, "Nino") == "Empty, 480 L, Unwashed"
}

test "a sequence outlasts other work, until that makes it unsound" {
  tab = open_tab("/")
  find_sequence(tab)
  lose(tab, "Mzia", 8)
  expect steps(tab).size == 5
  lose(tab, "Mzia", 1)
  expect has_stopped(tab)
}

test "a sequence that was overtaken doesn't come back to rack another wine" {
  set_time_limit(120s)
  cellar = setup.cellar_of([
    (400, setup.settling(0, 300)), (290, :clean), (300, :unwashed), (500, setup.fermenting(1, 350)),
  ])
  tab = open_cellar(cellar)
  find_sequence(tab)
  expect amounts(tab) == ["285 L from V0 into V1", "15 L of sediment out of V0"]

  for button in ["Age Kisi", "Mark V2 as washed", "Into V2", "Record it"] { tab.click(button) }
  for button in ["Settle Mtsvane", "Mark V0 as washed", "Into V0", "Record it"] {
    tab.click(button)
  }

  expect vessel(tab, "V0") == "Mtsvane, 350 / 400 L, Settling"
  expect has_stopped(tab)
}

test "a sequence that had stopped working doesn't come back against a later tick or estimate" {
  set_time_limit(120s)
  tab = open_tab("/")
  find_sequence(tab)
  lose(tab, "Mzia", 9)
  if each(true, false) {
    tab.click("Bring Saperavi to aging")
  } else {
    tab.type("Sediment expected in Tamada", "60")
    tab.press("enter")
  }

  // Mzia is full enough at this level, so the old steps would be sound again.
  tab.type("Keep aging vessels at least", "94% full")
  expect has_stopped(tab)
  find_sequence(tab)
  expect steps(tab).has("Rack Mtsvane for aging")
}

test "a sequence that kept two wines apart doesn't turn into one that blends them" {
  var cellar =
    setup.cellar_of([(400, setup.settling(0, 300)), (300, :clean), (10, setup.aging(1, 10))])
  cellar.add_blend("Both", :gold, 0, 1)
  tab = open_cellar(cellar)
  find_sequence(tab)
  expect amounts(tab) == ["285 L from V0 into V1", "15 L of sediment out of V0"]

  for button in ["Transfer Mtsvane, aging", "Into V1", "Record it"] { tab.click(button) }
  expect steps(tab) == []
  find_sequence(tab)
  expect steps(tab) == ["Wash V2", "Move Mtsvane", "Wash V1", "Rack Kisi for aging"]
}

test "a wash that's done ahead of its turn is crossed off, in one change that's saved" {
  set_time_limit(120s)
  tab = open_tab("/")
  find_sequence(tab)
  wash(tab, "Nino")
  rest: List<Text> = [
    "Top up Kisi",
    "Rack Mtsvane for aging",
    "Wash Tamada",
    "Rack Saperavi for aging",
  ]
  expect to_go(tab) == "3 transfers and 1 wash" and steps(tab) == rest
  expect tab.texts(css(".steps .done")) == ["Wash Nino"]

  tab.click("Undo")
  expect vessel(tab, "Nino") == "Empty, 480 L, Unwashed"
  expect to_go(tab) == "3 transfers and 2 washes" and steps(tab)[1] == "Wash Nino"
  tab.click("Redo")
  tab.reload()
  expect steps(tab) == rest

  finish_steps(tab, rest.size)
  expect vessel(tab, "Alazani") == "Kisi, 582 / 600 L, Aging · 97%"
  expect vessel(tab, "Nino") == "Mtsvane, 474 / 480 L, Aging · 98%"
  expect vessel(tab, "Tamada") == "Saperavi, 745 / 750 L, Aging · 99%"
  expect journal(tab).count(line => line == "Wash: Nino") == 1
}

test "a jar that the sequence has emptied can be washed long before its turn" {
  set_time_limit(120s)
  tab = open_tab("/")
  tab.click("Bottle Khikhvi")
  tab.type("Liters taken out of Mzia", "60")
  tab.click("Record it")
  find_sequence(tab)
  expect to_go(tab) == "4 transfers and 3 washes" and steps(tab)[5] == "Wash Jar 1"

  tab.click("Mark as done")
  wash(tab, "Jar 1")
  expect to_go(tab) == "3 transfers and 2 washes"
  expect steps(tab) == [
    "Wash Nino",
    "Rack Mtsvane for aging",
    "Wash Tamada",
    "Rack Saperavi for aging",
    "Move Khikhvi",
  ]
  expect tab.texts(css(".steps li:last-child p")).has("30 L from Mzia into Jar 1")
}

test "a wash in a form's list of vessels counts too" {
  opener = each("Add a wine", "Age Mtsvane")
  tab = open_tab("/")
  find_sequence(tab)
  tab.click("Mark as done")
  for button in [opener, "Mark Nino as washed", "Close"] { tab.click(button) }
  expect steps(tab) == ["Rack Mtsvane for aging", "Wash Tamada", "Rack Saperavi for aging"]
}

test "a plan with no washes doesn't count them" {
  // No wine could age in the qvevri that these are settling in.
  settled = List.filled_by(4, wine => (Liters(2000), setup.settling(wine, [600, 200][wine / 2])))
  cellar = setup.two_pairs(settled + [(1150, :clean), (390, :clean)])
  tab = open_cellar(cellar)
  find_sequence(tab)
  expect tab.texts(css(".summary"))
    == ["2 transfers to go. Then every aging vessel will be at least 95% full."]
  expect tab.texts(css(".steps .warning")).sorted()
    == ["This blends different wines as Red.", "This blends different wines as White."]
  tab.click("Mark as done")
  expect to_go(tab) == "1 transfer"
}

test "a double click finishes just one step" {
  tab = open_tab("/")
  find_sequence(tab)
  tab.double_click("Mark as done")
  expect steps(tab).size == 4
}

test "an answer is dropped if the question changed during the search" {
  tab = open_tab("/")
  tab.click("Find a sequence")
  tab.click("Bring Saperavi to aging")
  wait(1s)
  expect steps(tab).is_empty()
}

test "a dead end offers remedies, and each one leads to a sequence" {
  set_time_limit(120s)
  remedy = each("Settle for 93% full", "Leave Saperavi settling")
  tab = open_tab("/")

  // That leaves 700 L, which fills Tamada to 93%.
  tab.type("Sediment expected in Bebia", "110")
  for name in ["Patara", "Jar 4", "Jar 5"] {
    for button in ["Open {name}", "Edit this vessel", "Retire this vessel"] { tab.click(button) }
  }

  find_sequence(tab)
  expect tab.has_text(css(".planner .alert"), "no answer for the wine in Bebia.")
  take_offer(tab, remedy)
  expect steps(tab).has("Rack Mtsvane for aging")
}

// At 95% this is a dead end, and at 93% it has a sequence.
fn just_short() -> BrowserTab {
  cellar = setup.cellar_of([(400, setup.settling(0, 300)), (305, :clean)])
  open_cellar(cellar)
}

test "a dead end whose remedies were cut short by another search doesn't block the planner" {
  tab = just_short()
  tab.click("Find a sequence")
  wait(10ms)
  expect tab.is_visible("Looking for what would help…")
  tab.type("Keep aging vessels at least", "93% full")
  find_sequence(tab)
  for _ in 0..2 { tab.click("Undo") }
  expect not tab.is_visible("Looking for what would help…")
  find_sequence(tab)
  expect tab.is_visible("Settle for 93% full")
}

test "however two searches overlap, every question ends with an answer or a way to ask it" {
  set_time_limit(120s)
  (first_wait, second_wait) = (each(0ms, 10ms, 50ms), each(0ms, 50ms))
  tab = just_short()
  tab.click("Find a sequence")
  wait(first_wait)
  tab.type("Keep aging vessels at least", each("93% full", "96% full"))
  tab.click("Find a sequence")
  wait(second_wait)
  while not tab.is_disabled("Undo") {
    tab.click("Undo")
    wait(100ms)
    expect tab.is_visible("Find a sequence") or tab.is_visible("Settle for 93% full")
  }
}
