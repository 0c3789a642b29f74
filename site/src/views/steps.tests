// Working through the sequence that's on show, one step at a time.
import test_tabs { css, open_tab }
import ../helpers { cards, find_sequence, finish_steps, open_cellar, steps, to_go, vessel }
import ../rules/helpers as setup
import ../rules/vessel as vessels { Liters }

with test_tabs

// README.md gives this as its example, so change the two together.
test "the sample's sequence is found, and working through it fills every aging vessel" {
  tab = open_tab("/")
  expect tab.texts(css(".shortfall")) == ["Alazani is 18 L short of Kisi"]
  find_sequence(tab)
  expect to_go(tab) == "3 transfers and 2 washes"
  expect tab.texts(css(".steps h3, .steps p")) == [
    "Top up Kisi", "30 L from Jar 1 into Alazani",
    "Wash Nino",
    "Rack Mtsvane for aging", "474 L from Tamada into Nino", "20 L from Tamada into Jar 3",
    "26 L of sediment out of Tamada",
    "Wash Tamada",
    "Rack Saperavi for aging", "745 L from Bebia into Tamada", "25 L from Bebia into Jar 2",
    "40 L of sediment out of Bebia",
  ]

  finish_steps(tab, 5)
  expect vessel(tab, "Alazani") == "Kisi, 582 / 600 L, Aging · 97%"
  expect vessel(tab, "Nino") == "Mtsvane, 474 / 480 L, Aging · 98%"
  expect vessel(tab, "Tamada") == "Saperavi, 745 / 750 L, Aging · 99%"
  expect vessel(tab, "Bebia") == "Empty, 900 L, Unwashed"
  expect cards(tab, :settling).is_empty() and tab.has_text(css(".planner"), "nothing to plan")

  tab.click("Ledger")
  expect tab.is_visible("3,720 L harvested, and where it is now")
  expect tab.texts(css(".parts dd")) == ["3,291 L", "75 L", "332 L", "22 L"]
  latest = tab.texts(css(".journal tbody tr:first-child > *"))
  expect latest[0] == "Sediment" and latest[2..5] == ["Saperavi", "From Bebia", "40"]
}

test "a sequence that's half done survives a reload, and Undo takes back a step" {
  tab = open_tab("/")
  find_sequence(tab)
  tab.click("Mark as done")
  tab.reload()
  expect tab.texts(css(".steps .done")) == ["Top up Kisi"] and steps(tab).size == 4
  tab.click("Mark as done")
  tab.click("Undo")
  expect steps(tab)[0] == "Wash Nino" and vessel(tab, "Nino") == "Empty, 480 L, Unwashed"
}

test "a plan with no washes doesn't count them" {
  // No wine could age in the qvevri that these are settling in.
  settled = List.filled_by(4, wine => (Liters(2000), setup.settling(wine, [600, 200][wine / 2])))
  cellar = setup.two_pairs(settled + [(1150, :clean), (390, :clean)])
  tab = open_cellar(cellar)
  find_sequence(tab)
  expect tab.texts(css(".summary"))
    == ["2 transfers to go. Then every aging vessel will be at least 95% full."]
  expect tab.texts(css(".steps .warning")).sorted()
    == ["This blends different wines as Red.", "This blends different wines as White."]
  tab.click("Mark as done")
  expect to_go(tab) == "1 transfer"
}

test "a double click finishes just one step" {
  tab = open_tab("/")
  find_sequence(tab)
  tab.double_click("Mark as done")
  expect steps(tab).size == 4
}
