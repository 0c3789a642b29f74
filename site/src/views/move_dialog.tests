import test_tabs { BrowserTab, css, open_tab }
import ../helpers { cards, open_cellar, problems, vessel }
import ../rules/helpers as setup

with test_tabs

test "wine is racked by hand into a qvevri that's washed first, and a jar" {
  tab = open_tab("/")
  tab.click("Age Mtsvane")
  expect tab.texts(css(".picker strong")) == ["Nino", "Patara", "Jar 2", "Jar 3", "Jar 4", "Jar 5"]
  expect tab.is_disabled("Into Nino")
  tab.type("Sediment in Tamada", "28")
  tab.type("Lost from Tamada", "2")
  tab.click("Mark Nino as washed")
  tab.click("Into Nino")
  tab.click("Record it")
  expect problems(tab) == ["10 L has nowhere to go. Tick another vessel, or change the amounts."]

  tab.click("Into Jar 3")
  expect tab.attribute("Liters into Nino", "placeholder") == "470 L"
  expect tab.texts(css(".picker .badge")) == ["97% full", "100% full"]
  tab.click("Record it")
  expect vessel(tab, "Nino") == "Mtsvane, 470 / 480 L, Aging · 97%"
  expect vessel(tab, "Tamada") == "Empty, 750 L, Unwashed"
  expect cards(tab, :aging) == ["Khikhvi", "255 L", "Kisi", "582 L", "Mtsvane", "490 L"]
}

test "a move that would overfill a vessel changes nothing" {
  tab = open_tab("/")
  tab.click("Settle Tavkveri")
  tab.click("Into Patara")
  tab.type("Liters into Patara", "270")
  tab.click("Record it")
  expect problems(tab) == ["Patara has room for only 150 L."]
  tab.press("escape")
  expect tab.is_disabled("Undo")

  tab.click("Settle Tavkveri")
  expect not tab.is_checked("Into Patara") and problems(tab).is_empty()
}

test "a move shows no problem until it's sent, and from then on the problem follows what's typed" {
  tab = open_tab("/")
  for button in ["Settle Tavkveri", "Into Patara"] { tab.click(button) }
  tab.type("Liters into Patara", "270")
  expect problems(tab).is_empty()
  tab.click("Record it")
  expect problems(tab) == ["Patara has room for only 150 L."]

  tab.type("Liters into Patara", "300")
  expect problems(tab) == ["The vessels are given 30 L more than there is."]
  tab.type("Liters into Patara", "100")
  expect problems(tab) == ["170 L has nowhere to go. Tick another vessel, or change the amounts."]
  tab.type("Liters taken out of Giorgi", "100")
  expect problems(tab).is_empty()
}

test "a wine that's partly moved has a card in both columns" {
  tab = open_tab("/")
  tab.click("Settle Tavkveri")
  tab.type("Liters taken out of Giorgi", "140")
  tab.click("Into Patara")
  tab.click("Record it")
  expect cards(tab, :fermenting) == ["Rkatsiteli", "920 L", "Tavkveri", "130 L"]
  expect cards(tab, :settling)[4..] == ["Tavkveri", "140 L"]
}

test "wine can age where it is, with a warning if that leaves it low" {
  tab = open_tab("/")
  tab.click("Age Saperavi")
  tab.click("Leave it where it is, on its sediment")
  tab.click("From Bebia")
  tab.click("Record it")
  expect problems(tab) == ["Tick a vessel to take the wine from."]
  tab.click("From Bebia")
  expect tab.texts(css("dialog .alert"))
    == ["Bebia would be only 90% full, and aging wine needs 95%."]
  tab.click("Record it")
  expect vessel(tab, "Bebia") == "Saperavi, 810 / 900 L, Low · 90%"
}

fn begin_settling_two() -> BrowserTab {
  cellar = setup.cellar_of([(100, setup.fermenting(0, 80)), (100, setup.fermenting(0, 70))])
  tab = open_cellar(cellar)
  tab.click("Settle Kisi")
  tab
}

test "wine that stays where it is moves on even if its liters had been cleared" {
  tab = begin_settling_two()
  tab.type("Liters taken out of V0", "")
  for button in ["Leave it where it is, on its sediment", "Record it"] { tab.click(button) }
  expect cards(tab, :settling) == ["Kisi", "150 L"]
}

test "whatever was typed before, just the ticked vessels move on where they are, and whole" {
  set_time_limit(120s)
  tab = begin_settling_two()
  entry = each("", "0", "5", "999", "x")
  for field in ["Liters taken out of V0", "Sediment in V0", "Lost from V0"] {
    tab.type(field, entry)
  }

  tab.click("Leave it where it is, on its sediment")
  is_both = each(true, false)
  if not is_both { tab.click("From V1") }
  tab.click("Record it")
  expect vessel(tab, "V0") == "Kisi, 80 / 100 L, Settling"
  expect vessel(tab, "V1") == "Kisi, 70 / 100 L, {if is_both { "Settling" } else { "Fermenting" }}"
}

test "a qvevri is topped up from its jar" {
  tab = open_tab("/")
  tab.click("Transfer Kisi, aging")
  tab.click("Into Alazani")
  tab.click("Record it")
  expect vessel(tab, "Alazani") == "Kisi, 582 / 600 L, Aging · 97%"
}

test "bottling takes a wine from all its vessels, less the sediment" {
  tab = open_tab("/")
  tab.click("Bottle Kisi")
  tab.type("Sediment in Alazani", "12")
  expect tab.is_visible("570 L goes into bottles")
  tab.click("Record it")
  expect cards(tab, :bottled) == ["Khikhvi", "75 L", "Kisi", "570 L"]
  expect cards(tab, :aging) == ["Khikhvi", "255 L"]
}

test "a card can be dragged to the next column, and no further" {
  tab = open_tab("/")
  tab.resize(1440, 1200)
  tab.drag(css("h3", text: "Tavkveri"), css(".stage-bottled .cards"))
  expect tab.is_visible("Wine takes its stages in order, one at a time.")
  tab.drag(css("h3", text: "Tavkveri"), css(".stage-settling .cards"))
  expect tab.texts(css("dialog h2")) == ["Move Tavkveri to settling"]
  tab.click("Close")
  expect cards(tab, :fermenting) == ["Rkatsiteli", "920 L", "Tavkveri", "270 L"]
}

test "a vessel that's given 0 L in a move stays clean" {
  tab = open_tab("/")
  tab.click("Settle Tavkveri")
  tab.type("Liters taken out of Giorgi", "140")
  for name in ["Jar 3", "Jar 2", "Patara"] { tab.click("Into {name}") }
  tab.type("Liters into Jar 2", "0")
  tab.click("Into Jar 3")
  tab.click("Record it")
  expect vessel(tab, "Patara") == "Tavkveri, 140 / 150 L, Settling"
  expect vessel(tab, "Jar 2") == "Empty, 25 L, Clean"
}
