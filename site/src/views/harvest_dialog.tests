import random
import test_tabs { BrowserTab, css, open_tab }
import ../helpers { cards, journal, problems, vessel }

with test_tabs

test "a new wine needs its own name, and room for every liter" {
  tab = open_tab("/")
  tab.click("Add a wine")
  tab.click("Into Patara")
  tab.type("Name", "kisi")
  tab.type("Liters pressed", "154")
  tab.click("Start fermenting")
  expect problems(tab) == ["There’s already a wine called Kisi. Try adding the year."]
  tab.type("Name", "Chinuri")
  tab.click("Start fermenting")
  expect problems(tab) == ["4 L has nowhere to go. Tick another vessel, or change the amounts."]
  tab.click("Into Jar 2")
  tab.click("Start fermenting")
  expect cards(tab, :fermenting)[4..] == ["Chinuri", "154 L"]
  expect vessel(tab, "Patara") == "Chinuri, 132 / 150 L, Fermenting"
}

// The sample's latest line in the journal.
const seepage = "Loss: From Alazani: seeped into the clay"

fn begin_chinuri(liters: Str, ticked: [Str]) -> BrowserTab {
  tab = open_tab("/")
  tab.click("Add a wine")
  tab.type("Name", "Chinuri")
  tab.type("Liters pressed", liters)
  for name in ticked { tab.click("Into {name}") }
  tab
}

test "a ticked vessel stays clean if the amounts typed give it nothing" {
  for_jar = each("", "0")
  tab = begin_chinuri("120", ["Patara", "Jar 2"])
  tab.type("Liters into Patara", "120")
  tab.type("Liters into Jar 2", for_jar)
  tab.click("Start fermenting")
  expect vessel(tab, "Patara") == "Chinuri, 120 / 150 L, Fermenting"
  expect vessel(tab, "Jar 2") == "Empty, 25 L, Clean"
  expect journal(tab)[..2] == ["Harvest: Into Patara", seepage]
  expect tab.is_visible("3,840 L harvested, and where it is now")
}

test "a ticked vessel stays clean if its share rounds down to nothing" {
  tab = begin_chinuri("20", ["Jar 5", "Patara"])
  expect tab.attribute("Liters into Jar 5", "placeholder") == "0 L"
  expect tab.attribute("Liters into Patara", "placeholder") == "20 L"
  tab.click("Start fermenting")
  expect vessel(tab, "Patara") == "Chinuri, 20 / 150 L, Fermenting"
  expect vessel(tab, "Jar 5") == "Empty, 5 L, Clean"
  expect journal(tab)[..2] == ["Harvest: Into Patara", seepage]
  expect tab.is_visible("3,740 L harvested, and where it is now")
}

test "a new wine's problem goes when anything is typed, and comes back only when it's sent" {
  tab = begin_chinuri("100", ["Patara"])
  tab.type("Liters into Patara", "130")
  tab.click("Start fermenting")
  expect problems(tab) == ["The vessels are given 30 L more than there is."]
  tab.type("Liters into Patara", "120")
  expect problems(tab).is_empty()
  tab.click("Start fermenting")
  expect problems(tab) == ["The vessels are given 20 L more than there is."]
}

test "liters pressed that aren't an amount are refused with the reason" {
  tab = begin_chinuri(each(" ", "0", "12.5"), ["Patara"])
  tab.click("Start fermenting")
  expect problems(tab) == ["Enter the whole liters pressed, from 1 to 20,000."]
  expect tab.is_disabled("Undo")
}

test "a vessel's liters that aren't an amount are refused with the reason, until they're mended" {
  tab = begin_chinuri("120", ["Patara", "Jar 2"])
  tab.type("Liters into Jar 2", each("-1", "some", "20001"))
  tab.click("Start fermenting")
  expect problems(tab) == ["Enter whole liters for Jar 2, from 0 to 20,000."]
  tab.type("Liters into Jar 2", "20")
  expect problems(tab).is_empty()
  tab.click("Start fermenting")
  expect vessel(tab, "Patara") == "Chinuri, 100 / 150 L, Fermenting"
}

test "whatever is ticked and typed, a wine is recorded in full or refused with a reason" {
  set_time_limit(120s)
  seed = u32(each(0..24))
  var rng = random.new(seed), names = ["Patara", "Jar 2", "Jar 5"]
  entries = ["3", "20", "20", "120", "0", " ", "1.5", "20001"]
  rng.shuffle(edit names)
  ticked = names[..1 + rng.below(3)]
  pressed = entries[rng.below(entries.size)]
  tab = begin_chinuri(pressed, ticked)
  for name in ticked {
    if rng.below(3) == 0 {
      tab.type("Liters into {name}", entries[rng.below(entries.size)])
    }
  }

  tab.click("Start fermenting")
  if tab.count(css("dialog")) == 0 {
    expect cards(tab, :fermenting)[4..] == ["Chinuri", "{pressed} L"]
  } else {
    expect problems(tab).size == 1 and tab.is_disabled("Undo")
  }
}
