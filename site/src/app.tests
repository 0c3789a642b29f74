import json
import test_tabs { css, open_tab, wait }
import ./helpers { find_sequence, lose, open_book, save_elsewhere, vessel, wash }
import ./rules/book { Book }
import ./rules/helpers as setup

with test_tabs

test "the first visit shows the sample cellar, with each vessel's state" {
  tab = open_tab("/")
  expect tab.count(css(".earth .vessel")) == 8 and tab.count(css(".jars .vessel")) == 5
  expect vessel(tab, "Babua") == "Rkatsiteli, 920 / 1,200 L, Fermenting"
  expect vessel(tab, "Alazani") == "Kisi, 552 / 600 L, Low · 92%"
  expect vessel(tab, "Mzia") == "Khikhvi, 255 / 260 L, Aging · 98%"
  expect vessel(tab, "Nino") == "Empty, 480 L, Unwashed"
  expect vessel(tab, "Jar 5") == "Empty, 5 L, Clean"
}

test "the sample is called a sample until its cellar is changed" {
  tab = open_tab("/")
  find_sequence(tab)
  tab.reload()
  expect tab.has_text(css(".caption"), "This cellar is a sample")
  wash(tab, "Nino")
  expect not tab.has_text(css(".caption"), "This cellar is a sample")
}

test "wine is drawn at its height, and the dashed line at the fill level" {
  tab = open_tab("/")

  // The inside runs from 130 up to 12, so 90% is at 23.8 and 95% at 17.9.
  expect tab.attribute(css("[aria-label='Open Bebia'] .wine"), "style")?.contains("(23.8px)")
    == true
  expect tab.attribute(css("[aria-label='Open Nino'] .wine"), "style")?.contains("(130") == true
  expect tab.attribute(css("[aria-label='Open Mzia'] .mark"), "y1") == "17.9"
}

test "work is saved, and can be undone and redone" {
  tab = open_tab("/")
  expect tab.is_disabled("Undo")
  wash(tab, "Nino")
  tab.click("Undo")
  expect vessel(tab, "Nino") == "Empty, 480 L, Unwashed"
  tab.click("Redo")
  tab.reload()
  expect vessel(tab, "Nino") == "Empty, 480 L, Clean"
}

test "Undo takes back the last 100 changes" {
  set_time_limit(5m)
  tab = open_book(Book())
  for change in 0..=100 {
    tab.type("Keep aging vessels at least", "{80 + change % 7}% full")
  }

  for _ in 0..100 { tab.click("Undo") }
  expect tab.value("Keep aging vessels at least") == "80" and tab.is_disabled("Undo")
}

test "another tab's work closes a form here, and can't be erased by Undo" {
  here = open_tab("/")
  there = open_tab("/")
  wash(here, "Nino")
  here.click("Open Mzia")
  expect here.is_visible("Liters lost")
  lose(there, "Mzia", 5)
  expect not here.is_visible("Liters lost") and here.is_disabled("Undo")
  expect vessel(here, "Mzia") == "Khikhvi, 250 / 260 L, Aging · 96%"
  expect vessel(there, "Nino") == "Empty, 480 L, Clean"
}

test "a saved cellar whose liters don't add up isn't loaded, and the page says so" {
  sound = json.encode(Book.of(setup.cellar_of([(100, setup.aging(0, 97))])))
  tab = open_tab("/")
  save_elsewhere(tab, sound.replace(`"liters":97`, `"liters":98`))
  tab.reload()
  expect tab.texts(css(".unreadable p")) == [
    "1 saved cellar couldn’t be read. The cellar on show is the sample. You can restore a backup from the menu.",
  ]
  expect tab.is_visible("Open Babua") and not tab.is_visible("Open V0")
}

test "on a first visit, a click straight after typing an estimate isn't lost" {
  tab = open_tab("/")
  tab.resize(1280, 800)
  _ = tab.bounding_box("Add a vessel")  // This takes the test to a browser that has a layout.
  tab.type("Sediment expected in Bebia", "41")
  tab.click("Add a vessel")
  expect tab.is_visible("Save the vessel")
}

// The field saves as it loses the focus, which is between a click's press and its release.
test "saving an estimate moves no button" {
  set_time_limit(120s)
  tab = open_tab("/")
  tab.resize(each(390, 1280), 800)
  if each(false, true) {
    find_sequence(tab)
    lose(tab, "Mzia", 9)
  }

  tab.type("Sediment expected in Bebia", "41")
  wait(1s)
  before = tab.bounding_boxes(css("button"))
  tab.press("enter")
  wait(1s)
  expect tab.bounding_boxes(css("button")) == before
}
