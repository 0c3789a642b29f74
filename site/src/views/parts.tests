// What each field for liters says about an entry that it can't take.
import test_tabs { BrowserTab, css, open_tab }
import ../helpers { find_sequence, problems, vessel }

with test_tabs

test "a loss that isn't whole liters is refused, with the range" {
  tab = open_tab("/")
  tab.click("Open Mzia")
  tab.type("Liters lost", "1.5")
  tab.click("Record the loss")
  expect problems(tab) == ["Enter the whole liters lost, from 1 to 20,000."]
  expect vessel(tab, "Mzia") == "Khikhvi, 255 / 260 L, Aging · 98%"
}

test "an estimate that isn't whole liters is refused, with the range" {
  tab = open_tab("/")
  tab.type("Sediment expected in Tamada", "60.5")
  tab.press(each("enter", "tab"))
  expect tab.is_visible("Enter the whole liters of sediment expected in Tamada, from 0 to 20,000.")
  expect not tab.screen().contains("valid")
  expect tab.value("Sediment expected in Tamada") == "26" and tab.is_disabled("Undo")
}

test "a word is refused as a move's sediment, until it's mended" {
  tab = open_tab("/")
  tab.click("Bottle Khikhvi")
  tab.type("Sediment in Mzia", "some")
  tab.click("Record it")
  expect problems(tab) == ["Enter the whole liters of sediment in Mzia, from 0 to 20,000."]
  tab.type("Sediment in Mzia", "5")
  expect problems(tab).is_empty() and tab.is_visible("250 L goes into bottles")
}

test "a word is refused as one of a step's other amounts" {
  tab = open_tab("/")
  find_sequence(tab)
  tab.click("Other amounts")
  tab.type("In place of 30 L from Jar 1 into Alazani", "most")
  tab.click("Record it")
  expect problems(tab)
    == ["Enter the whole liters in place of 30 L from Jar 1 into Alazani, from 0 to 20,000."]
}

test "a word is refused as a vessel's capacity" {
  tab = open_tab("/")
  tab.click("Add a vessel")
  tab.type("Name", "Doki")
  tab.type("Capacity in liters", "big")
  tab.click("Save the vessel")
  expect problems(tab) == ["Enter the whole liters that it holds, from 1 to 20,000."]
}
