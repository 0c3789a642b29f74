// Saving, Undo, and two tabs on one cellar.
import test_tabs { open_tab }
import ./helpers { lose, open_book, vessel, wash }

with test_tabs

test "work is saved, and can be undone and redone" {
  tab = open_tab("/")
  expect tab.is_disabled("Undo")
  wash(tab, "Nino")
  tab.click("Undo")
  expect vessel(tab, "Nino") == "Empty, 480 L, Unwashed"
  tab.click("Redo")
  tab.reload()
  expect vessel(tab, "Nino") == "Empty, 480 L, Clean"
}

test "Undo takes back the last 100 changes" {
  set_time_limit(5m)
  tab = open_book(Book())
  for change in 0..=100 {
    tab.type("Keep aging vessels at least", "{80 + change % 7}% full")
  }

  for _ in 0..100 { tab.click("Undo") }
  expect tab.value("Keep aging vessels at least") == "80" and tab.is_disabled("Undo")
}

test "another tab's work closes a form here, and can't be erased by Undo" {
  here = open_tab("/")
  there = open_tab("/")
  wash(here, "Nino")
  here.click("Open Mzia")
  expect here.is_visible("Liters lost")
  lose(there, "Mzia", 5)
  expect not here.is_visible("Liters lost") and here.is_disabled("Undo")
  expect vessel(here, "Mzia") == "Khikhvi, 250 / 260 L, Aging · 96%"
  expect vessel(there, "Nino") == "Empty, 480 L, Clean"
}
