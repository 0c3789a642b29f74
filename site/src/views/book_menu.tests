import json
import test_tabs { css, open_tab }
import ../helpers { choose, problems, restore, vessel }
import ../rules/helpers as setup

with test_tabs

test "an empty cellar says what to do, and Undo brings the old one back" {
  tab = open_tab("/")
  choose(tab, "Start an empty cellar")
  tab.click("Replace it")
  expect tab.is_visible("No qvevri are buried here yet. Add a vessel to begin.")
  expect tab.texts(css(".column .total")) == ["0 L", "0 L", "0 L", "0 L"]
  tab.click("Ledger")
  expect tab.is_visible("No wine has come in yet.")
  tab.click("Undo")
  expect tab.is_visible("3,720 L harvested, and where it is now")
}

test "a backup is restored only if its liters add up" {
  backup = json.encode(Book.of(setup.cellar_of([(100, setup.aging(0, 97))])))
  tab = open_tab("/")
  restore(tab, backup.replace(`"liters":97`, `"liters":98`))
  expect problems(tab).size == 1
  tab.click("Close")
  expect tab.is_disabled("Undo")

  restore(tab, backup)
  expect vessel(tab, "V0") == "Kisi, 97 / 100 L, Aging · 97%"
  choose(tab, "Download a backup")
  expect tab.downloads().size == 1
}
