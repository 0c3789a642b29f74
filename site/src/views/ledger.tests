import test_tabs { css, open_tab }
import ../helpers { find_sequence, finish_steps, lose }

with test_tabs

test "the ledger accounts for the harvest after a sequence and a loss" {
  tab = open_tab("/")
  find_sequence(tab)
  finish_steps(tab, 5)
  lose(tab, "Mzia", 3)
  tab.click("Ledger")

  // The sample had 266 L of sediment and 22 L of loss, and the two rackings leave 66 L more.
  expect tab.is_visible("3,720 L harvested, and where it is now")
  expect tab.texts(css(".parts dd")) == ["3,288 L", "75 L", "332 L", "25 L"]
  expect tab.texts(css(".accounts tbody tr:first-child > *"))
    == ["Khikhvi", "400", "0", "252", "75", "70", "3"]

  latest = tab.texts(css(".journal tbody tr:first-child > *"))
  expect latest[0] == "Loss" and latest[2..] == ["Khikhvi", "From Mzia: a supra", "3", "Correct"]
}
