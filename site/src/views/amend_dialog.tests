import test_tabs { css, open_tab }
import ../helpers { amounts, find_sequence, finish_steps, problems, steps, vessel }

with test_tabs

test "a step is recorded as it really went, and missing liters are a loss" {
  set_time_limit(120s)
  tab = open_tab("/")
  find_sequence(tab)
  finish_steps(tab, 2)
  tab.click("Other amounts")
  tab.type("In place of 26 L of sediment out of Tamada", "35")
  expect problems(tab) == ["That comes to more than the 520 L in Tamada."]
  tab.type("In place of 474 L from Tamada into Nino", "462")
  expect tab.is_visible("The other 3 L from Tamada will be recorded as lost.")
  tab.click("Record it")
  expect vessel(tab, "Nino") == "Mtsvane, 462 / 480 L, Aging · 96%"
  expect steps(tab) == ["Wash Tamada", "Rack Saperavi for aging"]
  tab.click("Ledger")
  expect tab.texts(css(".parts dd")) == ["3,319 L", "75 L", "301 L", "25 L"]
}
