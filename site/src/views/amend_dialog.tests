import test_tabs { css, open_tab }
import ../helpers { amounts, find_sequence, finish_steps, open_cellar, problems, steps, vessel }
import ../rules/helpers as setup

with test_tabs

test "a step is recorded as it really went, and missing liters are a loss" {
  set_time_limit(120s)
  tab = open_tab("/")
  find_sequence(tab)
  finish_steps(tab, 2)
  tab.click("Other amounts")
  tab.type("In place of 26 L of sediment out of Tamada", "35")
  expect problems(tab) == ["That comes to more than the 520 L in Tamada."]
  tab.type("In place of 474 L from Tamada into Nino", "462")
  expect tab.is_visible("The other 3 L from Tamada will be recorded as lost.")
  tab.click("Record it")
  expect vessel(tab, "Nino") == "Mtsvane, 462 / 480 L, Aging · 96%"
  expect steps(tab) == ["Wash Tamada", "Rack Saperavi for aging"]
  tab.click("Ledger")
  expect tab.texts(css(".parts dd")) == ["3,319 L", "75 L", "301 L", "25 L"]
}

test "wine that was set aside off its sediment isn't charged for it again" {
  cellar = setup.cellar_of([(300, setup.settling(0, 300)), (900, :clean)])
  tab = open_cellar(cellar)
  find_sequence(tab)
  expect steps(tab) == ["Set Kisi aside for now", "Wash V0", "Rack Kisi for aging"]
  tab.click("Other amounts")
  tab.type("In place of 285 L from V0 into V1", "288")
  tab.type("In place of 15 L of sediment out of V0", "12")
  tab.click("Record it")
  expect tab.value("Sediment expected in V1") == "0"
  find_sequence(tab)
  expect amounts(tab) == ["288 L from V1 into V0"]
}
