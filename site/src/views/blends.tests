import test_tabs { BrowserTab, css, open_tab }
import ../helpers { problems, vessel }

with test_tabs

fn permit(tab: BrowserTab, first: Str, second: Str, name: Str) {
  tab.click("Blends")
  tab.type("First wine", first)
  tab.type("Second wine", second)
  tab.type("Name", name)
  tab.click("Permit this blend")
}

test "a permitted blend can be poured, and the ledger follows its liters" {
  tab = open_tab("/")
  permit(tab, "Kisi", "Khikhvi", "Supra")
  expect tab.texts(css(".recipe")) == ["Kisi + Khikhvi = Supra"]
  tab.click("Cellar")
  tab.click("Transfer Khikhvi, aging")
  tab.type("Liters taken out of Mzia", "8")
  tab.click("Into Alazani")
  expect tab.is_visible("This blends different wines as Supra.")
  tab.click("Record it")
  expect vessel(tab, "Alazani") == "Supra, 560 / 600 L, Low · 93%"
  tab.click("Ledger")
  expect tab.texts(css(".accounts tbody tr > :nth-child(3)"))
    == ["-8", "-552", "0", "0", "0", "0", "560"]
}

test "another wine's vessel isn't offered once the permission is withdrawn" {
  tab = open_tab("/")
  permit(tab, "Kisi", "Khikhvi", "Supra")
  tab.click("Supra is permitted")
  tab.click("Cellar")
  tab.click("Transfer Khikhvi, aging")
  expect tab.is_visible("Into Patara") and not tab.is_visible("Into Alazani")
}

test "a blend needs two wines that have no blend yet" {
  tab = open_tab("/")
  permit(tab, "Kisi", "Kisi", "Supra")
  expect problems(tab) == ["Choose two different wines."]
  permit(tab, "Kisi", "Khikhvi", "Supra")
  permit(tab, "Khikhvi", "Kisi", "Again")
  expect problems(tab) == ["Those two wines already have a blend."]
}
