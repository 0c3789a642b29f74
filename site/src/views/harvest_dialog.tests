import test_tabs { open_tab }
import ../helpers { cards, problems, vessel }

with test_tabs

test "a new wine needs its own name, and room for every liter" {
  tab = open_tab("/")
  tab.click("Add a wine")
  tab.click("Into Patara")
  tab.type("Name", "kisi")
  tab.type("Liters pressed", "154")
  tab.click("Start fermenting")
  expect problems(tab) == ["There’s already a wine called Kisi. Try adding the year."]
  tab.type("Name", "Chinuri")
  tab.click("Start fermenting")
  expect problems(tab) == ["4 L has nowhere to go. Tick another vessel, or change the amounts."]
  tab.click("Into Jar 2")
  tab.click("Start fermenting")
  expect cards(tab, :fermenting)[4..] == ["Chinuri", "154 L"]
  expect vessel(tab, "Patara") == "Chinuri, 132 / 150 L, Fermenting"
}
