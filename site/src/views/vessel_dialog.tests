import test_tabs { css, open_tab }
import ../helpers { lose, problems, vessel }

with test_tabs

test "a loss can leave aging wine low, and the vessel says by how much" {
  tab = open_tab("/")
  lose(tab, "Mzia", 9)
  expect vessel(tab, "Mzia") == "Khikhvi, 246 / 260 L, Low · 94%"
  tab.click("Open Mzia")
  expect tab.texts(css(".condition")) == [
    "This 260 L qvevri is 94% full, with 246 L of Khikhvi aging. It needs 1 L more to reach 95%.",
  ]
}

test "a vessel can't lose more than it has" {
  tab = open_tab("/")
  lose(tab, "Jar 1", 31)
  expect problems(tab) == ["Jar 1 has only 30 L."]
  tab.type("Liters lost", "30")
  tab.click("Record the loss")
  expect vessel(tab, "Jar 1") == "Empty, 30 L, Unwashed"
}

test "a vessel is added under a name of its own, and can be retired" {
  tab = open_tab("/")
  tab.click("Add a vessel")
  tab.type("Name", " nino ")
  tab.type("Kind", "Spare jar")
  tab.type("Capacity in liters", "15")
  tab.click("Save the vessel")
  expect problems(tab) == ["Give the vessel a name of its own."]
  tab.type("Name", "Doki")
  tab.click("Save the vessel")
  expect vessel(tab, "Doki") == "Empty, 15 L, Clean" and tab.count(css(".jars .vessel")) == 6

  tab.click("Open Doki")
  tab.click("Edit this vessel")
  tab.click("Retire this vessel")
  expect tab.count(css(".jars .vessel")) == 5
}

test "a vessel with wine in it can't be retired, or made too small for it" {
  tab = open_tab("/")
  tab.click("Open Alazani")
  tab.click("Edit this vessel")
  expect not tab.is_visible("Retire this vessel")
  tab.type("Capacity in liters", "551")
  tab.click("Save the vessel")
  expect problems(tab) == ["Alazani has 552 L in it, so it can’t be smaller than that."]
  tab.type("Capacity in liters", "552")
  tab.click("Save the vessel")
  expect vessel(tab, "Alazani") == "Kisi, 552 / 552 L, Aging · 100%"
}

test "editing an unwashed vessel doesn't wash it" {
  tab = open_tab("/")
  tab.click("Open Nino")
  tab.click("Edit this vessel")
  tab.type("Capacity in liters", "490")
  tab.click("Save the vessel")
  expect vessel(tab, "Nino") == "Empty, 490 L, Unwashed"
}
