import test_tabs { css, open_tab }
import ./helpers { find_sequence, vessel, wash }

with test_tabs

test "the first visit shows the sample cellar, with each vessel's state" {
  tab = open_tab("/")
  expect tab.count(css(".earth .vessel")) == 8 and tab.count(css(".jars .vessel")) == 5
  expect vessel(tab, "Babua") == "Rkatsiteli, 920 / 1,200 L, Fermenting"
  expect vessel(tab, "Alazani") == "Kisi, 552 / 600 L, Low · 92%"
  expect vessel(tab, "Mzia") == "Khikhvi, 255 / 260 L, Aging · 98%"
  expect vessel(tab, "Nino") == "Empty, 480 L, Unwashed"
  expect vessel(tab, "Jar 5") == "Empty, 5 L, Clean"
}

test "the sample is called a sample until its cellar is changed" {
  tab = open_tab("/")
  find_sequence(tab)
  tab.reload()
  expect tab.has_text(css(".caption"), "This cellar is a sample")
  wash(tab, "Nino")
  expect not tab.has_text(css(".caption"), "This cellar is a sample")
}

test "wine is drawn at its height, and the dashed line at the fill level" {
  tab = open_tab("/")

  // The inside runs from 130 up to 12, so 90% is at 23.8 and 95% at 17.9.
  expect tab.attribute(css("[aria-label='Open Bebia'] .wine"), "style")?.contains("(23.8px)")
    == true
  expect tab.attribute(css("[aria-label='Open Nino'] .wine"), "style")?.contains("(130") == true
  expect tab.attribute(css("[aria-label='Open Mzia'] .mark"), "y1") == "17.9"
}
