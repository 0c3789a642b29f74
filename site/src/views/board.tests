import test_tabs { css, open_tab }
import ../helpers { cards }

with test_tabs

test "each column has its wines, their vessels and its total" {
  tab = open_tab("/")
  expect cards(tab, :fermenting) == ["Rkatsiteli", "920 L", "Tavkveri", "270 L"]
  expect cards(tab, :aging) == ["Khikhvi", "255 L", "Kisi", "582 L"]
  expect tab.texts(css(".stage-aging .line span"))
    == ["Mzia", "98%", "Alazani", "Low · 92%", "Jar 1", "100%"]
  expect tab.texts(css(".stage-bottled .line")) == ["100 bottles of 0.75 L"]
  expect tab.texts(css(".column .total")) == ["1,190 L", "1,330 L", "837 L", "75 L"]
}

test "cards stay in the order that they're put in" {
  tab = open_tab("/")
  tab.drag(css("h3", text: "Tavkveri"), css("h3", text: "Rkatsiteli"))
  tab.reload()
  expect cards(tab, :fermenting) == ["Tavkveri", "270 L", "Rkatsiteli", "920 L"]
}
