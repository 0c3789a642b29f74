import test_tabs { css, open_tab, wait }
import ./helpers { cards, find_sequence, vessel }

with test_tabs

test "a preview draws the cellar after a step, and records nothing" {
  tab = open_tab("/")
  find_sequence(tab)
  tab.click("Preview step 3")
  expect tab.texts(css(".caption h2")) == ["Rack Mtsvane for aging"]
  expect vessel(tab, "Nino") == "Mtsvane, 474 / 480 L, Aging · 98%"
  expect tab.texts(css(".change")) == ["+20 L", "−520 L", "+474 L"]
  expect cards(tab, :settling) == ["Mtsvane", "520 L", "Saperavi", "810 L"]

  tab.click("Previous step")
  expect tab.texts(css(".change")) == ["Washed"]
  tab.click("Back to today")
  expect vessel(tab, "Nino") == "Empty, 480 L, Unwashed"
}

test "playing goes through every step, and stops at the end" {
  tab = open_tab("/")
  find_sequence(tab)
  tab.click("Play it through")
  wait(3s)
  expect tab.texts(css(".caption h2")) == ["Wash Nino"]
  wait(10s)
  expect vessel(tab, "Bebia") == "Empty, 900 L, Unwashed" and tab.is_disabled("Next step")
}

test "doing a step or opening a vessel goes back to the real cellar" {
  button = each("Mark as done", "Open Nino", "Discard this plan")
  tab = open_tab("/")
  find_sequence(tab)
  tab.click("Play it through")
  tab.click(button)
  wait(3s)
  expect tab.count(css(".change")) == 0
}
