// The rows in which vessels are ticked, on a phone.
import json
import test_tabs { BrowserTab, css, open_tab, wait }
import ../rules/book { Book }
import ../rules/helpers as setup

with test_tabs

test "on a phone, a vessel with a long name has ordinary lines of text and a whole wash button" {
  set_time_limit(120s)
  (name, width, opener) =
    ("Grandmother’s old qvevri", each(390, 320), each("Age Mtsvane", "Add a wine"))
  tab = open_tab("/")
  for button in ["Open Nino", "Edit this vessel"] { tab.click(button) }
  tab.type("Name", name)
  tab.click("Save the vessel")
  tab.resize(width, 800)
  tab.click(opener)
  wait(1s)

  words = tab.bounding_boxes(css(".picker label > span"))[0]
  button = tab.bounding_box("Mark {name} as washed")
  expect words.width > 180.0 and words.height < 80.0
  expect button.y >= words.y + words.height and button.x + button.width <= F64(width)
  expect not tab.overflows_horizontally(css("dialog"))

  tab.click("Mark {name} as washed")
  expect not tab.is_disabled("Into {name}")
}
