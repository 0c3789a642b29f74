// The rows in which vessels are ticked, on a phone.
import test_tabs { BoundingBox, BrowserTab, css, open_tab, wait }
import ../helpers { open_cellar }
import ../rules/helpers as setup

with test_tabs

test "on a phone, the words in a vessel's row keep clear of its dividing lines" {
  tab = open_tab("/")
  for button in ["Open Patara", "Edit this vessel"] { tab.click(button) }
  tab.type("Name", "The little one by a door")
  tab.click("Save the vessel")
  tab.resize(each(320, 390), 800)
  for button in ["Age Mtsvane", "Into The little one by a door"] { tab.click(button) }
  wait(1s)
  rows = tab.bounding_boxes(css(".picker li"))
  words = tab.bounding_boxes(css(".picker label > span"))
  expect words.size == 6 and words[1].height > 30.0
  for i, row in rows {
    expect words[i].y - row.y >= 6.0
    expect (row.y + row.height) - (words[i].y + words[i].height) >= 6.0
  }
}

test "on a phone, a vessel with a long name has ordinary lines of text and a whole wash button" {
  set_time_limit(120s)
  (name, width, opener) =
    ("Grandmother’s old qvevri", each(390, 320), each("Age Mtsvane", "Add a wine"))
  tab = open_tab("/")
  for button in ["Open Nino", "Edit this vessel"] { tab.click(button) }
  tab.type("Name", name)
  tab.click("Save the vessel")
  tab.resize(width, 800)
  tab.click(opener)
  wait(1s)

  words = tab.bounding_boxes(css(".picker label > span"))[0]
  button = tab.bounding_box("Mark {name} as washed")
  expect words.width > 180.0 and words.height < 80.0
  expect button.y >= words.y + words.height and button.x + button.width <= F64(width)
  expect not tab.overflows_horizontally(css("dialog"))

  tab.click("Mark {name} as washed")
  expect not tab.is_disabled("Into {name}")
}

fn is_inside(inner: BoundingBox, outer: BoundingBox) -> Bool {
  inner.x >= outer.x - 0.5
    and inner.y >= outer.y - 0.5
    and inner.x + inner.width <= outer.x + outer.width + 0.5
    and inner.y + inner.height <= outer.y + outer.height + 0.5
}

fn are_apart(a: BoundingBox, b: BoundingBox) -> Bool {
  a.x + a.width <= b.x or b.x + b.width <= a.x or a.y + a.height <= b.y or b.y + b.height <= a.y
}

// Each part of a row is inside it and clear of the others, and its words have room for whole lines.
fn expect_readable(tab: BrowserTab, width: Int) {
  rows = tab.bounding_boxes(css(":is(.picker li, .source)"))
  parts =
    tab.bounding_boxes(css(":is(.picker li, .source) :is(label > span, input, button, .badge)"))
  expect rows.all(row => row.x >= 0.0 and row.x + row.width <= F64(width))
  for at, part in parts {
    expect rows.any(row => is_inside(part, row))
    expect parts[..at].all(other => are_apart(part, other))
  }

  for words in tab.bounding_boxes(css(":is(.picker li, .source) label > span")) {
    expect words.width >= 170.0 or words.height < 30.0
  }

  for part in ["html", "dialog", "dialog label", "dialog label > span", "dialog button"] {
    expect not tab.overflows_horizontally(css(part))
  }
}

// The forms allow 24 characters for a vessel, and 32 for a wine.
test "every kind of row is readable at any width, with the longest names that are allowed" {
  set_time_limit(120s)
  stem = each("W".repeat(23), "ღ".repeat(23), "The old one by the door")
  wine = "W".repeat(32)
  cellar = setup.cellar_of(
    [
      (20_000, setup.settling(0, 20_000)), (20_000, setup.aging(0, 10_000)), (20_000, :unwashed),
      (1, :clean),
    ],
    wines: [wine],
  )
  tab = open_cellar(setup.with_names(cellar, List.filled_by(4, id => "{stem}{id}")))
  for opener in ["Age {wine}", "Add a wine"] {
    for button in [opener, "Into {stem}3"] { tab.click(button) }

    // That's far too much, so the badge is at its widest and the form names the vessel again.
    tab.type("Liters into {stem}3", "20000")
    if opener != "Add a wine" { tab.click("Record it") }
    for width in [320, 390, 480, 560, 1280] {
      tab.resize(width, 800)
      wait(1s)
      expect_readable(tab, width)
    }

    tab.click("Close")
  }
}
