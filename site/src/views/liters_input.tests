// What each field for liters says about an entry that it can't take.
import test_tabs { BrowserTab, css, open_tab }
import ../helpers { allow, find_sequence, open_cellar, problems, saved, vessel }
import ../rules/helpers as setup

with test_tabs

test "a loss that isn't whole liters is refused, with the range" {
  tab = open_tab("/")
  tab.click("Open Mzia")
  tab.type("Liters lost", "1.5")
  tab.click("Record the loss")
  expect problems(tab) == ["Enter the whole liters lost, from 1 to 20,000."]
  expect vessel(tab, "Mzia") == "Khikhvi, 255 / 260 L, Aging · 98%"
}

test "an estimate that isn't whole liters is refused, with the range" {
  tab = open_tab("/")
  tab.type("Sediment expected in Tamada", "60.5")
  tab.press(each("enter", "tab"))
  reason = "Enter the whole liters of sediment expected in Tamada, from 0 to 20,000."
  expect tab.screen().lines().count(line => line.contains(reason)) == 1
  expect not tab.screen().contains("valid")
  expect tab.value("Sediment expected in Tamada") == "26" and tab.is_disabled("Undo")
}

test "a word is refused as a move's sediment, until it's mended" {
  tab = open_tab("/")
  tab.click("Bottle Khikhvi")
  tab.type("Sediment in Mzia", "some")
  tab.click("Record it")
  expect problems(tab) == ["Enter the whole liters of sediment in Mzia, from 0 to 20,000."]
  tab.type("Sediment in Mzia", "5")
  expect problems(tab).is_empty() and tab.is_visible("250 L goes into bottles")
}

test "marking a vessel as washed clears an entry that isn't whole liters, and quotes it" {
  field = each("Sediment in Tamada", "Lost from Tamada", "Liters into Patara")
  tab = open_tab("/")
  for button in ["Age Mtsvane", "Into Patara"] { tab.click(button) }
  tab.type(field, "26.5")
  tab.click("Mark Nino as washed")
  expect tab.value(field) == "" and tab.has_text(css("#notices"), "26.5")
  expect tab.is_visible("520 L of wine goes into")
}

test "a word is refused as one of a step's other amounts" {
  tab = open_tab("/")
  find_sequence(tab)
  tab.click("Other amounts")
  tab.type("In place of 30 L from Jar 1 into Alazani", "most")
  tab.click("Record it")
  expect problems(tab)
    == ["Enter the whole liters in place of 30 L from Jar 1 into Alazani, from 0 to 20,000."]
}

test "a word is refused as a vessel's capacity" {
  tab = open_tab("/")
  tab.click("Add a vessel")
  tab.type("Name", "Doki")
  tab.type("Capacity in liters", "big")
  tab.click("Save the vessel")
  expect problems(tab) == ["Enter the whole liters that it holds, from 1 to 20,000."]
}

// The clicks that open a form, what's typed to make it ready to send, and its fields for liters,
// each with the least that it takes and whether it may be left blank.
data Form { clicks: List<Text>, typed: List<(Text, Text)> = [], fields: List<(Text, Int, Bool)> }

const forms: List<Form> = [
  Form {
    clicks: ["Open Mzia", "Edit this vessel"],
    typed: [("Liters lost", "1"), ("Capacity in liters", "261")],
    fields: [("Liters lost", 1, false), ("Capacity in liters", 1, false)],
  },
  Form {
    clicks: ["Add a wine", "Into Patara"],
    typed: [("Name", "Chinuri"), ("Liters pressed", "100")],
    fields: [("Liters pressed", 1, false), ("Liters into Patara", 0, true)],
  },
  Form {
    clicks: ["Transfer Kisi, aging", "From Alazani", "Into Patara"],
    typed: [("Liters taken out of Alazani", "100")],
    fields: [
      ("Liters taken out of Alazani", 1, false),
      ("Sediment in Alazani", 0, true),
      ("Lost from Alazani", 0, true),
      ("Liters taken out of Jar 1", 1, false),
      ("Sediment in Jar 1", 0, true),
      ("Lost from Jar 1", 0, true),
      ("Liters into Patara", 0, true),
    ],
  },
  Form {
    clicks: ["Find a sequence", "Other amounts"],
    fields: [("In place of 30 L from Jar 1 into Alazani", 0, false)],
  },
]

fn ready_to_send(form: Form) -> BrowserTab {
  tab = open_tab("/")
  for label in form.clicks {
    if label == "Find a sequence" { find_sequence(tab) } else { tab.click(label) }
  }

  for (label, text) in form.typed { tab.type(label, text) }
  tab
}

test "every field for liters in a form refuses all but whole liters, and gives its range" {
  set_time_limit(120s)
  form = forms[each(0..forms.size)]
  (label, least, may_be_blank) = form.fields[each(0..form.fields.size)]
  tab = ready_to_send(form)
  expect tab.count(css("dialog [inputmode='numeric']")) == form.fields.size

  (before, good) = (saved(tab), tab.value(label))
  var entries: List<Text> = ["1.5", "some", "{least - 1}", "20001"]
  if not may_be_blank { entries.extend(["", "  "]) }
  for entry in entries {
    tab.type(label, entry)
    tab.press("enter")
    expect problems(tab).size == 1
    problem = problems(tab)[0]
    expect problem.contains("whole liters") and problem.ends_with(", from {least} to 20,000.")
    expect saved(tab) == before and tab.value(label) == entry
  }

  tab.type(label, if may_be_blank { "  " } else { good })
  expect problems(tab).is_empty()
  tab.press("enter")
  expect saved(tab) != before
}

test "an estimate takes only whole liters, and one that's left blank stays as it was" {
  set_time_limit(120s)
  entry = each("some", "-1", "20001", "", "  ")
  tab = open_tab("/")
  expect tab.count(css("[inputmode='numeric']")) == 5
  tab.type("Sediment expected in Bebia", "41")
  tab.press("enter")
  tab.type("Sediment expected in Bebia", entry)
  find_sequence(tab)
  expect tab.screen().contains("whole liters of sediment expected in Bebia, from 0 to 20,000.")
    == not entry.is_blank()
  expect tab.is_visible("41 L of sediment out of Bebia")
}

test "after a refusal, an estimate's field shows what's saved, and follows Undo" {
  tab = open_tab("/")
  for entry in ["41", "4.1", "4.1", " "] {
    tab.type("Sediment expected in Bebia", entry)
    tab.press("tab")
    expect tab.value("Sediment expected in Bebia") == "41"
  }

  tab.click("Undo")
  expect tab.value("Sediment expected in Bebia") == "40" and tab.is_disabled("Undo")
}

test "an allowance takes only whole liters in range, and a blank one stays as it was" {
  set_time_limit(120s)
  entry = each("2.5", "some", "-1", "20001", "", "  ")
  field = "Saperavi that may be bottled"
  tab = open_cellar(setup.cellar_of([(600, setup.settling(2, 500))]))
  allow(tab, "Saperavi", 20_000)
  tab.type(field, entry)
  tab.press("tab")
  reason = "Enter the whole liters of Saperavi that may be bottled, from 0 to 20,000."
  expect tab.screen().contains(reason) == not entry.is_blank()
  expect tab.value(field) == "20000"
  tab.click("Undo")
  expect tab.value(field) == "0" and tab.is_disabled("Undo")
}
