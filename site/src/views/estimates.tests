// The sediment that the planner expects, and what later work does to an estimate of it.
import test_tabs { BrowserTab, css, open_tab, wait }
import ../helpers {
  amounts, correct, find_sequence, finish_steps, lose, open_cellar, steps, take_offer, vessel,
}
import ../rules/helpers as setup

with test_tabs

fn expected(tab: BrowserTab, name: Str) -> Text { tab.value("Sediment expected in {name}") }

test "wine that was set aside off its sediment isn't charged for it again" {
  cellar = setup.cellar_of([(300, setup.settling(0, 300)), (900, :clean)])
  tab = open_cellar(cellar)
  find_sequence(tab)
  expect steps(tab) == ["Set Kisi aside for now", "Wash V0", "Rack Kisi for aging"]
  tab.click("Other amounts")
  tab.type("In place of 285 L from V0 into V1", "288")
  tab.type("In place of 15 L of sediment out of V0", "12")
  tab.click("Record it")
  expect tab.value("Sediment expected in V1") == "0"
  find_sequence(tab)
  expect amounts(tab) == ["288 L from V1 into V0"]
}

test "finishing a sequence leaves the sediment that's expected of an unticked wine" {
  set_time_limit(120s)
  tab = open_tab("/")
  tab.click("Bring Saperavi to aging")
  find_sequence(tab)
  expect steps(tab).size == 3
  finish_steps(tab, 3)
  tab.click("Bring Saperavi to aging")
  expect tab.value("Sediment expected in Bebia") == "40"
}

test "wine that was set aside is still clear after a loss" {
  set_time_limit(120s)
  cellar = setup.cellar_of([(500, setup.settling(0, 500)), (900, :clean)])
  tab = open_cellar(cellar)
  find_sequence(tab)
  tab.click("Mark as done")
  lose(tab, "V1", 10)
  tab.reload()
  expect expected(tab, "V1") == "0"

  find_sequence(tab)
  take_offer(tab, "Settle for 93% full")
  expect tab.texts(css(".steps h3, .steps p"))
    == ["Wash V0", "Rack Kisi for aging", "465 L from V1 into V0"]
}

test "a typed estimate outlasts a loss and its correction, and is cut to the liters that are left" {
  set_time_limit(120s)
  tab = open_tab("/")
  tab.type("Sediment expected in Bebia", "120")
  lose(tab, "Bebia", 20)
  expect expected(tab, "Bebia") == "120"

  correct(tab, 1, 2)
  tab.click("Cellar")
  expect expected(tab, "Bebia") == "120"

  lose(tab, "Bebia", 700)
  expect expected(tab, "Bebia") == "108"
  tab.click("Undo")
  expect expected(tab, "Bebia") == "120" and expected(tab, "Tamada") == "26"
  lose(tab, "Tamada", 20)
  expect expected(tab, "Tamada") == "25"
}

test "an estimate that a loss has cut to all that's left stays cut when the loss is corrected" {
  set_time_limit(120s)
  tab = open_tab("/")
  tab.type("Sediment expected in Bebia", "120")
  lose(tab, "Bebia", 700)
  expect expected(tab, "Bebia") == "110"
  find_sequence(tab)
  expect tab.texts(css(".steps li:first-child :is(h3, p)"))
    == ["Clear out Saperavi", "110 L of sediment out of Bebia"]

  tab.click("Discard this plan")
  correct(tab, 1, 0)
  tab.click("Cellar")
  expect vessel(tab, "Bebia") == "Saperavi, 810 / 900 L, Settling"
  expect expected(tab, "Bebia") == "110"
}

test "a lapsed estimate holds again when its liters come back, unless a loss came between" {
  set_time_limit(120s)
  (has_loss, at_the_end) = each((false, "120"), (true, "40"))
  tab = open_tab("/")
  tab.type("Sediment expected in Bebia", "120")
  tab.click("Transfer Saperavi, settling")
  tab.type("Liters taken out of Bebia", "10")
  for button in ["Into Jar 4", "Record it"] { tab.click(button) }
  expect expected(tab, "Bebia") == "40"

  if has_loss {
    lose(tab, "Bebia", 5)
    correct(tab, 1, 0)
    tab.click("Cellar")
  }

  for button in ["Transfer Saperavi, settling", "Into Bebia", "Record it"] { tab.click(button) }
  expect vessel(tab, "Bebia") == "Saperavi, 810 / 900 L, Settling"
  expect expected(tab, "Bebia") == at_the_end
}

test "on a first visit, a click straight after typing an estimate isn't lost" {
  tab = open_tab("/")
  tab.resize(1280, 800)
  _ = tab.bounding_box("Add a vessel")  // This takes the test to a browser that has a layout.
  tab.type("Sediment expected in Bebia", "41")
  tab.click("Add a vessel")
  expect tab.is_visible("Save the vessel")
}

// The field saves as it loses the focus, which is between a click's press and its release.
test "saving an estimate moves no button" {
  set_time_limit(120s)
  tab = open_tab("/")
  tab.resize(each(390, 1280), 800)
  if each(false, true) {
    find_sequence(tab)
    lose(tab, "Mzia", 9)
  }

  tab.type("Sediment expected in Bebia", "41")
  wait(1s)
  before = tab.bounding_boxes(css("button"))
  tab.press("enter")
  wait(1s)
  expect tab.bounding_boxes(css("button")) == before
}
