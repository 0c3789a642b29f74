// A search that finds no sequence, and the remedies that it offers.
import random
import test_tabs { BrowserTab, css, open_tab, wait }
import ../helpers { find_sequence, offers, open_cellar, steps, take_offer }
import ../planner/drawn
import ../rules/helpers as setup
import ../rules/vessel { Liters }

with test_tabs

test "a dead end offers remedies, and each one leads to a sequence" {
  set_time_limit(120s)
  remedy = each("Settle for 93% full", "Leave Saperavi settling")
  tab = open_tab("/")

  // That leaves 700 L, which fills Tamada to 93%.
  tab.type("Sediment expected in Bebia", "110")
  for name in ["Patara", "Jar 4", "Jar 5"] {
    for button in ["Open {name}", "Edit this vessel", "Retire this vessel"] { tab.click(button) }
  }

  find_sequence(tab)
  expect tab.has_text(css(".planner .alert"), "no answer for the wine in Bebia.")
  take_offer(tab, remedy)
  expect steps(tab).has("Rack Mtsvane for aging")
}

test "a lower level that leaves nothing to do shows no sequence" {
  tab = open_cellar(setup.cellar_of([(100, setup.aging(0, 94))]))
  find_sequence(tab)
  expect offers(tab) == ["Settle for 94% full", "Bottle 94 L of Kisi"]
  take_offer(tab, "Settle for 94% full")
  expect steps(tab).is_empty()
  expect tab.texts(css(".planner .alert"))
    == ["There’s nothing to plan. No aging wine is low, and no settling wine is ticked."]
}

test "a dead end that has no remedy names its vessels, and gives advice" {
  tab = open_cellar(setup.cellar_of(List.filled(2, (Liters(20_000), setup.settling(0, 15_000)))))
  find_sequence(tab)
  expect tab.texts(css(".planner .alert"))
    == ["No sequence was found. The closest one had no answer for the wine in V0 and V1."]
  expect offers(tab).is_empty()
  expect tab.is_visible(
    "Try bottling some wine, freeing a qvevri, adding a vessel or permitting a blend."
  )
}

test "with 12 qvevri, 8 jars and 6 wines, each of a dead end's buttons leads to a sequence" {
  set_time_limit(120s)
  var rng = random.new(3)
  tab = open_cellar(drawn.full_size_cellar(edit rng))
  find_sequence(tab)
  buttons = tab.texts(css(".remedies button"))
  expect buttons.size == 3 and buttons[0] == "Settle for 85% full"
  expect buttons[1].contains(" and ") and buttons[2].starts_with("Bottle ")
  take_offer(tab, buttons[each(0, 1, 2)])
  expect not steps(tab).is_empty()
}

// At 95% this is a dead end, and at 93% it has a sequence.
fn just_short() -> BrowserTab {
  cellar = setup.cellar_of([(400, setup.settling(0, 300)), (305, :clean)])
  open_cellar(cellar)
}

test "a dead end whose remedies were cut short by another search doesn't block the planner" {
  tab = just_short()
  tab.click("Find a sequence")
  wait(10ms)
  expect tab.is_visible("Looking for what would help…")
  tab.type("Keep aging vessels at least", "93% full")
  find_sequence(tab)
  for _ in 0..2 { tab.click("Undo") }
  expect not tab.is_visible("Looking for what would help…")
  find_sequence(tab)
  expect tab.is_visible("Settle for 93% full")
}

test "however two searches overlap, every question ends with an answer or a way to ask it" {
  set_time_limit(120s)
  (first_wait, second_wait) = (each(0ms, 10ms, 50ms), each(0ms, 50ms))
  tab = just_short()
  tab.click("Find a sequence")
  wait(first_wait)
  tab.type("Keep aging vessels at least", each("93% full", "96% full"))
  tab.click("Find a sequence")
  wait(second_wait)
  while not tab.is_disabled("Undo") {
    tab.click("Undo")
    wait(100ms)
    expect tab.is_visible("Find a sequence") or tab.is_visible("Settle for 93% full")
  }
}
