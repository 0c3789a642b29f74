// Asking for a sequence: what goes into the search, and which sequence comes out.
import test_tabs { BrowserTab, css, open_tab, wait }
import ../helpers { amounts, find_sequence, finish_steps, open_cellar, steps, to_go, vessel }
import ../rules/cellar { Cellar }
import ../rules/helpers as setup { aging, cellar_of, clean, settling }
import ../rules/vessel as vessels { Contents, Liters }

with test_tabs

test "the level, the ticks and the sediment all go into the search" {
  tab = open_tab("/")
  tab.type("Keep aging vessels at least", "92% full")
  expect vessel(tab, "Alazani") == "Kisi, 552 / 600 L, Aging · 92%"
  tab.click("Bring Saperavi to aging")
  tab.type("Sediment expected in Tamada", "521")
  tab.press("enter")
  expect tab.is_visible("Tamada has only 520 L.")
    and tab.value("Sediment expected in Tamada") == "26"
  tab.type("Sediment expected in Tamada", "70")
  find_sequence(tab)
  expect amounts(tab) == ["450 L from Tamada into Nino", "70 L of sediment out of Tamada"]
}

test "an answer is dropped if the question changed during the search" {
  tab = open_tab("/")
  tab.click("Find a sequence")
  tab.click("Bring Saperavi to aging")
  wait(1s)
  expect steps(tab).is_empty()
}

// In the cellars from here on, the right sequence is easy to miss.
fn searched(cellar: Cellar) -> BrowserTab {
  tab = open_cellar(cellar)
  find_sequence(tab)
  tab
}

test "three full qvevri are set aside in turn and poured back, even if a blend is permitted" {
  set_time_limit(120s)
  var cellar = cellar_of([
    (300, settling(0, 300)), (500, settling(1, 500)), (700, settling(2, 700)), (800, :clean),
  ])
  if each(false, true) { cellar.add_blend("White", :gold, 0, 1) }
  tab = searched(cellar)
  expect to_go(tab) == "6 transfers and 5 washes"

  finish_steps(tab, 11)
  expect vessel(tab, "V0") == "Kisi, 285 / 300 L, Aging · 95%"
  expect vessel(tab, "V1") == "Mtsvane, 475 / 500 L, Aging · 95%"
  expect vessel(tab, "V2") == "Saperavi, 665 / 700 L, Aging · 95%"
  tab.click("Ledger")
  expect tab.texts(css(".parts dd")) == ["1,425 L", "0 L", "75 L", "0 L"]
}

test "six wines are set aside in turn beside a top-up, with a reload half way" {
  set_time_limit(120s)
  full = List.filled_by(6, at => (Liters(200 + 100 * at), settling(at, 200 + 100 * at)))
  others: List<(Liters, Contents)> = [(800, :clean), (260, aging(6, 240)), (10, aging(6, 10))]
  tab = searched(cellar_of(full + others, wines: List.filled_by(7, wine => "W{wine}")))
  expect to_go(tab) == "13 transfers and 11 washes"

  finish_steps(tab, 12)
  tab.reload()
  finish_steps(tab, 12)
  for at, liters in [190, 285, 380, 475, 570, 665] {
    expect vessel(tab, "V{at}") == "W{at}, {liters} / {200 + 100 * at} L, Aging · 95%"
  }

  expect vessel(tab, "V7") == "W6, 250 / 260 L, Aging · 96%" and steps(tab).is_empty()
}

test "a sequence that needs no bottling comes from the first search" {
  set_time_limit(120s)
  wines: List<Text> = ["Kisi", "Mtsvane", "Saperavi", "Khikhvi"]
  settled: List<(Liters, Contents)> = [
    (1470, settling(0, 1210)), (420, settling(1, 276)), (1170, settling(2, 1023)),
    (230, settling(3, 162)),
  ]
  spares = clean([970, 600, 1420, 220, 30, 50, 10, 10, 10, 50, 20, 20])
  tab = searched(cellar_of(settled + spares, wines: wines))
  expect not steps(tab).is_empty() and not tab.has_text(css(".steps"), "bottles")

  tab.click("Discard this plan")
  for wine in wines { expect tab.value("{wine} that may be bottled") == "0" }
}

test "a spare qvevri that could take both wines doesn't make a sequence blend them all" {
  set_time_limit(120s)
  settled: List<(Liters, Contents)> = [(900, settling(0, 526)), (950, settling(1, 842))]
  var cellar = cellar_of(settled + clean([490, 790, 1300, 20]))
  cellar.add_blend("White", :gold, 0, 1)
  tab = searched(cellar)
  finish_steps(tab, steps(tab).size)
  expect vessel(tab, "V2") == "Kisi, 490 / 490 L, Aging · 100%"
  expect vessel(tab, "V3") == "Mtsvane, 790 / 790 L, Aging · 100%"
  expect vessel(tab, "V5") == "White, 20 / 20 L, Aging · 100%"
}
