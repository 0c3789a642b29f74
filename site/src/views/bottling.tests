// Allowances, and the sequences that bottle, as the family sees them.
import test_tabs { BrowserTab, css, wait }
import ../helpers {
  allow, amounts, cards, choose, find_sequence, finish_steps, has_stopped, journal, lose, offers,
  open_cellar, restore, steps, take_offer, vessel, wash, work_unheard,
}
import ../rules/cellar { Cellar }
import ../rules/helpers as setup { aging, settling }
import ../rules/vessel as vessels { Contents, Liters }

with test_tabs

const saperavi = 0
const kisi = 1
const mtsvane = 2
const khikhvi = 3

const allowed = "Saperavi that may be bottled"

const first_step: List<Text> = [
  "400 L from Babua into Nino",
  "30 L from Babua into Jar 1",
  "45 L from Babua into bottles",
  "25 L of sediment out of Babua",
]

const kisi_step: List<Text> = [
  "600 L from Bebia into Babua",
  "27 L from Bebia into bottles",
  "33 L of sediment out of Bebia",
]

fn named(listed: [(Text, Liters, Contents)]) -> Cellar {
  wines: List<Text> = ["Saperavi", "Kisi", "Mtsvane", "Khikhvi"]
  cellar = setup.cellar_of(listed.map(it => (it.1, it.2)), wines: wines)
  setup.with_names(cellar, listed.map(it => it.0))
}

fn with_surplus(others: [(Text, Liters, Contents)] = []) -> BrowserTab {
  listed: List<(Text, Liters, Contents)> = [
    ("Babua", 600, settling(saperavi, 500)),
    ("Nino", 400, :clean),
    ("Jar 1", 30, :clean),
  ]
  open_cellar(named(listed + others))
}

fn with_kisi_too() -> BrowserTab { with_surplus(others: [("Bebia", 900, settling(kisi, 660))]) }

fn bottling(tab: BrowserTab) -> List<Text> { tab.texts(css(".planner .bottling")) }

test "a dead end offers to bottle the surplus, which reaches the board, the ledger and the journal" {
  set_time_limit(120s)
  tab = with_surplus()
  expect tab.value(allowed) == "0"
  find_sequence(tab)
  expect offers(tab) == ["Bottle 45 L of Saperavi", "Find one more jar of 50 L, and add it."]
  take_offer(tab, "Bottle 45 L of Saperavi")
  tab.reload()
  expect steps(tab) == ["Rack Saperavi for aging"] and amounts(tab) == first_step
  expect bottling(tab) == ["It bottles 45 L of Saperavi."]

  tab.click("Preview step 1")
  expect tab.texts(css(".change")) == ["+30 L", "−500 L", "+400 L"]
  tab.click("Mark as done")
  expect vessel(tab, "Babua") == "Empty, 600 L, Unwashed"
  expect cards(tab, :bottled) == ["Saperavi", "45 L"]
  expect journal(tab).count(line => line == "Bottling: From Babua") == 1
  expect tab.texts(css(".parts dd")) == ["430 L", "45 L", "25 L", "0 L"]
}

test "an allowance that's too small is a dead end, and a larger one isn't all spent" {
  set_time_limit(120s)
  tab = with_surplus()
  allow(tab, "Saperavi", 44)
  find_sequence(tab)
  expect offers(tab) == ["Bottle 45 L of Saperavi", "Find one more jar of 5 L, and add it."]
  allow(tab, "Saperavi", 100)
  find_sequence(tab)
  expect amounts(tab) == first_step
}

test "nothing is bottled if the wine fits" {
  tab = with_surplus(others: [("Jar 2", 50, :clean)])
  allow(tab, "Saperavi", 100)
  find_sequence(tab)
  expect steps(tab).size == 1 and bottling(tab).is_empty()
  expect not amounts(tab).any(line => line.contains("bottles"))
}

test "an allowance is saved and backed up" {
  set_time_limit(120s)
  tab = with_surplus()
  allow(tab, "Saperavi", 70)
  tab.reload()
  expect tab.value(allowed) == "70"
  choose(tab, "Download a backup")
  allow(tab, "Saperavi", 0)
  restore(tab, tab.downloads()[0].text())
  expect tab.value(allowed) == "70"
}

test "each wine that's ticked or low has one field, and no other wine has any" {
  tab = open_cellar(named([
    ("A", 600, settling(saperavi, 500)),
    ("B", 400, aging(saperavi, 9)),
    ("C", 400, aging(saperavi, 9)),
    ("D", 400, settling(kisi, 300)),
    ("E", 400, aging(mtsvane, 400)),
  ]))
  fields = ["Saperavi", "Kisi", "Mtsvane"].map(wine => "{wine} that may be bottled")
  expect fields.map(field => tab.count(field)) == [1, 1, 0]
  for wine in ["Saperavi", "Kisi"] { tab.click("Bring {wine} to aging") }
  expect fields.map(field => tab.count(field)) == [1, 0, 0]
}

test "the liters that were really bottled come off the allowance" {
  set_time_limit(120s)
  tab = with_surplus()
  allow(tab, "Saperavi", 100)
  find_sequence(tab)
  tab.click("Other amounts")
  tab.type("In place of 45 L from Babua into bottles", "40")
  tab.type("In place of 25 L of sediment out of Babua", "30")
  tab.click("Record it")
  lose(tab, "Nino", 25)
  expect tab.value(allowed) == "60"
  find_sequence(tab)
  expect amounts(tab) == ["25 L from Jar 1 into Nino", "5 L from Jar 1 into bottles"]
}

test "other amounts may bottle past the allowance, or nothing at all" {
  set_time_limit(120s)
  (bottled, left, lost) = each((75, "0", "0 L"), (0, "45", "75 L"))
  tab = with_surplus()
  allow(tab, "Saperavi", 45)
  find_sequence(tab)
  tab.click("Other amounts")
  tab.type("In place of 400 L from Babua into Nino", "370")
  tab.type("In place of 45 L from Babua into bottles", "{bottled}")
  tab.click("Record it")
  expect tab.value(allowed) == left
  tab.click("Ledger")
  expect tab.texts(css(".parts dd")) == ["400 L", "{bottled} L", "25 L", lost]
}

test "a sequence says what it has still to bottle, and a new search can't spend it twice" {
  set_time_limit(120s)
  tab = with_kisi_too()
  find_sequence(tab)
  take_offer(tab, "Bottle 45 L of Saperavi and 27 L of Kisi")
  expect steps(tab) == ["Rack Saperavi for aging", "Wash Babua", "Rack Kisi for aging"]
  expect amounts(tab) == first_step + kisi_step
  expect bottling(tab) == ["It bottles 45 L of Saperavi and 27 L of Kisi."]

  tab.click("Mark as done")
  expect bottling(tab) == ["It bottles 27 L of Kisi."]
  tab.click("Discard this plan")
  expect tab.value("Kisi that may be bottled") == "27"
  find_sequence(tab)
  expect steps(tab) == ["Wash Babua", "Rack Kisi for aging"] and amounts(tab) == kisi_step
}

test "the button lowers no allowance" {
  tab = with_kisi_too()
  allow(tab, "Saperavi", 50)
  find_sequence(tab)
  take_offer(tab, "Bottle 45 L of Saperavi and 27 L of Kisi")
  tab.click("Discard this plan")
  expect tab.value(allowed) == "50" and tab.value("Kisi that may be bottled") == "27"
}

test "more of one wine is bottled if the other may not be" {
  tab = with_kisi_too()
  allow(tab, "Saperavi", 100)
  find_sequence(tab)
  expect bottling(tab) == ["It bottles 75 L of Saperavi."]
  finish_steps(tab, steps(tab).size)
  expect vessel(tab, "Babua").starts_with("Kisi") and vessel(tab, "Jar 1").starts_with("Kisi")
}

test "wines are kept apart if the allowances let them be" {
  set_time_limit(120s)
  var cellar = named([
    ("Babua", 500, settling(kisi, 200)), ("Bebia", 450, settling(mtsvane, 200)),
    ("Nino", 390, :clean), ("Giorgi", 180, :clean), ("Mzia", 180, :clean),
  ])
  cellar.add_blend("Both", :gold, kisi, mtsvane)
  tab = open_cellar(cellar)
  for wine in ["Kisi", "Mtsvane"] { allow(tab, wine, 10) }
  find_sequence(tab)
  expect bottling(tab) == ["It bottles 10 L of Kisi and 10 L of Mtsvane."]
  expect amounts(tab).has("180 L from Babua into Giorgi")
  expect amounts(tab).has("180 L from Bebia into Mzia")

  tab.click("Discard this plan")
  allow(tab, "Mtsvane", 0)
  find_sequence(tab)
  expect bottling(tab).is_empty()
  tab.click("Mark as done")
  expect vessel(tab, "Nino") == "Both, 380 / 390 L, Aging · 97%"
}

test "an allowance that's large enough to keep the remainders apart is spent on that" {
  set_time_limit(120s)
  var cellar = named([
    ("Babua", 900, settling(kisi, 526)), ("Bebia", 950, settling(mtsvane, 842)),
    ("Nino", 490, :clean), ("Tamada", 790, :clean), ("Jar 1", 15, :clean),
  ])
  cellar.add_blend("Both", :gold, kisi, mtsvane)
  cellar.set_level(100)
  tab = open_cellar(cellar)
  find_sequence(tab)
  expect offers(tab)
    == ["Settle for 90% full", "Bottle 5 L of Kisi", "Find one more jar of 5 L, and add it."]

  if each(false, true) {
    for wine in ["Kisi", "Mtsvane"] { allow(tab, wine, 10) }
    find_sequence(tab)
    expect bottling(tab) == ["It bottles 10 L of Kisi and 10 L of Mtsvane."]
    finish_steps(tab, steps(tab).size)
    expect vessel(tab, "Jar 1") == "Empty, 15 L, Clean"
  } else {
    allow(tab, "Kisi", 5)
    find_sequence(tab)
    expect bottling(tab) == ["It bottles 5 L of Kisi."]
    finish_steps(tab, steps(tab).size)
    expect vessel(tab, "Jar 1") == "Both, 15 / 15 L, Aging · 100%"
  }

  expect vessel(tab, "Nino") == "Kisi, 490 / 490 L, Aging · 100%"
  expect vessel(tab, "Tamada") == "Mtsvane, 790 / 790 L, Aging · 100%"
}

test "a dead end offers to leave several wines settling, or to bottle a whole one" {
  set_time_limit(120s)
  tab = open_cellar(named([
    ("Babua", 900, settling(saperavi, 500)), ("Bebia", 800, settling(kisi, 420)),
    ("Tamada", 700, settling(mtsvane, 400)), ("Nino", 400, :clean),
  ]))
  find_sequence(tab)
  bottle = "Bottle 75 L of Saperavi, 399 L of Kisi and 380 L of Mtsvane"
  expect offers(tab) == ["Leave Saperavi and Mtsvane settling", bottle]
  take_offer(tab, "Leave Saperavi and Mtsvane settling")
  expect amounts(tab) == ["399 L from Bebia into Nino", "21 L of sediment out of Bebia"]

  for _ in 0..2 { tab.click("Undo") }
  find_sequence(tab)
  take_offer(tab, bottle)
  expect steps(tab).sorted() == ["Bottle Kisi", "Bottle Mtsvane", "Rack Saperavi for aging"]
}

fn with_low_khikhvi() -> BrowserTab {
  tab = open_cellar(named([
    ("Mzia", 260, aging(khikhvi, 200)),
    ("Giorgi", 200, aging(kisi, 200)),
    ("Patara", 150, :clean),
  ]))
  expect tab.count(css("[inputmode='numeric']")) == 1
  find_sequence(tab)
  take_offer(tab, "Bottle 50 L of Khikhvi")
  expect amounts(tab) == ["150 L from Mzia into Patara", "50 L from Mzia into bottles"]
  tab
}

test "a sequence doesn't bottle another wine that has come into its vessel" {
  set_time_limit(120s)
  tab = with_low_khikhvi()
  for button in ["Bottle Khikhvi", "Record it"] { tab.click(button) }
  wash(tab, "Mzia")
  for button in ["Transfer Kisi, aging", "Into Mzia", "Record it"] { tab.click(button) }
  expect vessel(tab, "Mzia") == "Kisi, 200 / 260 L, Low · 76%" and has_stopped(tab)

  // That would be enough for the old steps, but changing an allowance ends them.
  allow(tab, "Kisi", 50)
  expect has_stopped(tab)
}

test "a tab that missed a lowered allowance can't bottle past it" {
  set_time_limit(120s)
  here = with_low_khikhvi()
  work_unheard(here, there => {
    there.click("Discard this plan")
    allow(there, "Khikhvi", 49)
  })

  here.click("Mark as done")
  expect cards(here, :bottled).is_empty() and here.value("Khikhvi that may be bottled") == "49"
}

test "the fields, the remedies and the sequence fit a phone" {
  set_time_limit(120s)
  names: List<Text> = [
    "Saperavi", "Rkatsiteli", "Kakhuri Mtsvane", "Khikhvi", "Tavkveri",
    "Aleksandroulimujuretuliusakhelouriojaleshi",
  ]
  settled = List.filled_by(6, wine => (Liters(9000), settling(wine, 1200 + wine)))
  tab = open_cellar(setup.cellar_of(settled + [(1150, :clean)], wines: names))
  tab.resize(320, 700)
  find_sequence(tab)
  wait(1s)
  expect offers(tab).size == 2
  for part in ["html", ".planner", ".remedies button:last-child"] {
    expect not tab.overflows_horizontally(css(part))
  }

  take_offer(tab, offers(tab)[1])
  expect bottling(tab).size == 1 and not tab.overflows_horizontally(css("html"))
}
