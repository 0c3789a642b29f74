// What becomes of a saved cellar that can't be read.
import json
import random
import test_tabs { BrowserTab, css, open_tab, wait }
import ./helpers {
  choose, find_sequence, problems, restore, save_elsewhere, saved, saved_key, vessel, wash,
}
import ./rules/book { Book }
import ./rules/helpers as setup

with test_tabs

const damaged = `{"cellar": ქვევრი`

fn open_unreadable(text: Str) -> BrowserTab {
  tab = open_tab("/")
  save_elsewhere(tab, text, is_heard: false)
  tab.reload()
  tab
}

// A button for the text at this place in the notice's list.
fn button(at: Int, label: Str) -> Text {
  css(".unreadable li:nth-child({at + 1}) button", text: label)
}

// Downloads each text that the notice offers.
fn offered(tab: BrowserTab) -> List<Text> {
  earlier = tab.downloads().size
  for at in 0..tab.count(css(".unreadable li")) {
    tab.click(button(at, "Download the unreadable cellar"))
  }

  tab.downloads()[earlier..].map(file => file.text())
}

fn forget(tab: BrowserTab, at: Int, answer: Str = "Forget it for good") {
  tab.click(button(at, "Forget it"))
  tab.click(answer)
}

fn calls_it_the_sample(tab: BrowserTab) -> Bool { tab.has_text(css(".unreadable"), "sample") }

fn start_empty(tab: BrowserTab) {
  choose(tab, "Start an empty cellar")
  tab.click("Replace it")
}

test "a saved cellar whose liters don't add up isn't loaded, and the page says so" {
  sound = json.encode(Book.of(setup.cellar_of([(100, setup.aging(0, 97))])))
  tab = open_tab("/")
  save_elsewhere(tab, sound.replace(`"liters":97`, `"liters":98`))
  tab.reload()
  expect tab.texts(css(".unreadable p")) == [
    "1 saved cellar couldn’t be read. The cellar on show is the sample. You can restore a backup from the menu.",
  ]
  expect tab.is_visible("Open Babua") and not tab.is_visible("Open V0")
}

test "the notice of an unreadable cellar outlasts a change, starting over and a reload" {
  set_time_limit(120s)
  tab = open_unreadable(damaged)
  find_sequence(tab)
  expect problems(tab).size == 1
  expect offered(tab) == [damaged] and calls_it_the_sample(tab)

  start_empty(tab)
  tab.reload()
  for screen in ["Cellar", "Blends", "Ledger"] {
    tab.click(screen)
    expect offered(tab) == [damaged] and not calls_it_the_sample(tab)
  }
}

test "each unreadable cellar is offered until it's forgotten, which asks first" {
  set_time_limit(120s)
  tab = open_unreadable(damaged)
  expect offered(tab) == [damaged]
  start_empty(tab)
  save_elsewhere(tab, "second", is_heard: false)
  tab.reload()
  tab.click("Add a vessel")
  tab.type("Name", "Doki")
  tab.type("Capacity in liters", "15")
  tab.click("Save the vessel")
  expect offered(tab) == [damaged, "second"]

  forget(tab, 0, answer: "Cancel")
  expect offered(tab) == [damaged, "second"]
  forget(tab, 0)
  expect offered(tab) == ["second"]
  forget(tab, 0)
  expect problems(tab).is_empty() and tab.is_enabled("Undo")
  tab.reload()
  expect problems(tab).is_empty() and vessel(tab, "Doki") == "Empty, 15 L, Clean"
}

// Some differ only in ways that a careless copy would lose.
const bad_texts: List<Text> = [damaged, "second", " second\r\n", "\u{feff}second", "", "\{}"]

test "whatever is done in two tabs, both offer just the texts that weren't forgotten" {
  set_time_limit(120s)
  var rng = random.new(u32(each(0..10))), kept = List<Text>()
  backup = json.encode(Book.of(setup.cellar_of([(100, setup.aging(0, 97))])))
  tabs = [open_tab("/"), open_tab("/")]
  save_elsewhere(tabs[0], backup)
  for _ in 0..10 {
    tab = tabs[rng.below(2)]
    match rng.below(9) {
      0..=2 => {
        text = bad_texts[rng.below(bad_texts.size)]
        save_elsewhere(tab, text)
        if not kept.has(text) { kept.push(text) }
      }
      3 => tab.type("Keep aging vessels at least", "{80 + rng.below(10)}% full")
      4 => restore(tab, backup)
      5 => if tab.is_enabled("Undo") { tab.click("Undo") } else { start_empty(tab) }
      6 => tab.reload()
      else => if not kept.is_empty() {
        (at, shown) = (rng.below(kept.size), tab.texts(css("main")))
        text = copy offered(tab)[at]
        forget(tab, at)
        kept.retain(other => other != text)
        expect tab.texts(css("main")) == shown
      }
    }

    for open in tabs {
      expect offered(open).sorted() == kept.sorted()
      expect problems(open).size == min(kept.size, 1)
      if not kept.is_empty() {
        expect calls_it_the_sample(open) == open.is_visible("Open Babua")
      }
    }
  }
}

test "texts that an earlier version put aside are offered, and a repeated one goes as one" {
  set_time_limit(120s)
  tab = open_tab("/")
  for (suffix, text) in [("", "a"), (".10", "c"), (".2", "b"), (".3", "a")] {
    tab.store(:unsent, "{saved_key}.unread{suffix}", text, is_heard: false)
  }

  tab.reload()
  expect offered(tab) == ["a", "b", "c"]
  forget(tab, 0)
  tab.reload()
  expect offered(tab) == ["b", "c"]
}

test "a text that's forgotten before any change stays forgotten" {
  tab = open_unreadable(damaged)
  forget(tab, 0)
  if each(true, false) { wash(tab, "Nino") }
  tab.reload()
  wait(5s)
  expect problems(tab).is_empty() and tab.is_visible("Open Babua")
}

test "a text that this tab never heard of is offered once a change replaces it" {
  tab = open_tab("/")
  save_elsewhere(tab, damaged, is_heard: false)
  wash(tab, "Nino")
  expect offered(tab) == [damaged]
}

test "with no room for a copy, the text is still offered, and forgetting it keeps the cellar" {
  set_time_limit(120s)
  tab = open_tab("/")
  save_elsewhere(tab, damaged, is_heard: false)
  tab.set_storage_full(true)
  tab.reload()
  wash(tab, "Nino")
  expect offered(tab) == [damaged] and not calls_it_the_sample(tab)
  expect saved(tab) == damaged
  forget(tab, 0)
  expect offered(tab).is_empty() and vessel(tab, "Nino") == "Empty, 480 L, Clean"
}

test "forgetting a text that came while a cellar was on show keeps that cellar, and its Undo" {
  set_time_limit(120s)
  tab = open_tab("/")
  wash(tab, "Nino")
  save_elsewhere(tab, damaged)
  expect vessel(tab, "Nino") == "Empty, 480 L, Clean" and tab.is_enabled("Undo")
  expect offered(tab) == [damaged] and not calls_it_the_sample(tab)
  forget(tab, 0)
  expect problems(tab).is_empty() and vessel(tab, "Nino") == "Empty, 480 L, Clean"
  expect tab.is_enabled("Undo")
  tab.reload()
  expect problems(tab).is_empty() and vessel(tab, "Nino") == "Empty, 480 L, Clean"
}

test "forgetting a text that fills the storage saves the changes that had no room" {
  set_time_limit(120s)
  tab = open_tab("/")
  _ = tab.bounding_box("Add a vessel")  // This takes the test to a browser that has a real limit.
  large = damaged + "0123456789".repeat(440_000)
  save_elsewhere(tab, large, is_heard: false)
  tab.reload()
  wash(tab, "Nino")
  expect tab.stored_keys(:unsent) == [saved_key] and offered(tab) == [large]
  forget(tab, 0)
  tab.reload()
  expect problems(tab).is_empty() and vessel(tab, "Nino") == "Empty, 480 L, Clean"
}
