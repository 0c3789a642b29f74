// Ways for page tests to open the page, work in it and read it back.
import json
import test_tabs { BrowserTab, css, open_tab, wait }
import ./rules/book { Book }
import ./rules/cellar { Cellar }
import ./rules/wine { Stage }

// This isn't taken from store.stet, since changing it there would lose every saved cellar.
pub const saved_key = "cellar-book"

pub fn saved(tab: BrowserTab) -> Text? { tab.stored(:unsent, saved_key) }

// Replaces what's saved, as another tab would.
pub fn save_elsewhere(tab: BrowserTab, text: Text?, is_heard: Bool = true) {
  tab.store(:unsent, saved_key, text, is_heard: is_heard)
}

pub fn open_book(book: Book) -> BrowserTab {
  tab = open_tab("/")
  save_elsewhere(tab, json.encode(book))
  tab
}

pub fn open_cellar(cellar: Cellar) -> BrowserTab { open_book(Book.of(cellar)) }

// Does work in a tab that `here` never hears from.
pub fn work_unheard(here: BrowserTab, work: fn(BrowserTab)) {
  there = open_tab("/", browser: "other")
  save_elsewhere(there, saved(here))
  work(there)
  save_elsewhere(here, saved(there), is_heard: false)
}

// What the drawing says beneath a vessel's name.
pub fn vessel(tab: BrowserTab, name: Str) -> Text {
  tab.texts(css("[aria-label='Open {name}'] .label span")).join(", ")
}

pub fn problems(tab: BrowserTab) -> List<Text> { tab.texts(css(".alert.danger")) }

pub fn wash(tab: BrowserTab, name: Str) {
  tab.click("Open {name}")
  tab.click("Mark as washed")
  tab.click("Close")
}

pub fn lose(tab: BrowserTab, name: Str, liters: Int) {
  tab.click("Open {name}")
  tab.type("Liters lost", "{liters}")
  tab.type("Reason", "a supra")
  tab.click("Record the loss")
}

// The name and then the liters of each card in a column.
pub fn cards(tab: BrowserTab, stage: Stage) -> List<Text> {
  tab.texts(css(".stage-{stage.name} .wine-card header > *"))
}

pub fn find_sequence(tab: BrowserTab) {
  tab.click("Find a sequence")
  wait(100ms)
}

// The titles of the steps that are still to do.
pub fn steps(tab: BrowserTab) -> List<Text> { tab.texts(css(".steps h3")) }

// The lines of those steps, which say how much goes where.
pub fn amounts(tab: BrowserTab) -> List<Text> { tab.texts(css(".steps p")) }

pub fn to_go(tab: BrowserTab) -> Text { tab.texts(css(".summary strong")).join(", ") }

pub fn finish_steps(tab: BrowserTab, count: Int) {
  for _ in 0..count { tab.click("Mark as done") }
}

pub fn has_stopped(tab: BrowserTab) -> Bool {
  steps(tab).is_empty() and tab.has_text(css(".planner"), "no longer works")
}

// A dead end's remedies.
pub fn offers(tab: BrowserTab) -> List<Text> {
  tab.texts(css(".remedies button, .remedies strong"))
}

pub fn take_offer(tab: BrowserTab, label: Str) {
  tab.click(label)
  wait(100ms)
}

pub fn allow(tab: BrowserTab, wine: Str, liters: Int) {
  tab.type("{wine} that may be bottled", "{liters}")
  tab.press("enter")
}

// The work and the details of each line in the journal, newest first. This opens the ledger.
pub fn journal(tab: BrowserTab) -> List<Text> {
  tab.click("Ledger")
  works = tab.texts(css(".journal tbody tr > :nth-child(1)"))
  details = tab.texts(css(".journal tbody tr > :nth-child(4)"))
  List.filled_by(works.size, i => "{works[i]}: {details[i]}")
}

// Opens the form for the loss that's in this row of the journal, where the top one is 1.
pub fn open_correction(tab: BrowserTab, row: Int) {
  tab.click("Ledger")
  tab.click(css(".journal tbody tr:nth-child({row}) button", text: "Correct"))
}

pub fn correct(tab: BrowserTab, row: Int, liters: Int) {
  open_correction(tab, row)
  tab.type("Liters really lost", "{liters}")
  tab.click("Save the correction")
}

// Picks an item of the ⋯ menu.
pub fn choose(tab: BrowserTab, item: Str) {
  tab.click("Backups and starting over")
  tab.click(item)
}

pub fn restore(tab: BrowserTab, text: Str) {
  choose(tab, "Restore a backup")
  tab.add_file("backup.json", "application/json", text.bytes)
  tab.type("Choose a backup file", "backup.json")
  wait(1s)
}
