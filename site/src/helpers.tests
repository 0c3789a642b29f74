// Ways for page tests to read the page back.
import test_tabs { BrowserTab, css, wait }
import ./rules/wine { Stage }

// What the drawing says beneath a vessel's name.
pub fn vessel(tab: BrowserTab, name: Str) -> Text {
  tab.texts(css("[aria-label='Open {name}'] .label span")).join(", ")
}

pub fn problems(tab: BrowserTab) -> List<Text> { tab.texts(css(".alert.danger")) }

pub fn wash(tab: BrowserTab, name: Str) {
  tab.click("Open {name}")
  tab.click("Mark as washed")
  tab.click("Close")
}

pub fn lose(tab: BrowserTab, name: Str, liters: Int) {
  tab.click("Open {name}")
  tab.type("Liters lost", "{liters}")
  tab.type("Reason", "a supra")
  tab.click("Record the loss")
}

// The name and then the liters of each card in a column.
pub fn cards(tab: BrowserTab, stage: Stage) -> List<Text> {
  tab.texts(css(".stage-{stage.name} .wine-card header > *"))
}

pub fn find_sequence(tab: BrowserTab) {
  tab.click("Find a sequence")
  wait(100ms)
}

// The titles of the steps that are still to do.
pub fn steps(tab: BrowserTab) -> List<Text> { tab.texts(css(".steps h3")) }

// The work and the details of each line in the journal, newest first. This opens the ledger.
pub fn journal(tab: BrowserTab) -> List<Text> {
  tab.click("Ledger")
  works = tab.texts(css(".journal tbody tr > :nth-child(1)"))
  details = tab.texts(css(".journal tbody tr > :nth-child(4)"))
  List.filled_by(works.size, i => "{works[i]}: {details[i]}")
}

// Picks an item of the ⋯ menu.
pub fn choose(tab: BrowserTab, item: Str) {
  tab.click("Backups and starting over")
  tab.click(item)
}

pub fn restore(tab: BrowserTab, text: Str) {
  choose(tab, "Restore a backup")
  tab.add_file("backup.json", "application/json", text.bytes)
  tab.type("Choose a backup file", "backup.json")
  wait(1s)
}
