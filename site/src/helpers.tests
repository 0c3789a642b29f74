// Ways for page tests to read the page back.
import test_tabs { BrowserTab, css }

// What the drawing says beneath a vessel's name.
pub fn vessel(tab: BrowserTab, name: Str) -> Text {
  tab.texts(css("[aria-label='Open {name}'] .label span")).join(", ")
}
