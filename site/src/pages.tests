// What the page tests share. A test's clock starts on March 1, 2027, and a first visit shows the
// sample.
import test_tabs { BrowserTab, css, role }

// All that's disputed, and then what's open, accepted, contested, won and lost.
pub fn totals(tab: BrowserTab) -> List<Text> { tab.texts(css(".money dd")) }

pub fn open_case(tab: BrowserTab, customer: Str) {
  tab.click(css(".case-row strong", text: customer))
}

pub fn press(tab: BrowserTab, button: Str) { tab.click(role(:button, button)) }

// The stamp on the case that's shown, if it has been decided.
pub fn stamp(tab: BrowserTab) -> Text? { tab.texts(css(".stamp")).first() }

pub fn drop_file(tab: BrowserTab, name: Str, text: Str) {
  tab.add_file(name, "text/csv", text.bytes)
  tab.drop_files(css(".drop-zone"), [name])
}

// Imports the two examples that the page offers, which leaves Ada Quill and Ben Marsh in the queue.
pub fn import_examples(tab: BrowserTab) {
  tab.visit("/?screen=add")
  for name in ["disputes.csv", "history.csv"] {
    press(tab, name)
    drop_file(tab, name, tab.downloads().last()?.text() else panic("it was downloaded"))
  }

  press(tab, "Import")
}
