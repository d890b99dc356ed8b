// What the page tests share. A test's clock starts on March 1, 2027, and a first visit shows the
// sample.
import test_tabs { BrowserTab, css, open_tab, role, wait }

// All that's disputed, and then what's open, accepted, contested, won and lost.
pub fn totals(tab: BrowserTab) -> List<Text> { tab.texts(css(".money dd")) }

// The verdict, its reason and the score.
pub fn advice_shown(tab: BrowserTab) -> List<Text> { tab.texts(css(".reason > *, .score")) }

// The fees on finished fights, and on those in progress.
pub fn fees(tab: BrowserTab) -> List<Text> {
  tab.click("Ledger")
  results = tab.texts(css(".stats dd"))
  [results[1], results[3]]
}

pub fn show(tab: BrowserTab, id: Str) { tab.visit("/?dispute={id}") }

pub fn open_case(tab: BrowserTab, customer: Str) {
  tab.click(css(".case-row strong", text: customer))
}

pub fn press(tab: BrowserTab, button: Str) { tab.click(role(:button, button)) }

// The stamp on the case that's shown, if it has been decided.
pub fn stamp(tab: BrowserTab) -> Text? { tab.texts(css(".stamp")).first() }

// Closes the tab, and opens another this many days later.
pub fn come_back(tab: BrowserTab, days: Int) -> BrowserTab {
  tab.close()
  wait(24h * days)
  open_tab("/")
}

pub fn drop_file(tab: BrowserTab, name: Str, text: Str) {
  tab.add_file(name, "text/csv", text.bytes)
  tab.drop_files(css(".drop-zone"), [name])
}

pub fn choose_backup(tab: BrowserTab, contents: [u8]) {
  tab.add_file("desk.json", "application/json", contents)
  tab.type(css("input[accept='.json']"), "desk.json")
}

pub fn restore_backup(tab: BrowserTab, contents: [u8]) {
  choose_backup(tab, contents)
  press(tab, "Restore it")
}

// On the screen for adding, this downloads the example disputes and history, and drops them back.
pub fn drop_examples(tab: BrowserTab) {
  for name in ["disputes.csv", "history.csv"] {
    press(tab, name)
    drop_file(tab, name, tab.downloads().last()?.text() else panic("it was downloaded"))
  }
}

// This leaves Ada Quill and Ben Marsh in the queue.
pub fn import_examples(tab: BrowserTab) {
  tab.visit("/?screen=add")
  drop_examples(tab)
  press(tab, "Import")
}

// Shows a dispute whose advice is to fight, and fights it.
pub fn fight(tab: BrowserTab, id: Str) {
  show(tab, id)
  press(tab, "Fight")
}

// This and the steps below act on the case that's shown.
pub fn fight_anyway(tab: BrowserTab) {
  press(tab, "Fight")
  press(tab, "Fight anyway")
}

// It takes the day that's offered.
pub fn mark_sent(tab: BrowserTab) {
  press(tab, "Mark as sent")
  press(tab, "Mark it")
}

pub fn reopen_fight(tab: BrowserTab) {
  press(tab, "Reopen")
  press(tab, "Reopen it")
}

// A fight has its records behind its statement, which is shown again afterward.
pub fn remove_record(tab: BrowserTab, record: Str) {
  is_fight = tab.is_visible("Evidence and history")
  if is_fight { tab.click("Evidence and history") }
  press(tab, "Remove {record}")
  press(tab, "Remove it")
  if is_fight { tab.click("Statement") }
}
