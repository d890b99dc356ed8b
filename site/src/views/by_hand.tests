import test_tabs { BrowserTab, css, open_tab }
import ../pages { import_examples, press, remove_record, reopen_fight, stamp, totals }
import ../small_desk { import_history, sign_up }

with test_tabs

fn fill(tab: BrowserTab, entries: [(Str, Str)]) {
  for (label, text) in entries { tab.type(label, text) }
}

fn add_cancellation(tab: BrowserTab, effective: Str) {
  press(tab, "Add a record")
  fill(tab, [("Date", "2027-01-10"), ("Takes effect on", effective)])
  press(tab, "Add the record")
}

test "a half-filled form says what's wrong, and keeps what was typed" {
  set_time_limit(120s)
  tab = open_tab("/?screen=add")
  fill(tab, [("Dispute reference", "D-7"), ("Account", "A-7"), ("Customer", "Di Lowe")])
  press(tab, "Add the dispute")
  expect tab.is_visible("Amount is missing.") and tab.attribute("Amount", "aria-invalid") == "true"
  fill(tab, [
    ("Complaint", "Charged twice"), ("Amount", "12.5"), ("Charge reference", "ch_7"),
    ("Charged on", "2027-02-02"), ("First day paid for", "2027-02-03"),
    ("Last day paid for", "2027-03-02"), ("Respond by", "2027-02-09"),
  ])
  press(tab, "Add the dispute")
  expect tab.is_visible("Respond by is before the dispute was opened.")
  tab.type("Respond by", "2027-03-09")
  press(tab, "Add the dispute")
  expect tab.texts(css(".particulars dd"))
    == ["D-7", "A-7", "Feb 2, 2027", "Feb 3 to Mar 2, 2027", "Mar 9, 2027"]
  expect tab.is_visible("“I was charged twice for the same period.”")
  expect totals(tab)[..2] == ["$12.50", "$12.50"]
}

test "a cancellation that's found later turns the advice, until it's removed" {
  tab = open_tab("/")
  add_cancellation(tab, "2027-01-14")
  expect tab.is_visible("Accept this one")
  add_cancellation(tab, "2027-01-14")
  expect tab.is_visible("Event is on record already.")
  press(tab, "Cancel")
  remove_record(tab, "Jan 10, 2027: Cancelled, with effect from Jan 14, 2027")
  expect tab.is_visible("Fight this one")
}

test "a cancellation that's found after a fight began brings a warning" {
  tab = open_tab("/")
  press(tab, "Fight")
  tab.click("Evidence and history")
  expect tab.count(css(".alert")) == 0
  add_cancellation(tab, "2027-01-12")
  expect tab.has_text(css(".alert"), "a cancellation that took effect on Jan 12, 2027")
  reopen_fight(tab)
  expect stamp(tab) is none and tab.is_visible("Accept this one")
}

test "viewing that's typed in counts only if it's in the period" {
  set_time_limit(120s)
  tab = open_tab("/?dispute=DP-4823")  // Priya's period is January 6 to February 5.
  for (day, verdict) in [("2027-02-06", "Accept this one"), ("2027-02-05", "Fight this one")] {
    press(tab, "Add a record")
    tab.type("Event", "Viewing")
    fill(tab, [("Date", day), ("Title", "Tides"), ("Minutes", "90"), ("Device", "Living room TV")])
    press(tab, "Add the record")
    expect tab.is_visible(verdict)
  }
}

test "only an open dispute can be deleted, and its money goes with it" {
  tab = open_tab("/")
  import_examples(tab)
  press(tab, "Delete this dispute")
  press(tab, "Delete it")
  expect totals(tab)[..2] == ["$15.49", "$15.49"]
  press(tab, "Accept")
  expect not tab.is_visible("Delete this dispute")
}

test "a dispute that another tab decides while the question is open isn't deleted" {
  set_time_limit(120s)
  (choice, accepted, contested) = each(("Accept", "$22.99", "$0.00"), ("Fight", "$0.00", "$22.99"))
  first = open_tab("/")
  import_examples(first)
  press(first, "Delete this dispute")
  second = open_tab("/")
  press(second, choice)
  press(first, "Delete it")
  expect first.has_text(css(".toast"), "Nothing was deleted")
  expect first.texts(css("h1")) == ["Ada Quill"] and stamp(first) is not none
  second.reload()
  for tab in [first, second] {
    expect totals(tab)[..4] == ["$38.48", "$15.49", accepted, contested]
  }
}

test "a dispute that can't be read isn't typed in again as a new one" {
  set_time_limit(120s)
  tab = open_tab("/?screen=add")
  tab.store_file("cases/D-7", "scribble".bytes)
  fill(tab, [
    ("Dispute reference", "D-7"), ("Account", "A-7"), ("Customer", "Di Lowe"), ("Amount", "12.5"),
    ("Charge reference", "ch_7"), ("Charged on", "2027-02-02"),
    ("First day paid for", "2027-02-03"), ("Last day paid for", "2027-03-02"),
    ("Respond by", "2027-03-09"),
  ])
  press(tab, "Add the dispute")
  expect tab.is_visible("Dispute reference is on the desk, but can't be read.")
  expect tab.stored_file("cases/D-7")?.text() == "scribble"
}

test "a half-typed dispute is still there after a look at another screen" {
  set_time_limit(120s)
  tab = open_tab("/?screen=add")
  tab.type("Customer", "Di Lowe")
  tab.click("Ledger")
  tab.click("Add disputes")
  expect tab.value("Customer") == "Di Lowe"
}

test "every field is kept however the screen is left, until the dispute is added" {
  set_time_limit(120s)
  typed = [
    ("Dispute reference", "D-7"), ("Account", "A-7"), ("Customer", "Di Lowe"), ("Amount", "12.5"),
    ("Charge reference", "ch_7"), ("Charged on", "2027-02-02"),
    ("First day paid for", "2027-02-03"), ("Last day paid for", "2027-03-02"),
    ("Opened on", "2027-02-20"), ("Respond by", "2027-03-09"),
  ]
  tab = open_tab("/")
  tab.click("Add disputes")
  fill(tab, typed)
  tab.type("Complaint", "Charged twice")
  match each("link", "back", "import") {
    "link" => tab.click("Checklists")
    "back" => tab.back()
    else => import_history(tab, [sign_up()])
  }

  tab.click("Add disputes")
  expect typed.all(((label, text)) => tab.value(label) == text)
  expect tab.value("Complaint") == "duplicate"
  press(tab, "Add the dispute")
  tab.click("Add disputes")
  expect tab.value("Customer") == "" and tab.value("Opened on") == "2027-03-01"
}
