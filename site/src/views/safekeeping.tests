import test_tabs { css, open_tab }
import ../old_backups { open_older_desk, open_restored, overruled_backup }
import ../pages {
  advice_shown, choose_backup, drop_file, import_examples, press, restore_backup, show, totals,
}

with test_tabs

test "a backup carries the desk to another browser" {
  office = open_tab("/?screen=checklists")
  office.type("Your company's name, for statements", "Lantern TV")
  office.click("Queue")
  press(office, "Fight")
  (sums, letter) = (totals(office), office.texts(css(".letter")))
  office.click("Add disputes")
  press(office, "Download a backup")

  home = open_tab("/?screen=add", browser: "home")
  restore_backup(home, office.downloads()[0].body)
  home.visit("/?dispute=DP-4809")
  expect totals(home) == sums and home.texts(css(".letter")) == letter
  expect home.texts(css(".case-row .tag"))[..3] == ["Accept", "Accept", "Fight"]
}

test "a file that isn't a backup changes nothing" {
  tab = open_tab("/?screen=add")
  choose_backup(tab, `{"cases": 3}`.bytes)
  expect tab.has_text(css(".toast"), "That isn't a backup")
  tab.click("Queue")
  expect totals(tab)[0] == "$1,239.25"
}

test "an emptied desk stays empty, until the sample is asked for" {
  tab = open_tab("/?screen=add")
  press(tab, "Empty the desk")
  press(tab, "Empty it")
  tab.visit("/?screen=ledger")
  expect tab.is_visible("There are no disputes yet.")
  tab.visit("/")
  expect tab.is_visible("The desk is empty") and totals(tab).all(sum => sum == "$0.00")
  press(tab, "Show the sample")
  expect totals(tab)[0] == "$1,239.25"
}

test "a saved case that can't be read is owned up to" {
  tab = open_tab("/")
  expect tab.count(css(".damage")) == 0
  tab.store_file("cases/DP-4809", "scribble".bytes)
  tab.reload()
  expect tab.has_text(css(".damage"), "Some of what was saved can't be read")
}

test "a dispute that can't be read isn't imported again as a new one" {
  set_time_limit(120s)
  tab = open_tab("/")
  import_examples(tab)
  disputes = tab.downloads()[0].text()
  press(tab, "Fight")
  press(tab, "We won")
  tab.store_file("cases/DP-1001", "scribble".bytes)
  tab.visit("/?screen=add")
  drop_file(tab, "disputes.csv", disputes)
  expect not tab.is_visible("Import")
  expect tab.has_text(css(".problems li"), "DP-1001 is on the desk, but can't be read")
}

test "a backup brings back a dispute and a history that can't be read" {
  set_time_limit(120s)
  tab = open_tab("/")
  import_examples(tab)
  press(tab, "Fight")
  (sums, records) = (totals(tab), tab.stored_file("accounts/AC-2")?.text())
  tab.click("Add disputes")
  press(tab, "Download a backup")
  for key in ["cases/DP-1001", "accounts/AC-2"] { tab.store_file(key, "scribble".bytes) }
  tab.reload()
  restore_backup(tab, tab.downloads()[2].body)
  tab.visit("/")
  expect totals(tab) == sums and tab.count(css(".alert")) == 0
  expect records is not none and tab.stored_file("accounts/AC-2")?.text() == records
}

test "a saved fee that can't be read isn't quietly taken for the standard one" {
  tab = open_tab("/")
  tab.store(:local, "policy", "scribble")
  tab.reload()
  expect tab.screen().contains("Some of what was saved can't be read")
  expect tab.has_text(css(".damage"), "That includes your checklists and fee.")
}

test "on a phone, a case whose history can't be read says so" {
  tab = open_tab("/")
  tab.resize(390, 800)
  tab.store_file("accounts/AC-20417", "scribble".bytes)
  tab.visit("/?dispute=DP-4809")
  expect tab.screen().contains("Some of what was saved can't be read")
  expect tab.has_text(css(".damage"), "That includes the history of AC-20417.")
}

test "an older backup opens with every cent, and its two spellings of an account are one history" {
  set_time_limit(120s)
  tab = open_older_desk("D1")
  expect totals(tab) == ["$1,290.00", "$200.00", "$0.00", "$1,090.00", "$0.00", "$0.00"]
  expect tab.texts(css(".billing time")) == ["Jan 14, 2027", "Jan 2, 2027", "Nov 14, 2026"]
  expect advice_shown(tab) == [
    "Accept this one",
    "A cancellation took effect on Jan 10, 2027, and this charge came after it.",
    "Lacking, 2 of 8 points",
  ]

  tab.visit("/?dispute=D2")
  expect tab.has_text(css(".progress"), "The advice on Feb 27, 2027 was to fight.")
  expect tab.has_text(css(".alert"), "a cancellation that took effect on Jan 10, 2027")
}

test "an older statement that took two spellings for two payments keeps its words, with a warning" {
  set_time_limit(120s)
  tab = open_older_desk("D3")
  expect tab.has_text(css(".letter"), "The customer made 3 earlier payments")
  expect tab.has_text(css(".alert"), "no longer bear out the statement")
  tab.visit("/?dispute=D7")
  expect tab.has_text(css(".letter"), "The customer made 2 earlier payments")
  expect tab.count(css(".alert")) == 0
}

test "an older fight that was advised on a tick alone keeps its advice, with a warning" {
  set_time_limit(120s)
  tab = open_older_desk("D4")
  expect tab.has_text(css(".progress"), "The advice on Feb 27, 2027 was to fight.")
  expect tab.is_disabled("Download") and tab.has_text(css(".alert"), "history is missing")
}

test "an older statement that rests on a refund of another part keeps its words, with a warning" {
  set_time_limit(120s)
  tab = open_older_desk("D5")
  expect tab.has_text(css(".letter"), "We had refunded $110.00 of this charge by Jan 20, 2027.")
  expect tab.is_disabled("Download") and tab.has_text(css(".alert"), "no longer bear out")
}

test "an older statement that cites another renewal's reminder keeps its words, with a warning" {
  set_time_limit(120s)
  tab = open_older_desk("D6")
  expect tab.has_text(css(".letter"), "We sent a reminder of the renewal on Jan 4, 2027.")
  expect tab.is_disabled("Download") and tab.has_text(css(".alert"), "no longer bear out")
}

test "an older fight over a cancellation keeps its advice and its words, and is saved as it was" {
  set_time_limit(120s)
  tab = open_restored(overruled_backup)
  press(tab, "Download a backup")
  expect tab.downloads()[0].body == overruled_backup

  show(tab, "D1")
  expect totals(tab)[3] == "$200.00" and tab.is_visible("Sent on Mar 1, 2027.")
  expect tab.has_text(css(".story"), "The advice on Mar 1, 2027 was to accept.")
  expect tab.count(css(".alert")) == 0
  expect tab.texts(css(".points li")).last()
    == "Our records show a cancellation that took effect on Jan 10, 2027."
}
