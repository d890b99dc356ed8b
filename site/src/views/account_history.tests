import test_tabs { BrowserTab, css, open_tab }
import ../pages { drop_file, press, remove_record }
import ../small_desk {
  cancellation, dispute, drop_history, import_history, import_more, open_desk, refund, reminder,
  sign_up, usual, viewing,
}

with test_tabs

const signed_up = "Signed up on TV"
const reminded = "Renewal reminder sent"
const cancelled = "Cancelled, with effect from Jan 14, 2027"

// The newest comes first.
fn records(tab: BrowserTab) -> List<Text> { tab.texts(css(".billing li > span")) }

test "a later import keeps a cancellation that its file doesn't have" {
  tab = open_desk([dispute()], [sign_up(), cancellation("01-07", "01-14")])
  import_more(tab, [sign_up(), reminder("01-08"), viewing()])
  tab.reload()
  expect records(tab) == [reminded, cancelled, signed_up]
  expect tab.is_visible("1 viewing in the billing period") and tab.is_visible("Accept this one")
}

test "removing a record leaves the others of its day" {
  tab = open_desk([dispute()], [sign_up(), cancellation("01-07", "01-14"), reminder("01-07")])
  remove_record(tab, "Jan 7, 2027: {reminded}")
  tab.reload()
  expect records(tab) == [cancelled, signed_up] and tab.is_visible("Accept this one")
}

test "a cancellation that another tab adds meanwhile outlasts a removal" {
  first = open_desk([dispute()], [sign_up(), reminder("01-07")])
  press(first, "Remove Jan 7, 2027: {reminded}")
  second = open_tab("/?screen=add")
  import_history(second, [cancellation("01-07", "01-14")])
  press(first, "Remove it")
  for tab in [first, second] {
    expect records(tab) == [cancelled, signed_up] and tab.is_visible("Accept this one")
  }
}

test "a history that can't be read isn't written over, since it may have a cancellation" {
  set_time_limit(120s)
  tab = open_desk([dispute()], [sign_up(), cancellation("01-07", "01-14")])
  tab.store_file("accounts/A-1", "scribble".bytes)
  tab.reload()
  press(tab, "Add a record")
  tab.type("Event", "Renewal reminder")
  tab.type("Date", "2027-01-08")
  press(tab, "Add the record")
  expect tab.has_text(css(".damage"), "Some of what was saved can't be read")
  expect tab.has_text(css("dialog .alert"), "this account's saved history can't be read")

  tab.visit("/?screen=add")
  drop_file(tab, "more.csv", "account,date,event\nA-1,2027-01-08,reminder")
  expect tab.has_text(css(".problems li"), "The saved history of A-1 can't be read")
  expect not tab.is_visible("Import")
  drop_file(tab, "more.csv", "account,date,event\nA-2,2027-01-08,reminder")
  press(tab, "Import")
  expect tab.has_text(css(".damage"), "Some of what was saved can't be read")
}

test "a saved history is the account's just if its reference differs only in the case of A to Z" {
  set_time_limit(120s)

  // The last is Cyrillic.
  (account, is_same) = each(("a-1", true), ("A1", false), ("A_1", false), ("а-1", false))
  tab = open_desk([dispute()], usual() + [cancellation(account: "B-2")])
  tab.store_file("accounts/{account}", tab.stored_file("accounts/B-2")?.body)
  tab.reload()
  expect records(tab).has("Cancelled, with effect from Jan 10, 2027") == is_same
  expect tab.is_visible("Fight this one") != is_same
}

test "a record is one record in every spelling, to import, to type in and to remove" {
  set_time_limit(120s)
  copies = [("A-1", "C1"), ("A-1", "c1"), ("a-1", "C1")].map(((account, refunded)) => {
    refund("01-20", "100", refunded, account)
  })

  tab = open_desk([dispute("refund_missing")], usual())
  tab.click("Add disputes")
  drop_history(tab, copies)
  expect tab.texts(css(".summary")) == ["0 new disputes for $0.00, and 1 record of history."]
  press(tab, "Import")
  expect tab.is_visible("Only $100.00 of $200.00 was refunded.") and records(tab).size == 3

  press(tab, "Add a record")
  tab.type("Event", "Refund")
  for (label, text) in [("Date", "2027-01-20"), ("Charge reference", "c1"), ("Amount", "100")] {
    tab.type(label, text)
  }

  press(tab, "Add the record")
  expect tab.is_visible("Event is on record already.")
  press(tab, "Cancel")

  remove_record(tab, "Jan 20, 2027: Refunded $100.00 of C1")
  tab.reload()
  expect tab.is_visible("No refund of this charge is on record.") and records(tab).size == 2
}

test "nothing is added to an account whose history can't be read under another spelling" {
  set_time_limit(120s)
  tab = open_desk([dispute()], usual())
  tab.store_file("accounts/a-1", "scribble".bytes)
  tab.visit("/?screen=add")
  drop_history(tab, [cancellation()])
  expect tab.count(css(".problems li"), showing: "The saved history of a-1 can't be read") == 1
}
