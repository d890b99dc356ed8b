import test_tabs { BrowserTab, css, open_tab }
import ../old_backups { open_unmarked_desk }
import ../pages { come_back, fees, fight, mark_sent, press, show, stamp, totals }
import ../small_desk { cancellation, import_more, open_four_disputes, small_advice }

with test_tabs

fn mark(tab: BrowserTab) -> Text { tab.texts(css(".sending span"))[0] }

const unmarked = "If the statement has gone, record it here."

test "only its button marks a fight, which then can't be reopened until the mark is taken back" {
  set_time_limit(120s)
  tab = open_four_disputes(fought: ["D3", "D2", "D1"])
  for way in ["Download", "Copy", "Print"] { press(tab, way) }
  before = tab.screen().cut_text("Evidence statement").0
  expect mark(tab) == unmarked and tab.is_visible("Reopen") and totals(tab)[3] == "$330.00"

  mark_sent(tab)
  tab.reload()
  expect mark(tab) == "Sent on Mar 1, 2027." and totals(tab)[3] == "$330.00"
  expect not tab.is_visible("Reopen") and tab.has_text(css(".story"), "can't be reopened")

  press(tab, "Take back the mark")
  expect tab.screen().cut_text("Evidence statement").0 == before
}

test "after the deadline, a fight can be marked with a day from its decision to that deadline" {
  set_time_limit(120s)
  tab = come_back(open_four_disputes(fought: ["D2"]), 4)
  show(tab, "D2")
  press(tab, "Mark as sent")
  expect tab.value("Day sent") == "2027-03-03"
  for wrong in ["2027-02-28", "2027-03-04", ""] {
    tab.type("Day sent", wrong)
    press(tab, "Mark it")
    expect tab.is_visible("Enter a day from Mar 1 to Mar 3, 2027.")
  }

  day = each(1, 3)
  tab.type("Day sent", "2027-03-0{day}")
  press(tab, "Mark it")
  expect mark(tab) == "Sent on Mar {day}, 2027."
}

test "a fight that another tab marks while the question is open isn't reopened" {
  set_time_limit(120s)
  first = open_four_disputes(fought: ["D1"])
  press(first, "Reopen")
  mark_sent(open_tab("/?dispute=D1"))
  press(first, "Reopen it")
  expect first.has_text(css(".toast"), "Nothing was changed")
  expect mark(first) == "Sent on Mar 1, 2027."
}

test "a question about the day goes for good if another tab marks the fight, or gives it a warning" {
  set_time_limit(120s)
  first = open_four_disputes(fought: ["D1"])
  press(first, "Mark as sent")
  second = open_tab("/?dispute=D1")
  mark_sent(second)
  press(second, "Take back the mark")
  expect not first.is_visible("Mark it")

  press(first, "Mark as sent")
  expect first.is_visible("Mark it")
  import_more(second, [cancellation()])
  expect not first.is_visible("Mark it") and first.is_disabled("Mark as sent")

  // An answer ends the warning.
  press(first, "We lost")
  mark_sent(first)
  expect mark(first) == "Sent on Mar 1, 2027."
}

test "older fights count as sent on the day of their decision, and a new one begins unsent" {
  set_time_limit(120s)
  tab = come_back(open_unmarked_desk(), 1)
  for id in ["D1", "D2"] {
    show(tab, id)
    expect mark(tab) == "Sent on Mar 1, 2027."
  }

  press(tab, "Take back the mark")
  tab.reload()
  expect mark(tab) == unmarked and stamp(tab) == "Lost"
  fight(tab, "D3")
  expect mark(tab) == unmarked
}

test "a loss costs its fee and lowers the chance only once its fight is marked as sent" {
  set_time_limit(120s)
  tab = come_back(open_four_disputes(fought: ["D2"]), 4)
  untaught: List<Text> = [
    "Fight this one",
    "It's worth the $15.00 fee. On average, a fight gains $2.24.",
    "75% chance",
  ]
  show(tab, "D2")
  press(tab, "We lost")
  expect totals(tab)[5] == "$80.00" and tab.has_text(css(".story"), "it isn't counted")
  expect fees(tab) == ["$0.00", "$0.00"] and small_advice(tab) == untaught

  show(tab, "D2")
  press(tab, "Mark as sent")
  tab.type("Day sent", "2027-03-02")
  press(tab, "Mark it")
  expect tab.is_visible("On Mar 5, 2027, $0.00 of $80.00 came back. The fight cost $15.00.")
  expect fees(tab) == ["$15.00", "$0.00"]
  expect small_advice(tab) == [
    "Accept this one",
    "It isn't worth the $15.00 fee. On average, a fight loses $1.21.",
    "60% chance",
  ]

  show(tab, "D2")
  press(tab, "Take back the outcome")
  tab.click("Contested 1")
  expect mark(tab) == "Sent on Mar 2, 2027." and small_advice(tab) == untaught
}

test "an older backup keeps its totals, its fees and its chances" {
  set_time_limit(120s)
  tab = open_unmarked_desk()
  expect fees(tab) == ["$15.00", "$15.00"] and small_advice(tab)[2] == "60% chance"
  expect totals(tab) == ["$337.99", "$57.99", "$0.00", "$200.00", "$0.00", "$80.00"]
  expect tab.is_visible("To send 0") and tab.is_visible("Contested 1")
}

fn says_to_send(tab: BrowserTab) -> Bool {
  tab.texts(css(".case-file"))[0].lower_ascii().contains("send ")
}

test "a case says to send it only while it's unsent and in time" {
  set_time_limit(120s)
  tab = come_back(open_four_disputes(fought: ["D2"]), 2)
  show(tab, "D2")
  expect tab.is_visible("$80.00 is at stake. Send the bank the statement by Mar 3, 2027.")
  expect says_to_send(tab)
  mark_sent(tab)
  expect not says_to_send(tab)
  press(tab, "Take back the mark")

  late = come_back(tab, 2)
  show(late, "D2")
  expect late.is_visible("$80.00 is at stake. The bank stopped taking evidence after Mar 3, 2027.")
  expect not says_to_send(late)
}

test "a warning shows in both piles, holds up an unsent fight, and leaves a sent one sent" {
  set_time_limit(120s)
  tab = open_four_disputes(fought: ["D2", "D1", "D3"])
  mark_sent(tab)
  import_more(tab, ["A-1", "A-3"].map(it => cancellation(account: it)))
  tab.visit("/?pile=to_send&dispute=D1")
  expect tab.texts(css(".case-row .tag")) == ["Unsent", "Warning"]
  expect tab.is_disabled("Mark as sent") and not says_to_send(tab)
  expect not tab.screen().contains("already gone")

  tab.visit("/?pile=contested")
  expect tab.texts(css(".case-row .tag")) == ["Warning"] and mark(tab) == "Sent on Mar 1, 2027."
  expect tab.texts(css(".alert")) == [
    "The history now shows a cancellation that took effect on Jan 10, 2027, before this charge. The statement has already gone.",
  ]
  expect tab.has_text(css(".hold-up"), "already gone") and tab.is_disabled("Download")
  expect not says_to_send(tab)
}
