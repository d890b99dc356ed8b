// The desk that the page tests import. Its usual dispute is D1, from Viewer 1 on account A-1, over
// the $200 charge C1 of January 14, which paid up to February 13. D2 has Viewer 2, A-2 and C2, and
// so on. A day in 2027 is written as "01-14", and any other in full.
import test_tabs { BrowserTab, css, open_tab }
import ./pages { drop_file, fight, press, show }
import ./rules/fixtures { dispute_heading }

fn date(day: Str) -> Text {
  if day.size == 5 { "2027-{day}" } else { day }
}

// A row of a file of disputes.
pub fn dispute(
  complaint: Str = "cancelled",
  amount: Str = "200",
  number: Int = 1,
  id: Str? = none,
  on: Str = "01-14",
  first: Str = "01-14",
  last: Str = "02-13",
  due: Str = "03-10",
) -> Text {
  "{id else "D{number}"},A-{number},Viewer {number},{complaint},{amount},C{number},"
    + [on, first, last, "02-20", due].map(date).join(",")
}

const history_heading =
  "account,date,event,charge,amount,period_start,period_end,effective,title,minutes,device"

// Each of these gives a row of a history file.
pub fn sign_up(on: Str = "2026-11-14", account: Str = "A-1") -> Text {
  "{account},{date(on)},sign_up,,,,,,,,TV"
}

pub fn charge(
  reference: Str = "C1",
  amount: Str = "200",
  on: Str = "01-14",
  first: Str = "01-14",
  last: Str = "02-13",
  account: Str = "A-1",
) -> Text {
  "{account},{date(on)},charge,{reference},{amount},{date(first)},{date(last)},,,,"
}

pub fn reminder(on: Str) -> Text { "A-1,{date(on)},reminder,,,,,,,," }

// As it stands, this took effect before the charge.
pub fn cancellation(asked: Str = "01-02", effective: Str = "01-10", account: Str = "A-1") -> Text {
  "{account},{date(asked)},cancellation,,,,,{date(effective)},,,"
}

pub fn refund(on: Str, amount: Str, reference: Str = "C1", account: Str = "A-1") -> Text {
  "{account},{date(on)},refund,{reference},{amount},,,,,,"
}

pub fn viewing(
  on: Str = "02-10",
  title: Str = "Tides",
  device: Str = "TV",
  account: Str = "A-1",
) -> Text {
  "{account},{date(on)},viewing,,,,,,{title},90,{device}"
}

// A history that's strong evidence against the complaint of having cancelled.
pub fn usual(amount: Str = "200", number: Int = 1) -> List<Text> {
  account = "A-{number}"
  [
    sign_up(account: account),
    charge("C{number}", amount, account: account),
    viewing(account: account),
  ]
}

// The customer had an earlier subscription, so the usual sign-up is a return.
pub fn earlier_spell() -> List<Text> {
  [sign_up("2026-06-01"), cancellation("2026-09-20", "2026-10-01")]
}

pub fn history_file(records: [Text]) -> Text { "{history_heading}\n{records.join("\n")}" }

// These three are for the screen for adding.
pub fn drop_disputes(tab: BrowserTab, disputes: [Text]) {
  drop_file(tab, "disputes.csv", "{dispute_heading}\n{disputes.join("\n")}")
}

pub fn drop_history(tab: BrowserTab, records: [Text]) {
  drop_file(tab, "history.csv", history_file(records))
}

pub fn import_history(tab: BrowserTab, records: [Text]) {
  drop_history(tab, records)
  press(tab, "Import")
}

// Imports more records from any screen, and goes back to D1.
pub fn import_more(tab: BrowserTab, records: [Text]) {
  tab.click("Add disputes")
  import_history(tab, records)
  show(tab, "D1")
}

// Opens the queue, on a desk that has just these disputes and records.
pub fn open_desk(disputes: [Text], records: [Text]) -> BrowserTab {
  tab = open_tab("/?screen=add")
  drop_disputes(tab, disputes)
  import_history(tab, records)
  tab
}

// Opens a desk of four disputes with the usual history, and fights these, in this order.
pub fn open_four_disputes(fought: [Str] = []) -> BrowserTab {
  var disputes = List<Text>(), records = List<Text>()
  for (number, amount, due) in [
    (1, "200", "03-10"), (2, "80", "03-03"), (3, "50", "03-10"), (4, "7.99", "03-20"),
  ] {
    disputes.push(dispute(amount: amount, number: number, due: due))
    records.append(usual(amount, number))
  }

  tab = open_desk(disputes, records)
  for id in fought { fight(tab, id) }
  tab
}

// The verdict on the smallest of the four, its reason and its chance.
pub fn small_advice(tab: BrowserTab) -> List<Text> {
  show(tab, "D4")
  tab.texts(css(".reason > *, .odds strong"))
}
