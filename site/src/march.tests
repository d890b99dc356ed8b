// A desk for page tests that follow a fight. It has four open disputes with strong evidence: D1 for
// $200 and D3 for $50, due March 10; D2 for $80, due March 3; and D4 for $7.99, due March 20. The
// account of D1 is A1, and its customer is Viewer 1. Days are in 2027, and are written as "03-05".
import test_tabs { BrowserTab, css, open_tab, wait }
import ./january { drop_history }
import ./pages { drop_file, fight, press, restore_backup, show }

pub const dispute_heading = "dispute,account,customer,complaint,amount,charge,charged_on,period_start,period_end,opened_on,respond_by"

pub fn dispute_row(number: Int, amount: Str, due: Str, id: Str? = none) -> Text {
  "{id else "D{number}"},A{number},Viewer {number},cancelled,{amount},C{number},2027-01-14,2027-01-14,2027-02-13,2027-02-20,2027-{due}"
}

pub fn history_rows(number: Int, amount: Str) -> List<Text> {
  [
    "A{number},2026-11-14,sign_up,,,,,,,,TV",
    "A{number},2027-01-14,charge,C{number},{amount},2027-01-14,2027-02-13,,,,",
    "A{number},2027-02-10,viewing,,,,,,Tides,90,TV",
  ]
}

// It's March 1, and these disputes have been fought, in this order.
pub fn open_desk(fought: [Str] = []) -> BrowserTab {
  var disputes = List<Text>(), records = List<Text>()
  for (number, amount, due) in [
    (1, "200", "03-10"), (2, "80", "03-03"), (3, "50", "03-10"), (4, "7.99", "03-20"),
  ] {
    disputes.push(dispute_row(number, amount, due))
    records.append(history_rows(number, amount))
  }

  tab = open_tab("/?screen=add")
  drop_file(tab, "disputes.csv", "{dispute_heading}\n{disputes.join("\n")}")
  drop_history(tab, records)
  press(tab, "Import")
  for id in fought { fight(tab, id) }

  tab
}

// The verdict on D4, its reason and its chance.
pub fn small_advice(tab: BrowserTab) -> List<Text> {
  show(tab, "D4")
  tab.texts(css(".reason > *, .odds strong"))
}

// The desk wrote this before it had marks, so don't write it afresh. D1 is contested and D2 is
// lost, and both were decided on March 1.
const unmarked_backup: [u8] = embed "unmarked_backup.json"

pub fn open_unmarked_desk() -> BrowserTab {
  tab = open_tab("/?screen=add")
  restore_backup(tab, unmarked_backup)
  tab
}
