// A small desk for page tests. Dispute D1, on account A-1, is over the $200 charge C1 of January
// 14, which paid up to February 13. Days are in 2027, and are written as "01-14".
import test_tabs { BrowserTab, css, open_tab }
import ./pages { drop_file, press, restore_backup }

// Each of these is a row of a history file.
pub const sign_up: Text = "A-1,2026-11-14,sign_up,,,,,,,,TV"
pub const viewing: Text = "A-1,2027-02-10,viewing,,,,,,Tides,90,TV"
pub const usual: List<Text> = [sign_up, charge("C1", "01-14", "02-13"), viewing]

pub fn charge(reference: Str, first: Str, last: Str, on: Str? = none) -> Text {
  "A-1,2027-{on else first},charge,{reference},200,2027-{first},2027-{last},,,,"
}

pub fn cancellation(account: Str) -> Text { "{account},2027-01-02,cancellation,,,,,2027-01-10,,," }

// The customer had an earlier subscription, so the usual sign-up is a return.
pub const earlier_spell: List<Text> = [
  "A-1,2026-06-01,sign_up,,,,,,,,TV", "A-1,2026-09-20,cancellation,,,,,2026-10-01,,,",
]

pub fn reminder(on: Str) -> Text { "A-1,2027-{on},reminder,,,,,,,," }

// D1, as a row of a file of disputes.
pub fn dispute(
  complaint: Str = "cancelled",
  amount: Str = "200",
  on: Str = "01-14",
  first: Str = "01-14",
) -> Text {
  "D1,A-1,Cy Fenn,{complaint},{amount},C1,2027-{on},2027-{first},2027-02-13,2027-02-20,2027-03-10"
}

// Opens D1, on a desk that has these records.
pub fn open_desk(complaint: Str, records: [Text], amount: Int = 200) -> BrowserTab {
  open_desk_of([dispute(complaint, "{amount}")], records)
}

pub fn open_desk_of(disputes: [Text], records: [Text]) -> BrowserTab {
  tab = open_tab("/?screen=add")
  drop_disputes(tab, disputes)
  drop_history(tab, records)
  press(tab, "Import")
  tab
}

// Imports more records, and goes back to D1.
pub fn import_more(tab: BrowserTab, records: [Text]) {
  tab.click("Add disputes")
  drop_history(tab, records)
  press(tab, "Import")
  tab.visit("/?dispute=D1")
}

pub fn drop_disputes(tab: BrowserTab, disputes: [Text]) {
  heading = "dispute,account,customer,complaint,amount,charge,charged_on,period_start,period_end,opened_on,respond_by"
  drop_file(tab, "disputes.csv", "{heading}\n{disputes.join("\n")}")
}

pub fn drop_history(tab: BrowserTab, records: [Text]) {
  heading =
    "account,date,event,charge,amount,period_start,period_end,effective,title,minutes,device"
  drop_file(tab, "history.csv", "{heading}\n{records.join("\n")}")
}

// An earlier version of the desk wrote this, so don't write it afresh. It has D1, still open, and
// six disputes like it on accounts A-2 to A-7, each of which was fought on that version's advice.
const older_backup: [u8] = embed "older_backup.json"

pub fn open_older_desk(dispute: Str) -> BrowserTab {
  tab = open_tab("/?screen=add")
  restore_backup(tab, older_backup)
  tab.visit("/?dispute={dispute}")
  tab
}
