import test_tabs { BrowserTab, css, open_tab }
import ../pages { mark_sent, press, show, stamp }
import ../small_desk { open_four_disputes }

with test_tabs

test "the results are those of the fights that are over" {
  // Three losses and a win in part cost $15 each, and so do the two sent fights that wait.
  expect open_tab("/?screen=ledger").texts(css(".stats dd"))
    == ["5 of 8", "$60.00", "$233.95", "$30.00"]
}

test "a row has its money under its status and the day sent, and leads to its case" {
  tab = open_tab("/?screen=ledger")
  for (customer, sums) in [
    ("Ruth", "– $7.99 – – – – –"),
    ("Samir", "– – $149.99 – – – –"),
    ("Owen", "Feb 7, 2027 – – $22.99 – – $15.00"),
    ("Ingrid", "Dec 31, 2026 – – – $74.99 $75.00 $15.00"),
  ] {
    tab.type("Search", customer)
    expect tab.texts(css("tbody td"))[3..].join(" ") == sums
  }

  tab.click("Ingrid Berg")
  expect stamp(tab) == "Won in part"
}

test "the download has the rows that are shown" {
  tab = open_tab("/?screen=ledger")
  tab.type("Search", "DP-4466")
  press(tab, "Download these rows")
  expect tab.downloads()[0].body.starts_with("\u{feff}")  // text() leaves this mark out.
  expect tab.downloads()[0].text().lines() == [
    "dispute,customer,complaint,opened_on,disputed,open,accepted,contested,won,lost,fee,sent_on",
    "DP-4466,Ingrid Berg,Surprise renewal,2026-12-29,149.99,0.00,0.00,0.00,74.99,75.00,15.00,2026-12-31",
  ]
}

test "a fight has its fee and its day in the ledger only while it's marked as sent" {
  set_time_limit(120s)
  tab = open_four_disputes(fought: ["D3", "D2", "D1"])
  unsent = ("$0.00", "–", "0.00,")
  expect_first_dispute(tab, unsent)
  mark_sent(tab)
  expect_first_dispute(tab, ("$15.00", "Mar 1, 2027", "15.00,2027-03-01"))
  press(tab, "Take back the mark")
  expect_first_dispute(tab, unsent)
}

// Checks the fees on fights in progress, D1's day sent, and the end of its line in the download.
fn expect_first_dispute(tab: BrowserTab, expected: (Str, Str, Str)) {
  (fees, day, ending) = expected
  tab.click("Ledger")
  tab.type("Search", "D1")
  expect tab.texts(css(".stats dd"))[3] == fees and tab.texts(css("tbody td"))[3] == day
  press(tab, "Download these rows")
  expect tab.downloads().last()?.text().lines().last()
    == "D1,Viewer 1,Already cancelled,2027-02-20,200.00,0.00,0.00,200.00,0.00,0.00,{ending}"
  show(tab, "D1")
}
