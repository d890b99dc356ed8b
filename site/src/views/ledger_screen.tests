import test_tabs { css, open_tab }
import ../pages { press, stamp }

with test_tabs

test "the results are those of the fights that are over" {
  // Three losses and a win in part cost $15 each, and so do three fights that are still going.
  expect open_tab("/?screen=ledger").texts(css(".stats dd"))
    == ["5 of 8", "$60.00", "$233.95", "$45.00"]
}

test "a row has its money under its status, and leads to its case" {
  tab = open_tab("/?screen=ledger")
  for (customer, sums) in [
    ("Ruth", "$7.99 – – – – –"),
    ("Samir", "– $149.99 – – – –"),
    ("Owen", "– – $22.99 – – $15.00"),
    ("Ingrid", "– – – $74.99 $75.00 $15.00"),
  ] {
    tab.type("Search", customer)
    expect tab.texts(css("tbody td"))[3..].join(" ") == sums
  }

  tab.click("Ingrid Berg")
  expect stamp(tab) == "Won in part"
}

test "the download has the rows that are shown" {
  tab = open_tab("/?screen=ledger")
  tab.type("Search", "DP-4466")
  press(tab, "Download these rows")
  expect tab.downloads()[0].body.starts_with("\u{feff}")  // text() leaves this mark out.
  expect tab.downloads()[0].text().lines() == [
    "dispute,customer,complaint,opened_on,disputed,open,accepted,contested,won,lost,fee",
    "DP-4466,Ingrid Berg,Surprise renewal,2026-12-29,149.99,0.00,0.00,0.00,74.99,75.00,15.00",
  ]
}
