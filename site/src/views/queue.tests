import test_tabs { css, open_tab, wait }
import ../pages { totals }

with test_tabs

test "the open disputes are listed by deadline, each with its advice" {
  tab = open_tab("/")
  expect tab.texts(css(".case-row strong")) == [
    "Marisol Vega", "Theo Brandt", "Priya Raman", "Callum Reid", "Noor Haddad", "Jonas Lindqvist",
    "Amara Okafor", "Felix Moreau", "Hana Sato", "Diego Paredes", "Ruth Adler",
  ]
  expect tab.texts(css(".case-row .tag")) == [
    "Fight", "Accept", "Accept", "Fight", "Accept", "Accept", "Fight", "Fight", "Fight", "Accept",
    "Fight",
  ]
  expect tab.texts(css(".case-row .when"))[..2] == ["Due tomorrow", "2 days left"]
}

test "the five totals add up to what's disputed, and outlast a reload" {
  tab = open_tab("/")
  expected: List<Text> = ["$1,239.25", "$454.39", "$173.47", "$188.47", "$293.95", "$128.97"]
  expect totals(tab) == expected
  tab.reload()
  expect totals(tab) == expected
}

test "the other piles have the fights that wait, and the closed cases" {
  tab = open_tab("/")
  tab.click("Contested 3")
  expect tab.texts(css(".case-row strong")) == ["Lena Fischer", "Owen Pryce", "Imani Clarke"]
  tab.click("Closed 11")
  expect tab.texts(css(".case-row .tag"))[..5] == ["Won", "Won", "Accepted", "Lost", "Won in part"]
}

test "a deadline passes in a tab that's left open" {
  tab = open_tab("/")
  wait(24h)
  expect tab.texts(css(".case-row .when"))[0] == "Due today"
  wait(24h)
  expect tab.texts(css(".case-row .when"))[0] == "Deadline passed"
  expect tab.texts(css(".case-row .tag"))[0] == "Accept"
}

test "each row has its amount, and a deadline within two days stands out" {
  tab = open_tab("/")
  expect tab.texts(css(".case-row .amount"))[..3] == ["$22.99", "$149.99", "$15.49"]
  expect tab.texts(css(".when.danger")) == ["Due tomorrow", "2 days left"]
}

test "the bar is shared out by the cent" {
  tab = open_tab("/")
  for (status, cents) in [
    ("open", 45_439), ("accepted", 17_347), ("contested", 18_847), ("won", 29_395),
    ("lost", 12_897),
  ] {
    expect tab.attribute(css(".bar [data-status={status}]"), "style") == "flex-grow: {cents};"
  }
}
