import test_tabs { BrowserTab, css, open_tab, wait }
import ../pages { come_back, mark_sent, press, show, totals }
import ../small_desk { open_four_disputes }

with test_tabs

test "the open disputes are listed by deadline, each with its advice" {
  tab = open_tab("/")
  expect tab.texts(css(".case-row strong")) == [
    "Marisol Vega", "Theo Brandt", "Priya Raman", "Callum Reid", "Noor Haddad", "Jonas Lindqvist",
    "Amara Okafor", "Felix Moreau", "Hana Sato", "Diego Paredes", "Ruth Adler",
  ]
  expect tab.texts(css(".case-row .tag")) == [
    "Fight", "Accept", "Accept", "Fight", "Accept", "Accept", "Fight", "Fight", "Fight", "Accept",
    "Fight",
  ]
  expect tab.texts(css(".case-row .when"))[..2] == ["Due tomorrow", "2 days left"]
}

test "the five totals add up to what's disputed, and outlast a reload" {
  tab = open_tab("/")
  expected: List<Text> = ["$1,239.25", "$454.39", "$173.47", "$188.47", "$293.95", "$128.97"]
  expect totals(tab) == expected
  tab.reload()
  expect totals(tab) == expected
}

test "the other piles have the fights that wait, and the closed cases" {
  tab = open_tab("/")
  tab.click("To send 1")
  expect tab.texts(css(".case-row strong, .case-row .when")) == ["Imani Clarke", "Missed"]
  tab.click("Contested 2")
  expect tab.texts(css(".case-row strong")) == ["Lena Fischer", "Owen Pryce"]
  tab.click("Closed 11")
  expect tab.texts(css(".case-row .tag"))[..5] == ["Won", "Won", "Accepted", "Lost", "Won in part"]
}

test "a deadline passes in a tab that's left open" {
  tab = open_tab("/")
  wait(24h)
  expect tab.texts(css(".case-row .when"))[0] == "Due today"
  wait(24h)
  expect tab.texts(css(".case-row .when"))[0] == "Deadline passed"
  expect tab.texts(css(".case-row .tag"))[0] == "Accept"
}

test "each row has its amount, and a deadline within two days stands out" {
  tab = open_tab("/")
  expect tab.texts(css(".case-row .amount"))[..3] == ["$22.99", "$149.99", "$15.49"]
  expect tab.texts(css(".when.danger")) == ["Due tomorrow", "2 days left"]
}

test "the bar is shared out by the cent" {
  tab = open_tab("/")
  for (status, cents) in [
    ("open", 45_439), ("accepted", 17_347), ("contested", 18_847), ("won", 29_395),
    ("lost", 12_897),
  ] {
    expect tab.attribute(css(".bar [data-status={status}]"), "style") == "flex-grow: {cents};"
  }
}

// Each row's customer, and its time left or its day.
fn rows(tab: BrowserTab, pile: Str) -> List<Text> {
  tab.visit("/?pile={pile}")
  tab.texts(css(".case-row strong, .case-row .when")).chunks(2).map(row => row.join(": "))
}

test "unsent fights wait by deadline, and sent ones by the day that they went" {
  set_time_limit(120s)
  tab = open_four_disputes(fought: ["D3", "D1", "D2"])
  waiting: List<Text> = ["Viewer 2: 2 days left", "Viewer 1: 9 days left", "Viewer 3: 9 days left"]
  expect rows(tab, "to_send") == waiting and totals(tab)[3] == "$330.00"
  expect tab.texts(css(".when.danger")) == ["2 days left"] and rows(tab, "contested").is_empty()

  show(tab, "D1")
  mark_sent(tab)
  expect rows(tab, "contested") == ["Viewer 1: Mar 1"] and rows(tab, "to_send").size == 2
  show(tab, "D1")
  press(tab, "Take back the mark")
  expect rows(tab, "to_send") == waiting

  show(tab, "D3")
  mark_sent(tab)
  next_day = come_back(tab, 1)
  for id in ["D2", "D1"] {
    show(next_day, id)
    mark_sent(next_day)
  }

  expect rows(next_day, "contested") == ["Viewer 3: Mar 1", "Viewer 1: Mar 2", "Viewer 2: Mar 2"]
}

test "an unsent fight is due on its deadline, and is then missed but still contested" {
  set_time_limit(120s)
  on_the_day = come_back(open_four_disputes(fought: ["D2"]), 2)
  expect rows(on_the_day, "to_send") == ["Viewer 2: Due today"]
  late = come_back(on_the_day, 2)
  expect rows(late, "to_send") == ["Viewer 2: Missed"] and totals(late)[3] == "$80.00"
}

test "all four piles are in sight on a small phone" {
  tab = open_tab("/")
  tab.resize(320, 700)
  expect not tab.overflows_horizontally(css(".pile [role=tablist]"))
}

test "a long tag doesn't hide a row's time left" {
  tab = open_tab("/")
  tab.store_file("accounts/AC-23163", "scribble".bytes)
  tab.resize(320, 700)
  expect tab.texts(css(".case-row .tag"))[2] == "History needed"
  (left, tag) = (tab.bounding_boxes(css(".when"))[2], tab.bounding_boxes(css(".case-row .tag"))[2])
  expect left.x + left.width <= tag.x
}
