import test_tabs { css, open_tab, wait }
import ../pages { fight_anyway, open_case, press, stamp, totals }
import ../small_desk { cancellation, dispute, open_desk, sign_up, viewing }

with test_tabs

test "a fight moves its money to contested, and a win moves it on" {
  tab = open_tab("/")
  press(tab, "Fight")
  expect stamp(tab) == "Unsent"
  expect totals(tab) == ["$1,239.25", "$431.40", "$173.47", "$211.46", "$293.95", "$128.97"]
  pages.mark_sent(tab)
  press(tab, "We won")
  tab.reload()
  expect tab.is_visible("On Mar 1, 2027, $22.99 of $22.99 came back. The fight cost nothing.")
  expect totals(tab) == ["$1,239.25", "$431.40", "$173.47", "$188.47", "$316.94", "$128.97"]
}

test "accepting can be taken back, and Next goes to the most urgent dispute" {
  tab = open_tab("/")
  before = totals(tab)
  open_case(tab, "Theo Brandt")
  press(tab, "Accept")
  expect totals(tab)[1..3] == ["$304.40", "$323.46"]
  press(tab, "Reopen")
  expect totals(tab) == before and stamp(tab) is none
  press(tab, "Accept")
  tab.click("Next dispute")
  expect tab.texts(css("h1")) == ["Marisol Vega"]
}

test "a double click decides one dispute and no more" {
  button = each("Fight", "Accept")
  tab = open_tab("/")
  tab.double_click(css(".choices button", text: button))
  expect tab.count(css(".case-row")) == 10
}

test "a fight against the advice is asked about first" {
  tab = open_tab("/")
  open_case(tab, "Theo Brandt")
  press(tab, "Fight")
  expect tab.has_text(css("dialog"), "A cancellation took effect on Jan 6, 2027")
  tab.press("escape")
  expect stamp(tab) is none
  fight_anyway(tab)
  expect stamp(tab) == "Unsent" and tab.has_text(css(".story"), "was to accept")
}

test "a charge after a cancellation is shown as one to accept, however well a fight would pay" {
  watched = ["01-20", "01-21", "01-22"].map(day => viewing(day, device: "Phone"))
  tab = open_desk([dispute("not_received")], [sign_up(), cancellation("01-07", "01-14")] + watched)
  expect tab.texts(css(".score")) == ["Fair, 5 of 7 points"]  // A fight would gain $92.50.
  expect tab.texts(css(".verdict h2")) == ["Accept this one"]
  expect tab.texts(css(".choices .primary")) == ["Accept"]
  expect tab.texts(css(".case-row .tag")) == ["Accept"]
  press(tab, "Fight")
  expect stamp(tab) is none
  press(tab, "Fight anyway")
  expect tab.has_text(css(".story"), "was to accept")
  expect tab.has_text(css(".letter"), "a cancellation that took effect on Jan 14, 2027")
}

test "a win in part has to be a part, and splits the money" {
  tab = open_tab("/?pile=contested")
  press(tab, "We won a part")
  for wrong in ["", "0", "15.49", "-1"] {
    tab.type("Dollars that came back", wrong)
    press(tab, "Record it")
    expect tab.is_visible("Enter more than $0.00 and less than $15.49.")
  }

  tab.type("Dollars that came back", "5.25")
  press(tab, "Record it")
  expect stamp(tab) == "Won in part" and tab.has_text(css(".story"), "The fight cost $15.00.")
  expect totals(tab)[3..] == ["$172.98", "$299.20", "$139.21"]
}

test "a recorded loss lowers the chance for the next such dispute, until it's taken back" {
  tab = open_tab("/?pile=contested")
  press(tab, "We lost")
  lost = tab.address()
  tab.visit("/")
  expect tab.texts(css(".odds strong")) == ["62% chance"]  // (4 × 75 + 200) / 8
  tab.visit(lost)
  press(tab, "Take back the outcome")
  expect stamp(tab) == "Contested"
  tab.visit("/")
  expect tab.texts(css(".odds strong")) == ["71% chance"]
}

test "a question that's left open past the deadline can't start a fight" {
  set_time_limit(120s)
  tab = open_tab("/")
  open_case(tab, "Theo Brandt")
  press(tab, "Fight")
  wait(72h)
  press(tab, "Fight anyway")
  expect stamp(tab) is none and tab.has_text(css(".toast"), "Nothing was changed")
  expect tab.is_disabled(css(".choices button", text: "Fight"))
}

test "when two tabs decide one dispute, the first decision stands" {
  (first, second) = (open_tab("/"), open_tab("/"))
  open_case(first, "Theo Brandt")
  open_case(second, "Theo Brandt")
  press(first, "Fight")
  press(second, "Accept")
  press(first, "Fight anyway")
  expect stamp(first) == "Accepted" and stamp(second) == "Accepted"
  expect totals(first) == totals(second)
}

test "reopening a fight after its deadline says that it can't be fought again" {
  tab = open_tab("/?pile=contested")
  expect tab.is_visible("$15.49 is at stake, until the bank answers.")
  press(tab, "Take back the mark")
  press(tab, "Reopen")
  expect tab.has_text(css("dialog"), "you couldn't fight it again")
  tab.press("escape")
  expect stamp(tab) == "Unsent"
}

test "a question that's left open past the deadline can't throw a statement away" {
  set_time_limit(120s)
  tab = open_tab("/")
  press(tab, "Fight")
  press(tab, "Reopen")
  expect not tab.has_text(css("dialog"), "you couldn't fight it again")
  wait(48h)
  press(tab, "Reopen it")
  expect stamp(tab) == "Unsent" and tab.has_text(css(".toast"), "Nothing was changed")
  press(tab, "Reopen")
  expect tab.has_text(css("dialog"), "you couldn't fight it again")
  press(tab, "Reopen it")
  expect stamp(tab) is none
}
