import test_tabs { css, open_tab }
import ../pages { open_case, remove_record }
import ../small_desk { cancellation, charge, dispute, open_desk, sign_up, viewing }

with test_tabs

test "the first case is shown, with the sums behind its advice" {
  tab = open_tab("/")
  expect tab.texts(css("h1")) == ["Marisol Vega"]
  expect tab.texts(css(".particulars dd"))
    == ["DP-4809", "AC-20417", "Jan 14, 2027", "Jan 14 to Feb 13, 2027", "Mar 2, 2027"]

  // Two wins and a loss move 75% to 71%, and 71% of $22.99 less 29% of $15 is $11.97.
  expect tab.texts(css(".reason p"))
    == ["It's worth the $15.00 fee. On average, a fight gains $11.97."]
  expect tab.texts(css(".odds p > *"))
    == ["71% chance", "needs 40% to pay", "Win $22.99", "or lose $15.00 more"]
  expect tab.attribute(css(".gauge .fill"), "style") == "width: 71%;"
  expect tab.attribute(css(".gauge .needed"), "style") == "left: 40%;"
}

test "a charge after a cancellation is to be accepted, even if the customer came back" {
  tab = open_tab("/")
  open_case(tab, "Theo Brandt")
  expect tab.is_visible("Accept this one") and tab.count(css(".caveat")) == 0
  expect tab.is_visible("A cancellation took effect on Jan 6, 2027, and this charge came after it.")
  open_case(tab, "Diego Paredes")
  expect tab.is_visible("Accept this one")
  expect tab.has_text(css(".caveat"), "signed up again on Jan 15, 2027")
}

test "viewing that stopped before the period is set apart, and proves nothing" {
  tab = open_tab("/")
  expect tab.count(css("details.inside")) == 1
  open_case(tab, "Priya Raman")
  expect tab.count(css("details.inside")) == 0 and tab.count(css("details.outside")) == 1
  expect tab.texts(css(".findings .fatal p")) == ["Nothing was watched in the billing period."]
  expect tab.texts(css(".score")) == ["Lacking, 1 of 7 points"]
  expect tab.texts(css(".billing time")) == [
    "Jan 6, 2027", "Dec 30, 2026", "Dec 6, 2026", "Nov 6, 2026", "Oct 6, 2026", "Sep 6, 2026",
    "Sep 6, 2026",
  ]
}

test "a tick counts for its own case alone, and is kept" {
  tab = open_tab("/")
  open_case(tab, "Noor Haddad")
  expect tab.texts(css(".score")) == ["Fair, 7 of 10 points"]
  tab.click("The name on the card matches the account")
  tab.reload()
  expect tab.texts(css(".score")) == ["Strong, 8 of 10 points"]
  open_case(tab, "Hana Sato")
  expect not tab.is_checked("The name on the card matches the account")
}

test "a link to a dispute that isn't there says so" {
  expect open_tab("/?dispute=DP-1").is_visible("There's no dispute DP-1 on this desk.")
}

test "the drawing puts the period, the charge and the lapse on their days" {
  tab = open_tab("/")
  open_case(tab, "Theo Brandt")

  // It has the 101 days from November 26. The lapse begins on day 41, and the charge is on day 45.
  expect tab.attribute(css(".lapse"), "style") == "left: 40.59%; width: 59.41%;"
  expect tab.attribute(css(".period"), "style") == "left: 44.55%; width: 55.45%;"
  expect tab.attribute(css(".marker.disputed"), "style") == "left: 45.05%; top: 1rem;"
  expect tab.count(css(".viewing")) > 0 and tab.count(css(".viewing.proof")) == 0
}

test "pointing at an item picks out its records in the drawing" {
  tab = open_tab("/")
  expect tab.has_text(css("details.inside"), "8 viewings") and tab.count(css(".viewing.proof")) == 8
  tab.hover(css(".findings strong", text: "Watched in the billing period"))
  expect tab.count(css(".pointed")) == 8 and tab.count(css(".pointed.proof")) == 8
  tab.hover(css("h1"))
  expect tab.count(css(".pointed")) == 0
}

test "the keyboard picks out an item's records too" {
  tab = open_tab("/")
  tab.focus("Edit this checklist")
  tab.press("shift+tab")
  expect tab.attribute(css(".pointed"), "data-tip") == "Jan 7: Renewal reminder sent"
  tab.press("tab")
  expect tab.count(css(".pointed")) == 0
}

test "whatever the pointer picks out in the drawing, Tab does" {
  set_time_limit(120s)
  tab = open_tab("/?dispute={each("DP-4809", "DP-4837", "DP-4858")}")
  rows = tab.texts(css(".findings li strong"))
  var by_pointer = List<Int>(), by_keyboard = List<Int>()
  for row in rows.reversed() {
    tab.hover(css(".findings strong", text: row))
    by_pointer.push(tab.count(css(".pointed")))
  }

  tab.hover(css("h1"))
  tab.focus("Edit this checklist")
  for _ in rows {
    tab.press("shift+tab")
    by_keyboard.push(tab.count(css(".pointed")))
  }

  expect by_pointer.sum() > 0 and by_keyboard == by_pointer
}

test "a day's bar is as tall as its viewing" {
  tab = open_tab("/?dispute=DP-4809")
  short = tab.bounding_box(css("[data-tip='Feb 9: 23 min']")).height
  long = tab.bounding_box(css("[data-tip='Feb 4: 1 h 36 min']")).height
  expect (short / long - 23.0 / 96.0).abs() < 0.02
}

test "a small charge isn't worth the fee, and the advised button is the one that stands out" {
  tab = open_tab("/")
  expect tab.texts(css(".choices .primary")) == ["Fight"]
  open_case(tab, "Noor Haddad")
  expect tab.texts(css(".choices .primary")) == ["Accept"]

  // Half of $7.99 less half of $15 is −$3.505.
  expect tab.is_visible("It isn't worth the $15.00 fee. On average, a fight loses $3.51.")
}

test "a charge that was refunded warns against paying twice" {
  tab = open_tab("/")
  open_case(tab, "Amara Okafor")
  expect tab.texts(css(".caveat"))
    == ["$15.49 of this charge has been refunded already, and accepting may pay that twice."]
}

test "a charge that the history has after a cancellation is to be accepted, and the page says why" {
  tab = open_desk(
    [dispute()],
    [sign_up(), cancellation("01-15", "01-15"), charge(on: "01-16"), viewing()],
  )
  expect tab.is_visible("Accept this one")
  expect tab.texts(css(".reason p")) == [
    "A cancellation took effect on Jan 15, 2027, and the history has this charge after it, on Jan 16, 2027.",
  ]
  expect tab.has_text(css(".caveat"), "The dates disagree: the history has this charge on Jan 16")

  // If it's the record that's wrong, the clerk can say so.
  remove_record(tab, "Jan 16, 2027: Charged $200.00 for Jan 14 to Feb 13, 2027 (C1)")
  expect tab.is_visible("Fight this one") and tab.count(css(".caveat")) == 0
}

test "viewing after the history ends the period proves nothing, and the page says why" {
  late_viewing = ["02-20", "02-21", "02-22"].map(day => viewing(day))
  tab = open_desk([dispute("not_received", last: "02-28")], [sign_up(), charge()] + late_viewing)
  expect tab.is_visible("Accept this one")
  expect tab.texts(css(".findings .fatal p")) == ["Nothing was watched in the billing period."]
  expect tab.texts(css(".caveat")) == [
    "The dates disagree: the history has this charge on Jan 14, 2027, for Jan 14 to Feb 13, 2027. "
      + "To be safe, cancellations count up to Jan 14, 2027, and viewing counts only from Jan 14 to Feb 13, 2027.",
  ]
  expect tab.count(css(".viewing")) == 3 and tab.count(css(".viewing.proof")) == 0
  expect tab.is_visible("3 viewings outside it, never offered as proof")

  // The drawing has the 104 days from November 30, and shades 31 of them, and not the dispute's 46.
  expect tab.attribute(css(".period"), "style") == "left: 43.27%; width: 29.81%;"
}

test "at any width, no icon in the drawing covers another, or the word for a lapse" {
  set_time_limit(120s)
  tab = open_tab("/")
  for (id, icons) in [("DP-4886", 5), ("DP-4816", 2), ("DP-4851", 3), ("DP-4865", 4)] {
    tab.visit("/?dispute={id}")
    for width in [1280, 390, 320] {
      tab.resize(width, 800)
      boxes = tab.bounding_boxes(css(".marker, .lane-names span"))
      expect tab.is_visible("Cancelled") == (id != "DP-4851") and tab.count(css(".marker")) == icons
      for at, box in boxes { expect boxes[..at].all(other => not other.overlaps(box)) }
    }
  }
}
