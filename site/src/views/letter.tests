import test_tabs { BrowserTab, css, open_tab, wait }
import ../pages { fight, fight_anyway, open_case, press, remove_record, reopen_fight, totals }
import ../small_desk {
  cancellation, charge, dispute, earlier_spell, import_more, open_desk, sign_up, usual, viewing,
}

with test_tabs

test "a fight comes out as a dated statement, which can be copied and downloaded" {
  tab = open_tab("/")
  expect tab.count(css(".letter")) == 0
  open_case(tab, "Amara Okafor")
  press(tab, "Fight")
  wait(48h)
  expect tab.texts(css(".letter header time")) == ["Mar 1, 2027"]
  expect tab.texts(css(".letter dd")) == [
    "Amara Okafor, account AC-28655",
    "ch_460b6, made on Jan 13, 2027",
    "$15.49",
    "Jan 13 to Feb 12, 2027",
    "Refund missing",
  ]
  expect tab.texts(css(".points li"))
    == ["We had refunded $15.49 of this charge by Jan 25, 2027. [Record 1]"]
  expect tab.texts(css(".records li")) == ["Jan 25, 2027 Refunded $15.49 of ch_460b6"]

  press(tab, "Copy")
  press(tab, "Download")
  [file] = tab.downloads() else panic("one file was downloaded")
  expect file.name == "statement-DP-4858-2027-03-01.txt" and tab.copied() == file.text()
  expect file.text().contains("Date: Mar 1, 2027\nCustomer: Amara Okafor")
}

test "the viewing in a statement is just that of the billing period" {
  tab = open_tab("/")
  (inside, outside) = (css(".inside time"), css(".outside time"))
  tab.click(css(".inside summary"))
  tab.click(css(".outside summary"))
  (days_inside, days_outside) = (tab.texts(inside), tab.texts(outside))
  expect days_inside.size == 8 and days_outside.size == 11

  press(tab, "Fight")
  viewing = tab.texts(css(".records li")).filter(line => line.contains("Watched"))
  expect viewing.map(line => Text(line.cut_text(" Watched").0)) == days_inside.reversed()
}

test "a shorter period that's found after a fight began brings a warning, until it's refiled" {
  set_time_limit(120s)
  tab = open_desk([dispute(last: "02-28")], [sign_up(), viewing("02-13"), viewing("02-14", "Reef")])
  press(tab, "Fight")
  expect tab.has_text(css(".letter"), "Reef") and tab.count(css(".alert")) == 0

  import_more(tab, [charge()])
  expect tab.has_text(css(".alert"), "the statement cites viewing outside it")

  reopen_fight(tab)
  press(tab, "Fight")
  expect tab.has_text(css(".letter"), "Tides") and not tab.has_text(css(".letter"), "Reef")
  expect tab.count(css(".alert")) == 0
}

test "a statement that denies a request to cancel gets a warning when one turns up" {
  set_time_limit(120s)
  tab = open_desk([dispute()], [sign_up(), viewing()])
  press(tab, "Fight")
  expect tab.has_text(css(".letter"), "no request to cancel") and tab.count(css(".alert")) == 0

  import_more(tab, [cancellation("01-10", "03-01")])
  expect tab.has_text(css(".alert"), "no longer bear out the statement")
}

test "a statement that cites a record gets a warning when that's removed" {
  set_time_limit(120s)
  tab = open_tab("/?dispute=DP-4809")
  press(tab, "Fight")
  remove_record(tab, "Jan 7, 2027: Renewal reminder sent")
  expect tab.has_text(css(".alert"), "no longer bear out the statement")
}

test "only the statement is printed" {
  tab = open_tab("/?pile=contested")
  expect tab.is_visible("We won") and tab.is_visible("Copy")
  tab.set_printing(true)
  tab.resize(720, 1000)  // Paper is narrow enough to be taken for a phone.
  expect tab.is_visible("Evidence statement for dispute DP-4683")
  expect not tab.is_visible("We won") and not tab.is_visible("Copy")
}

test "a statement spells references as its dispute does, and a respelled record still backs it" {
  set_time_limit(120s)
  tab = open_desk([dispute("duplicate")], [charge("c1", account: "a-1")])
  expect tab.is_visible("This is the only charge for Jan 14 to Feb 13, 2027.")
  press(tab, "Fight")
  import_more(tab, [charge()])
  expect tab.count(css(".alert")) == 0
  press(tab, "Download")
  for text in [tab.texts(css(".letter"))[0], tab.downloads()[0].text()] {
    expect text.contains("account A-1") and text.contains("to Feb 13, 2027 (C1)")
    expect not text.contains("a-1") and not text.contains("c1")
  }
}

// Copy, Download and Print are offered, and the browser prints the statement.
fn expect_sendable(tab: BrowserTab) {
  expect ["Copy", "Download", "Print"].all(button => not tab.is_disabled(button))
  expect tab.count(css(".letter-tray"), showing: "can't be sent") == 0
  expect printed(tab).contains("We contest this dispute")
}

// The statement can only be read on screen, and the reason is beside the buttons and on paper.
fn expect_withheld(tab: BrowserTab, reason: Str) {
  expect ["Copy", "Download", "Print"].all(button => tab.is_disabled(button))
  expect tab.has_text(css(".letter-tray"), "can't be sent")
    and tab.has_text(css(".letter-tray"), reason)
  expect tab.screen().contains("We contest this dispute")
  paper = printed(tab)
  expect paper.contains(reason) and not paper.contains("We contest this dispute")
  expect not paper.contains("[Record")
}

fn printed(tab: BrowserTab) -> Text {
  tab.set_printing(true)
  paper = tab.screen()
  tab.set_printing(false)
  paper
}

test "a statement can't be sent while it has a warning, and can once that goes" {
  set_time_limit(120s)
  tab = open_desk([dispute()], usual())
  press(tab, "Fight")
  import_more(tab, [charge(last: "01-31")])
  expect_withheld(tab, "the statement cites viewing outside it")
  expect totals(tab)[3] == "$200.00"

  remove_record(tab, "Jan 14, 2027: Charged $200.00 for Jan 14 to Jan 31, 2027 (C1)")
  expect tab.count(css(".alert")) == 0
  expect_sendable(tab)
  press(tab, "Copy")
  press(tab, "Download")
  expect tab.copied() == tab.downloads()[0].text()
}

test "every kind of warning withholds a statement, even from another tab, until the bank answers" {
  set_time_limit(240s)
  (record, reason, width) = each(
    (cancellation(account: "a-1"), "a cancellation that took effect on Jan 10, 2027", 1280),
    (charge("c1", last: "01-31"), "the statement cites viewing outside it", 720),
    (cancellation("01-10", "03-01"), "no longer bear out the statement", 360),
  )
  tab = open_desk([dispute()], usual())
  press(tab, "Fight")
  tab.resize(width, 900)
  expect_sendable(tab)
  import_more(open_tab("/"), [record])
  expect_withheld(tab, reason)
  expect not tab.is_disabled("Reopen")

  tab.click("Evidence and history")
  paper = printed(tab)
  expect paper.contains(reason) and not paper.contains("We contest this dispute")

  tab.click("Statement")
  press(tab, "We lost")
  expect_sendable(tab)
  tab.resize(1280, 900)  // A narrow window hides the totals.
  expect totals(tab)[5] == "$200.00"
}

const came_back = "Our records show a cancellation that took effect on Oct 1, 2026. The customer signed up again on Nov 14, 2026."

const changed = "What the statement says about a cancellation, or about signing up again, no longer matches the history."

test "a statement that says the customer came back is withheld if they cancelled again" {
  set_time_limit(120s)
  tab = open_desk([dispute()], earlier_spell() + usual())
  fight_anyway(tab)
  expect_sendable(tab)
  import_more(tab, [viewing("02-11", "Reef"), cancellation("2026-07-01", "2026-07-10")])
  expect tab.texts(css(".points li")).last() == came_back
  expect_sendable(tab)

  import_more(tab, [cancellation()])
  expect_withheld(tab, "a cancellation that took effect on Jan 10, 2027, before this charge.")
  tab.visit("/?pile=to_send")
  expect tab.is_disabled("Mark as sent") and tab.is_disabled("Download all")

  reopen_fight(tab)
  fight_anyway(tab)
  expect tab.texts(css(".points li")).last()
    == "Our records show a cancellation that took effect on Jan 10, 2027."
  expect_sendable(tab)
}

test "a statement that says the customer came back is withheld while that sign-up is gone" {
  set_time_limit(120s)
  tab = open_desk([dispute()], earlier_spell() + usual())
  fight_anyway(tab)
  remove_record(tab, "Nov 14, 2026: Signed up on TV")
  expect_withheld(tab, changed)
  import_more(tab, [sign_up()])
  expect_sendable(tab)
}

test "a statement that gives a cancellation is withheld if that goes, or the customer came back" {
  set_time_limit(120s)
  tab = open_desk([dispute()], usual() + [cancellation()])
  fight_anyway(tab)
  expect_sendable(tab)
  if each(true, false) {
    remove_record(tab, "Jan 2, 2027: Cancelled, with effect from Jan 10, 2027")
  } else {
    import_more(tab, [sign_up("01-12")])
  }

  expect_withheld(tab, changed)
}

test "a statement is withheld when its period turns out to have been cancelled" {
  set_time_limit(120s)
  tab = open_desk([dispute(on: "01-13")], [sign_up(), charge(on: "01-13"), viewing()])
  press(tab, "Fight")
  expect_sendable(tab)
  import_more(tab, [cancellation("01-14", "01-14")])
  expect_withheld(tab, "took effect on Jan 14, 2027, by the first day that this charge paid for.")
}

fn warnings(tab: BrowserTab) -> List<Text> {
  tab.texts(css(".alert")).map(line => line.replace(" Reopen the dispute to decide it afresh.", ""))
}

test "a newly found cancellation is the one warning, ahead of viewing outside the period" {
  set_time_limit(120s)
  tab = open_desk([dispute()], usual())
  fight(tab, "D1")
  import_more(tab, [cancellation(), charge(last: "01-31")])
  expect warnings(tab) == [
    "The history now shows a cancellation that took effect on Jan 10, 2027, before this charge.",
  ]
  remove_record(tab, "Jan 2, 2027: Cancelled, with effect from Jan 10, 2027")
  expect warnings(tab) == [
    "The history now gives this charge another billing period, and the statement cites viewing outside it.",
  ]
}

test "an earlier cancellation isn't called newly found when the one that was disclosed goes" {
  set_time_limit(120s)
  tab = open_desk([dispute()], earlier_spell() + usual() + [cancellation()])
  fight_anyway(tab)
  expect warnings(tab).is_empty()
  remove_record(tab, "Jan 2, 2027: Cancelled, with effect from Jan 10, 2027")
  expect warnings(tab) == [changed] and not tab.screen().contains("now shows")
}

test "a fight with no history has a statement that offers nothing" {
  set_time_limit(120s)
  tab = open_desk([dispute()], [])
  fight_anyway(tab)
  press(tab, "Download")
  for text in [tab.texts(css(".letter"))[0], tab.downloads()[0].text()] {
    expect text.trim().ends_with("We contest this dispute, and have no records to offer.")
  }

  expect tab.count(css(".letter li, .letter .records")) == 0
}

test "an unsent statement asks for the company's name until there is one" {
  set_time_limit(120s)
  prompt = "Add your company's name, so the bank knows who this is from"
  tab = open_tab("/?pile=contested")
  expect tab.is_visible("Copy") and not tab.is_visible(prompt)
  tab.visit("/?pile=to_send")
  expect tab.is_visible(prompt) and not printed(tab).contains(prompt)

  // J would move to another case, if the field didn't keep the keys.
  tab.type(prompt, "Kite ")
  tab.press("j")
  expect tab.value(prompt) == "Kite j" and tab.texts(css(".letter header strong")) == ["Kite j"]
  press(tab, "Download")
  expect tab.downloads()[0].text().contains("From: Kite j")
  tab.reload()
  expect tab.is_visible("Kite j") and not tab.is_visible(prompt)
}
