import test_tabs { BrowserTab, css }
import ../old_backups { open_unmarked_desk }
import ../pages { advice_shown, fight, fight_anyway, mark_sent, press, reopen_fight, show, totals }
import ../small_desk {
  cancellation, charge, dispute, drop_disputes, earlier_spell, import_more, open_desk, refund,
  reminder, sign_up, usual, viewing,
}

with test_tabs

test "a cancellation counts whatever the capitals of its account, but not for another account" {
  set_time_limit(120s)
  tab = open_desk([dispute()], usual())
  import_more(tab, [cancellation(account: "A1")])
  expect advice_shown(tab) == [
    "Fight this one",
    "It's worth the $15.00 fee. On average, a fight gains $146.25.",
    "Strong, 7 of 8 points",
  ]

  import_more(tab, [cancellation(account: "a-1")])
  expect advice_shown(tab) == [
    "Accept this one",
    "A cancellation took effect on Jan 10, 2027, and this charge came after it.",
    "Lacking, 2 of 8 points",
  ]
}

// C1 is made on January 13, and its record has it paying from January 14.
fn open_billed_ahead(effective: Str, first: Str = "01-14") -> BrowserTab {
  open_desk(
    [dispute(on: "01-13", first: first)],
    [sign_up(), charge(on: "01-13"), viewing(), cancellation(effective: effective)],
  )
}

test "a charge for a period that had been cancelled is to be accepted, and a fight discloses that" {
  set_time_limit(120s)
  tab = open_billed_ahead(effective: "01-14")
  expect advice_shown(tab) == [
    "Accept this one",
    "A cancellation took effect on Jan 14, 2027, and this charge paid for a period that began on Jan 14, 2027.",
    "Lacking, 2 of 8 points",
  ]
  expect tab.texts(css(".findings .fatal p")) == [
    "A cancellation had already taken effect by the day of the charge, or by the first day that it paid for.",
  ]

  fight_anyway(tab)
  expect tab.texts(css(".points li"))[1..]
    == ["Our records show a cancellation that took effect on Jan 14, 2027."]
  expect not tab.is_disabled("Download")
}

test "the latest first day that's given for the charge counts, and the page says whose it is" {
  set_time_limit(120s)
  tab = open_billed_ahead(effective: "01-14", first: "01-13")
  expect advice_shown(tab)[..2] == [
    "Accept this one",
    "A cancellation took effect on Jan 14, 2027, and the history has this charge paying for a period that began on Jan 14, 2027.",
  ]
  expect tab.has_text(css(".caveat"), "cancellations count up to Jan 14, 2027")

  fight_anyway(tab)
  expect tab.texts(css(".points li"))[1..] == [
    "Our records show a cancellation that took effect on Jan 14, 2027. They have the billing period beginning on Jan 14, 2027.",
  ]
}

test "a cancellation that took effect after the period's first day bars no fight" {
  set_time_limit(120s)
  expect advice_shown(open_billed_ahead(effective: "01-15")) == [
    "Fight this one",
    "It's worth the $15.00 fee. On average, a fight gains $92.50.",
    "Fair, 5 of 8 points",
  ]
}

test "a record of the charge shortens its period, whatever its capitals" {
  set_time_limit(120s)
  tab = open_desk([dispute("not_received")], usual())
  import_more(tab, [charge("c1", last: "01-31")])
  expect tab.texts(css(".reason h2, .score")) == ["Accept this one", "Lacking, 1 of 7 points"]
  expect tab.has_text(css(".caveat"), "The dates disagree")
  expect tab.is_visible("1 viewing outside it, never offered as proof")
  fight_anyway(tab)
  expect tab.texts(css(".records li")) == ["Nov 14, 2026 Signed up on TV"]
}

const history_needed = "The account's history is needed first. Without it, a fight isn't advised."

fn rely_on_a_tick(tab: BrowserTab) {
  tab.visit("/?screen=checklists&complaint=unauthorized")
  for check in [
    "Signed up before the charge", "Watched on the device that signed up",
    "Paid before without a dispute", "Watched in the billing period",
  ] {
    press(tab, "Remove {check}")
  }

  tab.visit("/?dispute=D1")
  tab.click("The name on the card matches the account")
}

test "a tick doesn't advise a fight without the history, but the clerk may overrule that" {
  set_time_limit(240s)
  is_unreadable = each(false, true)
  tab = open_desk([dispute("unauthorized")], [])
  if is_unreadable { tab.store_file("accounts/A-1", "scribble".bytes) }
  rely_on_a_tick(tab)
  expect advice_shown(tab) == ["History needed", history_needed, "Strong, 1 of 1 points"]

  press(tab, "Fight")
  expect tab.has_text(css("dialog"), history_needed)
  press(tab, "Fight anyway")
  tab.reload()
  expect totals(tab)[3] == "$200.00" and not tab.is_disabled("Download")
}

test "a part of the history that can't be read stops any advice to fight, and warns a fight" {
  set_time_limit(240s)
  tab = open_desk([dispute(each("cancelled", "not_received", "duplicate"))], usual())
  expect tab.is_visible("Fight this one")
  press(tab, "Fight")
  tab.store_file("accounts/A1", "scribble".bytes)
  expect tab.has_text(css(".damage"), "the history of A1") and not tab.is_disabled("Download")

  tab.store_file("accounts/a-1", "scribble".bytes)
  expect tab.is_disabled("Download")
  reopen_fight(tab)
  expect advice_shown(tab)[..2] == ["History needed", history_needed]
  expect tab.texts(css(".caveat")) == ["Some or all of this account's saved history can't be read."]
}

test "a refund of another part of the charge doesn't pass for the disputed amount" {
  set_time_limit(240s)
  amount = each(110, 90, 200)
  tab = open_desk([dispute("refund_missing", "90")], usual() + [refund("01-20", "{amount}")])
  if amount == 110 {
    expect tab.texts(css(".reason h2, .score")) == ["Accept this one", "Lacking, 0 of 3 points"]
    expect tab.texts(css(".findings .fatal p"))
      == ["$110.00 was refunded, which is neither the $90.00 disputed nor the whole charge."]
  } else {
    expect advice_shown(tab) == [
      "Fight this one",
      "It's worth the $15.00 fee. On average, a fight gains $63.75.",
      "Strong, 3 of 3 points",
    ]
  }
}

test "a reminder doesn't count if another charge came after it" {
  set_time_limit(120s)
  tab = open_desk(
    [dispute("surprise_renewal")],
    usual() + [charge("C0", on: "01-07", first: "01-07", last: "01-13"), reminder("01-04")],
  )
  expect tab.texts(css(".reason h2, .score")) == ["Accept this one", "Lacking, 4 of 8 points"]
  expect tab.texts(css(".findings .fatal p")) == [
    "A reminder went out in the 30 days before Jan 14, 2027, but the dates of the charges suggest that it was for another renewal.",
  ]

  import_more(tab, [reminder("01-07")])
  expect tab.texts(css(".reason h2, .score")) == ["Fight this one", "Strong, 7 of 8 points"]
  press(tab, "Fight")
  expect tab.texts(css(".records li")).filter(line => line.contains("reminder"))
    == ["Jan 7, 2027 Renewal reminder sent"]
}

test "a reminder doesn't count if the history has the charge before it" {
  set_time_limit(120s)
  tab = open_desk(
    [dispute("surprise_renewal")],
    [sign_up(), charge(on: "01-10"), reminder("01-12"), viewing()],
  )
  expect tab.texts(css(".reason h2, .score")) == ["Accept this one", "Lacking, 4 of 8 points"]
}

test "a cancellation below a row of commas is imported, and turns the advice" {
  set_time_limit(120s)
  tab = open_desk([dispute()], usual() + [",,,,,,,,,,", cancellation()])
  expect tab.count(css(".billing li")) == 3 and tab.is_visible("1 viewing in the billing period")
  expect advice_shown(tab)[..2] == [
    "Accept this one",
    "A cancellation took effect on Jan 10, 2027, and this charge came after it.",
  ]
}

test "a dispute on an account with no records says that the history is needed, and not to accept" {
  set_time_limit(120s)
  tab = open_unmarked_desk()
  drop_disputes(tab, [dispute(amount: "30", number: 5)])
  press(tab, "Import")
  show(tab, "D5")
  expect tab.texts(css(".verdict h2")) == ["History needed"]
  expect tab.texts(css(".case-row .tag")) == ["Fight", "History needed", "Accept"]
  expect tab.count(css(".choices .primary")) == 0
  press(tab, "Accept")
  expect tab.has_text(css(".story"), "The advice on Mar 1, 2027 was that the history was needed.")
}

// D1 to D4, for $7.99 each, have been fought and won. D5 is for $4.99, and D6 is for $200.
fn open_after_four_wins(are_in_part: Bool) -> BrowserTab {
  var disputes = List<Text>(), records = List<Text>()
  for at, amount in ["7.99", "7.99", "7.99", "7.99", "4.99", "200"] {
    disputes.push(dispute(amount: amount, number: at + 1))
    records.append(usual(amount, at + 1))
  }

  tab = open_desk(disputes, records)
  for number in 1..=4 {
    fight(tab, "D{number}")
    mark_sent(tab)
  }

  for number in 1..=4 {
    show(tab, "D{number}")
    if are_in_part {
      press(tab, "We won a part")
      tab.type("Dollars that came back", "7.00")
      press(tab, "Record it")
    } else {
      press(tab, "We won")
    }
  }

  tab
}

// The verdict, its reason and all that's beside them.
fn sums_on(tab: BrowserTab, id: Str) -> List<Text> {
  show(tab, id)
  tab.texts(css(".reason > *, .odds p > *"))
}

test "wins in part raise the chance of winning, but not that of the fee coming back" {
  set_time_limit(240s)
  tab = open_after_four_wins(are_in_part: true)

  // 81% of $4.99, less 63% of $15.
  expect sums_on(tab, "D5") == [
    "Accept this one",
    "It isn't worth the $15.00 fee. On average, a fight loses $5.41.",
    "81% chance",
    "too few wins are in full",
    "Win $4.99",
    "or lose $15.00 more",
    "37% chance of the fee coming back, which takes a win in full",
  ]
  expect tab.count(css(".gauge .needed")) == 0

  // 8% of $200 covers the fee, even if it never comes back.
  expect sums_on(tab, "D6")[..4] == [
    "Fight this one",
    "It's worth the $15.00 fee. On average, a fight gains $152.55.",
    "81% chance",
    "needs 8% to pay",
  ]

  tab.click("Checklists")
  tab.click("The fee comes back after a win in full")
  expect sums_on(tab, "D5") == [
    "Accept this one",
    "It isn't worth the $15.00 fee. On average, a fight loses $10.96.",
    "81% chance",
    "even a win wouldn't pay",
    "Win −$10.01",
    "or lose $15.00 more",
  ]
}

test "wins in full raise both chances" {
  set_time_limit(240s)
  expect sums_on(open_after_four_wins(are_in_part: false), "D5") == [
    "Fight this one",
    "It's worth the $15.00 fee. On average, a fight gains $2.39.",
    "87% chance",
    "needs 76% to pay",
    "Win $4.99",
    "or lose $15.00 more",
  ]
}

test "a dispute for more than its recorded charge gets a note, and the same verdict" {
  set_time_limit(240s)
  (amount, records, notes) = each<(Str, List<Text>, List<Text>)>(
    ("20000", usual(), ["The charge on record is only $200.00, but $20,000.00 is disputed."]),
    ("200.01", usual(), ["The charge on record is only $200.00, but $200.01 is disputed."]),
    ("200", usual(), []),
    ("50", usual(), []),
    ("20000", [sign_up(), viewing()], []),
  )
  tab = open_desk([dispute(amount: amount)], records)
  expect tab.is_visible("Fight this one")
  expect tab.texts(css(".caveat")) == notes
}

test "disputes over one charge name each other at any stage, but not another account's" {
  set_time_limit(120s)
  second = dispute().replace("D1", "D2").replace("C1", "c1")
  elsewhere = dispute(amount: "50").replace("D1,A-1", "D3,A-2")
  tab = open_desk(
    [dispute(), second, elsewhere],
    usual() + usual().map(record => record.replace("A-1", "A-2")),
  )
  expect totals(tab)[1] == "$450.00"
  expect tab.texts(css(".case-row .tag")) == ["Fight", "Fight", "Fight"]
  expect tab.texts(css(".caveat"))
    == ["This charge is also disputed in D2, so it may be paid back twice."]

  press(tab, "Accept")
  show(tab, "D2")
  expect tab.texts(css(".caveat"))
    == ["This charge is also disputed in D1, so it may be paid back twice."]
  show(tab, "D3")
  expect tab.is_visible("Fight this one") and tab.count(css(".caveat")) == 0
}

test "the notes come in one order: dates, amount, other disputes, signing up again and refunds" {
  set_time_limit(120s)
  tab = open_desk(
    [dispute(), dispute(id: "D2")],
    earlier_spell()
      + [sign_up(), charge(amount: "150", on: "01-15"), refund("02-01", "50"), viewing()],
  )
  expect tab.texts(css(".verdict h2")) == ["Accept this one"]
  expect tab.texts(css(".caveat")) == [
    "The dates disagree: the history has this charge on Jan 15, 2027, for Jan 14 to Feb 13, 2027. "
      + "To be safe, cancellations count up to Jan 15, 2027, and viewing counts only from Jan 14 to Feb 13, 2027.",
    "The charge on record is only $150.00, but $200.00 is disputed.",
    "This charge is also disputed in D2, so it may be paid back twice.",
    "The customer signed up again on Nov 14, 2026. The advice doesn't allow for that, so read the history.",
    "$50.00 of this charge has been refunded already, and accepting may pay that twice.",
  ]
}

test "signing up again counts up to the day of the charge, and not up to its period's first day" {
  set_time_limit(120s)
  tab = open_billed_ahead(effective: "01-10")
  import_more(tab, [sign_up("01-14")])
  expect tab.texts(css(".verdict h2, .caveat")) == ["Accept this one"]
  import_more(tab, [sign_up("01-13")])
  expect tab.texts(css(".verdict h2, .caveat")) == [
    "Accept this one",
    "The customer signed up again on Jan 13, 2027. The advice doesn't allow for that, so read the history.",
  ]
}

test "the deadline is the reason before a missing history is, and a cancellation before either" {
  set_time_limit(120s)
  tab = open_desk([dispute(due: "02-28")], [])
  expect tab.texts(css(".case-row .when, .case-row .tag")) == ["Deadline passed", "Accept"]
  expect tab.is_disabled(css(".choices button", text: "Fight"))
  expect tab.texts(css(".reason p, .caveat")) == [
    "The bank stopped taking evidence after Feb 28, 2027.",
    "This account has no history yet, so there's nothing to check.",
    history_needed,
  ]

  import_more(tab, [cancellation()])
  expect tab.texts(css(".reason p, .caveat"))
    == ["A cancellation took effect on Jan 10, 2027, and this charge came after it."]
}

test "a fight is advised only once it gains a whole cent" {
  set_time_limit(120s)
  amount = each("5.00", "5.01", "5.02")
  shown = sums_on(open_desk([dispute(amount: amount)], usual(amount)), "D1")
  if amount == "5.02" {
    expect shown[..4] == [
      "Fight this one",
      "It's worth the $15.00 fee. On average, a fight gains $0.01.",
      "75% chance",
      "needs 75% to pay",
    ]
  } else {
    expect shown[..4] == [
      "Accept this one",
      "On average, a fight would only break even.",
      "75% chance",
      "needs 76% to pay",
    ]
  }
}
