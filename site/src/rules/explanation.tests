import ./checklist { Item }
import ./facts { Account }
import ./fixtures {
  NearDay, NearRecord, april_terms, cancelled, charged, contested, day, in_march, march_dispute,
  period, signed_up, strong_account, watched,
}
import ./history { Event }
import ./statement

fn caveats_in(account: Account, dispute: Dispute = march_dispute()) -> List<Text> {
  case = Case(dispute)
  caveats(case.advice(account, april_terms()), case.facts(account))
}

fn caveats_for(history: List<Event>) -> List<Text> { caveats_in(Account { history }) }

test "a record that agrees with the dispute needs no note" {
  expect caveats_for([charged("ch_3", "03-10", "04-09"), charged("ch_4", "04-10", "05-09")]) == []
}

test "each record that disagrees is named, with the days that the advice goes by" {
  expect caveats_for([charged("ch_3", "03-01", "03-20"), charged("ch_3", "03-21", "04-20")]) == [
    "The dates disagree: the history has this charge on Mar 1, 2026, for Mar 1 to Mar 20, 2026, and on Mar 21, 2026, for Mar 21 to Apr 20, 2026. "
      + "To be safe, cancellations count up to Mar 21, 2026, and no viewing counts, since the periods share no day.",
  ]
}

test "a cancellation that can be read is still the reason, with a note that the rest is needed" {
  account = Account { history: [cancelled("03-01", "03-05")], may_be_incomplete: true }
  given = Case(march_dispute()).advice(account, april_terms())
  expect given.reason == :barred_by_cancellation
  expect caveats_in(account).has(history_needed)
}

test "viewing outside the period doesn't pass for a history" {
  history: List<Event> = [watched("03-09", 90)]
  expect Case(march_dispute()).advice(Account { history }, april_terms()).reason == :history_needed
  expect caveats_for(history)
    == ["This account's only records are of viewing outside the billing period."]
}

test "a cancellation counts up to the first day paid for, and is put before the charge only if it was" (
  charged_on: NearDay,
  first: NearDay,
  recorded: List<(NearDay, NearDay)>,
  effective: NearDay,
) {
  is_before_charge = effective <= charged_on or recorded.any(((on, _)) => effective <= on)
  counts = is_before_charge or effective <= first or recorded.any(((_, from)) => effective <= from)

  dispute = Dispute {
    ..march_dispute(),
    charged_on: day(in_march(charged_on)),
    period: period(in_march(first), "04-09"),
  }

  terms = april_terms([Item(:still_subscribed, :helpful), Item(:signed_up, :essential)])
  was = Account {
    history: [signed_up("01-10")]
      + recorded.map(((on, from)) => NearRecord.charge(on, from).event()),
  }

  now = Account { history: was.history + [cancelled("03-01", in_march(effective))] }
  (given, begun) = (Case(dispute).advice(now, terms), contested(dispute, was, terms))
  warned = hindsight.warning(begun, begun.facts(now)).map(warning) else ""
  told =
    statement.of(contested(dispute, now, terms))?.text("") else panic("a fight has a statement")
  expect given.says_fight() != counts and given.evidence.findings[0].is_met != counts
  for words in [why(given, dispute), warned, told] {
    expect words.contains("took effect on Mar {effective}, 2026") == counts
  }

  expect why(given, dispute).contains("after it") == is_before_charge
  expect warned.contains("before this charge") == is_before_charge
  expect told.contains("They have this charge on") == (is_before_charge and effective > charged_on)
}

// The first two are the disputed charge.
table Spelling | reference: Str {
  same         | "ch_3"
  capitals     | "CH_3"
  other        | "ch_4"
}

type Dollars = Int where 18 <= it <= 22

test "a dispute has a note just if it's over every record of its charge, or shares that charge" (
  disputed: Dollars,
  recorded: List<(Spelling, Dollars)>,
  others: List<Spelling>,
) {
  dispute = march_dispute(amount: money.Usd.units(disputed * 100))
  var account = Account { ..strong_account(), disputes: [dispute] }
  var amounts = List<Int>(), rivals = List<Text>()
  for (spelling, sum) in recorded {
    kind = history.Kind.charged(spelling.reference, money.Usd.units(sum * 100), dispute.period)
    account.history.push(Event { day: dispute.charged_on, kind })
    if spelling != :other { amounts.push(sum) }
  }

  // They're on the desk in the opposite order to their references.
  for at, spelling in others {
    id = "E-{at.zero_pad(4)}"
    account.disputes.insert(0, Dispute { ..dispute, id, charge: spelling.reference })
    if spelling != :other { rivals.push(id) }
  }

  var expected = List<Text>()
  if amounts.max() is some(largest) and largest < disputed {
    expected.push("The charge on record is only ${largest}.00, but ${disputed}.00 is disputed.")
  }

  if not rivals.is_empty() {
    expected.push(
      "This charge is also disputed in {rivals.join(", ")}, so it may be paid back twice."
    )
  }

  expect caveats_in(account, dispute) == expected
}
