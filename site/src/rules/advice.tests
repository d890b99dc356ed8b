import ./checklist { Check }
import ./dispute { Dispute }
import ./fixtures {
  april_terms, cancelled, charged, day, facts_of, march_dispute, period, refunded, reminded,
  signed_up, watched,
}
import ./history { Event }
import ./odds { Tally }
import ./wording

const no_outcomes = [Tally {}; 4]

fn advice_for(
  more: [Event] = [],
  amount: Amount = 20,
  fee: Fee = Fee {},
  tallies: Tallies = no_outcomes,
  on: Str = "04-20",
) -> Advice {
  history = [signed_up("01-10"), reminded("03-03"), watched("03-12", 90)] + more
  terms = Terms { ..april_terms(), fee, tallies, today: day(on) }
  advise(facts_of(history, march_dispute(amount: amount)), terms)
}

test "strong evidence is worth a fee that comes back" {
  advice = advice_for()
  expect (advice.reason, advice.chance) == (:worth_fee, 75)
  expect advice.gain == 11.25  // 75% of $20, less 25% of $15.
}

test "a fight that only breaks even isn't worth it" {
  kept = Fee { amount: 15, is_returned_on_win: false }
  expect advice_for(fee: kept).reason == :not_worth_fee
  expect advice_for(amount: 20.02, fee: kept).gain == 0.01
  expect advice_for(amount: 20.02, fee: kept).says_fight()
}

test "no checklist, fee or run of wins brings a fight over a charge after cancelling" {
  history = [signed_up("01-10"), cancelled("02-20", "03-10"), watched("03-12", 900)]
  facts = facts_of(history, march_dispute(amount: 999))
  wins = [Tally { fights: 50, score: 5000, full_wins: 50 }; 4]
  terms = Terms {
    ..april_terms([Item(:watched, :essential)]),
    fee: Fee { amount: 0 },
    tallies: wins,
  }

  advice = advise(facts, terms)
  expect (advice.evidence.strength, advice.reason) == (:strong, :barred_by_cancellation)
}

test "a cancellation bars a fight if the dispute or the history has the charge after it" {
  late = charged("ch_3", "03-12", "04-11")
  expect advice_for([cancelled("03-11", "03-11"), late]).reason == :barred_by_cancellation
  expect advice_for([cancelled("03-12", "03-13"), late]).says_fight()

  early = charged("ch_3", "03-08", "04-07")
  expect advice_for([cancelled("03-09", "03-09"), early]).reason == :barred_by_cancellation
}

test "the last day to respond is still in time" {
  expect advice_for(on: "04-25").says_fight()
  expect advice_for(on: "04-26").reason == :too_late
}

test "a large amount doesn't make up for a missing answer" {
  facts = facts_of([reminded("03-03")], march_dispute(amount: 9000))
  advice = advise(facts, april_terms())
  expect advice.gain > 0 and advice.reason == :unanswered
}

test "losses with evidence of the same strength turn the advice, and others don't" {
  losses = Tally { fights: 4, score: 0 }
  expect advice_for(tallies: [losses, losses, losses, Tally {}]).chance == 75
  turned = advice_for(tallies: [Tally {}, Tally {}, Tally {}, losses])
  expect (turned.chance, turned.reason) == (37, :not_worth_fee)
}

expect chance_needed(20, Fee {}, 0) == 43
expect chance_needed(20, Fee {}, 10) == 48  // 48% of $20 is over 62% of $15.
expect chance_needed(20, Fee { is_returned_on_win: false }, 0) == 76
expect chance_needed(15, Fee { is_returned_on_win: false }, 0) is none

// A record or another dispute that names one of three charges, with or without capitals.
type Mention { source: Source, charge: Charge, days: Days, has_capitals: Bool }
type Source = charge | refund | dispute
type Charge = ch_1 | ch_2 | ch_3

table Days    | first: Str | last: Str {
  january     | "01-10"    | "02-09"
  february    | "02-10"    | "03-09"
  just_before | "03-05"    | "03-09"
  march       | "03-10"    | "04-09"
  late        | "03-14"    | "04-09"
}

fn facts_with(mentions: [Mention], disputed: Str) -> Facts {
  var facts = facts_of(
    [signed_up("01-10"), reminded("03-03"), watched("03-12", 90), cancelled("03-12", "03-13")],
    Dispute { ..march_dispute(), charge: disputed },
  )

  for mention in mentions {
    (name, first, last) = (mention.charge.name, mention.days.first, mention.days.last)
    charge = if mention.has_capitals { name.upper_ascii() } else { Text(name) }
    match mention.source {
      :charge => facts.account.history.push(charged(charge, first, last))
      :refund => facts.account.history.push(refunded(first, charge, 10))
      :dispute => facts.account.disputes.push(Dispute {
        ..march_dispute(),
        charge,
        charged_on: day(first),
        period: period(first, last),
      })
    }
  }

  facts
}

test "the capitals of a charge's reference sway no check and no advice" (mentions: List<Mention>) {
  plain = facts_with(mentions.map(mention => Mention { ..mention, has_capitals: false }), "ch_3")
  every_check = Check.all.map(check => Item(check, :helpful))
  told = [facts_with(mentions, "Ch_3"), plain].map(facts => {
    given = advise(facts, april_terms(every_check))
    sentences = given.evidence.findings.map(found => wording.finding(found, facts.dispute))
    (given.reason, given.gain, given.evidence.conflicts.size, sentences)
  })

  expect told[0] == told[1]
}
