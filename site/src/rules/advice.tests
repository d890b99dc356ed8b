import ./fixtures { cancelled, charged, day, march_dispute, reminded, signed_up, watched }
import ./history { Event }
import ./odds { Tally }

const no_outcomes = [Tally {}; 4]

fn advice_for(
  more: [Event] = [],
  amount: Amount = 20,
  fee: Fee = Fee {},
  tallies: Tallies = no_outcomes,
  on: Str = "04-20",
) -> Advice {
  history = [signed_up("01-10"), reminded("03-03"), watched("03-12", 90)] + more
  facts = Facts { dispute: march_dispute(amount: amount), history }
  advise(facts, checklist.standard(:cancelled), fee, tallies, day(on))
}

test "strong evidence is worth a fee that comes back" {
  advice = advice_for()
  expect (advice.reason, advice.chance) == (:worth_fee, 75)
  expect advice.gain == 11.25  // 75% of $20, less 25% of $15.
}

test "a fight that only breaks even isn't worth it" {
  kept = Fee { amount: 15, is_returned_on_win: false }
  expect advice_for(fee: kept).reason == :not_worth_fee
  expect advice_for(amount: 20.02, fee: kept).gain == 0.01
  expect advice_for(amount: 20.02, fee: kept).says_fight()
}

test "no checklist, fee or run of wins brings a fight over a charge after cancelling" {
  history = [signed_up("01-10"), cancelled("02-20", "03-10"), watched("03-12", 900)]
  facts = Facts { dispute: march_dispute(amount: 999), history }
  wins = [Tally { fights: 50, score: 5000 }; 4]
  advice = advise(facts, [Item(:watched, :essential)], Fee { amount: 0 }, wins, day("04-20"))
  expect (advice.evidence.strength, advice.reason) == (:strong, :charged_after_cancelling)
}

test "a cancellation bars a fight if the dispute or the history has the charge after it" {
  late = charged("ch_3", "03-12", "04-11")
  expect advice_for([cancelled("03-11", "03-11"), late]).reason == :charged_after_cancelling
  expect advice_for([cancelled("03-12", "03-13"), late]).says_fight()

  early = charged("ch_3", "03-08", "04-07")
  expect advice_for([cancelled("03-09", "03-09"), early]).reason == :charged_after_cancelling
}

test "the last day to respond is still in time" {
  expect advice_for(on: "04-25").says_fight()
  expect advice_for(on: "04-26").reason == :too_late
}

test "a large amount doesn't make up for a missing answer" {
  facts = Facts { dispute: march_dispute(amount: 9000), history: [] }
  advice = advise(facts, checklist.standard(:cancelled), Fee {}, no_outcomes, day("04-20"))
  expect advice.gain > 0 and advice.reason == :unanswered
}

test "losses with evidence of the same strength turn the advice, and others don't" {
  losses = Tally { fights: 4, score: 0 }
  expect advice_for(tallies: [losses, losses, losses, Tally {}]).chance == 75
  turned = advice_for(tallies: [Tally {}, Tally {}, Tally {}, losses])
  expect (turned.chance, turned.reason) == (37, :not_worth_fee)
}

expect chance_needed(20, Fee {}) == 43
expect chance_needed(20, Fee { is_returned_on_win: false }) == 76
expect chance_needed(15, Fee { is_returned_on_win: false }) is none
