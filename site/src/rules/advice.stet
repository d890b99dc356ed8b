// Whether a dispute is worth contesting.
import json { Json }
import time { Date }
import ./cancellations
import ./checklist { Item }
import ./evidence { Evidence }
import ./facts { Facts }
import ./money { Amount, Usd }
import ./odds { Percent, Tallies }
import ./history
import ./viewings

pub type FeeAmount = Usd where 0 <= it <= 999_999.99, "Enter a fee from 0 to 999,999.99."

// What it costs to contest a dispute. Some processors give the fee back after a win in full.
pub data Fee { amount: FeeAmount = 15, is_returned_on_win: Bool = true }

// What the advice goes by, besides the facts. The checklist and the tallies are the complaint's.
pub data Terms { checklist: List<Item>, fee: Fee, tallies: Tallies, today: Date }

// The first of these that applies is the reason for the advice.
pub type Reason =
  | barred_by_cancellation
  | too_late
  | history_needed
  | unanswered
  | not_worth_fee
  | worth_fee

// Saved decisions and backups have the older name.
pub Reason is Json { barred_by_cancellation as "charged_after_cancelling" }

pub data Advice {
  evidence: Evidence,
  fee: Fee,
  chance: Percent,
  gain: Usd,
  reason: Reason,
  part_chance: Percent = 0,  // How much of the chance comes from wins in part, which return no fee.
}

pub Advice is Json

pub fn Advice.says_fight(self) -> Bool { @reason == :worth_fee }

pub fn Advice.fee_chance(self) -> Int { @chance - @part_chance }

pub table Verdict | label: Str       | heading: Str      | summary: Str {
  fight           | "Fight"          | "Fight this one"  | "to fight"
  accept          | "Accept"         | "Accept this one" | "to accept"
  history_needed  | "History needed" | "History needed"  | "that the history was needed"
}

pub fn Advice.verdict(self) -> Verdict {
  claim (result == :fight) == @says_fight()

  match @reason {
    :worth_fee => :fight
    :history_needed => :history_needed
    else => :accept
  }
}

pub fn advise(facts: Facts, terms: Terms) -> Advice {
  spec dispute = facts.dispute
  spec account = facts.account
  spec fee = terms.fee
  spec is_barred = cancellations.had_cancelled(account.history, dispute)
  claim if is_barred { not result.says_fight() }
  claim if result.reason == :barred_by_cancellation {
    result.evidence.cancellation(dispute) is not none
  }

  claim evidence.offers_no_outside_viewing(result.evidence, account.history, dispute)
  claim evidence.offers_no_outside_viewing(result.evidence, result.evidence.conflicts, dispute)

  // The gain counts on getting the fee back only by the chance of a win in full.
  claim result.fee_chance() == odds.fee_chance(result.evidence.strength, terms.tallies)
  spec fee_risk = if fee.is_returned_on_win { 100 - result.fee_chance() } else { 100 }
  spec gain_of_hundred = result.chance * dispute.amount.units - fee_risk * fee.amount.units
  claim result.gain.units == gain_of_hundred.floor_div(100)

  // The advice is to fight just when that's allowed, has an answer behind it, and pays on average.
  spec pays = gain_of_hundred >= 100
  spec is_answered = result.evidence.strength != :lacking
  spec has_history = not viewings.without_outside_viewing(account.history, dispute).is_empty()
    and not account.may_be_incomplete
  claim result.says_fight()
    == (not is_barred
      and has_history
      and terms.today <= dispute.respond_by
      and is_answered
      and pays)

  // Nobody is sent into a fight without the records that might show a cancellation.
  claim if result.says_fight() {
    not account.history.is_empty() and not account.may_be_incomplete
  }

  // Nobody is sent into a fight that would leave them no better off even if they won it.
  claim if result.says_fight() { fee.is_returned_on_win or dispute.amount > fee.amount }

  found = evidence.gather(terms.checklist, facts)
  chance = odds.chance(found.strength, terms.tallies)
  fee_chance = odds.fee_chance(found.strength, terms.tallies)
  gain = expected_gain(facts.dispute.amount, terms.fee, chance, fee_chance)
  reason = reason_for(
    found.cancellation(facts.dispute) is not none,
    facts.dispute.is_late(terms.today),
    facts.gap() is not none,
    found.strength == :lacking,
    gain > 0,
  )
  Advice { evidence: found, fee: terms.fee, chance, gain, reason, part_chance: chance - fee_chance }
}

table reason_for(
  was_cancelled: Bool,
  is_late: Bool,
  needs_history: Bool,
  is_lacking: Bool,
  pays: Bool,
) -> Reason {
  true | _    | _    | _    | _     => :barred_by_cancellation
  _    | true | _    | _    | _     => :too_late
  _    | _    | true | _    | _     => :history_needed
  _    | _    | _    | true | _     => :unanswered
  _    | _    | _    | _    | false => :not_worth_fee
  _    | _    | _    | _    | true  => :worth_fee
}

// How much better off a fight leaves the business than accepting does, on average. It's rounded
// down to a cent.
fn expected_gain(amount: Amount, fee: Fee, chance: Percent, fee_chance: Percent) -> Usd {
  fee_risk = if fee.is_returned_on_win { 100 - fee_chance } else { 100 }
  Usd.units((chance * amount.units - fee_risk * fee.amount.units).floor_div(100))
}

// What a win in full gains over accepting.
pub fn gain_if_won(amount: Amount, fee: Fee) -> Usd {
  if fee.is_returned_on_win { amount } else { amount - fee.amount }
}

// The lowest chance at which a fight pays, if any does, when up to `part_chance` of it comes from
// wins in part.
pub fn chance_needed(amount: Amount, fee: Fee, part_chance: Percent) -> Percent? {
  // A chance is shown as enough just if a fight gains at that chance.
  claim every chance in part_chance..=100 {
    (result is some(needed) and needed <= chance)
      == (expected_gain(amount, fee, chance, chance - part_chance) > 0)
  }

  for chance in 0..=100 {
    if expected_gain(amount, fee, chance, max(0, chance - part_chance)) > 0 { return chance }
  }

  none
}
