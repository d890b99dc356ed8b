// The reason for a piece of advice, in words.
import time { Date }
import ./advice { Advice }
import ./cancellations
import ./case { Case }
import ./days { long }
import ./dispute { Dispute }
import ./evidence { Evidence }
import ./facts { Facts }
import ./hindsight { Warning }
import ./ledger
import ./money { dollars }
import ./reference { are_same }
import ./refunds
import ./wording

const history_needed = "The account's history is needed first. Without it, a fight isn't advised."

pub fn why(given: Advice, dispute: Dispute) -> Text {
  match given.reason {
    :barred_by_cancellation => {
      found =
        given.evidence.cancellation(dispute) else panic("`advise` gives this reason only for one")
      sequel = match found.sequel {
        :charge => "this charge came after it"
        :recorded_charge(on) => "the history has this charge after it, on {long(on)}"
        :period => "this charge paid for a period that began on {long(dispute.period.first)}"
        :recorded_period(first) =>
          "the history has this charge paying for a period that began on {long(first)}"
      }

      "A cancellation took effect on {long(found.since)}, and {sequel}."
    }
    :too_late => "The bank stopped taking evidence after {long(dispute.respond_by)}."
    :history_needed => history_needed
    :unanswered => match evidence.missing_essential(given.evidence.findings) {
      some(item) => "The history fails an essential check: “{item.label()}”."
      none => "Nothing on the checklist is met, so there's no answer to give."
    }
    :not_worth_fee if given.gain == 0 => "On average, a fight would only break even."
    :not_worth_fee => "It isn't worth the {dollars(given.fee.amount)} fee. On average, a fight loses {dollars(-given.gain)}."
    :worth_fee => "It's worth the {dollars(given.fee.amount)} fee. On average, a fight gains {dollars(given.gain)}."
  }
}

// What else the clerk should know before deciding, in the order that it's shown.
pub fn caveats(given: Advice, facts: Facts) -> List<Text> {
  (found, dispute) = (given.evidence, facts.dispute)
  notes = [
    dates_note(found, dispute),
    amount_note(facts),
    rivals_note(facts),
    rejoining_note(found, dispute),
    refund_note(found, dispute),
  ]
  history_notes(given, facts) + notes.filter_map(note => note)
}

fn history_notes(given: Advice, facts: Facts) -> List<Text> {
  gap = facts.gap() else return []
  note = match gap {
    :unreadable => "Some or all of this account's saved history can't be read."
    :no_records => "This account has no history yet, so there's nothing to check."
    :only_outside_viewing =>
      "This account's only records are of viewing outside the billing period."
  }

  if given.reason == :history_needed { [note] } else { [note, history_needed] }
}

fn dates_note(found: Evidence, dispute: Dispute) -> Text? {
  if found.conflicts.is_empty() { return none }
  versions = found.conflicts.filter_map(record => {
    :charged(_, _, period) = record.kind else return none
    "on {long(record.day)}, for {period.text()}"
  })

  dates = found.dates(dispute)
  cutoff = long(cancellations.cutoff(dates))
  viewing = match dates.agreed_period() {
    some(period) => "viewing counts only from {period.text()}"
    none => "no viewing counts, since the periods share no day"
  }

  "The dates disagree: the history has this charge {versions.join(", and ")}. "
    + "To be safe, cancellations count up to {cutoff}, and {viewing}."
}

fn amount_note(facts: Facts) -> Text? {
  largest = try refunds.largest_charge(facts.account.history, facts.dispute)
  disputed = facts.dispute.amount
  if largest >= disputed { return none }
  "The charge on record is only {dollars(largest)}, but {dollars(disputed)} is disputed."
}

fn rivals_note(facts: Facts) -> Text? {
  rivals = facts.account.disputes
    .filter(other => other.id != facts.dispute.id and are_same(other.charge, facts.dispute.charge))
    .map(other => copy other.id)
    .sorted()
  if rivals.is_empty() { return none }
  "This charge is also disputed in {rivals.join(", ")}, so it may be paid back twice."
}

fn rejoining_note(found: Evidence, dispute: Dispute) -> Text? {
  day = try found.cancellation(dispute)?.rejoined_on
  "The customer signed up again on {long(day)}. The advice doesn't allow for that, so read the history."
}

fn refund_note(found: Evidence, dispute: Dispute) -> Text? {
  if found.refunds.is_empty() { return none }
  refunded = wording.refunded(found.refunds, dispute)
  "{refunded} of this charge has been refunded already, and accepting may pay that twice."
}

pub fn warning(given: Warning) -> Text {
  match given {
    :missed_cancellation(found) => {
      when = match found.sequel {
        :charge | :recorded_charge(_) => "before this charge"
        :period | :recorded_period(_) => "by the first day that this charge paid for"
      }

      "The history now shows a cancellation that took effect on {long(found.since)}, {when}."
    }
    :outside_viewing => "The history now gives this charge another billing period, and the statement cites viewing outside it."
    :unsupported => "The account's records have changed, and no longer bear out the statement."
    :stale_cancellation => "What the statement says about a cancellation, or about signing up again, no longer matches the history."
    :missing_history =>
      "The account's history is missing or can't all be read, and may hold a cancellation."
  }
}

// Where a case's money stands. Only one that can be sent in time says to send it.
pub fn progress(case: Case, has_warning: Bool, today: Date) -> Text {
  (amount, fee) = (dollars(case.dispute.amount), ledger.fee_paid(case))
  deadline = long(case.dispute.respond_by)
  match case.stage {
    :open => "{amount} is waiting for a decision."
    :accepted(_) => "The customer keeps {amount}, and there's no fee to pay."
    :contested(_) if case.is_sent() => "{amount} is at stake, until the bank answers."
    :contested(_) if case.dispute.is_late(today) =>
      "{amount} is at stake. The bank stopped taking evidence after {deadline}."
    :contested(_) if has_warning => "{amount} is at stake, and a warning holds up the statement."
    :contested(_) => "{amount} is at stake. Send the bank the statement by {deadline}."
    :settled(_, outcome) => {
      cost = if case.is_sent() {
        "The fight cost {if fee == 0 { "nothing" } else { dollars(fee) }}."
      } else {
        "The fight isn't marked as sent, so it isn't counted: it costs no fee and changes no chance."
      }

      "On {long(outcome.day)}, {dollars(outcome.recovered)} of {amount} came back. {cost}"
    }
  }
}
