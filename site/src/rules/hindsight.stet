// A statement keeps the evidence of its day, so records that come later can show it to be wrong.
// That matters until the bank has answered.
import time { Date }
import ./advice { Advice }
import ./cancellations { Sequel }
import ./case { Case }
import ./charge_dates
import ./checks { Finding }
import ./evidence { Evidence }
import ./facts { Facts }
import ./history { Event }
import ./statement
import ./viewings

pub type Warning =
  | missed_cancellation(since: Date, sequel: Sequel)
  | outside_viewing
  | unsupported
  | stale_cancellation
  | missing_history

// The gravest thing that's now wrong with a fight's statement.
pub fn warning(case: Case, facts: Facts) -> Warning? {
  claim if result is not none { case.stage is :contested(_) }
  claim if missed_cancellation(case, facts.account.history) is not none { result is not none }
  claim if cites_outside_viewing(case, facts.account.history) { result is not none }
  claim if case.stage is :contested(made) and made.advice.says_fight() and result is none {
    not facts.account.history.is_empty() and not facts.account.is_unreadable
  }

  // A statement with no warning cites only what's on record, and meets every check that it did.
  claim if result is none and case.stage is :contested(made) {
    (every refund in made.advice.evidence.refunds {
      history.includes(facts.account.history, refund)
    })
      and every filed in made.advice.evidence.findings {
        if filed.is_met {
          checks.examine(filed.item, facts).is_met
            and every exhibit in filed.exhibits { history.includes(facts.account.history, exhibit) }
        }
      }
  }

  // It also gives the cancellation and the return that a new one would, or none if that wouldn't.
  claim if result is none and case.stage is :contested(made) {
    spec fresh = evidence.gather([], facts)
    made.advice.evidence.cancelled_since == fresh.cancelled_since
      and if fresh.cancelled_since is not none {
        made.advice.evidence.rejoined_on == fresh.rejoined_on
      }
  }

  if missed_cancellation(case, facts.account.history) is some(since) {
    dates = charge_dates.of(facts.account.history, case.dispute)
    return :missed_cancellation(since, cancellations.sequel_to(since, dates, case.dispute))
  }

  if cites_outside_viewing(case, facts.account.history) { return :outside_viewing }
  :contested(filing) = case.stage else return none
  if not is_borne_out(filing.advice.evidence, facts) { return :unsupported }
  if not is_disclosure_current(filing.advice.evidence, facts) { return :stale_cancellation }
  if misses_history(filing.advice, facts) { :missing_history } else { none }
}

// A clerk may fight in spite of a missing history, or of the cancellation that it might hold. So
// this is only for one who didn't know.
fn misses_history(given: Advice, facts: Facts) -> Bool {
  match facts.gap() {
    none => false
    some(:unreadable) => not (given.reason is :history_needed | :charged_after_cancelling)
    some(:no_records | :only_outside_viewing) => given.says_fight()
  }
}

fn is_borne_out(filed: Evidence, facts: Facts) -> Bool {
  filed.refunds.all(refund => history.includes(facts.account.history, refund))
    and filed.findings.all(was => not was.is_met or still_holds(was, facts))
}

// No checklist has a say in what's disclosed.
fn is_disclosure_current(filed: Evidence, facts: Facts) -> Bool {
  statement.disclosure(filed, facts.dispute)
    == statement.disclosure(evidence.gather([], facts), facts.dispute)
}

// More records for a point do no harm, but each that it was made from has to count still.
fn still_holds(was: Finding, facts: Facts) -> Bool {
  claim if result {
    every exhibit in was.exhibits { history.includes(facts.account.history, exhibit) }
  }

  now = checks.examine(was.item, facts)
  now.is_met
    and now.payments() >= was.payments()
    and history.includes_all(now.exhibits, was.exhibits)
}

// The day on which the latest cancellation that counts took effect, if the fight was begun without
// knowing of one so late.
fn missed_cancellation(case: Case, events: [Event]) -> Date? {
  spec was_unknown = case.stage is :contested(made) and made.advice.evidence.cancelled_since is none
  claim if was_unknown {
    (result is not none) == cancellations.had_cancelled(events, case.dispute)
  }

  claim if result is some(since) {
    case.stage is :contested(made)
      and made.advice.evidence.cancelled_since != since
      and cancellations.cancelled_since(events, case.dispute) == since
  }

  :contested(filing) = case.stage else return none
  since = try cancellations.cancelled_since(events, case.dispute)
  if filing.advice.evidence.cancelled_since is some(known) and known >= since {
    none
  } else {
    since
  }
}

// Whether the statement cites viewing that the history now puts outside the billing period.
fn cites_outside_viewing(case: Case, events: [Event]) -> Bool {
  claim if result { case.stage is :contested(_) }
  claim if case.stage is :contested(_) and statement.of(case) is some(made) {
    result == not viewings.has_no_outside_viewing(made.records, events, case.dispute)
  }

  if case.stage is not :contested(_) { return false }
  filed = statement.of(case) else return false
  dates = charge_dates.of(events, case.dispute)
  filed.records.any(record => record.is_viewing() and not dates.paid_for(record.day))
}
