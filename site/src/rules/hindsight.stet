// A statement keeps the evidence of its day, so records that come later can show it to be wrong.
// That matters until the bank has answered.
import ./advice { Advice }
import ./cancellations { Cancellation }
import ./case { Case }
import ./charge_dates
import ./checks { Finding }
import ./evidence { Evidence }
import ./facts { Facts }
import ./history { Event }
import ./statement
import ./viewings

// The gravest comes first.
pub type Warning =
  | missed_cancellation(Cancellation)
  | outside_viewing
  | unsupported
  | stale_cancellation
  | missing_history

// The gravest thing that's now wrong with a fight's statement.
pub fn warning(case: Case, facts: Facts) -> Warning? {
  claim if result is not none { case.stage is :contested(_) }
  claim if cites_outside_viewing(case, facts.account.history) { result is not none }
  claim if case.stage is :contested(made) and made.advice.says_fight() and result is none {
    not facts.account.history.is_empty() and not facts.account.may_be_incomplete
  }

  // A statement with no warning cites only what's on record, and meets every check that it did.
  claim if result is none and case.stage is :contested(made) {
    (every refund in made.advice.evidence.refunds {
      history.includes(facts.account.history, refund)
    })
      and every filed in made.advice.evidence.findings {
        if filed.is_met {
          checks.examine(filed.item, facts).is_met
            and every exhibit in filed.exhibits { history.includes(facts.account.history, exhibit) }
        }
      }
  }

  // It also gives the cancellation and the return that a new one would, or none if that wouldn't.
  claim if result is none and case.stage is :contested(made) {
    made.advice.evidence.cancellation(facts.dispute)
      == evidence.gather([], facts).cancellation(facts.dispute)
  }

  :contested(filing) = case.stage else return none
  mistold = cancellation_warning(filing.advice.evidence, facts)
  if mistold is some(:missed_cancellation(_)) { return mistold }
  if cites_outside_viewing(case, facts.account.history) { return :outside_viewing }
  if not is_borne_out(filing.advice.evidence, facts) { return :unsupported }
  if mistold is not none { return mistold }
  if misses_history(filing.advice, facts) { :missing_history } else { none }
}

// Any difference between the statement's cancellation and the history's brings a warning. Whether
// the history's is later than any that the clerk knew of only decides which warning it is.
fn cancellation_warning(filed: Evidence, facts: Facts) -> Warning? {
  spec known = filed.cancellation(facts.dispute)
  claim (result is none) == (known == cancellations.find(facts.account.history, facts.dispute))
  claim if known is none {
    (result is some(:missed_cancellation(_)))
      == cancellations.had_cancelled(facts.account.history, facts.dispute)
  }

  claim if result is some(:missed_cancellation(named)) {
    known?.since != named.since
      and cancellations.cancelled_since(facts.account.history, facts.dispute) == named.since
  }

  told = filed.cancellation(facts.dispute)
  found = cancellations.find(facts.account.history, facts.dispute)
  if told == found { return none }
  now = found else return :stale_cancellation
  if told is some(was) and was.since >= now.since {
    :stale_cancellation
  } else {
    :missed_cancellation(now)
  }
}

// A clerk may fight in spite of a missing history, or of the cancellation that it might hold. So
// this is only for one who didn't know.
fn misses_history(given: Advice, facts: Facts) -> Bool {
  match facts.gap() {
    none => false
    some(:unreadable) => not (given.reason is :history_needed | :barred_by_cancellation)
    some(:no_records | :only_outside_viewing) => given.says_fight()
  }
}

fn is_borne_out(filed: Evidence, facts: Facts) -> Bool {
  filed.refunds.all(refund => history.includes(facts.account.history, refund))
    and filed.findings.all(was => not was.is_met or still_holds(was, facts))
}

// More records for a point do no harm, but each that it was made from has to count still.
fn still_holds(was: Finding, facts: Facts) -> Bool {
  claim if result {
    every exhibit in was.exhibits { history.includes(facts.account.history, exhibit) }
  }

  now = checks.examine(was.item, facts)
  now.is_met
    and now.payments() >= was.payments()
    and history.includes_all(now.exhibits, was.exhibits)
}

// Whether the statement cites viewing that the history now puts outside the billing period.
fn cites_outside_viewing(case: Case, events: [Event]) -> Bool {
  claim if result { case.stage is :contested(_) }
  claim if case.stage is :contested(_) and statement.of(case) is some(made) {
    result == not viewings.has_no_outside_viewing(made.records, events, case.dispute)
  }

  if case.stage is not :contested(_) { return false }
  filed = statement.of(case) else return false
  dates = charge_dates.of(events, case.dispute)
  filed.records.any(record => record.is_viewing() and not dates.paid_for(record.day))
}
