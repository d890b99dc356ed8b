// A statement keeps the evidence of its day, so records that come later can show it to be wrong.
// That matters until the bank has answered.
import time { Date }
import ./case { Case }
import ./history { Event }
import ./statement

// The day on which a cancellation took effect before the charge, if the fight was begun without
// knowing of one.
pub fn missed_cancellation(case: Case, events: [Event]) -> Date? {
  spec was_unknown = case.stage is :contested(made) and made.advice.evidence.cancelled_since is none
  claim (result is not none)
    == (was_unknown and history.was_charged_after_cancelling(events, case.dispute))

  :contested(filing) = case.stage else return none
  if filing.advice.evidence.cancelled_since is not none { return none }
  history.cancelled_since(events, case.dispute)
}

// Whether the statement cites viewing that the history now puts outside the billing period.
pub fn cites_outside_viewing(case: Case, events: [Event]) -> Bool {
  claim if result { case.stage is :contested(_) }
  claim if case.stage is :contested(_) and statement.of(case) is some(made) {
    result == not history.has_no_outside_viewing(made.records, events, case.dispute)
  }

  if case.stage is not :contested(_) { return false }
  filed = statement.of(case) else return false
  agreed = history.agreed_period(events, case.dispute)
  filed.records.any(record => record.is_viewing() and not (agreed?.has(record.day) else false))
}
