// The order in which the clerk meets the cases.
import time { Date }
import ./case { Case }

pub table Pile | label: Str  | when_empty: Str {
  open         | "Open"      | "No disputes are waiting for a decision."
  to_send      | "To send"   | "No fights are waiting to be sent."
  contested    | "Contested" | "No fights are waiting for a bank's answer."
  closed       | "Closed"    | "Accepted, won and lost disputes will collect here."
}

pub fn pile_of(case: Case) -> Pile {
  match case.stage {
    :open => :open
    :contested(_) => if case.is_sent() { :contested } else { :to_send }
    :accepted(_) | :settled(_, _) => :closed
  }
}

// The nearest deadline comes first, then the longest wait for a bank, and then the latest closed.
pub fn list(cases: [Case], pile: Pile) -> List<Case> {
  claim is_permutation(result, cases.filter(case => pile_of(case) == pile))

  cases
    .filter(case => pile_of(case) == pile)
    .sorted_by(case => (urgency(case), copy case.dispute.id))
}

fn urgency(case: Case) -> Int {
  number = day_of(case).day_number()
  if pile_of(case) == :closed { -number } else { number }
}

// The day that a case's row goes by: its deadline, or else the day that it was sent or closed.
pub fn day_of(case: Case) -> Date {
  match case.stage {
    :open | :contested(_) => case.sent_on() else case.dispute.respond_by
    :accepted(made) => made.day
    :settled(_, outcome) => outcome.day
  }
}

// Whether the clerk has something to do by the case's deadline.
pub fn is_due(case: Case) -> Bool { pile_of(case) is :open | :to_send }

pub fn time_left(case: Case, today: Date) -> Text {
  if case.dispute.is_late(today) {
    return if case.stage is :open { "Deadline passed" } else { "Missed" }
  }

  match time.days_between(today, case.dispute.respond_by) {
    0 => "Due today"
    1 => "Due tomorrow"
    left => "{left} days left"
  }
}
