// The order in which the clerk meets the cases.
import time { Date }
import ./case { Case }

pub table Pile | label: Str  | when_empty: Str {
  open         | "Open"      | "No disputes are waiting for a decision."
  contested    | "Contested" | "No fights are waiting for a bank's answer."
  closed       | "Closed"    | "Accepted, won and lost disputes will collect here."
}

pub fn pile_of(case: Case) -> Pile {
  match case.stage {
    :open => :open
    :contested(_) => :contested
    :accepted(_) | :settled(_, _) => :closed
  }
}

// The nearest deadline comes first, then the longest wait for a bank, and then the latest closed.
pub fn list(cases: [Case], pile: Pile) -> List<Case> {
  claim is_permutation(result, cases.filter(case => pile_of(case) == pile))

  cases
    .filter(case => pile_of(case) == pile)
    .sorted_by(case => (urgency(case), copy case.dispute.id))
}

fn urgency(case: Case) -> Int {
  match case.stage {
    :open => case.dispute.respond_by.day_number()
    :contested(made) => made.day.day_number()
    :accepted(made) => -made.day.day_number()
    :settled(_, outcome) => -outcome.day.day_number()
  }
}

pub fn time_left(respond_by: Date, today: Date) -> Text {
  match time.days_between(today, respond_by) {
    0 => "Due today"
    1 => "Due tomorrow"
    left if left < 0 => "Deadline passed"
    left => "{left} days left"
  }
}
