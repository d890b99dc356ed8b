// When the disputed charge was made, and which days it paid for. The dispute dates its charge, and
// so does each record of that charge. The desk can't tell which is right, so a rule has to hold by
// all of them.
import time { Date }
import ./days { Period }
import ./dispute { Dispute }
import ./history { Event, is_one_charge }

pub data ChargeDates {
  charged_on: Date,  // The latest day that's given for the charge.
  first: Date,       // The latest that's given for the start of its period.
  last: Date,        // The earliest that's given for the end, which may come before `first`.
}

pub fn of(history: [Event], dispute: Dispute) -> ChargeDates {
  claim every day: Date {
    (day <= result.charged_on) == was_charged_since(day, history, dispute)
  }

  claim every day: Date { (day <= result.first) == began_since(day, history, dispute) }
  claim every day: Date { (day <= result.last) == runs_through(day, history, dispute) }
  claim every day: Date {
    result.paid_for(day) == is_in_billing_period(day, history, dispute)
  }

  var charged_on = dispute.charged_on, first = dispute.period.first, last = dispute.period.last
  for event in history {
    period = event.period_of(dispute.charge) else continue
    charged_on = max(charged_on, event.day)
    first = max(first, period.first)
    last = min(last, period.last)
  }

  ChargeDates { charged_on, first, last }
}

// Whether every period that's given has this day.
pub fn ChargeDates.paid_for(self, day: Date) -> Bool { @first <= day <= @last }

// The days that every period has, or none if they share none.
pub fn ChargeDates.agreed_period(self) -> Period? {
  claim every day: Date {
    (result is some(period) and period.has(day)) == @paid_for(day)
  }

  if @first <= @last { Period { first: @first, last: @last } } else { none }
}

// The records of the disputed charge that give it another day or another period.
pub fn conflicts(history: [Event], dispute: Dispute) -> List<Event> {
  claim every event in result { history.has(event) }
  claim every day: Date {
    is_in_billing_period(day, result, dispute) == is_in_billing_period(day, history, dispute)
  }

  // Any other record of the charge only repeats the dispute's dates, so these date the charge just
  // as the whole history does.
  claim of(result, dispute) == of(history, dispute)

  found = history.filter(event => is_conflict(event, dispute))
  proof dates_are_alike(found, history, dispute)
  found
}

pub fn is_conflict(event: Event, dispute: Dispute) -> Bool {
  period = event.period_of(dispute.charge) else return false
  event.day != dispute.charged_on or period != dispute.period
}

// The claims use these definitions, which are written apart from the code that they check.

// The dispute, and every record of its charge, has this day in the period that was paid for.
pub spec fn is_in_billing_period(day: Date, history: [Event], dispute: Dispute) -> Bool {
  dispute.period.first <= day <= dispute.period.last and every record in history {
    if record.kind is :charged(charge, _, period) and is_one_charge(charge, dispute.charge) {
      period.first <= day <= period.last
    }
  }
}

// The dispute, or some record of its charge, has the period beginning on this day or a later one.
pub spec fn began_since(day: Date, history: [Event], dispute: Dispute) -> Bool {
  day <= dispute.period.first or any record in history {
    record.kind is :charged(charge, _, period)
      and is_one_charge(charge, dispute.charge)
      and day <= period.first
  }
}

// The dispute, and every record of its charge, has the period ending on this day or a later one.
spec fn runs_through(day: Date, history: [Event], dispute: Dispute) -> Bool {
  day <= dispute.period.last and every record in history {
    if record.kind is :charged(charge, _, period) and is_one_charge(charge, dispute.charge) {
      day <= period.last
    }
  }
}

// The dispute, or some record of its charge, has the charge on this day or a later one.
pub spec fn was_charged_since(day: Date, history: [Event], dispute: Dispute) -> Bool {
  day <= dispute.charged_on or any record in history {
    record.kind is :charged(charge, _, _)
      and is_one_charge(charge, dispute.charge)
      and day <= record.day
  }
}

// A part of a history gives the same dates as the whole, so long as it has all of the conflicts.
pub proof fn dates_are_alike(part: [Event], whole: [Event], dispute: Dispute) {
  require every event in part { whole.has(event) }
  require every event in whole { part.has(event) or not is_conflict(event, dispute) }
  claim of(part, dispute) == of(whole, dispute)

  prove every day: Date {
    was_charged_since(day, part, dispute) == was_charged_since(day, whole, dispute)
  }

  prove every day: Date {
    began_since(day, part, dispute) == began_since(day, whole, dispute)
  }

  prove every day: Date {
    runs_through(day, part, dispute) == runs_through(day, whole, dispute)
  }

  // Each of the three dates is then no later than its counterpart, and no earlier.
  spec one = of(part, dispute)
  spec other = of(whole, dispute)
  prove one.charged_on <= other.charged_on and other.charged_on <= one.charged_on
  prove one.first <= other.first and other.first <= one.first
  prove one.last <= other.last and other.last <= one.last
}
