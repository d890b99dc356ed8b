// When a cancellation counts against the disputed charge, and whether the customer came back.
import time { Date }
import ./charge_dates { ChargeDates, began_since, was_charged_since }
import ./dispute { Dispute }
import ./history { Event }

// All that's known about the latest cancellation that counts. The advice, the statement and its
// warning each put this into their own words.
pub data Cancellation {
  since: Date,  // The day on which it took effect.
  sequel: Sequel,
  rejoined_on: Date?,  // A sign-up from then up to the day of the charge.
}

// What came once a cancellation had taken effect: the charge, or else the start of its period. It's
// `recorded` if it did so only by the history's day for it, and not by the dispute's.
pub type Sequel = charge | recorded_charge(on: Date) | period | recorded_period(first: Date)

pub fn find(history: [Event], dispute: Dispute) -> Cancellation? {
  claim (result is not none) == had_cancelled(history, dispute)
  claim result?.since == cancelled_since(history, dispute)

  // The charge is said to have come after it just if it did.
  claim if result is some(found) {
    (found.sequel is :charge | :recorded_charge(_))
      == was_charged_since(found.since, history, dispute)
  }

  since = try cancelled_since(history, dispute)
  dates = charge_dates.of(history, dispute)
  Cancellation {
    since,
    sequel: sequel_to(since, dates, dispute),
    rejoined_on: if rejoined_on(history, since) is some(day) and day <= dates.charged_on {
      day
    } else {
      none
    },
  }
}

// A cancellation counts against the charge if it took effect by this day.
pub fn cutoff(dates: ChargeDates) -> Date {
  claim every day: Date {
    (day <= result) == (day <= dates.charged_on or day <= dates.first)
  }

  max(dates.charged_on, dates.first)
}

// This is for a cancellation that counts.
pub fn sequel_to(effective: Date, dates: ChargeDates, dispute: Dispute) -> Sequel {
  if effective <= dispute.charged_on { return :charge }
  if effective <= dates.charged_on { return :recorded_charge(dates.charged_on) }
  if effective <= dispute.period.first { return :period }
  :recorded_period(dates.first)
}

// The day on which the latest cancellation took effect, of those that count against the charge.
// Signing up again doesn't wipe one out.
pub fn cancelled_since(history: [Event], dispute: Dispute) -> Date? {
  claim (result is not none) == had_cancelled(history, dispute)
  claim if result is some(since) {
    counts_against_charge(since, history, dispute)
      and history.any(it => it.kind == :cancelled(since))
  }

  claim every event in history {
    if event.kind is :cancelled(effective) and counts_against_charge(effective, history, dispute) {
      result is some(since) and effective <= since
    }
  }

  last_day = cutoff(charge_dates.of(history, dispute))
  var latest: Date? = none
  for event in history {
    if event.kind is :cancelled(effective) and effective <= last_day {
      latest = max(effective, latest else effective)
    }
  }

  latest
}

// The first day, from this one on, on which a former customer signed up again.
pub fn rejoined_on(history: [Event], since: Date) -> Date? {
  // Nobody is said to have come back unless they were a customer before, and signed up that day.
  claim if result is some(day) {
    since <= day
      and history.any(event => event.kind is :signed_up(_, _) and event.day == day)
      and history.any(event => event.kind is :signed_up(_, _) | :cancelled(_) and event.day < day)
  }

  // Nor if that sign-up was cancelled afterward, from its first day.
  claim if result is some(day) {
    every event in history {
      if event.kind is :cancelled(effective) and event.day > day { effective > day }
    }
  }

  changes = history.filter(event => event.starts_or_ends_subscription())
  returns = changes.filter(event => event.day >= since and is_return(event, changes))
  returns.map(event => event.day).min()
}

// A cancellation may take effect from the very day of a sign-up, which is then the one that it
// ends.
fn is_return(event: Event, changes: [Event]) -> Bool {
  day = event.day
  event.kind is :signed_up(_, _)
    and changes.any(other => other.day < day)
    and not changes.any(
      other => other.kind is :cancelled(effective) and effective <= day < other.day
    )
}

// The claims use these definitions, which are written apart from the code that they check.

// Some cancellation took effect by the day of the charge, or by the first day that it paid for.
pub spec fn had_cancelled(history: [Event], dispute: Dispute) -> Bool {
  any event in history {
    event.kind is :cancelled(effective) and counts_against_charge(effective, history, dispute)
  }
}

spec fn counts_against_charge(effective: Date, history: [Event], dispute: Dispute) -> Bool {
  was_charged_since(effective, history, dispute) or began_since(effective, history, dispute)
}
