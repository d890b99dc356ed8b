// Small builders for the tests. Their days are in 2026, and are written as "03-10".
import time { Date }
import ./days { Period }
import ./dispute { Complaint, Dispute }
import ./history { Event, Minutes }
import ./money { Amount }

pub fn day(month_and_day: Str) -> Date {
  Date.parse("2026-{month_and_day}") else panic("that isn't a day")
}

pub fn period(first: Str, last: Str) -> Period { Period { first: day(first), last: day(last) } }

// The charge "ch_3" of March 10, which paid for March 10 to April 9.
pub fn march_dispute(complaint: Complaint = :cancelled, amount: Amount = 20) -> Dispute {
  Dispute {
    id: "D-1",
    account: "A-1",
    customer: "Ada Quill",
    complaint,
    amount,
    charge: "ch_3",
    charged_on: day("03-10"),
    period: period("03-10", "04-09"),
    opened_on: day("04-15"),
    respond_by: day("04-25"),
  }
}

pub fn signed_up(on: Str) -> Event { Event { day: day(on), kind: :signed_up("Standard", "TV") } }

pub fn charged(charge: Str, first: Str, last: Str) -> Event {
  Event { day: day(first), kind: :charged(charge, 20, period(first, last)) }
}

pub fn reminded(on: Str) -> Event { Event { day: day(on), kind: :reminded } }

pub fn cancelled(on: Str, effective: Str) -> Event {
  Event { day: day(on), kind: :cancelled(day(effective)) }
}

pub fn refunded(on: Str, charge: Str, amount: Amount) -> Event {
  Event { day: day(on), kind: :refunded(charge, amount) }
}

pub fn watched(on: Str, minutes: Minutes, device: Str = "TV", title: Str = "Tides") -> Event {
  Event { day: day(on), kind: :watched(title, minutes, device) }
}
