// Small builders for the tests. Their days are in 2026, and are written as "03-10".
import time { Date }
import ./advice { Fee, Terms }
import ./case { Case, Outcome }
import ./checklist { Item }
import ./days { Period }
import ./dispute { Complaint, Dispute }
import ./facts { Account, Facts }
import ./history { Event, Minutes }
import ./money { Amount, Usd }
import ./odds { Tally }

// The first line of a file of disputes.
pub const dispute_heading = "dispute,account,customer,complaint,amount,charge,charged_on,period_start,period_end,opened_on,respond_by"

pub fn day(month_and_day: Str) -> Date {
  Date.parse("2026-{month_and_day}") else panic("that isn't a day")
}

pub fn period(first: Str, last: Str) -> Period { Period { first: day(first), last: day(last) } }

// The charge "ch_3" of March 10, which paid for March 10 to April 9.
pub fn march_dispute(complaint: Complaint = :cancelled, amount: Amount = 20) -> Dispute {
  Dispute {
    id: "D-1",
    account: "A-1",
    customer: "Ada Quill",
    complaint,
    amount,
    charge: "ch_3",
    charged_on: day("03-10"),
    period: period("03-10", "04-09"),
    opened_on: day("04-15"),
    respond_by: day("04-25"),
  }
}

pub fn signed_up(on: Str) -> Event { Event { day: day(on), kind: :signed_up("Standard", "TV") } }

pub fn charged(charge: Str, first: Str, last: Str) -> Event {
  Event { day: day(first), kind: :charged(charge, 20, period(first, last)) }
}

pub fn reminded(on: Str) -> Event { Event { day: day(on), kind: :reminded } }

pub fn cancelled(on: Str, effective: Str) -> Event {
  Event { day: day(on), kind: :cancelled(day(effective)) }
}

pub fn refunded(on: Str, charge: Str, amount: Amount) -> Event {
  Event { day: day(on), kind: :refunded(charge, amount) }
}

pub fn watched(on: Str, minutes: Minutes, device: Str = "TV", title: Str = "Tides") -> Event {
  Event { day: day(on), kind: :watched(title, minutes, device) }
}

// For drawn tests: a record from the few days around the charge, so that days often tie.
pub type NearDay = Int where 8 <= it <= 13

pub type NearRecord =
  | sign_up(on: NearDay)
  | cancellation(on: NearDay, effective: NearDay)
  | charge(on: NearDay, first: NearDay)

pub fn in_march(on: NearDay) -> Text { "03-{on.zero_pad(2)}" }

pub fn NearRecord.event(self) -> Event {
  match self {
    :sign_up(on) => signed_up(in_march(on))
    :cancellation(on, effective) => cancelled(in_march(on), in_march(effective))
    :charge(on, first) => Event {
      ..charged("ch_3", in_march(first), "04-09"),
      day: day(in_march(on)),
    }
  }
}

// It has strong evidence against the complaint of having cancelled.
pub fn strong_account() -> Account {
  Account {
    history: [signed_up("01-10"), reminded("03-03"), watched("03-09", 45), watched("03-12", 90)],
  }
}

// On April 20, with the standard fee and no outcomes.
pub fn april_terms(items: List<Item> = checklist.standard(:cancelled)) -> Terms {
  Terms { checklist: items, fee: Fee {}, tallies: [Tally {}; 4], today: day("04-20") }
}

pub fn facts_of(history: [Event], dispute: Dispute = march_dispute()) -> Facts {
  Facts { dispute, account: Account { history } }
}

pub fn outcome(recovered: Usd) -> Outcome { Outcome { day: day("05-20"), recovered } }

pub fn contested(
  dispute: Dispute = march_dispute(),
  account: Account = strong_account(),
  terms: Terms = april_terms(),
) -> Case {
  var fought = Case(dispute)
  expect fought.decide(:fight, account, terms)
  fought
}

// It's sent on the day of its decision.
pub fn sent(
  dispute: Dispute = march_dispute(),
  account: Account = strong_account(),
  terms: Terms = april_terms(),
) -> Case {
  var fought = contested(dispute, account, terms)
  expect fought.mark_sent(terms.today, terms.today)
  fought
}
