// What has happened on an account, and what that means for a dispute.
import json { Json }
import time { Date }
import ./charge_dates { ChargeDates, began_since, is_in_billing_period, was_charged_since }
import ./days { Period }
import ./dispute { Dispute }
import ./money { Amount, Usd }
import ./reference { are_same }

pub type Minutes = Int where 1 <= it <= 1440, "must be from 1 to 1,440"

pub type Kind =
  | signed_up(plan: Text, device: Text)
  | charged(charge: Text, amount: Amount, period: Period)
  | reminded                    // The customer was told that the subscription would renew.
  | cancelled(effective: Date)  // It takes effect at the start of that day.
  | refunded(charge: Text, amount: Amount)
  | watched(title: Text, minutes: Minutes, device: Text)

pub data Event { day: Date, kind: Kind }
pub Event is Json

pub fn Event.is_viewing(self) -> Bool { @kind is :watched(_, _, _) }

pub fn Event.starts_or_ends_subscription(self) -> Bool { @kind is :signed_up(_, _) | :cancelled(_) }

pub fn Event.is_charge(self, charge: Str) -> Bool {
  @kind is :charged(charged, _, _) and are_same(charged, charge)
}

// The same record, with another spelling for the charge that it names, if any.
pub fn Event.respelled(self, spell: fn(Str) -> Text) -> Event {
  match @kind {
    :charged(charge, amount, period) => Event {
      day: @day,
      kind: :charged(spell(charge), amount, period),
    }
    :refunded(charge, amount) => Event { day: @day, kind: :refunded(spell(charge), amount) }
    else => self
  }
}

pub fn Event.folded(self) -> Event { @respelled(reference.folded) }

// Two records are one if they differ only in a reference's capitals.
pub fn Event.is_same(self, other: Event) -> Bool {
  @day == other.day and @folded() == other.folded()
}

pub fn includes(history: [Event], event: Event) -> Bool {
  history.any(other => other.is_same(event))
}

// A statement may cite thousands of records, so this doesn't search for each in turn.
pub fn includes_all(history: [Event], events: [Event]) -> Bool {
  claim result == every event in events { includes(history, event) }

  known = Set.of(history.map(event => event.folded()))
  events.all(event => known.has(event.folded()))
}

pub fn Event.minutes(self) -> Int {
  if @kind is :watched(_, minutes, _) { minutes } else { 0 }
}

// How much the event says that this charge was for.
pub fn Event.charge_of(self, charge: Str) -> Usd {
  if @kind is :charged(charged, amount, _) and are_same(charged, charge) { amount } else { 0 }
}

// The period that the event says this charge paid for, or none if it isn't a record of this charge.
pub fn Event.period_of(self, charge: Str) -> Period? {
  if @kind is :charged(charged, _, period) and are_same(charged, charge) { period } else { none }
}

// How much of this charge the event gave back.
pub fn Event.refund_of(self, charge: Str) -> Usd {
  if @kind is :refunded(refunded, amount) and are_same(refunded, charge) { amount } else { 0 }
}

// The claims use these definitions, which are written apart from the code that they check.

// Two references are to one charge if they differ only in the case of A to Z.
pub spec fn is_one_charge(one: Str, other: Str) -> Bool { one.bytes.equals_no_case_ascii(other) }

// None of these events is viewing from outside the disputed billing period.
pub spec fn has_no_outside_viewing(events: [Event], history: [Event], dispute: Dispute) -> Bool {
  every event in events { not is_outside_viewing(event, history, dispute) }
}

pub spec fn without_outside_viewing(history: [Event], dispute: Dispute) -> [Event] {
  history.filter(event => not is_outside_viewing(event, history, dispute))
}

spec fn is_outside_viewing(event: Event, history: [Event], dispute: Dispute) -> Bool {
  event.kind is :watched(_, _, _) and not is_in_billing_period(event.day, history, dispute)
}

// Some cancellation took effect by the day of the charge, or by the first day that it paid for.
pub spec fn had_cancelled(history: [Event], dispute: Dispute) -> Bool {
  any event in history {
    event.kind is :cancelled(effective) and is_early_enough(effective, history, dispute)
  }
}

spec fn is_early_enough(effective: Date, history: [Event], dispute: Dispute) -> Bool {
  was_charged_since(effective, history, dispute) or began_since(effective, history, dispute)
}

// We hold none of the charge, whether by the dispute's amount or by any record of it.
pub spec fn was_refunded_in_full(records: [Event], dispute: Dispute) -> Bool {
  spec refunded = records.sum(event => event.refund_of(dispute.charge))
  refunded >= dispute.amount and every record in records {
    if record.kind is :charged(charge, amount, _) and is_one_charge(charge, dispute.charge) {
      refunded >= amount
    }
  }
}

// Whether a sum is all of the charge. After a smaller refund, the dispute may be over the rest.
pub fn covers_charge(sum: Usd, history: [Event], dispute: Dispute) -> Bool {
  sum >= dispute.amount and history.all(event => event.charge_of(dispute.charge) <= sum)
}

// The most that any record gives for the disputed charge, or none if it isn't on record.
pub fn largest_charge(history: [Event], dispute: Dispute) -> Usd? {
  records = history.filter(event => event.is_charge(dispute.charge))
  records.map(record => record.charge_of(dispute.charge)).max()
}

// A cancellation counts against the charge if it took effect by this day.
pub fn cancellation_cutoff(dates: ChargeDates) -> Date { max(dates.charged_on, dates.first) }

// What came once a cancellation had taken effect: the charge, or else the start of its period. It's
// `recorded` if it did so only by the history's day for it, and not by the dispute's.
pub type Sequel = charge | recorded_charge(on: Date) | period | recorded_period(first: Date)

// This is for a cancellation that counts.
pub fn sequel_to(effective: Date, dates: ChargeDates, dispute: Dispute) -> Sequel {
  claim (result is :charge | :recorded_charge(_))
    == (effective <= dispute.charged_on or effective <= dates.charged_on)

  if effective <= dispute.charged_on { return :charge }
  if effective <= dates.charged_on { return :recorded_charge(dates.charged_on) }
  if effective <= dispute.period.first { return :period }
  :recorded_period(dates.first)
}

// The part of a history that may be used as evidence, which is all but the viewing outside the
// disputed period.
pub fn admissible(history: [Event], dispute: Dispute) -> List<Event> {
  claim result == without_outside_viewing(history, dispute)

  dates = charge_dates.of(history, dispute)
  history.filter(event => not event.is_viewing() or dates.paid_for(event.day))
}

// Viewing outside the period mustn't sway the advice, so it doesn't make a history by itself.
pub fn is_missing(history: [Event], dispute: Dispute) -> Bool {
  admissible(history, dispute).is_empty()
}

// A search that never picks outside viewing finds the same records without it.
pub proof fn search_is_unswayed(history: [Event], dispute: Dispute, picks: fn(Event) -> Bool) {
  require every event in history {
    not (picks(event) and is_outside_viewing(event, history, dispute))
  }

  claim without_outside_viewing(history, dispute).filter(picks) == history.filter(picks)

  filter_twice(history, event => not is_outside_viewing(event, history, dispute), picks)
}

proof fn filter_twice(events: [Event], keeps: fn(Event) -> Bool, picks: fn(Event) -> Bool) {
  require every event in events { keeps(event) or not picks(event) }
  claim events.filter(keeps).filter(picks) == events.filter(picks)

  if events.size > 0 { filter_twice(events[..events.size - 1], keeps, picks) }
}

// The day on which the latest cancellation took effect, of those that count against the charge.
// Signing up again doesn't wipe one out.
pub fn cancelled_since(history: [Event], dispute: Dispute) -> Date? {
  claim (result is not none) == had_cancelled(history, dispute)
  claim if result is some(since) {
    is_early_enough(since, history, dispute) and history.any(it => it.kind == :cancelled(since))
  }

  claim every event in history {
    if event.kind is :cancelled(effective) and is_early_enough(effective, history, dispute) {
      result is some(since) and effective <= since
    }
  }

  cutoff = cancellation_cutoff(charge_dates.of(history, dispute))
  prove every day: Date { (day <= cutoff) == is_early_enough(day, history, dispute) }
  var latest: Date? = none
  for event in history {
    if event.kind is :cancelled(effective) and effective <= cutoff {
      latest = max(effective, latest else effective)
    }
  }

  latest
}

// The first day, from this one on, on which a former customer signed up again.
pub fn rejoined_on(history: [Event], since: Date) -> Date? {
  // Nobody is said to have come back unless they were a customer before, and signed up that day.
  claim if result is some(day) {
    since <= day
      and history.any(event => event.kind is :signed_up(_, _) and event.day == day)
      and history.any(event => event.kind is :signed_up(_, _) | :cancelled(_) and event.day < day)
  }

  // Nor if that sign-up was cancelled afterward, from its first day.
  claim if result is some(day) {
    every event in history {
      if event.kind is :cancelled(effective) and event.day > day { effective > day }
    }
  }

  changes = history.filter(event => event.starts_or_ends_subscription())
  returns = changes.filter(event => event.day >= since and is_return(event, changes))
  returns.map(event => event.day).min()
}

// A cancellation may take effect from the very day of a sign-up, which is then the one that it
// ends.
fn is_return(event: Event, changes: [Event]) -> Bool {
  day = event.day
  event.kind is :signed_up(_, _)
    and changes.any(other => other.day < day)
    and not changes.any(
      other => other.kind is :cancelled(effective) and effective <= day < other.day
    )
}

// Adds an event in date order, unless it's there already, so a file can be imported twice.
pub fn record(edit history: List<Event>, event: Event) -> ignorable Bool {
  claim result == not (old history).has(event)
  claim every other: Event {
    history.has(other) == ((old history).has(other) or other == event)
  }

  if history.has(event) { return false }
  history.insert(history.count(other => other.day <= event.day), event)
  true
}

// Makes one history of all that's saved under the spellings of an account.
pub fn merged(saved: [Event]) -> List<Event> {
  claim every event in saved { includes(result, event) }
  claim every event in saved {
    if event.kind is :cancelled(_) { result.has(event) }
  }

  claim every event in result { saved.has(event) }
  claim every at in 1..result.size { result[at - 1].day <= result[at].day }

  var kept = List<Event>(), seen = Set<Event>()
  for at, event in saved {
    invariant every folded in seen { kept.any(other => other.folded() == folded) }
    invariant every earlier in saved[..at] { includes(kept, earlier) }

    if seen.add(event.folded()) { kept.push(event) }
  }

  kept.sort_by(event => event.day)
  kept
}
