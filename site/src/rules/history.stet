// The records of what has happened on an account, and how they make up its history.
import json { Json }
import time { Date }
import ./days { Period }
import ./money { Amount, Usd }
import ./reference { are_same }

pub type Minutes = Int where 1 <= it <= 1440, "must be from 1 to 1,440"

pub type Kind =
  | signed_up(plan: Text, device: Text)
  | charged(charge: Text, amount: Amount, period: Period)
  | reminded                    // The customer was told that the subscription would renew.
  | cancelled(effective: Date)  // It takes effect at the start of that day.
  | refunded(charge: Text, amount: Amount)
  | watched(title: Text, minutes: Minutes, device: Text)

pub data Event { day: Date, kind: Kind }
pub Event is Json

pub fn Event.is_viewing(self) -> Bool { @kind is :watched(_, _, _) }

pub fn Event.starts_or_ends_subscription(self) -> Bool { @kind is :signed_up(_, _) | :cancelled(_) }

pub fn Event.is_charge(self, charge: Str) -> Bool {
  @kind is :charged(charged, _, _) and are_same(charged, charge)
}

// The same record, with another spelling for the charge that it names, if any.
pub fn Event.respelled(self, spell: fn(Str) -> Text) -> Event {
  match @kind {
    :charged(charge, amount, period) => Event {
      day: @day,
      kind: :charged(spell(charge), amount, period),
    }
    :refunded(charge, amount) => Event { day: @day, kind: :refunded(spell(charge), amount) }
    else => self
  }
}

pub fn Event.folded(self) -> Event { @respelled(reference.folded) }

// Two records are one if they differ only in a reference's capitals.
pub fn Event.is_same(self, other: Event) -> Bool {
  @day == other.day and @folded() == other.folded()
}

pub fn includes(history: [Event], event: Event) -> Bool {
  history.any(other => other.is_same(event))
}

// A statement may cite thousands of records, so this doesn't search for each in turn.
pub fn includes_all(history: [Event], events: [Event]) -> Bool {
  claim result == every event in events { includes(history, event) }

  known = Set.of(history.map(event => event.folded()))
  events.all(event => known.has(event.folded()))
}

pub fn Event.minutes(self) -> Int {
  if @kind is :watched(_, minutes, _) { minutes } else { 0 }
}

// How much the event says that this charge was for.
pub fn Event.charge_of(self, charge: Str) -> Usd {
  if @kind is :charged(charged, amount, _) and are_same(charged, charge) { amount } else { 0 }
}

// The period that the event says this charge paid for, or none if it isn't a record of this charge.
pub fn Event.period_of(self, charge: Str) -> Period? {
  if @kind is :charged(charged, _, period) and are_same(charged, charge) { period } else { none }
}

// How much of this charge the event gave back.
pub fn Event.refund_of(self, charge: Str) -> Usd {
  if @kind is :refunded(refunded, amount) and are_same(refunded, charge) { amount } else { 0 }
}

// Adds an event in date order, unless it's there already, so a file can be imported twice.
pub fn record(edit history: List<Event>, event: Event) -> ignorable Bool {
  claim result == not (old history).has(event)
  claim every other: Event {
    history.has(other) == ((old history).has(other) or other == event)
  }

  if history.has(event) { return false }
  history.insert(history.count(other => other.day <= event.day), event)
  true
}

// Makes one history of all that's saved under the spellings of an account.
pub fn merged(saved: [Event]) -> List<Event> {
  claim every event in saved { includes(result, event) }
  claim every event in saved {
    if event.kind is :cancelled(_) { result.has(event) }
  }

  claim every event in result { saved.has(event) }
  claim every at in 1..result.size { result[at - 1].day <= result[at].day }

  var kept = List<Event>(), seen = Set<Event>()
  for at, event in saved {
    invariant every folded in seen { kept.any(other => other.folded() == folded) }
    invariant every earlier in saved[..at] { includes(kept, earlier) }

    if seen.add(event.folded()) { kept.push(event) }
  }

  kept.sort_by(event => event.day)
  kept
}

// Two references are to one charge if they differ only in the case of A to Z. This is for claims,
// and is written apart from the code that they check.
pub spec fn is_one_charge(one: Str, other: Str) -> Bool { one.bytes.equals_no_case_ascii(other) }
