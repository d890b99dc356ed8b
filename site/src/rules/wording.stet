// Puts records and findings into words. A finding is described from its own exhibits and never from
// the whole history, so nothing that isn't admissible can get into a sentence.
import ./checks { Finding }
import ./days { long }
import ./dispute { Dispute }
import ./history { Event }
import ./money { dollars }
import ./refunds

pub fn event(happened: Event) -> Text {
  match happened.kind {
    :signed_up(plan, device) => "Signed up{after(" for ", plan)}{after(" on ", device)}"
    :charged(charge, amount, period) => "Charged {dollars(amount)} for {period.text()} ({charge})"
    :reminded => "Renewal reminder sent"
    :cancelled(effective) => "Cancelled, with effect from {long(effective)}"
    :refunded(charge, amount) => "Refunded {dollars(amount)} of {charge}"
    :watched(title, minutes, device) =>
      "Watched “{title}” for {days.duration(minutes)}{after(" on ", device)}"
  }
}

fn after(lead: Str, detail: Str) -> Text {
  if detail.is_blank() { "" } else { "{lead}{detail}" }
}

pub fn finding(found: Finding, dispute: Dispute) -> Text {
  if found.is_met { assertion(found, dispute) } else { shortfall(found, dispute) }
}

// What the bank is told about an item that's met.
fn assertion(found: Finding, dispute: Dispute) -> Text {
  latest = found.exhibits.last() else return "Our billing staff confirm: {found.item.wording}"
  on = long(latest.day)
  match found.item.check {
    :signed_up => "The customer signed up on {on}."
    :still_subscribed =>
      "The subscription began on {on}, and no cancellation had taken effect when it was charged."
    :no_request => "We had received no request to cancel by {long(dispute.charged_on)}."
    :watched => "The account watched {time_watched(found)} during the billing period."
    :watched_days => "The account was used on {day_count(found)} of the billing period."
    :same_device =>
      "The device that signed up was used to watch on {day_count(found)} of the billing period."
    :paid_before => "The customer made {payment_count(found)} without a dispute or a refund, most recently on {on}."
    :reminded => "We sent a reminder of the renewal on {on}."
    :only_charge => "This is the only charge for {dispute.period.text()}."
    :refunded => "We had refunded {refunded(found.exhibits, dispute)} of this charge by {on}."
    :by_hand => found.item.wording
  }
}

// What the clerk is told about an item that isn't.
fn shortfall(found: Finding, dispute: Dispute) -> Text {
  needed = found.item.threshold
  match (found.item.check, found.exhibits.is_empty()) {
    (:signed_up, _) | (:still_subscribed | :no_request, true) =>
      "No sign-up is on record by the day of the charge."
    (:still_subscribed, false) => "A cancellation had already taken effect by the day of the charge, or by the first day that it paid for."
    (:no_request, false) => "The customer had asked to cancel by the day of the charge."
    (:watched | :watched_days, true) => "Nothing was watched in the billing period."
    (:watched, false) =>
      "Only {time_watched(found)} in the period, and it takes {days.duration(needed)}."
    (:watched_days, false) => "Only {day_count(found)} in the period, and it takes {needed}."
    (:same_device, _) => "Nothing in the period was watched on a device that signed up."
    (:paid_before, true) => "There's no earlier payment that wasn't disputed or refunded."
    (:paid_before, false) => "Only {payment_count(found)}, and it takes {needed}."
    (:reminded, _) if found.has_recent_reminder => "A reminder went out in the {needed.with_noun("day", "days")} before {long(dispute.charged_on)}, but the dates of the charges suggest that it was for another renewal."
    (:reminded, _) =>
      "No reminder went out in the {needed.with_noun("day", "days")} before the charge."
    (:only_charge, true) => "The disputed charge isn't in the account's history."
    (:only_charge, false) => "Another charge covers some of the same days."
    (:refunded, true) => "No refund of this charge is on record."
    (:refunded, false) if refunds.total(found.exhibits, dispute) > dispute.amount => "{refunded(found.exhibits, dispute)} was refunded, which is neither the {dollars(dispute.amount)} disputed nor the whole charge."
    (:refunded, false) =>
      "Only {refunded(found.exhibits, dispute)} of {dollars(dispute.amount)} was refunded."
    (:by_hand, _) => "Nobody has confirmed this."
  }
}

fn time_watched(found: Finding) -> Text { days.duration(checks.minutes_watched(found.exhibits)) }

fn day_count(found: Finding) -> Text {
  checks.days_watched(found.exhibits).with_noun("day", "days")
}

fn payment_count(found: Finding) -> Text {
  found.payments().with_noun("earlier payment", "earlier payments")
}

pub fn refunded(events: [Event], dispute: Dispute) -> Text {
  dollars(refunds.total(events, dispute))
}
