// Puts one item of a checklist to an account's history.
import json { Json }
import time { Date }
import ./cancellations
import ./charge_dates
import ./checklist { Item }
import ./dispute { Dispute }
import ./facts { Facts }
import ./history { Event }
import ./reference { are_same }
import ./refunds
import ./viewings

// `exhibits` are the records that speak for the item. There may be too few of them to meet it.
pub data Finding {
  item: Item,
  is_met: Bool,
  exhibits: List<Event>,
  has_recent_reminder: Bool = false,  // One is within the item's days, though it may not count.
  // A finding from before the desk ignored capitals keeps the count of payments that it gave.
  ignores_capitals: Bool = false,
}

pub Finding is Json

pub fn Finding.payments(self) -> Int {
  count_payments(@exhibits, ignores_capitals: @ignores_capitals)
}

pub fn examine(item: Item, facts: Facts) -> Finding {
  claim viewings.has_no_outside_viewing(result.exhibits, facts.account.history, facts.dispute)
  claim every event in result.exhibits { facts.account.history.has(event) }
  claim result.item == item

  // All of the viewing inside the period counts, and no other.
  spec inside = facts.account.history.filter(event => {
    event.is_viewing()
      and charge_dates.is_in_billing_period(event.day, facts.account.history, facts.dispute)
  })

  claim if item.check is :watched | :watched_days { result.exhibits == inside }
  claim if item.check == :watched {
    result.is_met == (inside.sum(event => event.minutes()) >= item.threshold)
  }

  // Any other sum could be a refund of a part that isn't in dispute.
  spec refunded = facts.account.history.sum(event => event.refund_of(facts.dispute.charge))
  claim if item.check == :refunded {
    result.is_met
      == (refunded == facts.dispute.amount
        or refunds.was_refunded_in_full(facts.account.history, facts.dispute))
  }

  claim if item.check == :reminded {
    every reminder in result.exhibits { is_next_charge(reminder.day, facts) }
  }

  // The bank is never told that a charge is the only one, if the desk knows of another.
  claim if item.check == :only_charge and result.is_met {
    every day: Date {
      not (facts.dispute.period.has(day) and is_charged_otherwise(day, facts))
    }
  }

  usable = viewings.admissible(facts.account.history, facts.dispute)
  exhibits = usable.filter(event => speaks_for(event, item, facts))
  proof viewings.search_is_unswayed(facts.account.history, facts.dispute, event => {
    event.is_viewing()
      and charge_dates.is_in_billing_period(event.day, facts.account.history, facts.dispute)
  })

  proof viewings.search_is_unswayed(facts.account.history, facts.dispute, event => {
    event.refund_of(facts.dispute.charge) > 0
  })

  prove if item.check == :refunded {
    exhibits == facts.account.history.filter(event => event.refund_of(facts.dispute.charge) > 0)
  }

  prove if item.check == :refunded {
    exhibits.sum(event => event.refund_of(facts.dispute.charge)) == refunded
  }

  has_recent_reminder =
    item.check == :reminded and usable.any(event => is_recent_reminder(event, item, facts.dispute))
  Finding {
    item,
    is_met: is_met(item, exhibits, facts),
    exhibits,
    has_recent_reminder,
    ignores_capitals: true,
  }
}

// The disputed charge was still to come on this day, and no other came first.
spec fn is_next_charge(day: Date, facts: Facts) -> Bool {
  allows_reminder(day, facts.dispute.charge, facts.dispute.charged_on, facts.dispute)
    and facts.account.disputes.all(
      other => allows_reminder(day, other.charge, other.charged_on, facts.dispute)
    )
    and every record in facts.account.history {
      if record.kind is :charged(charge, _, _) {
        allows_reminder(day, charge, record.day, facts.dispute)
      }
    }
}

spec fn allows_reminder(day: Date, charge: Str, made_on: Date, dispute: Dispute) -> Bool {
  if history.is_one_charge(charge, dispute.charge) {
    day < made_on
  } else {
    not (day < made_on < dispute.charged_on)
  }
}

// A record or a dispute has another charge for this day.
spec fn is_charged_otherwise(day: Date, facts: Facts) -> Bool {
  spec disputed = facts.dispute.charge
  facts.account.disputes.any(
    other => not history.is_one_charge(other.charge, disputed) and other.period.has(day)
  )
    or any event in facts.account.history {
      event.kind is :charged(charge, _, period)
        and not history.is_one_charge(charge, disputed)
        and period.has(day)
    }
}

// The facts are the same, except that `without` has none of the viewing outside the period.
pub spec fn is_without_outside_viewing(without: Facts, facts: Facts) -> Bool {
  without.dispute == facts.dispute
    and without.account.disputes == facts.account.disputes
    and without.confirmed == facts.confirmed
    and without.account.history
      == viewings.without_outside_viewing(facts.account.history, facts.dispute)
}

pub proof fn outside_viewing_sways_no_finding(item: Item, facts: Facts, without: Facts) {
  require is_without_outside_viewing(without, facts)
  claim examine(item, facts) == examine(item, without)

  prove every day: Date {
    charge_dates.is_in_billing_period(day, facts.account.history, facts.dispute)
      == charge_dates.is_in_billing_period(day, without.account.history, facts.dispute)
  }

  prove viewings.admissible(facts.account.history, facts.dispute) == without.account.history
  prove viewings.admissible(without.account.history, facts.dispute) == without.account.history
  prove charge_dates.of(facts.account.history, facts.dispute).charged_on
    == charge_dates.of(without.account.history, facts.dispute).charged_on
  prove (cancellations.cancelled_since(facts.account.history, facts.dispute) is none)
    == (cancellations.cancelled_since(without.account.history, facts.dispute) is none)
  prove (request_to_cancel(facts) is none) == (request_to_cancel(without) is none)
  prove has_second_charge(facts) == has_second_charge(without)
  prove every event in without.account.history {
    speaks_for(event, item, facts) == speaks_for(event, item, without)
  }
}

fn speaks_for(event: Event, item: Item, facts: Facts) -> Bool {
  dispute = facts.dispute
  days_before = time.days_between(event.day, dispute.charged_on)
  match item.check {
    // That there's no cancellation only means something if the subscription itself is on record.
    :signed_up | :still_subscribed | :no_request =>
      event.kind is :signed_up(_, _) and days_before >= 0
    :watched | :watched_days => event.is_viewing()
    :same_device => event.kind is :watched(_, _, device) and signed_up_on(device, facts)
    :paid_before =>
      event.kind is :charged(charge, _, _) and days_before > 0 and stands(charge, facts)
    :reminded => is_recent_reminder(event, item, dispute) and announces_charge(event.day, facts)
    :only_charge => event.is_charge(dispute.charge)
    :refunded => event.refund_of(dispute.charge) > 0
    :by_hand => false
  }
}

fn is_met(item: Item, exhibits: [Event], facts: Facts) -> Bool {
  has_any = not exhibits.is_empty()
  match item.check {
    :signed_up | :same_device | :reminded => has_any
    :still_subscribed =>
      has_any and cancellations.cancelled_since(facts.account.history, facts.dispute) is none
    :no_request => has_any and request_to_cancel(facts) is none
    :watched => minutes_watched(exhibits) >= item.threshold
    :watched_days => days_watched(exhibits) >= item.threshold
    :paid_before => count_payments(exhibits) >= item.threshold
    :only_charge => has_any and not has_second_charge(facts)
    :refunded => {
      refunded = refunds.total(exhibits, facts.dispute)
      refunded == facts.dispute.amount
        or refunds.covers_charge(refunded, facts.account.history, facts.dispute)
    }
    :by_hand => facts.confirmed.has(item.wording)
  }
}

pub fn minutes_watched(events: [Event]) -> Int { events.sum(event => event.minutes()) }

pub fn days_watched(events: [Event]) -> Int {
  Set.of(events.filter(event => event.is_viewing()).map(event => event.day.day_number())).size
}

// A charge counts once, even if two exports described it differently.
fn count_payments(events: [Event], ignores_capitals: Bool = true) -> Int {
  Set.of(events.filter_map(event => if event.kind is :charged(charge, _, _) {
    some(if ignores_capitals { reference.folded(charge) } else { copy charge })
  } else {
    none
  })).size
}

fn signed_up_on(device: Str, facts: Facts) -> Bool {
  not device.is_blank() and facts.account.history.any(event => {
    event.day <= facts.dispute.charged_on and event.kind is :signed_up(_, first) and first == device
  })
}

fn is_recent_reminder(event: Event, item: Item, dispute: Dispute) -> Bool {
  event.kind == :reminded
    and 1 <= time.days_between(event.day, dispute.charged_on) <= item.threshold
}

// Whether a reminder of this day was for the disputed charge, by the records and the disputes.
fn announces_charge(sent_on: Date, facts: Facts) -> Bool {
  dispute = facts.dispute
  not facts.account.disputes.any(
    other => rules_out(sent_on, other.charge, other.charged_on, dispute)
  )
    and not facts.account.history.any(event => {
      event.kind is :charged(charge, _, _) and rules_out(sent_on, charge, event.day, dispute)
    })
}

fn rules_out(sent_on: Date, charge: Str, made_on: Date, dispute: Dispute) -> Bool {
  is_disputed = are_same(charge, dispute.charge)
  if made_on <= sent_on { is_disputed } else { not is_disputed and made_on < dispute.charged_on }
}

// Whether a payment was neither disputed nor refunded.
fn stands(charge: Str, facts: Facts) -> Bool {
  is_disputed = are_same(charge, facts.dispute.charge)
    or facts.account.disputes.any(it => are_same(it.charge, charge))
  not is_disputed and facts.account.history.all(event => event.refund_of(charge) == 0)
}

// The last time that the customer asked to cancel, up to the day of the charge.
pub fn request_to_cancel(facts: Facts) -> Event? {
  charged_on = charge_dates.of(facts.account.history, facts.dispute).charged_on
  facts.account.history.last_where(event => event.kind is :cancelled(_) and event.day <= charged_on)
}

// Whether there's another charge for some of the same days. Its dispute may come before its record.
fn has_second_charge(facts: Facts) -> Bool {
  disputed = facts.dispute
  facts.account.disputes.any(other => {
    not are_same(other.charge, disputed.charge) and other.period.overlaps(disputed.period)
  })
    or facts.account.history.any(event => {
      :charged(charge, _, period) = event.kind else return false
      not are_same(charge, disputed.charge) and period.overlaps(disputed.period)
    })
}
