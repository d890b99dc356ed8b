// Viewing outside the disputed billing period is never offered as proof of use, and sways nothing.
import ./charge_dates { is_in_billing_period }
import ./dispute { Dispute }
import ./history { Event }

// The part of a history that may be used as evidence, which is all but the viewing outside the
// disputed period.
pub fn admissible(history: [Event], dispute: Dispute) -> List<Event> {
  claim result == without_outside_viewing(history, dispute)

  dates = charge_dates.of(history, dispute)
  history.filter(event => not event.is_viewing() or dates.paid_for(event.day))
}

// Whether none of a history may be used. Nearly every history has a record that settles it at once.
pub fn are_all_outside(history: [Event], dispute: Dispute) -> Bool {
  claim result == without_outside_viewing(history, dispute).is_empty()

  history.all(event => event.is_viewing()) and admissible(history, dispute).is_empty()
}

// The claims use these definitions, which are written apart from the code that they check.

// None of these events is viewing from outside the disputed billing period.
pub spec fn has_no_outside_viewing(events: [Event], history: [Event], dispute: Dispute) -> Bool {
  every event in events { not is_outside_viewing(event, history, dispute) }
}

pub spec fn without_outside_viewing(history: [Event], dispute: Dispute) -> [Event] {
  history.filter(event => not is_outside_viewing(event, history, dispute))
}

spec fn is_outside_viewing(event: Event, history: [Event], dispute: Dispute) -> Bool {
  event.kind is :watched(_, _, _) and not is_in_billing_period(event.day, history, dispute)
}

// A search that never picks outside viewing finds the same records without it.
pub proof fn search_is_unswayed(history: [Event], dispute: Dispute, picks: fn(Event) -> Bool) {
  require every event in history {
    not (picks(event) and is_outside_viewing(event, history, dispute))
  }

  claim without_outside_viewing(history, dispute).filter(picks) == history.filter(picks)

  filter_twice(history, event => not is_outside_viewing(event, history, dispute), picks)
}

proof fn filter_twice(events: [Event], keeps: fn(Event) -> Bool, picks: fn(Event) -> Bool) {
  require every event in events { keeps(event) or not picks(event) }
  claim events.filter(keeps).filter(picks) == events.filter(picks)

  if events.size > 0 { filter_twice(events[..events.size - 1], keeps, picks) }
}
