// Lays out the weeks around a disputed charge. Every place is a percentage of the drawing's width.
import time { Date }
import ./cancellations
import ./charge_dates
import ./days { Period, later }
import ./dispute { Dispute }
import ./history { Event }
import ./viewings

pub data Span { left: F64, width: F64 }

// One day's viewing. Its height is a percentage of the busiest day's.
pub data Bar { key day: Date, minutes: Int, height: Int, is_proof: Bool }

// A record's icon, in one of its lane's rows, which count from 0.
pub data Marker { key event: Event, row: Size }

const days_before = 45

// The days that are drawn. They reach the deadline, and any viewing that could be offered.
pub fn window(dispute: Dispute, events: [Event]) -> Period {
  start = min(dispute.charged_on, dispute.period.first)
  viewing = viewings.admissible(events, dispute).filter(event => event.is_viewing())
  end = max(max(start, dispute.respond_by), viewing.map(event => event.day).max() else start)
  Period { first: later(start, -days_before), last: later(end, 3) }
}

// Where these days fall, or none if they're all outside the window.
pub fn span(window: Period, of: Period) -> Span? {
  if not window.overlaps(of) { return none }
  (first, last) = (max(of.first, window.first), min(of.last, window.last))
  Span {
    left: width_of(window, time.days_between(window.first, first)),
    width: width_of(window, time.days_between(first, last) + 1),
  }
}

pub fn middle(window: Period, day: Date) -> F64 {
  width_of(window, time.days_between(window.first, day)) + width_of(window, 1) / 2.0
}

pub fn width_of(window: Period, day_count: Int) -> F64 {
  F64(day_count) * 100.0 / F64(time.days_between(window.first, window.last) + 1)
}

// The days that are shaded, which are those that every period given for the charge has.
pub fn shaded(window: Period, dispute: Dispute, events: [Event]) -> Span? {
  span(window, try charge_dates.of(events, dispute).agreed_period())
}

// Puts each icon in the first row where it touches no other. `icon_width` is a percentage too.
pub fn markers(window: Period, events: [Event], icon_width: F64) -> List<Marker> {
  var placed = List<Marker>(), last_places = List<F64>()
  for event in events {
    place = middle(window, event.day)
    row = last_places.find_where(last => place - last >= icon_width) else last_places.size
    if row == last_places.size { last_places.push(place) } else { last_places[row] = place }
    placed.push(Marker { event, row })
  }

  placed
}

pub fn bars(window: Period, dispute: Dispute, events: [Event]) -> List<Bar> {
  claim every bar in result {
    bar.is_proof == charge_dates.is_in_billing_period(bar.day, events, dispute)
  }

  var totals = Map<Date, Int>()
  for event in events {
    if event.is_viewing() and window.has(event.day) {
      totals.get_or_insert(event.day, 0) += event.minutes()
    }
  }

  busiest = totals.values().max() else return []
  dates = charge_dates.of(events, dispute)
  totals.map((day, minutes) => {
    Bar { day, minutes, height: (minutes * 100).ceil_div(busiest), is_proof: dates.paid_for(day) }
  })
}

// The stretches from each cancellation's taking effect until the next sign-up.
pub fn lapses(window: Period, events: [Event]) -> List<Span> {
  events.filter_map(event => {
    :cancelled(first) = event.kind else return none
    last = cancellations.rejoined_on(events, first).map(day => later(day, -1)) else window.last
    if last < first { none } else { span(window, Period { first, last }) }
  })
}

// The first days of the months to label, of which there are at most six. One that's too near the
// end would be cut off.
pub fn months(window: Period) -> List<Date> {
  all = window.first.year_month().through(window.last.year_month())
  starts = all
    .map(month => month.first_day())
    .filter(day => window.has(day) and middle(window, day) < 88.0)
  starts.chunks(max(1, starts.size.ceil_div(6))).map(chunk => chunk[0])
}
