// The desk counts in whole days, as banks' deadlines and billing periods do.
import json { Json }
import time { Date }

// A run of days, which includes both its first and its last.
pub data Period { first: Date, last: Date } where first <= last
pub Period is Json

pub fn Period.has(self, day: Date) -> Bool { @first <= day <= @last }

pub fn Period.overlaps(self, other: Period) -> Bool {
  @first <= other.last and other.first <= @last
}

pub fn Period.text(self) -> Text {
  start = if @first.year == @last.year { short(@first) } else { long(@first) }
  "{start} to {long(@last)}"
}

// The day that's `count` days on, or the end of the calendar if that comes first.
pub fn later(day: Date, count: Int) -> Date {
  Date.from_day_number((day.day_number() + count).clamp(-719_528, 2_932_896))
}

pub fn month(day: Date) -> Str { time.month_names[day.month - 1].first_bytes(3) }

// Writes a day as in "Mar 4".
pub fn short(day: Date) -> Text { "{month(day)} {day.day}" }

// Writes a day as in "Mar 4, 2026". A statement has to read the same on every device, so this
// doesn't follow the reader's language.
pub fn long(day: Date) -> Text { "{short(day)}, {day.year}" }

pub fn duration(minutes: Int) -> Text {
  (hours, rest) = (minutes / 60, minutes % 60)
  if hours == 0 { "{rest} min" } else if rest == 0 { "{hours} h" } else { "{hours} h {rest} min" }
}

expect [45, 60, 135].map(duration) == ["45 min", "1 h", "2 h 15 min"]
