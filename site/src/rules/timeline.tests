import ./fixtures { cancelled, charged, day, march_dispute, period, reminded, signed_up, watched }

// A hundred days, so that each is one percent wide.
fn hundred_days() -> Period { period("02-01", "05-11") }

test "the window runs from 45 days before the charge to just past the deadline" {
  expect window(march_dispute(), [watched("09-01", 5)]) == period("01-24", "04-28")
  yearly = Dispute { ..march_dispute(), period: period("03-10", "12-31") }
  expect window(yearly, [watched("09-01", 5)]) == period("01-24", "09-04")
}

test "a span covers both of its ends, and is cut off at the window's" {
  expect span(hundred_days(), period("03-10", "04-09")) == Span { left: 37.0, width: 31.0 }
  expect span(hundred_days(), period("01-01", "02-01")) == Span { left: 0.0, width: 1.0 }
  expect span(hundred_days(), period("05-12", "06-01")) is none
  expect middle(hundred_days(), day("02-03")) == 2.5
}

test "a day's viewing is one bar, which is proof only inside the period" {
  events = [watched("01-31", 900), watched("03-09", 30), watched("03-10", 50), watched("03-10", 70)]
  expect bars(hundred_days(), march_dispute(), events) == [
    Bar { day: day("03-09"), minutes: 30, height: 25, is_proof: false },
    Bar { day: day("03-10"), minutes: 120, height: 100, is_proof: true },
  ]
}

test "a bar isn't proof if the history ends the period before it" {
  events = [charged("ch_3", "03-10", "03-20"), watched("03-20", 30), watched("03-21", 30)]
  expect bars(hundred_days(), march_dispute(), events).map(bar => bar.is_proof) == [true, false]
}

test "only the days that every period has are shaded" {
  expect shaded(hundred_days(), march_dispute(), []) == Span { left: 37.0, width: 31.0 }
  expect shaded(hundred_days(), march_dispute(), [charged("ch_3", "03-20", "04-19")])
    == Span { left: 47.0, width: 21.0 }
  expect shaded(hundred_days(), march_dispute(), [charged("ch_3", "04-10", "05-09")]) is none
}

test "an icon moves down only as far as it has to" {
  events = ["03-01", "03-01", "03-05", "03-06", "03-07", "03-20"].map(reminded)
  expect markers(hundred_days(), events, 5.0).map(marker => marker.row) == [0, 1, 2, 0, 1, 0]
}

test "a lapse lasts until the next sign-up" {
  events = [cancelled("02-01", "02-11"), signed_up("02-21"), cancelled("04-01", "05-02")]
  expect lapses(hundred_days(), events)
    == [Span { left: 10.0, width: 10.0 }, Span { left: 90.0, width: 10.0 }]
}

expect months(period("01-02", "03-20")) == [day("02-01"), day("03-01")]
expect months(period("01-02", "03-01")) == [day("02-01")]
expect months(period("01-01", "12-31")).size == 6
