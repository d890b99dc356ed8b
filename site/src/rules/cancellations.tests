import ./fixtures { cancelled, charged, day, march_dispute, signed_up }

test "a charge on the day that a cancellation takes effect comes after it" {
  expect cancelled_since([cancelled("03-01", "03-10")], march_dispute()) == day("03-10")
  expect cancelled_since([cancelled("03-01", "03-11")], march_dispute()) is none
  expect cancelled_since([], march_dispute()) is none
}

test "a cancellation that was backdated counts from the day that it took effect" {
  expect cancelled_since([cancelled("04-01", "03-05")], march_dispute()) == day("03-05")
}

test "a charge is taken to be as late as any record of it says, in whatever order they come" {
  records: List<Event> = [charged("ch_3", "03-14", "04-13"), charged("ch_3", "03-08", "04-07")]
  for history in [records, records.reversed()] {
    expect cancelled_since(history + [cancelled("03-01", "03-14")], march_dispute()) == day("03-14")
    expect cancelled_since(history + [cancelled("03-01", "03-15")], march_dispute()) is none
  }
}

test "another charge's day says nothing about this one" {
  history = [cancelled("03-01", "03-11"), charged("ch_4", "04-10", "05-09")]
  expect cancelled_since(history, march_dispute()) is none
}

test "the latest cancellation is named, in whatever order they come, even after rejoining" {
  history = [cancelled("02-01", "02-10"), signed_up("02-20"), cancelled("01-01", "01-10")]
  expect cancelled_since(history, march_dispute()) == day("02-10")
  expect rejoined_on(history, day("02-10")) == day("02-20")
  expect rejoined_on(history, day("02-21")) is none
}

test "a sign-up on the day that a cancellation takes effect is a return only for a former customer" {
  same_day: List<Event> = [cancelled("03-10", "03-10"), signed_up("03-10")]
  expect rejoined_on(same_day, day("03-10")) is none
  expect rejoined_on(same_day + [signed_up("01-10")], day("03-10")) == day("03-10")
  expect rejoined_on(same_day + [signed_up("03-11")], day("03-10")) == day("03-11")

  backdated: List<Event> = [signed_up("01-10"), signed_up("03-10"), cancelled("03-11", "03-10")]
  expect rejoined_on(backdated, day("03-10")) is none
}
