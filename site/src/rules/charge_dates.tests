import ./fixtures { charged, day, march_dispute }

test "a record of the charge conflicts if its day or its period isn't the dispute's" {
  same = charged("ch_3", "03-10", "04-09")
  (other_day, other_end) = (Event { ..same, day: day("03-11") }, charged("ch_3", "03-10", "04-08"))
  history = [same, other_day, other_end, charged("ch_2", "02-10", "03-09")]
  expect conflicts(history, march_dispute()) == [other_day, other_end]
}
