import time { Date }
import ./fixtures { charged, day, march_dispute, watched }

test "viewing counts from the period's first day to its last, and on no other" {
  history = ["03-09", "03-10", "04-09", "04-10"].map(on => watched(on, 30))
  expect admissible(history, march_dispute()) == [watched("03-10", 30), watched("04-09", 30)]
}

fn days_admitted(records: [Event]) -> List<Date> {
  viewing = ["03-09", "03-10", "03-20", "03-21", "04-09", "04-10"].map(on => watched(on, 30))
  admissible(viewing + records, march_dispute()).filter(it => it.is_viewing()).map(it => it.day)
}

test "viewing counts only on days that the dispute and every record of its charge agree on" {
  (ends_early, starts_late) = (charged("ch_3", "03-01", "03-20"), charged("ch_3", "03-20", "04-30"))
  expect days_admitted([ends_early]) == ["03-10", "03-20"].map(day)
  expect days_admitted([starts_late]) == ["03-20", "03-21", "04-09"].map(day)
  expect days_admitted([starts_late, ends_early]) == [day("03-20")]
  expect days_admitted([charged("ch_3", "04-10", "05-09")]).is_empty()
  expect days_admitted([charged("ch_2", "02-10", "03-09")]).size == 4
}
