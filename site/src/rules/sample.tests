import ./fixtures { day }
import ./ledger { Status }

test "the sample tells the same stories on any day, and none of them is in the future" {
  for today in ["01-01", "03-01", "04-15", "05-14", "12-31"].map(day) {
    made = desk(today)
    cases = made.map(((case, _)) => case)
    expect Set.of(cases.map(case => case.dispute.id)).size == 25
    expect Status.all.map(status => cases.count(case => ledger.share(case, status) > 0))
      == [11, 3, 3, 5, 4]
    expect made.all(((_, events)) => events.all(event => event.day <= today))
  }
}
