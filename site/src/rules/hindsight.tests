import time { Date }
import ./checklist { Item }
import ./dispute { Dispute }
import ./facts { Account }
import ./fixtures {
  NearRecord, april_terms, cancelled, charged, contested, day, march_dispute, outcome,
  strong_account, watched,
}

fn missed_since(case: Case, history: [Event]) -> Date? {
  given = warning(case, case.facts(Account { history }))
  if given is some(:missed_cancellation(found)) { found.since } else { none }
}

test "a cancellation is missed only if the fight was begun without it, and is still on" {
  history: List<Event> = [cancelled("03-01", "03-11"), charged("ch_3", "03-11", "04-10")]
  var case = contested()
  expect missed_since(case, history) == day("03-11")
  expect missed_since(case, history[..1]) is none
  expect missed_since(contested(account: Account { history }), history) is none
  expect case.settle(outcome(0)) and missed_since(case, history) is none
}

test "a later record of the charge matters only if it leaves out viewing that's cited" {
  case = contested()  // Its statement cites the viewing of March 12.
  expect not cites_outside_viewing(case, [charged("ch_3", "03-10", "03-12")])
  expect cites_outside_viewing(case, [charged("ch_3", "03-10", "03-11")])
}

test "a fight gets no warning from the records that it was begun with" (
  items: List<Item>,
  more: List<Event>,
  may_be_incomplete: Bool,
) {
  account = Account { history: strong_account().history + more, may_be_incomplete }
  case = contested(account: account, terms: april_terms(items))
  expect warning(case, case.facts(account)) is none
}

test "more viewing brings no warning, but a dispute over a payment that's cited does" {
  paid = ["01", "02", "03"].map(on => charged("ch_0{on}", "01-{on}", "01-{on}"))
  checklist: List<Item> = [Item(:paid_before, :helpful), Item(:watched, :helpful)]
  account = Account { history: paid + [watched("03-12", 90)] }
  case = contested(account: account, terms: april_terms(checklist))
  var facts = case.facts(account)
  facts.account.history.push(watched("03-13", 5))
  expect warning(case, facts) is none

  // Two payments would still meet the check, but the statement says three.
  facts.account.disputes.push(Dispute { ..march_dispute(), charge: "ch_001" })
  expect warning(case, facts) == some(:unsupported)
}

test "a cancellation that was disclosed brings a warning if its part of the history can't be read" {
  account = Account { history: [cancelled("03-01", "03-05")] }
  case = contested(account: account)
  expect warning(case, case.facts(Account { ..account, may_be_incomplete: true })) is none
  expect warning(case, case.facts(Account { history: [], may_be_incomplete: true }))
    == some(:stale_cancellation)
}

test "a statement that dates the charge after a cancellation gets a warning if it was before" {
  ahead = charged("ch_3", "03-12", "04-09")
  account = Account { history: [cancelled("03-01", "03-12"), ahead] }
  case = contested(account: account)
  var facts = case.facts(account)

  // The cancellation still counts, by the period's first day.
  facts.account.history[1].day = day("03-10")
  expect warning(case, facts) == some(:stale_cancellation)
}

fn account_with(records: [NearRecord], another: NearRecord?) -> Account {
  var history = records.map(record => record.event())
  if another is some(record) { history.push(record.event()) }
  Account { history }
}

test "a fight has a warning just if a new statement would tell the cancellation otherwise" (
  kept: List<NearRecord>,
  removed: NearRecord?,
  added: NearRecord?,
) {
  (was, now) = (account_with(kept, removed), account_with(kept, added))

  // With no checklist, a statement has nothing to say but its account of a cancellation.
  bare = april_terms([])
  (filed, fresh) = (contested(account: was, terms: bare), contested(account: now, terms: bare))
  expect (warning(filed, filed.facts(now)) is none) == (statement.of(filed) == statement.of(fresh))
}
