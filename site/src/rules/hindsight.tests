import ./case { Context }
import ./checklist { Item }
import ./dispute { Dispute }
import ./fixtures {
  NearRecord, april_context, cancelled, charged, contested, day, march_dispute, outcome, watched,
}

test "a cancellation is missed only if the fight was begun without it, and is still on" {
  history: List<Event> = [cancelled("03-01", "03-11"), charged("ch_3", "03-11", "04-10")]
  var case = contested()
  expect missed_cancellation(case, history) == day("03-11")
  expect missed_cancellation(case, history[..1]) is none
  expect missed_cancellation(contested(context: Context { ..april_context(), history }), history)
    is none
  expect case.settle(outcome(0)) and missed_cancellation(case, history) is none
}

test "a later record of the charge matters only if it leaves out viewing that's cited" {
  case = contested()  // Its statement cites the viewing of March 12.
  expect not cites_outside_viewing(case, [charged("ch_3", "03-10", "03-12")])
  expect cites_outside_viewing(case, [charged("ch_3", "03-10", "03-11")])
}

test "a fight gets no warning from the records that it was begun with" (
  items: List<Item>,
  more: List<Event>,
  is_unreadable: Bool,
) {
  context = Context {
    ..april_context(),
    checklist: items,
    history: april_context().history + more,
    is_unreadable,
  }

  case = contested(context: context)
  expect warning(case, case.facts(context)) is none
}

test "more viewing brings no warning, but a dispute over a payment that's cited does" {
  paid = ["01", "02", "03"].map(on => charged("ch_0{on}", "01-{on}", "01-{on}"))
  checklist: List<Item> = [Item(:paid_before, :helpful), Item(:watched, :helpful)]
  context = Context { ..april_context(), checklist, history: paid + [watched("03-12", 90)] }
  case = contested(context: context)
  var facts = case.facts(context)
  facts.history.push(watched("03-13", 5))
  expect warning(case, facts) is none

  // Two payments would still meet the check, but the statement says three.
  facts.account_disputes.push(Dispute { ..march_dispute(), charge: "ch_001" })
  expect warning(case, facts) == some(:unsupported)
}

test "a cancellation that was disclosed brings a warning if its part of the history can't be read" {
  context = Context { ..april_context(), history: [cancelled("03-01", "03-05")] }
  case = contested(context: context)
  expect warning(case, case.facts(Context { ..context, is_unreadable: true })) is none
  expect warning(case, case.facts(Context { ..context, history: [], is_unreadable: true }))
    == some(:stale_cancellation)
}

test "a statement that dates the charge after a cancellation gets a warning if it was before" {
  ahead = charged("ch_3", "03-12", "04-09")
  context = Context { ..april_context(), history: [cancelled("03-01", "03-12"), ahead] }
  case = contested(context: context)
  var facts = case.facts(context)
  facts.history[1].day = day("03-10")  // The cancellation still counts, by the period's first day.
  expect warning(case, facts) == some(:stale_cancellation)
}

// With no checklist, a statement has nothing to say but its account of a cancellation.
fn bare_context(records: [NearRecord], another: NearRecord?) -> Context {
  var history = records.map(record => record.event())
  if another is some(record) { history.push(record.event()) }
  Context { ..april_context(), checklist: [], history }
}

test "a fight has a warning just if a new statement would tell the cancellation otherwise" (
  kept: List<NearRecord>,
  removed: NearRecord?,
  added: NearRecord?,
) {
  (was, now) = (bare_context(kept, removed), bare_context(kept, added))
  (filed, fresh) = (contested(context: was), contested(context: now))
  expect (warning(filed, filed.facts(now)) is none) == (statement.of(filed) == statement.of(fresh))
}
