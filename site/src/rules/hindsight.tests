import ./case { Context }
import ./fixtures { april_context, cancelled, charged, contested, day, outcome }

test "a cancellation is missed only if the fight was begun without it, and is still on" {
  history: List<Event> = [cancelled("03-01", "03-11"), charged("ch_3", "03-11", "04-10")]
  var case = contested()
  expect missed_cancellation(case, history) == day("03-11")
  expect missed_cancellation(case, history[..1]) is none
  expect missed_cancellation(contested(context: Context { ..april_context(), history }), history)
    is none
  expect case.settle(outcome(0)) and missed_cancellation(case, history) is none
}

test "a later record of the charge matters only if it leaves out viewing that's cited" {
  case = contested()  // Its statement cites the viewing of March 12.
  expect not cites_outside_viewing(case, [charged("ch_3", "03-10", "03-12")])
  expect cites_outside_viewing(case, [charged("ch_3", "03-10", "03-11")])
}
