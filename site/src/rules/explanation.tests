import ./case { Context }
import ./fixtures { april_context, cancelled, charged, march_dispute, watched }

fn caveats_for(history: List<Event>) -> List<Text> {
  given = Case(march_dispute()).advice(Context { ..april_context(), history })
  caveats(given, march_dispute(), history, false)
}

test "a record that agrees with the dispute needs no note" {
  expect caveats_for([charged("ch_3", "03-10", "04-09"), charged("ch_4", "04-10", "05-09")]) == []
}

test "each record that disagrees is named, with the days that the advice goes by" {
  expect caveats_for([charged("ch_3", "03-01", "03-20"), charged("ch_3", "03-21", "04-20")]) == [
    "The dates disagree: the history has this charge on Mar 1, 2026, for Mar 1 to Mar 20, 2026, and on Mar 21, 2026, for Mar 21 to Apr 20, 2026. "
      + "To be safe, cancellations count up to Mar 21, 2026, and no viewing counts, since the periods share no day.",
  ]
}

test "a cancellation that can be read is still the reason, with a note that the rest is needed" {
  context = Context {
    ..april_context(),
    history: [cancelled("03-01", "03-05")],
    is_unreadable: true,
  }

  given = Case(march_dispute()).advice(context)
  expect given.reason == :charged_after_cancelling
  expect caveats(given, march_dispute(), context.history, context.is_unreadable).has(history_needed)
}

test "viewing outside the period doesn't pass for a history" {
  history: List<Event> = [watched("03-09", 90)]
  expect Case(march_dispute()).advice(Context { ..april_context(), history }).reason
    == :history_needed
  expect caveats_for(history)
    == ["This account's only records are of viewing outside the billing period."]
}
