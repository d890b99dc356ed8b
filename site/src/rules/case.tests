import ./fixtures {
  april_terms, charged, contested, day, march_dispute, outcome, period, strong_account,
}

test "a case is decided once, and settled once" {
  var case = contested()
  expect not case.decide(:accept, strong_account(), april_terms())
  expect not case.settle(outcome(20.01)) and not case.settle(outcome(-0.01))
  expect case.settle(outcome(20)) and not case.settle(outcome(0))
}

test "a late case can be accepted, but not fought" {
  var case = Case(march_dispute())
  late = Terms { ..april_terms(), today: day("04-26") }
  expect not case.decide(:fight, strong_account(), late)
    and case.decide(:accept, strong_account(), late)
  expect not case.settle(outcome(20))
}

test "stepping back undoes one step, and only the one that was seen" {
  var case = contested()
  filed = copy case.stage
  expect case.settle(outcome(5)) and not case.step_back(filed)
  expect case.step_back(copy case.stage) and case.stage == filed
  expect case.step_back(filed) and case.stage is :open
  expect not case.step_back(:open)
}

test "an acceptance that's taken back leaves the case open" {
  var case = Case(march_dispute())
  expect case.decide(:accept, strong_account(), april_terms()) and case.step_back(copy case.stage)
  expect case == Case(march_dispute())
}

test "a saved case reads back, unless it has been made to cite outside viewing" {
  saved = json.encode(contested())
  expect json.try_decode<Case>(saved) == contested()
  expect json.try_decode<Case>(saved.replace("2026-03-12", "2026-03-09")) is none
}

test "a saved case is held to the period that the history gave when it was decided" {
  var account = strong_account()
  account.history.push(charged("ch_3", "03-10", "03-20"))
  saved = json.encode(contested(account: account))
  expect json.try_decode<Case>(saved) == contested(account: account)
  expect json.try_decode<Case>(saved.replace("2026-03-12", "2026-03-21")) is none
}

test "a case that was saved before conflicts were kept still reads" {
  saved = json.encode(contested())
  earlier = saved.replace(`,"conflicts":[]`, "")
  expect earlier != saved and json.try_decode<Case>(earlier) == contested()
}

test "a fight is marked once, with a day from its decision to today, its deadline or its answer" {
  var case = contested()  // It was decided on April 20, and is due on April 25.
  expect case.sending_days(day("04-19")) is none
  expect case.sending_days(day("04-22")) == period("04-20", "04-22")
  expect case.sending_days(day("05-01")) == period("04-20", "04-25")
  expect case.settle(Outcome { day: day("04-23"), recovered: 0 })
  expect not case.mark_sent(day("04-24"), day("05-01"))
  expect case.mark_sent(day("04-23"), day("05-01"))
  expect not case.mark_sent(day("04-21"), day("05-01")) and case.sent_on() == day("04-23")
}

test "a mark outlasts the outcome, and has to go before the case is reopened" {
  var case = contested()
  expect case.mark_sent(day("04-21"), day("04-21")) and case.settle(outcome(5))
  expect case.step_back(copy case.stage) and case.sent_on() == day("04-21")
  expect not case.step_back(copy case.stage)
  expect case.take_back_mark() and case == contested()
}
