import ./advice { Terms }
import ./checklist { Item }
import ./facts { Account }
import ./fixtures {
  april_terms, cancelled, charged, contested, march_dispute, refunded, signed_up, strong_account,
  watched,
}

fn statement_for(history: [Event], terms: Terms = april_terms()) -> Statement {
  of(contested(account: Account { history }, terms: terms))
    else panic("a contested case has a statement")
}

test "a statement is dated, and cites the records behind each point" {
  expect statement_for(strong_account().history).text("Lantern") == """
    Evidence statement for dispute D-1
    From: Lantern
    Date: Apr 20, 2026
    Customer: Ada Quill, account A-1
    Charge: ch_3, made on Mar 10, 2026
    Amount disputed: $20.00
    Billing period: Mar 10 to Apr 9, 2026
    Complaint: Already cancelled

    We contest this dispute, and ask that the amount be returned.

    1. The subscription began on Jan 10, 2026, and no cancellation had taken effect when it was charged. [Record 1]
    2. We had received no request to cancel by Mar 10, 2026. [Record 1]
    3. The account watched 1 h 30 min during the billing period. [Record 3]
    4. We sent a reminder of the renewal on Mar 3, 2026. [Record 2]

    Records
    [1] Jan 10, 2026: Signed up for Standard on TV
    [2] Mar 3, 2026: Renewal reminder sent
    [3] Mar 12, 2026: Watched “Tides” for 1 h 30 min on TV

    """
}

test "it asserts nothing that isn't met, and owns up to a refund and a cancellation" {
  history = [
    signed_up("01-10"), cancelled("02-20", "03-10"), watched("03-12", 5),
    refunded("03-20", "ch_3", 4),
  ]
  made = statement_for(history)
  expect made.points.map(point => point.text) == [
    "We have already refunded $4.00 of this charge.",
    "Our records show a cancellation that took effect on Mar 10, 2026.",
  ]
  expect made.records == [refunded("03-20", "ch_3", 4)]
}

test "a customer who came back before the charge is said to have" {
  lapsed = [signed_up("01-10"), cancelled("01-20", "02-10")]
  texts = ["03-10", "03-11"].map(on => { statement_for(lapsed + [signed_up(on)]).text("") })

  expect texts[0].contains("on Feb 10, 2026. The customer signed up again on Mar 10, 2026.")
  expect not texts[1].contains("signed up again")
}

test "the sign-up that was cancelled isn't passed off as a return" {
  asked_on = each("03-10", "03-12")
  history: List<Event> = [signed_up("03-10"), cancelled(asked_on, "03-10")]
  expect statement_for(history, april_terms([])).points.map(point => point.text)
    == ["Our records show a cancellation that took effect on Mar 10, 2026."]
}

test "a cancellation that only the history has before the charge is disclosed with both days" {
  history = [cancelled("03-01", "03-11"), charged("ch_3", "03-12", "04-11"), signed_up("03-12")]
  expect statement_for(history).points.map(point => point.text) == [
    "Our records show a cancellation that took effect on Mar 11, 2026. They have this charge on Mar 12, 2026. The customer signed up again on Mar 12, 2026.",
  ]
}

test "no checklist gets outside viewing into the text" (items: List<Item>) {
  history = [signed_up("01-10"), watched("03-15", 40)]
  outside = ["03-09", "04-10"].map(on => watched(on, 600, title: "Elsewhen"))
  expect statement_for(history + outside, april_terms(items)).text("")
    == statement_for(history, april_terms(items)).text("")
}

expect of(Case(march_dispute())) is none
expect Point { text: "", cites: [1, 3, 4, 5, 7] }.citation() == "Records 1, 3–5, 7"
