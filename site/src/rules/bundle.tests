import ./fixtures { april_terms, contested, day, march_dispute, outcome, sent, strong_account }
import ./dispute { Dispute }

fn due(id: Str, on: Str) -> Dispute { Dispute { ..march_dispute(), id, respond_by: day(on) } }

fn ids(made: Bundle) -> List<Text> { made.cases.map(case => copy case.dispute.id) }

test "a bundle has the unsent fights that can still go, by deadline and then by reference" {
  var answered = contested(due("answered", "04-25")), accepted = Case(due("accepted", "04-25"))
  expect answered.settle(outcome(0)) and accepted.decide(:accept, strong_account(), april_terms())
  cases = [
    contested(due("B", "04-25")),
    contested(due("warned", "04-25")),
    contested(due("missed", "04-21")),
    contested(due("missed and warned", "04-21")),
    contested(due("A", "04-25")),
    contested(due("due today", "04-22")),
    Case(due("open", "04-21")),
    sent(due("sent and warned", "04-25")),
    answered,
    accepted,
  ]
  made = of(cases, day("04-22"), case => case.dispute.id.contains("warned"))
  expect ids(made) == ["due today", "A", "B"] and (made.missed, made.warned) == (2, 1)
}

test "the search for a statement that can go asks about no warning that it doesn't need" {
  cases = [
    sent(due("sent", "04-25")),
    contested(due("missed", "04-21")),
    contested(due("warned", "04-25")),
    contested(due("A", "04-25")),
    contested(due("B", "04-25")),
  ]
  var asked = List<Text>()
  expect has_any(cases, day("04-22"), case => {
    asked.push(case.dispute.id)
    case.dispute.id == "warned"
  })

  expect asked == ["warned", "A"]
}

test "a rule stands between two statements, with a blank line on each side, and nowhere else" {
  cases = ["A", "B", "C"].map(id => contested(due(id, "04-25")))
  [a, b, c] = cases.filter_map(statement.of).map(filed => filed.text("Lantern"))
    else panic("each has a statement")
  gap = "\n\n========================================\n\n"
  expect of(cases[..1], day("04-20"), _ => false).text("Lantern") == a
  expect of(cases, day("04-20"), _ => false).text("Lantern") == "{a.trim()}{gap}{b.trim()}{gap}{c}"
}

fn notice_for(kept: Size, missed: Int, warned: Int) -> Text {
  Bundle { cases: List.filled(kept, contested()), missed, warned }.notice()
}

test notice_for {
  3, 0, 0 => "The file has 3 statements."
  1, 1, 0 => "The file has 1 statement. 1 was left out because its deadline has passed."
  1, 0, 2 => "The file has 1 statement. 2 were left out because they have warnings."
  0, 2, 1 => "Nothing was downloaded. 2 were left out because their deadlines have passed. 1 was left out because it has a warning."
}
