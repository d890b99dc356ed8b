// The statements of the "To send" pile, in one file.
import time { Date }
import ./case { Case }
import ./piles
import ./statement

// The fights that are in the file, and how many of the pile were left out for each reason.
pub data Bundle { cases: List<Case>, missed: Int, warned: Int }

// A missed fight counts as missed, whether or not it has a warning.
pub fn of(cases: [Case], today: Date, has_warning: fn(Case) -> Bool) -> Bundle {
  spec pile = cases.filter(case => case.stage is :contested(_) and not case.is_sent())

  // The file and what's said to be left out add up to the pile.
  claim result.cases.size + result.missed + result.warned == pile.size
  claim result.missed == pile.count(case => today > case.dispute.respond_by)

  // Each fight that can still go is in the file as often as it's in the pile, and no other is.
  claim is_permutation(
    result.cases,
    pile.filter(case => today <= case.dispute.respond_by and not has_warning(case)),
  )

  listed = piles.list(cases, :to_send)
  missed = listed.count(case => case.dispute.is_late(today))
  prove missed == pile.count(case => today > case.dispute.respond_by)
  var kept = List<Case>()
  for at, case in listed {
    invariant kept
      == listed[..at].filter(it => today <= it.dispute.respond_by and not has_warning(it))

    if can_go(case, today, has_warning) { kept.push(case) }
  }

  Bundle { missed, warned: listed.size - kept.size - missed, cases: kept }
}

// Whether the file would have any statement. This is asked after every change, so it stops at the
// first that can go.
pub fn has_any(cases: [Case], today: Date, has_warning: fn(Case) -> Bool) -> Bool {
  claim result == any case in cases {
    case.stage is :contested(_)
      and not case.is_sent()
      and today <= case.dispute.respond_by
      and not has_warning(case)
  }

  cases.any(case => can_go(case, today, has_warning))
}

// Looking for a warning costs the most, so it comes last.
fn can_go(case: Case, today: Date, has_warning: fn(Case) -> Bool) -> Bool {
  piles.pile_of(case) == :to_send and not case.dispute.is_late(today) and not has_warning(case)
}

// A statement ends its own last line.
pub fn Bundle.text(self, merchant: Str) -> Text {
  @cases
    .map(case => (statement.of(case) else panic("every fight has a statement")).text(merchant))
    .join("\n{"=".repeat(40)}\n\n")
}

pub fn Bundle.left_out(self) -> Int { @missed + @warned }

pub fn Bundle.notice(self) -> Text {
  lead = if @cases.is_empty() {
    Text("Nothing was downloaded.")
  } else {
    "The file has {@cases.size.with_noun("statement", "statements")}."
  }

  lead
    + excuse(@missed, "its deadline has passed", "their deadlines have passed")
    + excuse(@warned, "it has a warning", "they have warnings")
}

fn excuse(count: Int, for_one: Str, for_several: Str) -> Text {
  match count {
    0 => ""
    1 => " 1 was left out because {for_one}."
    else => " {count.with_commas()} were left out because {for_several}."
  }
}
