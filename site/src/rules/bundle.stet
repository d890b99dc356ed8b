// The statements of the "To send" pile, in one file.
import time { Date }
import ./case { Case }
import ./piles
import ./statement

// The fights that are in the file, and how many of the pile were left out for each reason.
pub data Bundle { cases: List<Case>, missed: Int, warned: Int }

// A missed fight counts as missed, whether or not it has a warning.
pub fn of(cases: [Case], today: Date, has_warning: fn(Case) -> Bool) -> Bundle {
  spec pile = cases.filter(case => case.stage is :contested(_) and not case.is_sent())

  // The file and what's said to be left out add up to the pile.
  claim result.cases.size + result.missed + result.warned == pile.size
  claim result.missed == pile.count(case => today > case.dispute.respond_by)

  // Each fight that can still go is in the file as often as it's in the pile, and no other is.
  claim is_permutation(
    result.cases,
    pile.filter(case => today <= case.dispute.respond_by and not has_warning(case)),
  )

  listed = piles.list(cases, :to_send)
  in_time = listed.filter(case => not is_missed(case, today))
  kept = in_time.filter(case => not has_warning(case))
  Bundle { missed: listed.size - in_time.size, warned: in_time.size - kept.size, cases: kept }
}

pub fn is_missed(case: Case, today: Date) -> Bool { case.dispute.respond_by < today }

// A statement ends its own last line.
pub fn Bundle.text(self, merchant: Str) -> Text {
  @cases
    .map(case => (statement.of(case) else panic("every fight has a statement")).text(merchant))
    .join("\n{"=".repeat(40)}\n\n")
}

pub fn Bundle.left_out(self) -> Int { @missed + @warned }

pub fn Bundle.notice(self) -> Text {
  lead = if @cases.is_empty() {
    Text("Nothing was downloaded.")
  } else {
    "The file has {@cases.size.with_noun("statement", "statements")}."
  }

  lead
    + excuse(@missed, "its deadline has passed", "their deadlines have passed")
    + excuse(@warned, "it has a warning", "they have warnings")
}

fn excuse(count: Int, for_one: Str, for_several: Str) -> Text {
  match count {
    0 => ""
    1 => " 1 was left out because {for_one}."
    else => " {count.with_commas()} were left out because {for_several}."
  }
}
