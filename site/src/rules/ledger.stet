// Where the disputed money stands, and how past fights have gone.
import ./case { Case }
import ./dispute { Complaint }
import ./money { Usd }
import ./odds { Tallies, Tally }

pub table Status | label: Str {
  open           | "Open"
  accepted       | "Accepted"
  contested      | "Contested"
  won            | "Won"
  lost           | "Lost"
}

// How much of a case's money has this status. Only a win in part is split between two.
pub fn share(case: Case, status: Status) -> Usd {
  claim result >= 0

  spec whole = case.dispute.amount
  claim if status == :open {
    result == if case.stage is :open { whole } else { 0 }
  }

  claim if status == :accepted {
    result == if case.stage is :accepted(_) { whole } else { 0 }
  }

  claim if status == :contested {
    result == if case.stage is :contested(_) { whole } else { 0 }
  }

  // Nothing is won or lost until the bank has answered.
  claim if status is :won | :lost and case.stage is not :settled(_, _) { result == 0 }
  claim if case.stage is :settled(_, answer) and status == :won { result == answer.recovered }
  claim if case.stage is :settled(_, answer) and status == :lost {
    result + answer.recovered == whole
  }

  amount = case.dispute.amount
  match (case.stage, status) {
    (:open, :open) | (:accepted(_), :accepted) | (:contested(_), :contested) => amount
    (:settled(_, outcome), :won) => outcome.recovered
    (:settled(_, outcome), :lost) => amount - outcome.recovered
    else => 0
  }
}

pub fn total(cases: [Case], status: Status) -> Usd { cases.sum(case => share(case, status)) }

pub fn disputed(cases: [Case]) -> Usd { cases.sum(case => case.dispute.amount) }

pub proof fn every_cent_has_one_status(cases: [Case]) {
  claim disputed(cases)
    == total(cases, :open)
      + total(cases, :accepted)
      + total(cases, :contested)
      + total(cases, :won)
      + total(cases, :lost)
}

// With the five adding up, this leaves for `:lost` what the banks didn't give back.
pub proof fn each_total_has_its_own_cases(cases: [Case]) {
  claim total(cases, :open) == cases.filter(case => case.stage is :open).sum(amount_of)
  claim total(cases, :accepted) == cases.filter(case => case.stage is :accepted(_)).sum(amount_of)
  claim total(cases, :contested) == cases.filter(case => case.stage is :contested(_)).sum(amount_of)
  claim total(cases, :won) == cases.sum(amount_recovered)
  claim disputed(cases) == cases.sum(amount_of)
}

spec fn amount_of(case: Case) -> Usd { case.dispute.amount }

spec fn amount_recovered(case: Case) -> Usd {
  if case.stage is :settled(_, answer) { answer.recovered } else { 0 }
}

// The fee that a case has cost so far.
pub fn fee_paid(case: Case) -> Usd {
  claim if not case.is_sent() { result == 0 }
  claim if case.is_sent() and case.stage.filing() is some(made) {
    spec is_returned =
      made.advice.fee.is_returned_on_win and amount_recovered(case) == case.dispute.amount
    result == if is_returned { 0 } else { made.advice.fee.amount }
  }

  if not case.is_sent() { return 0 }
  filing = case.stage.filing() else panic("only a fight is sent")
  fee = filing.advice.fee
  if fee.is_returned_on_win and share(case, :won) == case.dispute.amount { 0 } else { fee.amount }
}

// What the fights that are over have brought in, less their fees.
pub fn net_gain(cases: [Case]) -> Usd {
  cases.filter(case => case.stage is :settled(_, _)).sum(case => share(case, :won) - fee_paid(case))
}

// The outcomes of the sent fights over one complaint, by the strength of the evidence that was
// filed.
pub fn tallies(cases: [Case], complaint: Complaint) -> Tallies {
  tally_up(cases.filter(case => is_counted(case, complaint)))
}

fn is_counted(case: Case, complaint: Complaint) -> Bool {
  case.dispute.complaint == complaint and case.is_sent()
}

// Wherever it is on the desk, and however it ended, a fight that wasn't sent changes no tally.
pub proof fn unsent_fight_changes_no_chance(cases: [Case], sent: List<Case>, complaint: Complaint) {
  require sent == cases.filter(case => case.is_sent())
  claim tallies(cases, complaint) == tallies(sent, complaint)

  only_sent_are_counted(cases, complaint)
}

proof fn only_sent_are_counted(cases: [Case], complaint: Complaint) {
  spec sent = cases.filter(case => case.is_sent())
  claim identical(
    sent.filter(case => is_counted(case, complaint)),
    cases.filter(case => is_counted(case, complaint)),
  )

  if cases.size > 0 { only_sent_are_counted(cases[..cases.size - 1], complaint) }
}

spec fn is_answered(case: Case, strength: Int) -> Bool {
  case.stage is :settled(made, _) and Int(made.advice.evidence.strength) == strength
}

fn tally_up(cases: [Case]) -> Tallies {
  // Every answer counts as a fight, and as a win in full only if all of the money came back.
  claim every at in 0..4 {
    result[at].fights == cases.count(case => is_answered(case, at))
      and result[at].full_wins
        == cases.count(case => is_answered(case, at) and amount_recovered(case) == amount_of(case))
  }

  var found = [Tally {}; 4]
  for case in cases {
    :settled(filing, outcome) = case.stage else continue
    at = Int(filing.advice.evidence.strength)
    score = outcome.recovered.units * 100 / case.dispute.amount.units
    is_in_full = outcome.recovered == case.dispute.amount
    found[at] = Tally {
      fights: found[at].fights + 1,
      score: found[at].score + score,
      full_wins: found[at].full_wins + if is_in_full { 1 } else { 0 },
    }
  }

  found
}
