// The small labels that several screens share.
import icons { Icon }
import ../desk
import ../rules/advice { Verdict }
import ../rules/case { Case }
import ../rules/piles

pub fn link_to(case: Case) -> Href {
  "/?pile={piles.pile_of(case).name}&dispute={case.dispute.id}"
}

// What has become of a case, and the name of its color.
pub fn standing(case: Case) -> (Str, Literal) {
  match case.stage {
    :open => ("Open", "open")
    :accepted(_) => ("Accepted", "accepted")
    :contested(_) => (if case.is_sent() { "Contested" } else { "Unsent" }, "contested")
    :settled(_, outcome) if outcome.recovered == 0 => ("Lost", "lost")
    :settled(_, outcome) if outcome.recovered < case.dispute.amount => ("Won in part", "won")
    :settled(_, _) => ("Won", "won")
  }
}

pub table tone_of(verdict: Verdict) -> Literal {
  :fight          => "fight"
  :accept         => "accepted"
  :history_needed => "history-needed"
}

// An open case shows its advice, and any other shows where it stands, or that it has a warning.
pub view Tag(case: Case) {
  if case.stage is :contested(_) and desk.warning_on(case) is not none {
    <span class="badge tag danger"><Icon name={icons.triangle_alert}/>"Warning"</span>
  } else if case.stage is not :open {
    (label, tone) = standing(case)
    <span class="badge tag" data-status={tone}>{label}</span>
  } else {
    verdict = desk.advice_on(case).verdict()
    <span class="badge tag" data-status={tone_of(verdict)}>{verdict.label}</span>
  }
}
