// The complaint's checklist, with what the history says to each item.
import icons { Icon }
import ../desk
import ../rules/case { Case }
import ../rules/checks { Finding }
import ../rules/evidence { Evidence, points_met, points_possible }
import ../rules/history { Event }
import ../rules/wording

// `on.point` sends the records behind the item that the pointer or the focus is on.
pub view Findings(case: Case, evidence: Evidence, on.point: List<Event>) {
  findings = evidence.findings

  <section class="findings">
    <header class="part-heading">
      <h2>
        if case.stage is :open { "Evidence" } else { "Evidence when decided" }
      </h2>
      <p class="score">
        "{evidence.strength.label}, {points_met(findings)} of {points_possible(findings)} points"
      </p>
    </header>
    if findings.is_empty() { <p class="empty">"This complaint's checklist is empty."</p> }
    <ul>
      for at, finding in findings key at {
        <FindingRow
          case={case}
          finding={finding}
          on.pointerenter={on.point(finding.exhibits)}
          on.pointerleave={on.point([])}
          tabindex={if finding.item.check != :by_hand { "0" }}
          on.focusin={on.point(finding.exhibits)}
          on.focusout={on.point([])}
        />
      }
    </ul>
    if case.stage is :open {
      <a class="hint" href="/?screen=checklists&complaint={case.dispute.complaint.name}">
        "Edit this checklist"
      </a>
    }
  </section>
}

view FindingRow(case: Case, finding: Finding, ...li) {
  item = finding.item

  <li class.met={finding.is_met} class.fatal={not finding.is_met and item.weight == :essential} ...>
    if item.check == :by_hand and case.stage is :open {
      <input
        type="checkbox"
        aria-label={item.wording}
        checked={finding.is_met}
        on.change={desk.confirm(case.dispute.id, item.wording, checked)}
      />
    } else {
      <span class="mark" role="img" aria-label={if finding.is_met { "Met" } else { "Not met" }}>
        <Icon name={if finding.is_met { icons.check } else { icons.x }}/>
      </span>
    }
    <strong>{item.label()}</strong>
    <small>{item.weight.label}</small>
    <p>
      if item.check != :by_hand {
        {wording.finding(finding, case.dispute)}
      } else if finding.is_met {
        "Confirmed by hand."
      } else {
        "The history can't show this, and nobody has confirmed it."
      }
    </p>
  </li>
}
