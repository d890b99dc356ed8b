// Everything that a history says in answer to a complaint, and how strong an answer that is.
import json { Json }
import time { Date }
import ./cancellations { Cancellation }
import ./charge_dates { ChargeDates }
import ./checklist { Item }
import ./checks { Finding }
import ./dispute { Dispute }
import ./facts { Facts }
import ./history { Event }
import ./money { Usd }
import ./refunds
import ./viewings

// `estimate` is the percentage of such fights that's expected to be won, until outcomes say more.
pub table Strength | label: Str | estimate: Int {
  lacking          | "Lacking"  | 5
  thin             | "Thin"     | 25
  fair             | "Fair"     | 50
  strong           | "Strong"   | 75
}

pub type Evidence {
  pub readonly findings: List<Finding>,
  pub readonly refunds: List<Event>,  // Those of the disputed charge, whatever the checklist is.
  cancelled_since: Date?,  // These two are how a cancellation is saved. Read it by `cancellation`.
  rejoined_on: Date?,
  pub readonly strength: Strength,
  pub readonly conflicts: List<Event> = [],  // The charge's records that disagree with its dispute.
}

pub Evidence is Json

// The charge's dates as the history gave them. Evidence outlasts the history that it was gathered
// from, but the conflicts are all that it takes, as `charge_dates.conflicts` proves.
pub fn Evidence.dates(self, dispute: Dispute) -> ChargeDates {
  charge_dates.of(@conflicts, dispute)
}

// The cancellation that counted against the charge, when this was gathered.
pub fn Evidence.cancellation(self, dispute: Dispute) -> Cancellation? {
  since = try @cancelled_since
  sequel = cancellations.sequel_to(since, @dates(dispute), dispute)
  Cancellation { since, sequel, rejoined_on: @rejoined_on }
}

// A day has to be in the dispute's period, and in that of any record of its charge in `records`.
pub spec fn offers_no_outside_viewing(found: Evidence, records: [Event], dispute: Dispute) -> Bool {
  viewings.has_no_outside_viewing(found.refunds, records, dispute)
    and every finding in found.findings {
      viewings.has_no_outside_viewing(finding.exhibits, records, dispute)
    }
}

pub fn gather(checklist: [Item], facts: Facts) -> Evidence {
  claim offers_no_outside_viewing(result, facts.account.history, facts.dispute)
  claim offers_no_outside_viewing(result, result.conflicts, facts.dispute)
  claim result.conflicts == charge_dates.conflicts(facts.account.history, facts.dispute)
  claim (result.cancellation(facts.dispute) is not none)
    == cancellations.had_cancelled(facts.account.history, facts.dispute)
  claim result.cancellation(facts.dispute)
    == cancellations.find(facts.account.history, facts.dispute)
  claim result.findings.map(finding => finding.item) == checklist

  // Only a refund in full makes up for an essential item that fails.
  claim if refunds.was_refunded_in_full(facts.account.history, facts.dispute) {
    result.strength == :strong
  } else if result.findings.any(
    finding => finding.item.weight == :essential and not finding.is_met
  ) {
    result.strength == :lacking
  }

  dispute = facts.dispute
  findings = checklist.map(item => checks.examine(item, facts))
  refunded = refunds.of(facts.account.history, dispute)

  // A refund in full answers any complaint, since accepting would pay the customer twice.
  is_repaid =
    refunds.covers_charge(refunds.total(refunded, dispute), facts.account.history, dispute)
  cancellation = cancellations.find(facts.account.history, dispute)
  Evidence {
    findings,
    refunds: refunded,
    cancelled_since: cancellation?.since,
    rejoined_on: cancellation?.rejoined_on,
    strength: if is_repaid { :strong } else { weigh(findings) },
    conflicts: charge_dates.conflicts(facts.account.history, dispute),
  }
}

pub proof fn outside_viewing_sways_no_evidence(checklist: [Item], facts: Facts, without: Facts) {
  require checks.is_without_outside_viewing(without, facts)
  claim gather(checklist, facts) == gather(checklist, without)

  prove every item in checklist {
    checks.examine(item, facts) == checks.examine(item, without)
  } by {
    checks.outside_viewing_sways_no_finding(item, facts, without)
  }

  spec dispute = facts.dispute
  spec whole = facts.account.history
  spec rest = without.account.history
  viewings.search_is_unswayed(whole, dispute, event => charge_dates.is_conflict(event, dispute))
  prove charge_dates.conflicts(whole, dispute) == charge_dates.conflicts(rest, dispute)
  outside_viewing_sways_no_refund(whole, rest, dispute)
  outside_viewing_sways_no_cancellation(whole, rest, dispute)
  prove gather(checklist, facts).findings == gather(checklist, without).findings
  prove gather(checklist, facts).refunds == gather(checklist, without).refunds
}

proof fn outside_viewing_sways_no_refund(whole: [Event], rest: [Event], dispute: Dispute) {
  require rest == viewings.without_outside_viewing(whole, dispute)
  claim refunds.of(whole, dispute) == refunds.of(rest, dispute)
  claim every sum: Usd {
    refunds.covers_charge(sum, whole, dispute) == refunds.covers_charge(sum, rest, dispute)
  }

  viewings.search_is_unswayed(whole, dispute, event => event.refund_of(dispute.charge) > 0)
}

proof fn outside_viewing_sways_no_cancellation(whole: [Event], rest: [Event], dispute: Dispute) {
  require rest == viewings.without_outside_viewing(whole, dispute)
  claim cancellations.find(whole, dispute) == cancellations.find(rest, dispute)

  viewings.search_is_unswayed(whole, dispute, event => event.starts_or_ends_subscription())
  charge_dates.dates_are_alike(rest, whole, dispute)
  prove cancellations.cancelled_since(whole, dispute)
    == cancellations.cancelled_since(rest, dispute)
  prove if cancellations.cancelled_since(whole, dispute) is some(since) {
    cancellations.rejoined_on(whole, since) == cancellations.rejoined_on(rest, since)
  }
}

pub fn points_met(findings: [Finding]) -> Int {
  findings.sum(finding => if finding.is_met { finding.item.weight.points } else { 0 })
}

pub fn points_possible(findings: [Finding]) -> Int {
  findings.sum(finding => finding.item.weight.points)
}

pub fn missing_essential(findings: [Finding]) -> Item? {
  findings.first_where(finding => finding.item.weight == :essential and not finding.is_met)?.item
}

// Evidence is strong with 80% of the checklist's points, and fair with 60%.
fn weigh(findings: [Finding]) -> Strength {
  (met, possible) = (points_met(findings), points_possible(findings))
  if met == 0 or missing_essential(findings) is not none { return :lacking }
  if met * 10 >= possible * 8 { :strong } else if met * 10 >= possible * 6 { :fair } else { :thin }
}
