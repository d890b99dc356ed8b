// The dated evidence statement that goes to the bank.
import time { Date }
import ./cancellations { Cancellation }
import ./case { Case }
import ./days { long }
import ./dispute { Dispute }
import ./evidence { Evidence }
import ./history { Event }
import ./money { dollars }
import ./reference { are_same }
import ./viewings
import ./wording

// `cites` has the numbers of the records that back the point, which count from 1.
pub data Point { text: Text, cites: List<Int> }

pub data Statement { day: Date, dispute: Dispute, points: List<Point>, records: List<Event> }

// Only a case that was contested has a statement, and it's made from the evidence as it was filed.
pub fn of(case: Case) -> Statement? {
  claim (result is none) == (case.stage is :open | :accepted(_))
  claim if result is some(made) and case.stage.filing() is some(filed) {
    viewings.has_no_outside_viewing(made.records, filed.advice.evidence.conflicts, case.dispute)
  }

  filing = try case.stage.filing()
  (dispute, found) = (case.dispute, filing.advice.evidence)
  records = records_cited(found, dispute)
  Statement { day: filing.day, dispute, points: points(found, dispute, records), records }
}

fn records_cited(found: Evidence, dispute: Dispute) -> List<Event> {
  proved require evidence.offers_no_outside_viewing(found, found.conflicts, dispute)
  claim viewings.has_no_outside_viewing(result, found.conflicts, dispute)

  var records = copy found.refunds
  for finding in found.findings {
    if not finding.is_met { continue }
    for exhibit in finding.exhibits {
      if not records.has(exhibit) { records.push(exhibit) }
    }
  }

  records.sorted_by(record => record.day)
}

fn points(found: Evidence, dispute: Dispute, records: [Event]) -> List<Point> {
  met = found.findings.filter(finding => finding.is_met)
  var made = met.map(finding => {
    Point { text: wording.finding(finding, dispute), cites: numbers(finding.exhibits, records) }
  })

  // The bank is always told of a refund, and of a cancellation that counts against the charge.
  if not found.refunds.is_empty() and met.all(finding => finding.item.check != :refunded) {
    text = "We have already refunded {wording.refunded(found.refunds, dispute)} of this charge."
    made.push(Point { text, cites: numbers(found.refunds, records) })
  }

  if found.cancellation(dispute) is some(told) {
    made.push(Point { text: disclosure(told), cites: [] })
  }

  made
}

// This cites no record, so hindsight.stet compares the cancellation itself with the history's.
fn disclosure(told: Cancellation) -> Text {
  // The statement's heading has the dispute's own dates, by which it might seem not to count.
  dating = match told.sequel {
    :charge | :period => ""
    :recorded_charge(on) => " They have this charge on {long(on)}."
    :recorded_period(first) => " They have the billing period beginning on {long(first)}."
  }

  rejoining = told.rejoined_on.map(day => " The customer signed up again on {long(day)}.") else ""
  "Our records show a cancellation that took effect on {long(told.since)}.{dating}{rejoining}"
}

fn numbers(exhibits: [Event], records: [Event]) -> List<Int> {
  exhibits.filter_map(exhibit => records.find(exhibit)).map(at => at + 1).sorted()
}

// As in "Records 1, 4–6", and none if the point cites nothing.
pub fn Point.citation(self) -> Text? {
  var runs = List<(Int, Int)>()
  for number in @cites {
    if edit runs.last() is some(run) and run.1 == number - 1 {
      run.1 = number
    } else {
      runs.push((number, number))
    }
  }

  if runs.is_empty() { return none }
  listed = runs.map(((first, last)) => if first == last { "{first}" } else { "{first}–{last}" })
  "{if @cites.size == 1 { "Record" } else { "Records" }} {listed.join(", ")}"
}

pub fn Statement.particulars(self) -> List<(Text, Text)> {
  [
    ("Customer", "{@dispute.customer}, account {@dispute.account}"),
    ("Charge", "{@dispute.charge}, made on {long(@dispute.charged_on)}"),
    ("Amount disputed", dollars(@dispute.amount)),
    ("Billing period", @dispute.period.text()),
    ("Complaint", @dispute.complaint.label),
  ]
}

pub fn Statement.opening(self) -> Str {
  if @points.is_empty() {
    "We contest this dispute, and have no records to offer."
  } else {
    "We contest this dispute, and ask that the amount be returned."
  }
}

// A record in words, with the disputed charge spelled as the dispute has it.
pub fn Statement.describe(self, record: Event) -> Text {
  disputed = @dispute.charge
  wording.event(record.respelled(charge => if are_same(charge, disputed) {
    disputed
  } else {
    charge
  }))
}

// The statement as plain text, to paste into a processor's form.
pub fn Statement.text(self, merchant: Str) -> Text {
  var lines: List<Text> = ["Evidence statement for dispute {@dispute.id}"]
  if not merchant.is_blank() { lines.push("From: {merchant}") }
  lines.push("Date: {long(@day)}")
  for (name, value) in @particulars() { lines.push("{name}: {value}") }

  lines.push("\n{@opening()}\n")
  for at, point in @points {
    lines.push("{at + 1}. {point.text}{point.citation().map(cited => " [{cited}]") else ""}")
  }

  if not @records.is_empty() { lines.push("\nRecords") }
  for at, record in @records {
    lines.push("[{at + 1}] {long(record.day)}: {@describe(record)}")
  }

  "{lines.join("\n")}\n"
}
