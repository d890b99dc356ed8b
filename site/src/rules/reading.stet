// Reads a dispute, a record or a bank's answer from named cells. A form and a file's row both come
// through here, so they're held to the same rules.
import time { Date }
import unicode
import ./answers { Reply, Ruling }
import ./days { Period }
import ./dispute { Complaint, Dispute }
import ./history { Event, Kind, Minutes }
import ./money { Amount, Usd }

// A column's name is its heading in a file, and its label is for a form.
pub table Column | label: Str {
  dispute        | "Dispute reference"
  account        | "Account"
  customer       | "Customer"
  complaint      | "Complaint"
  amount         | "Amount"
  charge         | "Charge reference"
  charged_on     | "Charged on"
  period_start   | "First day paid for"
  period_end     | "Last day paid for"
  opened_on      | "Opened on"
  respond_by     | "Respond by"
  date           | "Date"
  event          | "Event"
  effective      | "Takes effect on"
  plan           | "Plan"
  title          | "Title"
  minutes        | "Minutes"
  device         | "Device"
  outcome        | "Outcome"
  recovered      | "Recovered"
}

pub table EventType | label: Str {
  sign_up           | "Sign-up"
  charge            | "Charge"
  reminder          | "Renewal reminder"
  cancellation      | "Cancellation"
  refund            | "Refund"
  viewing           | "Viewing"
}

pub type Cells = Map<Column, Text>

// `fault` reads on from the column's name, as in "is missing".
pub data Mistake { column: Column, fault: Text }

pub const dispute_columns: List<Column> = [
  :dispute, :account, :customer, :complaint, :amount, :charge, :charged_on, :period_start,
  :period_end, :opened_on, :respond_by,
]

// The columns that an event of this type has, besides its date.
pub fn EventType.columns(self) -> List<Column> {
  match self {
    :sign_up => [:plan, :device]
    :charge => [:charge, :amount, :period_start, :period_end]
    :reminder => []
    :cancellation => [:effective]
    :refund => [:charge, :amount]
    :viewing => [:title, :minutes, :device]
  }
}

pub fn read_dispute(cells: Cells, today: Date) -> Dispute {
  read = Dispute {
    id: required(cells, :dispute),
    account: required(cells, :account),
    customer: required(cells, :customer),
    complaint: Complaint.from_name(required(cells, :complaint).lower_ascii())
      else fail not_one_of(:complaint, Complaint.all.map(complaint => Text(complaint.name))),
    amount: amount(cells),
    charge: required(cells, :charge),
    charged_on: past_day(cells, :charged_on, today),
    period: period(cells),
    opened_on: past_day(cells, :opened_on, today),
    respond_by: day(cells, :respond_by),
  }

  if read.opened_on < read.charged_on {
    fail Mistake { column: :opened_on, fault: "is before the charge" }
  }

  if read.respond_by < read.opened_on {
    fail Mistake { column: :respond_by, fault: "is before the dispute was opened" }
  }

  read
}

pub fn read_event(cells: Cells, today: Date) -> Event {
  event_type = EventType.from_name(required(cells, :event).lower_ascii())
    else fail not_one_of(:event, EventType.all.map(other => Text(other.name)))
  on = past_day(cells, :date, today)
  kind: Kind = match event_type {
    :sign_up => :signed_up(optional(cells, :plan), optional(cells, :device))
    :charge => :charged(required(cells, :charge), amount(cells), period(cells))
    :reminder => :reminded
    :cancellation => :cancelled(day(cells, :effective))
    :refund => :refunded(required(cells, :charge), amount(cells))
    :viewing => :watched(required(cells, :title), minutes(cells), optional(cells, :device))
  }

  Event { day: on, kind }
}

pub fn read_reply(cells: Cells, today: Date) -> Reply {
  claim if succeeds {
    result.day <= today and (result.ruling != :part or result.recovered is not none)
  }

  id = required(cells, :dispute)
  ruling = Ruling.from_name(required(cells, :outcome).lower_ascii())
    else fail not_one_of(:outcome, Ruling.all.map(other => Text(other.name)))
  on = past_day(cells, :date, today)
  if ruling != :part and optional(cells, :recovered).is_empty() {
    return Reply { dispute: id, ruling, day: on, recovered: none }
  }

  recovered = dollars_in(required(cells, :recovered))
    else fail Mistake { column: :recovered, fault: "has to be a sum such as 15.49" }
  Reply { dispute: id, ruling, day: on, recovered }
}

fn optional(cells: Cells, column: Column) -> Text { unicode.trim(cells.get(column) else "") }

pub fn required(cells: Cells, column: Column) -> Text {
  text = optional(cells, column)
  if text.is_empty() { fail Mistake { column, fault: "is missing" } }
  text
}

fn not_one_of(column: Column, names: [Text]) -> Mistake {
  Mistake { column, fault: "has to be one of {names.join(", ")}" }
}

fn day(cells: Cells, column: Column) -> Date {
  Date.parse(required(cells, column))
    else fail Mistake { column, fault: "has to be a date such as 2027-01-31" }
}

fn past_day(cells: Cells, column: Column, today: Date) -> Date {
  found = day(cells, column)
  if found > today { fail Mistake { column, fault: "is in the future" } }
  found
}

fn period(cells: Cells) -> Period {
  (first, last) = (day(cells, :period_start), day(cells, :period_end))
  if last < first {
    fail Mistake { column: :period_end, fault: "is before the period starts" }
  }

  Period { first, last }
}

fn dollars_in(text: Str) -> Usd? { Usd.read(text.strip_prefix("$") else text) }

fn amount(cells: Cells) -> Amount {
  if dollars_in(required(cells, :amount)) is some(sum) and Amount.of(sum) is some(valid) {
    return valid
  }

  fail Mistake { column: :amount, fault: "has to be from 0.01 to 999999.99, as in 15.49" }
}

fn minutes(cells: Cells) -> Minutes {
  if required(cells, :minutes).to_int() is some(count) and Minutes.of(count) is some(valid) {
    return valid
  }

  fail Mistake { column: :minutes, fault: "has to be a whole number from 1 to 1440" }
}
