// The ledger's rows, for the screen and for a spreadsheet.
import csv
import fields
import time { Date }
import ./case { Case }
import ./ledger { Status, share }
import ./money { Usd }

pub data Entry {
  dispute: Text,
  customer: Text,
  complaint: Text,
  opened_on: Date,
  disputed: Usd,
  open: Usd,
  accepted: Usd,
  contested: Usd,
  won: Usd,
  lost: Usd,
  fee: Usd,
  sent_on: Date?,
}

pub Entry is fields.Fields
Entry is csv.Csv

pub fn of(case: Case) -> Entry {
  claim result.disputed == case.dispute.amount
  claim result.disputed
    == result.open + result.accepted + result.contested + result.won + result.lost
  claim result.open == share(case, :open), result.accepted == share(case, :accepted)
  claim result.contested == share(case, :contested)
  claim result.won == share(case, :won), result.lost == share(case, :lost)

  Entry {
    dispute: case.dispute.id,
    customer: case.dispute.customer,
    complaint: case.dispute.complaint.label,
    opened_on: case.dispute.opened_on,
    disputed: case.dispute.amount,
    open: share(case, :open),
    accepted: share(case, :accepted),
    contested: share(case, :contested),
    won: share(case, :won),
    lost: share(case, :lost),
    fee: ledger.fee_paid(case),
    sent_on: case.sent_on(),
  }
}

pub fn spreadsheet(rows: [Entry]) -> Text {
  var sheet = csv.Writer.for_people(',')
  sheet.write_header<Entry>()
  for row in rows {
    sheet.write_record(row) catch _ { panic("an entry's fields all fit in cells") }
  }

  // Excel needs this mark to read the file as UTF-8.
  "\u{feff}{sheet.take_text()}"
}
