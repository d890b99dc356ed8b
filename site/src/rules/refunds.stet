// How much the disputed charge was for, and how much of it has been given back.
import ./dispute { Dispute }
import ./history { Event, is_one_charge }
import ./money { Usd }

pub fn of(history: [Event], dispute: Dispute) -> List<Event> {
  history.filter(event => event.refund_of(dispute.charge) > 0)
}

// What these records refunded of the disputed charge.
pub fn total(records: [Event], dispute: Dispute) -> Usd {
  records.sum(record => record.refund_of(dispute.charge))
}

// Whether a sum is all of the charge. After a smaller refund, the dispute may be over the rest.
pub fn covers_charge(sum: Usd, history: [Event], dispute: Dispute) -> Bool {
  sum >= dispute.amount and history.all(event => event.charge_of(dispute.charge) <= sum)
}

// The most that any record gives for the disputed charge, or none if it isn't on record.
pub fn largest_charge(history: [Event], dispute: Dispute) -> Usd? {
  records = history.filter(event => event.is_charge(dispute.charge))
  records.map(record => record.charge_of(dispute.charge)).max()
}

// We hold none of the charge, whether by the dispute's amount or by any record of it. This is for
// claims, and is written apart from the code that they check.
pub spec fn was_refunded_in_full(records: [Event], dispute: Dispute) -> Bool {
  spec refunded = records.sum(event => event.refund_of(dispute.charge))
  refunded >= dispute.amount and every record in records {
    if record.kind is :charged(charge, amount, _) and is_one_charge(charge, dispute.charge) {
      refunded >= amount
    }
  }
}
