// A chargeback, as the bank reports it.
import json { Json }
import time { Date }
import ./days { Period }
import ./money { Amount }
import ./reference

// `words` is what the customer told their bank.
pub table Complaint | label: Str             | words: Str {
  cancelled         | "Already cancelled"    | "I had cancelled before this charge."
  unauthorized      | "Not authorized"       | "I never agreed to this charge."
  not_received      | "Service not received" | "I never got the service."
  surprise_renewal  | "Surprise renewal"     | "Nobody told me it would renew."
  duplicate         | "Charged twice"        | "I was charged twice for the same period."
  refund_missing    | "Refund missing"       | "I was promised a refund that never came."
}

pub Complaint is Json

pub data Dispute {
  key id: Text,
  account: Text,
  customer: Text,
  complaint: Complaint,
  amount: Amount,
  charge: Text,  // The billing system's reference for the payment.
  charged_on: Date,
  period: Period,  // The billing period that the charge paid for.
  opened_on: Date,
  respond_by: Date,  // The last day on which the bank takes evidence.
  is_sample: Bool = false,
}

pub Dispute is Json

// Whether the bank has stopped taking evidence by this day.
pub fn Dispute.is_late(self, on: Date) -> Bool { on > @respond_by }

pub fn Dispute.folded(self) -> Dispute {
  Dispute { ..self, account: reference.folded(@account), charge: reference.folded(@charge) }
}
