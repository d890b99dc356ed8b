// What it takes to answer each complaint. The clerk can edit all of it.
import json { Json }
import ./dispute { Complaint }

pub type Threshold = Int where 1 <= it <= 9999, "Enter a number from 1 to 9,999."

// The questions that can be put to a history. One that has a `unit` takes a threshold.
pub table Check    | label: Str                              | unit: Str?             | usual: Threshold {
  signed_up        | "Signed up before the charge"           | none                   | 1
  still_subscribed | "No cancellation had taken effect"      | none                   | 1
  no_request       | "Hadn't asked to cancel"                | none                   | 1
  watched          | "Watched in the billing period"         | "minutes or more"      | 30
  watched_days     | "Watched on several days of the period" | "days or more"         | 3
  same_device      | "Watched on the device that signed up"  | none                   | 1
  paid_before      | "Paid before without a dispute"         | "payments or more"     | 2
  reminded         | "Was reminded of the renewal"           | "days before, at most" | 30
  only_charge      | "No other charge for this period"       | none                   | 1
  refunded         | "The disputed amount was refunded"      | none                   | 1
  by_hand          | "Something that I check by hand"        | none                   | 1
}

// Without an essential item, the evidence doesn't answer the complaint at all.
pub table Weight | label: Str  | points: Int {
  essential      | "Essential" | 3
  important      | "Important" | 2
  helpful        | "Helpful"   | 1
}

// Only an item that's checked by hand has `wording`.
pub data Item { check: Check, weight: Weight, threshold: Threshold = 1, wording: Text = "" }
pub Item is Json

pub fn Item.new(check: Check, weight: Weight, wording: Str = "") -> Item {
  Item { check, weight, threshold: check.usual, wording }
}

// No two items of a checklist have the same label.
pub fn Item.label(self) -> Text {
  if @check == :by_hand { @wording } else { @check.label }
}

// Returns false if the checklist has such an item already, which would then count twice.
pub fn add(edit items: List<Item>, item: Item) -> Bool {
  if items.any(other => other.label() == item.label()) { return false }
  items.push(item)
  true
}

pub fn standard(complaint: Complaint) -> List<Item> {
  match complaint {
    :cancelled => [
      Item(:still_subscribed, :essential),
      Item(:no_request, :important),
      Item(:watched, :important),
      Item(:reminded, :helpful),
    ]
    :unauthorized => [
      Item(:signed_up, :essential),
      Item(:same_device, :important),
      Item(:paid_before, :important),
      Item(:watched, :important),
      Item(:by_hand, :helpful, wording: "The name on the card matches the account"),
    ]
    :not_received => [
      Item(:watched, :essential),
      Item(:watched_days, :important),
      Item(:same_device, :helpful),
      Item(:still_subscribed, :helpful),
    ]
    :surprise_renewal => [
      Item(:reminded, :essential),
      Item(:no_request, :important),
      Item(:watched, :important),
      Item(:paid_before, :helpful),
    ]
    :duplicate => [
      Item(:only_charge, :essential),
      Item(:paid_before, :helpful),
      Item(:watched, :helpful),
    ]
    :refund_missing => [Item(:refunded, :essential)]
  }
}

test "an item can't be on a checklist twice" {
  var items = standard(:unauthorized)
  expect not add(edit items, Item(:watched, :helpful))
  expect not add(edit items, Item(:by_hand, :essential, wording: items[4].wording))
  expect items == standard(:unauthorized)
  expect add(edit items, Item(:by_hand, :helpful, wording: "The address matches"))
  expect items.size == 6
}
