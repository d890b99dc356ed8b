import ./checklist { Check, Item }
import ./fixtures { charged, facts_of, march_dispute, reminded, signed_up, watched }

fn said(check: Check, history: [Event]) -> Text {
  finding(checks.examine(Item(check, :helpful), facts_of(history)), march_dispute())
}

test "a sentence about viewing counts days and minutes in the period" {
  two_days = [
    signed_up("01-10"),
    watched("03-09", 50),
    watched("03-11", 5),
    watched("03-11", 6),
    watched("03-12", 7, device: "Phone"),
  ]
  expect said(:watched, two_days) == "Only 18 min in the period, and it takes 30 min."
  expect said(:watched_days, two_days) == "Only 2 days in the period, and it takes 3."
  expect said(:watched_days, two_days + [watched("04-09", 1)])
    == "The account was used on 3 days of the billing period."
  expect said(:same_device, two_days)
    == "The device that signed up was used to watch on 1 day of the billing period."
}

test "a sentence about money names the payments and refunds that count" {
  billed = [
    charged("ch_1", "01-10", "02-09"), charged("ch_2", "02-10", "03-09"),
    charged("ch_3", "03-10", "04-09"),
  ]
  expect said(:paid_before, billed)
    == "The customer made 2 earlier payments without a dispute or a refund, most recently on Feb 10, 2026."
  expect said(:only_charge, billed) == "This is the only charge for Mar 10 to Apr 9, 2026."
  expect said(:only_charge, billed + [charged("ch_x", "03-11", "04-10")])
    == "Another charge covers some of the same days."
  expect said(:refunded, [
    fixtures.refunded("03-12", "ch_3", 4), fixtures.refunded("03-12", "ch_2", 9),
  ]) == "Only $4.00 of $20.00 was refunded."
}

test "a reminder is only denied if none went out in the checklist's days" {
  between = charged("ch_2", "03-05", "03-09")
  expect said(:reminded, [reminded("02-07"), between])
    == "No reminder went out in the 30 days before the charge."
  expect said(:reminded, [reminded("02-08"), between]).starts_with("A reminder went out")
}
