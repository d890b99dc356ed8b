import ./checklist { Check }
import ./facts { Account }
import ./fixtures {
  cancelled, charged, facts_of, march_dispute, period, refunded, reminded, signed_up, watched,
}
import ./money { Usd }

fn meets(check: Check, history: [Event], disputed: [Dispute] = []) -> Bool {
  facts = Facts { dispute: march_dispute(), account: Account { history, disputes: disputed } }
  examine(Item(check, :helpful), facts).is_met
}

test "an empty history proves nothing" {
  for check in Check.all { expect not meets(check, []) }
}

test "a sign-up has to come by the day of the charge" {
  expect meets(:signed_up, [signed_up("03-10")])
  expect not meets(:signed_up, [signed_up("03-11")])
}

test "asking to cancel is told apart from a cancellation that has taken effect" {
  pending = [signed_up("01-10"), cancelled("03-10", "04-10")]
  expect meets(:still_subscribed, pending) and not meets(:no_request, pending)
  expect not meets(:still_subscribed, [signed_up("01-10"), cancelled("03-01", "03-10")])
  expect meets(:no_request, [signed_up("01-10"), cancelled("03-11", "04-10")])
}

test "the period's first day counts for a cancellation's taking effect, and not for the request" {
  ahead = Event { ..charged("ch_3", "03-12", "04-11"), day: march_dispute().charged_on }
  history = [signed_up("01-10"), ahead, cancelled("03-12", "03-12")]
  expect not meets(:still_subscribed, history) and meets(:no_request, history)
}

test "a request to cancel counts up to the latest day on record for the charge" {
  late = [signed_up("01-10"), charged("ch_3", "03-12", "04-11")]
  expect not meets(:no_request, late + [cancelled("03-12", "04-12")])
  expect meets(:no_request, late + [cancelled("03-13", "04-12")])
}

test "minutes are added up inside the period alone" {
  outside = [watched("03-09", 500), watched("04-10", 500)]
  expect not meets(:watched, outside + [watched("03-10", 29)])
  expect meets(:watched, outside + [watched("03-10", 29), watched("04-09", 1)])
}

test "two sittings on one day are one day of viewing" {
  two_days = [watched("03-09", 5), watched("03-11", 5), watched("03-11", 6), watched("03-12", 5)]
  expect not meets(:watched_days, two_days)
  expect meets(:watched_days, two_days + [watched("03-13", 5)])
}

test "the device has to be the one that signed up, and be used in the period" {
  expect meets(:same_device, [signed_up("01-10"), watched("03-12", 5)])
  expect not meets(:same_device, [signed_up("01-10"), watched("03-12", 5, device: "Phone")])
  expect not meets(:same_device, [signed_up("01-10"), watched("02-12", 5)])
  expect not meets(:same_device, [signed_up("03-11"), watched("03-12", 5)])
}

test "two unknown devices aren't the same device" {
  sign_up = Event { ..signed_up("01-10"), kind: :signed_up("Standard", "") }
  expect not meets(:same_device, [sign_up, watched("03-12", 5, device: "")])
}

test "an earlier payment counts unless it was disputed or refunded" {
  paid = [charged("ch_1", "01-10", "02-09"), charged("ch_2", "02-10", "03-09")]
  expect meets(:paid_before, paid)
  expect not meets(:paid_before, [paid[0], charged("ch_1", "01-11", "02-09")])
  expect not meets(:paid_before, paid, disputed: [Dispute { ..march_dispute(), charge: "ch_1" }])
  expect not meets(:paid_before, paid + [refunded("02-11", "ch_2", 1)])
  expect not meets(:paid_before, [paid[0], charged("ch_4", "04-10", "05-09")])
}

test "a reminder counts from thirty days before the charge to one day before" {
  days = ["02-07", "02-08", "03-09", "03-10"]
  expect days.map(on => meets(:reminded, [reminded(on)])) == [false, true, true, false]
}

test "a second charge is one whose period overlaps" {
  billed = [charged("ch_2", "02-10", "03-09"), charged("ch_3", "03-10", "04-09")]
  expect meets(:only_charge, billed + [charged("ch_4", "04-10", "05-09")])
  expect not meets(:only_charge, billed + [charged("ch_x", "04-09", "05-08")])

  next = Dispute { ..march_dispute(), charge: "ch_4", period: period("04-10", "05-09") }
  expect meets(:only_charge, billed, disputed: [march_dispute(), next])
  expect not meets(:only_charge, billed, disputed: [Dispute { ..march_dispute(), charge: "ch_x" }])
}

test "refunds of this charge have to add up to the disputed amount" {
  part = [refunded("03-12", "ch_3", 19.99), refunded("03-12", "ch_2", 20)]
  expect not meets(:refunded, part)
  expect meets(:refunded, part + [refunded("03-13", "ch_3", 0.01)])
}

test "a check by hand is met only by a tick for that very wording" {
  facts = Facts { ..facts_of([]), confirmed: ["The name matches"] }
  expect examine(Item(:by_hand, :helpful, wording: "The name matches"), facts).is_met
  expect not examine(Item(:by_hand, :helpful, wording: "The address matches"), facts).is_met
}

test "viewing outside the period changes no finding" (item: Item, history: List<Event>) {
  inside = history + [signed_up("01-10"), watched("03-15", 20)]
  outside = ["01-20", "03-09", "04-10"].map(on => watched(on, 600))
  expect examine(item, facts_of(inside + outside)) == examine(item, facts_of(inside))
}

test "refunds have to come to just what's disputed, or to all of the charge that's on record" {
  (disputed, first, second) = (each(1..=20), each(1, 5, 12), each(3, 8, 15))
  refunds: List<Event> = [
    refunded("03-12", "ch_3", Usd.units(first * 100)),
    refunded("03-13", "ch_3", Usd.units(second * 100)),
  ]
  is_met = [refunds + [charged("ch_3", "03-10", "04-09")], refunds].map(history => {
    facts = facts_of(history, march_dispute(amount: Usd.units(disputed * 100)))
    examine(Item(:refunded, :helpful), facts).is_met
  })

  total = first + second
  expect is_met == [total == disputed or total >= 20, total >= disputed]
}

test "a reminder counts just if it's recent, and the disputed charge is the next after it" {
  (sent, made, charge, is_recorded) =
    (each(4..=11), each(4..=11), each("CH_3", "ch_2"), each(true, false))
  (sent_on, made_on) = ("03-{sent.zero_pad(2)}", "03-{made.zero_pad(2)}")
  var facts = facts_of([reminded(sent_on)])
  if is_recorded {
    facts.account.history.push(charged(charge, made_on, "04-09"))
  } else {
    facts.account.disputes.push(Dispute {
      ..march_dispute(),
      charge,
      charged_on: fixtures.day(made_on),
    })
  }

  is_next = if charge == "CH_3" { sent < made } else { made <= sent or made >= 10 }
  expect examine(Item { check: :reminded, weight: :helpful, threshold: 5 }, facts).is_met
    == (5 <= sent < 10 and is_next)
}
