import ./advice { Fee, Terms }
import ./facts { Account }
import ./fixtures {
  april_terms, contested, march_dispute, outcome, sent, signed_up, strong_account,
}
import ./money { Amount }

fn settled(
  amount: Amount,
  recovered: Usd,
  complaint: Complaint = :cancelled,
  account: Account = strong_account(),
  terms: Terms = april_terms(),
) -> Case {
  var case = sent(march_dispute(complaint, amount), account, terms)
  expect case.settle(outcome(recovered))
  case
}

test "each status gets its own money, and a win in part is split" {
  var accepted = Case(march_dispute(amount: 2))
  expect accepted.decide(:accept, strong_account(), april_terms())
  cases = [
    Case(march_dispute(amount: 1)), accepted, sent(march_dispute(amount: 4)),
    settled(8, 8), settled(16, 0), settled(32, 0.01),
  ]
  expect Status.all.map(status => total(cases, status)) == [1, 2, 4, 8.01, 47.99]
  expect disputed(cases) == 63
  expect cases.map(fee_paid) == [0, 0, 15, 0, 15, 15]
  expect net_gain(cases) == -21.99
}

test "a fee that's never returned is paid after a win too" {
  kept = Terms { ..april_terms(), fee: Fee { amount: 6, is_returned_on_win: false } }
  expect net_gain([settled(20, 20, terms: kept)]) == 14
}

test "outcomes are tallied by complaint and by strength" {
  no_history = Account { history: [] }
  cases = [
    settled(20, 20), settled(20, 5), settled(20, 0, account: no_history),
    settled(20, 20, complaint: :duplicate), sent(),
  ]
  expect tallies(cases, :cancelled) == [
    Tally { fights: 1, score: 0 },
    Tally {},
    Tally {},
    Tally { fights: 2, score: 125, full_wins: 1 },
  ]
}

test "a fight that was never sent has its money, but no fee and no place in the tallies" {
  var case = contested()
  expect share(case, :contested) == 20 and fee_paid(case) == 0
  expect case.settle(outcome(5)) and share(case, :lost) == 15 and fee_paid(case) == 0
  expect tallies([case, settled(20, 20)], :cancelled) == tallies([settled(20, 20)], :cancelled)
}

type Showing = lacking | fair | strong
type Answer = lost | part(cents: PartCents) | won
type PartCents = Int where 1 <= it <= 1999

fn account_with(showing: Showing) -> Account {
  match showing {
    :lacking => Account { history: [] }
    :fair => Account { history: [signed_up("01-10")] }
    :strong => strong_account()
  }
}

// The tallies of fights over $20 each.
fn tallies_after(fights: [(Showing, Answer)]) -> Tallies {
  cases = fights.map(((showing, answer)) => {
    recovered: Usd = match answer {
      :lost => 0
      :part(cents) => Usd.units(cents)
      :won => 20
    }

    settled(20, recovered, account: account_with(showing))
  })

  tallies(cases, :cancelled)
}

test "the advice allows for the fee just as it would if each win in part had been lost" (
  fights: List<(Showing, Answer)>,
  showing: Showing,
  amount: Amount,
  fee: Fee,
) {
  as_losses =
    fights.map(((shown, answer)) => (shown, if answer is :part(_) { :lost } else { answer }))
  case = Case(march_dispute(amount: amount))
  (account, terms) = (account_with(showing), Terms { ..april_terms(), fee })
  given = case.advice(account, Terms { ..terms, tallies: tallies_after(fights) })
  unswayed = case.advice(account, Terms { ..terms, tallies: tallies_after(as_losses) })

  fee_risk = if fee.is_returned_on_win { 100 - unswayed.chance } else { 100 }
  expect given.gain.units
    == (given.chance * amount.units - fee_risk * fee.amount.units).floor_div(100)
}
