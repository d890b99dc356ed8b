// Money is exact, to the cent, and all of it is in US dollars.

pub type Usd = Decimal(2)

// One payment or refund. Card networks allow eight digits.
pub type Amount = Usd where 0.01 <= it <= 999_999.99, "must be from 0.01 to 999,999.99"

// Writes a sum as in "$1,204.50" or "−$3.00".
pub fn dollars(sum: Usd) -> Text {
  cents = sum.units.abs()
  sign = if sum < 0 { "−" } else { "" }
  "{sign}${(cents / 100).with_commas()}.{(cents % 100).zero_pad(2)}"
}

expect dollars(1204.5) == "$1,204.50"
expect dollars(0) == "$0.00"
expect dollars(-0.07) == "−$0.07"
