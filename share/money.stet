// Amounts of money, in dollars and cents.
pub type Money = Decimal(2)

pub type Price = Money where 0 < it <= 1_000_000, "Enter a price from 0.01 to 1,000,000."
pub type DailyFee = Money where 0 <= it <= 1_000, "Enter a fee from 0 to 1,000."

// How a fee was settled.
pub type Outcome = paid | waived

// Mail needs this as well as the page, so it doesn't go by the reader's locale.
pub fn dollars(amount: Money) -> Text {
  "${(amount.units / 100).with_commas()}.{(amount.units % 100).zero_pad(2)}"
}

expect dollars(0.05) == "$0.05"
expect dollars(1249.5) == "$1,249.50"
