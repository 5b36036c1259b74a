// Exact amounts of dollars and cents, as people write and read them.

pub type Money = Decimal(2)

// An amount that comes from outside. The bound keeps every total and percentage from overflowing.
pub type Amount = Money where 0 < it < 1_000_000_000

// Writes $1,250.50, or $1,250 if there are no cents.
pub fn dollars(amount: Money) -> Text { "${amount.text().with_commas().trim_suffix(".00")}" }

expect dollars(0) == "$0"
expect dollars(1_250) == "$1,250"
expect dollars(1_250.5) == "$1,250.50"
