// Exact amounts of dollars and cents, as people write and read them.

pub type Money = Decimal(2)

// An amount that comes from outside. The bound keeps every total and percentage from overflowing.
pub type Amount = Money where 0 < it < amount_bound
const amount_bound: Money = 1_000_000_000

// Writes $1,250.50, or $1,250 if there are no cents.
pub fn dollars(amount: Money) -> Text { "${amount.text().with_commas().trim_suffix(".00")}" }

expect dollars(0) == "$0"
expect dollars(1_250) == "$1,250"
expect dollars(1_250.5) == "$1,250.50"

// Reads 1250, 1,250.50 or $20, up to the bound of an Amount. Commas have to mark the thousands,
// since 12,50 may mean 12.50.
pub fn parse_dollars(text: Str) -> Money? {
  number = text.trim_prefix("$")
  (whole, cents) = number.cut('.')
  digits = whole.replace(",", "")
  if digits.to_u64() is none or (whole != digits and whole != digits.with_commas()) { return none }
  if cents is some(places) and (places.size > 2 or places.to_u64() is none) { return none }

  amount = try Money.read(number.replace(",", ""))
  if amount < amount_bound { amount } else { none }
}

test "amounts are read as people write them" {
  expect parse_dollars(each("1250.5", "1,250.50", "$1,250.50")) == 1_250.5
  expect parse_dollars("999,999,999.99") == 999_999_999.99
}

test "what's doubtful or out of range is refused" {
  expect parse_dollars(each("", "12,50", "1.000", "-5", "+5", "1e3", "1.e3", "5.", "1000000000"))
    is none
}

test "any amount reads back as it was written" (amount: Amount) {
  expect parse_dollars(dollars(amount)) == amount
}
