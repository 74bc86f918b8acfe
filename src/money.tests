fn dollars(amount: Price, per: Period) -> Rate { Rate { amount, currency: "USD", per } }

fn minutes(count: Int) -> Halves { 2 * count }

test "the amount is rounded down to the cent, and only once" {
  expect dollars(25_000, :day).charge(minutes(1)) == 17.36
  expect dollars(25_000, :day).charge(minutes(8)) == 138.88  // It's 138.888…

  // 17.36 a minute would give 24,998.40.
  expect dollars(25_000, :day).charge(minutes(1440)) == 25_000
  expect dollars(1_000, :hour).charge(minutes(1)) == 16.66
  expect dollars(17.3611, :minute).charge(minutes(9)) == 156.24
  expect dollars(0.009999, :minute).charge(minutes(1)) == 0
  expect dollars(25_000, :day).charge(minutes(0)) == 0
}

test "a half minute is charged for, and isn't rounded first" {
  expect dollars(25_000, :day).charge(1) == 8.68
  expect dollars(25_000, :day).charge(minutes(433) + 1) == 7_526.04
  expect dollars(0.01, :minute).charge(3) == 0.01
}

test "an amount that's too large isn't cut down to fit" {
  expect dollars(9_000_000_000_000, :minute).charge(minutes(1_000_000)) is none
}

test "rates and amounts are written as on an invoice" {
  expect dollars(25_000, :day).describe() == "USD 25,000.00 per day"
  expect dollars(17.3611, :minute).describe() == "USD 17.3611 per minute"
  expect format(1_234_567.8, "EUR") == "EUR 1,234,567.80"
}

test "an amount that's written reads back to the cent" (cents: Size) {
  written = format(Money.units(cents), "USD")
  expect written[written.size - 3] == '.'
  expect written.trim_prefix("USD ").replace(",", "").replace(".", "").to_int() == cents
}
