// The demurrage rate, and the amount that it comes to.
import json { Json }
import ./stamp { Halves }

pub type Money = Decimal(2)

// A rate per minute is rarely a whole number of cents, so a price has more places than an amount.
type Precise = Decimal(6)
pub type Price = Precise where it > 0, "must be above 0"

pub type Currency = Text
  where it.size == 3 and it.bytes.all(letter => letter is 'A'..='Z'),
    "must be three capital letters, such as USD"

pub table Period | minutes: Int {
  minute         | 1
  hour           | 60
  day            | 1440
}

pub data Rate is Json { amount: Price, currency: Currency, per: Period }

const price_units_per_cent = 10_000

// Returns what this much time costs, or none if that's too large to be held as Money.
pub fn Rate.charge(self, halves: Halves) -> Money? {
  // It's the minutes times the exact rate per minute, rounded down to the cent.
  claim if result is some(owed) { owed.units == exact_cents(self, halves) }
  claim (result is none) == (exact_cents(self, halves) > Int.max_value())

  // The charterer is never billed more than the time cost, and the owner loses less than a cent.
  claim if result is some(owed) {
    shortfall = halves * @amount.units - owed.units * 2 * 10_000 * @per.minutes
    owed >= 0 and 0 <= shortfall < 2 * 10_000 * @per.minutes
  }

  // Dividing last keeps a daily rate exact, though it may not divide into minutes.
  cents = i128(halves) * i128(@amount.units) / i128(2 * @per.minutes * price_units_per_cent)
  Money.units(try Int.of(cents))
}

spec fn exact_cents(rate: Rate, halves: Int) -> Int {
  half_millionths = halves * rate.amount.units
  match rate.per {
    :minute => half_millionths / (2 * 10_000)
    :hour => half_millionths / (2 * 60 * 10_000)
    :day => half_millionths / (2 * 24 * 60 * 10_000)
  }
}

// As in "USD 24,000.00 per day".
pub fn Rate.describe(self) -> Text {
  price = if @amount.units % price_units_per_cent == 0 {
    Money.units(@amount.units / price_units_per_cent).text()
  } else {
    @amount.text().without_trailing_zeros()
  }

  "{@currency} {price.with_commas()} per {@per.name}"
}

// As in "USD 12,500.00".
pub fn format(amount: Money, currency: Currency) -> Text {
  "{currency} {amount.text().with_commas()}"
}
