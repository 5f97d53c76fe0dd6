// The quantities in the books, with the ranges that the service accepts.
import time { Date }

pub type Year = Int where 1800 <= it <= 9999

pub fn first_day(year: Year) -> Date { Date { year, month: 1, day: 1 } }
pub fn last_day(year: Year) -> Date { Date { year, month: 12, day: 31 } }

// A year ends at midnight UTC.
pub fn has_ended(year: Year, now: Moment) -> Bool { year < time.date(now).year }

pub type Money = Decimal(2)

// A trillion has 15 digits with its cents, which is as many as any JSON reader keeps exact.
pub type Amount = Money where 0 <= it <= 1_000_000_000_000
pub type PositiveAmount = Money where 0 < it <= 1_000_000_000_000

pub type Metres = Decimal(2)
pub type Length = Metres where it >= 0

// What a metre costs.
pub type PerMetre = Decimal(4)
pub type Price = PerMetre where 0 < it <= 1_000_000

// Lengths times prices, with nothing rounded away.
pub type Millionths = Decimal(6)
pub type Cost = Millionths where 0 <= it <= 1_000_000_000_000

// A figure would be over a trillion.
pub data TooLarge {}

// The limit as claims state it. The types above don't use these, so one slip can't move both.
pub const trillion_in_cents = 1_000_000_000_000 * 100
pub const trillion_in_millionths = trillion_in_cents * 10_000

pub spec fn in_cents(millionths: Int) -> Int {
  if millionths <= 0 { 0 } else { max((2 * millionths + 10_000) / 20_000, 1) }
}

// Whether `cents` is the fraction part / whole of an amount, rounded half up.
pub spec fn is_share(cents: Int, amount: Int, part: Int, whole: Int) -> Bool {
  -whole < 2 * (cents * whole - amount * part) <= whole
}

// Rounds to the nearest cent, except that cloth that's there never comes to nothing.
pub fn to_cents(cost: Cost) -> Amount {
  claim (result == 0) == (cost == 0)
  claim 0 < cost < 0.005 or -5000 < result.units * 10_000 - cost.units <= 5000
  claim result.units == in_cents(cost.units)

  if 0 < cost < 0.01 { 0.01 } else { Money.units((cost.units + 5000) / 10_000) }
}

// Returns the fraction part / whole of an amount, to the nearest cent.
pub fn share(amount: Amount, part: Amount, whole: PositiveAmount) -> Amount {
  require part <= whole
  claim result <= amount
  claim is_share(result.units, amount.units, part.units, whole.units)

  Money.units(amount.units.mul_div(part.units, whole.units, :half_up) else never)
}
