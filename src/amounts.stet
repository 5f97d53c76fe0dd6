// The quantities in the books, with the ranges that the service accepts.
import time { Date }

pub type Year = Int where 1800 <= it <= 9999

pub fn last_day(year: Year) -> Date { Date { year, month: 12, day: 31 } }

pub type Money = Decimal(2)

// A trillion has 15 digits with its cents, which is as many as any JSON reader keeps exact.
pub type Amount = Money where 0 <= it <= 1_000_000_000_000
pub type PositiveAmount = Money where 0 < it <= 1_000_000_000_000

pub type Metres = Decimal(2)
pub type Length = Metres where it >= 0

// What a metre costs.
pub type PerMetre = Decimal(4)
pub type Price = PerMetre where 0 < it <= 1_000_000

// Lengths times prices, with nothing rounded away.
pub type Millionths = Decimal(6)
pub type Cost = Millionths where 0 <= it <= 1_000_000_000_000

// A figure would be over a trillion.
pub data TooLarge {}

// Rounds to the nearest cent, except that cloth that's there never comes to nothing.
pub fn to_cents(cost: Cost) -> Amount {
  claim (result == 0) == (cost == 0)
  claim result == 0.01 or -5000 < result.units * 10_000 - cost.units <= 5000

  if 0 < cost < 0.01 { 0.01 } else { Money.units((cost.units + 5000) / 10_000) }
}

// Returns the fraction part / whole of an amount, to the nearest cent.
pub fn share(amount: Amount, part: Amount, whole: PositiveAmount) -> Amount {
  require part <= whole
  claim result <= amount
  claim -whole.units < 2 * (result.units * whole.units - amount.units * part.units) <= whole.units

  Money.units(amount.units.mul_div(part.units, whole.units, :half_up) else never)
}
