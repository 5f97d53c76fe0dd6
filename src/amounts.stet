// The quantities in the books, with the ranges that the service accepts.

pub type Year = Int where 1800 <= it <= 9999

pub type Money = Decimal(2)

// A trillion has 15 digits with its cents, which is as many as any JSON reader keeps exact.
pub type Amount = Money where 0 <= it <= 1_000_000_000_000
pub type PositiveAmount = Money where 0 < it <= 1_000_000_000_000

// Returns the fraction part / whole of an amount, to the nearest cent.
pub fn share(amount: Amount, part: Amount, whole: PositiveAmount) -> Amount {
  require part <= whole
  claim result <= amount
  claim -whole.units < 2 * (result.units * whole.units - amount.units * part.units) <= whole.units

  Money.units(amount.units.mul_div(part.units, whole.units, :half_up) else never)
}
