// A pool's rise in prices over a year, and the prices that are estimated from it.
import ./amounts { PerMetre, Price }
import ./price_index { Index, Line }

pub type Rise = Index where it > 0

// The lines' opening stock at this year's prices, over the same stock at last year's.
pub fn rise_of(lines: [Line]) -> Rise? {
  costs = price_index.costs_of(lines)
  if costs.opening_then == 0 { return none }

  ratio = Index.from_ratio(costs.opening_now.units, costs.opening_then.units, :half_up)
    else panic("no price is over ten billion times another")
  max(ratio, 0.0001)
}

pub fn inflate(last_price: Price, rise: Rise) -> Price { estimate(last_price, rise, 1) }
pub fn deflate(price: Price, rise: Rise) -> Price { estimate(price, 1, rise) }

// An estimate is rounded half up, and is from 0.0001 to 1,000,000.
fn estimate(price: Price, times: Rise, over: Rise) -> Price {
  units = i128(price.units).mul_div(times.units, over.units, :half_up) else never
  PerMetre.units(Int(units.clamp(1, 10_000_000_000)))
}
