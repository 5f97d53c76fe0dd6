// Tells real growth from inflation, by the link-chain method.
//
// The textbook multiplies last year's index by this year's rise in prices, and divides the stock's
// cost by that. Once the index is rounded, a mere price rise can leave a few cents of "growth". So
// this goes the other way round, which is the same in exact arithmetic: the base moves by the
// change in quantities, all at last year's prices, and the index is what's left over.
import ./amounts {
  Amount, Cost, Length, Millionths, Money, PositiveAmount, Price, TooLarge, in_cents,
  trillion_in_cents, trillion_in_millionths,
}

// Which of a line's prices came from the pool's rise. That's the `last_price` of a new quality, or
// the `price` of an unbought one.
pub type Estimated = neither | last_price | price

// One fabric's open year. `opening` and `closing` are the lengths in stock at its start and its
// end.
pub data Line {
  fabric_id: Int,
  quality: Text? = none,
  opening: Length,
  closing: Length,
  last_price: Price,
  price: Price,
  estimated: Estimated = :neither,
} where estimated != :last_price or opening == 0

// A pool's stock at both ends of the year, at both years' prices.
pub data Costs { opening_then: Cost, opening_now: Cost, closing_then: Cost, closing_now: Cost }

pub spec fn opening_then(lines: [Line]) -> Int {
  lines.sum(line => line.opening.units * line.last_price.units)
}

pub spec fn opening_now(lines: [Line]) -> Int {
  lines.sum(line => line.opening.units * line.price.units)
}

pub spec fn closing_then(lines: [Line]) -> Int {
  lines.sum(line => line.closing.units * line.last_price.units)
}

pub spec fn closing_now(lines: [Line]) -> Int {
  lines.sum(line => line.closing.units * line.price.units)
}

pub proof fn costs_follow_lengths(lines: [Line]) {
  claim if (every line in lines { line.closing <= line.opening }) {
    closing_then(lines) <= opening_then(lines)
  }

  claim if (every line in lines { line.closing >= line.opening }) {
    closing_then(lines) >= opening_then(lines)
  }

  claim (closing_then(lines) == 0) == (closing_now(lines) == 0)
}

// Adds what a length costs to a total.
pub fn add_cost(total: Cost, length: Length, price: Price) -> Cost {
  claim if succeeds { result.units == total.units + length.units * price.units }
  claim fails == (total.units + length.units * price.units > trillion_in_millionths)

  added = length.units.checked_mul(price.units) else fail TooLarge {}
  Cost.of(Millionths.units(total.units.checked_add(added) else fail TooLarge {}))
    else fail TooLarge {}
}

pub spec fn are_costs_within_limit(lines: [Line]) -> Bool {
  max(max(opening_then(lines), opening_now(lines)), max(closing_then(lines), closing_now(lines)))
    <= trillion_in_millionths
}

pub fn costs_of(lines: [Line]) -> Costs {
  claim succeeds == are_costs_within_limit(lines)
  claim if succeeds {
    result.opening_then.units == opening_then(lines)
      and result.closing_then.units == closing_then(lines)
      and result.closing_now.units == closing_now(lines)
      and result.opening_now.units == opening_now(lines)
  }

  var costs = Costs { opening_then: 0, opening_now: 0, closing_then: 0, closing_now: 0 }
  for line in lines {
    costs = Costs {
      opening_then: add_cost(costs.opening_then, line.opening, line.last_price),
      opening_now: add_cost(costs.opening_now, line.opening, line.price),
      closing_then: add_cost(costs.closing_then, line.closing, line.last_price),
      closing_now: add_cost(costs.closing_now, line.closing, line.price),
    }
  }

  costs
}

// The base in cents, for a pool that began the year with stock. The costs are at last year's
// prices.
pub spec fn base_after(opening_base: Int, opening_cost: Int, closing_cost: Int) -> Int {
  if closing_cost <= 0 or opening_cost <= 0 { return 0 }
  max(opening_base * closing_cost / opening_cost, 1)
}

// Returns the closing stock at the prices of the pool's base year. For a pool that began the year
// empty, this year becomes the base year.
pub fn closing_base(opening_base: Amount, costs: Costs) -> Amount {
  require (opening_base == 0) == (costs.opening_then == 0)
  claim if succeeds and costs.closing_then <= costs.opening_then and costs.opening_then > 0 {
    result <= opening_base
  }

  claim if succeeds and costs.closing_then >= costs.opening_then { result >= opening_base }
  claim if succeeds and opening_base > 0 {
    result.units
      == base_after(opening_base.units, costs.opening_then.units, costs.closing_then.units)
  }

  claim fails
    == (base_after(opening_base.units, costs.opening_then.units, costs.closing_then.units)
      > trillion_in_cents)
  claim if succeeds and opening_base == 0 { result.units == in_cents(costs.closing_now.units) }

  if opening_base == 0 { return amounts.to_cents(costs.closing_now) }
  if costs.closing_then == 0 { return 0 }

  cents = opening_base.units.mul_div(costs.closing_then.units, costs.opening_then.units, :floor)
    else fail TooLarge {}

  // A remnant keeps a cent, or it would come back as a new layer when its price rose.
  Amount.of(Money.units(max(cents, 1))) else fail TooLarge {}
}

// Returns the least that the closing stock can cost, at last year's prices, for its base to be
// `wanted`.
pub fn cost_to_reach(wanted: PositiveAmount, opening_base: Amount, opening_cost: Cost) -> Cost {
  require wanted <= opening_base, opening_cost > 0
  claim every cost: Int {
    (base_after(opening_base.units, opening_cost.units, cost) >= wanted.units)
      == (cost >= result.units)
  }

  if wanted == 0.01 { return Millionths.units(1) }
  Millionths.units(
    opening_cost.units.mul_div(wanted.units, opening_base.units, :ceiling) else never
  )
}

pub type Index = Decimal(4)

// How many times dearer a stock is than in the base year. It's only for showing.
pub fn index_of(cost: Amount, base: PositiveAmount) -> Index {
  Index.from_ratio(cost.units, base.units, :half_up) else panic("an Amount in cents fits an Index")
}
