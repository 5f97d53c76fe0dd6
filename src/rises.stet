// A pool's rise in prices over a year, and the prices that are estimated from it.
import ./amounts { PerMetre, Price, is_share }
import ./price_index {
  Index, Line, are_costs_within_limit, closing_now, closing_then, opening_now, opening_then,
}
import ./qualities { quality_of }

pub type Rise = Index where it > 0

// a / b in ten-thousandths, rounded half up and at least 1. It's 0 if b is.
pub spec fn ratio(a: Int, b: Int) -> Int {
  if b <= 0 { 0 } else { max((20_000 * a + b) / (2 * b), 1) }
}

proof fn is_ratio(rounded: Int, a: Int, b: Int) {
  require b > 0, is_share(rounded, 10_000, a, b)
  claim max(rounded, 1) == ratio(a, b)
}

// The greatest price, in ten-thousandths.
const dearest = 10_000_000_000

// The lines' opening stock at this year's prices, over the same stock at last year's.
pub fn rise_of(lines: [Line]) -> Rise? {
  claim never panics
  claim if are_costs_within_limit(lines) { succeeds }
  claim if succeeds {
    (result?.units else 0) == ratio(opening_now(lines), opening_then(lines))
  }

  costs = price_index.costs_of(lines)
  if costs.opening_then == 0 { return none }

  prove opening_now(lines) <= dearest * opening_then(lines)
  rise = Index.from_ratio(costs.opening_now.units, costs.opening_then.units, :half_up)
    else panic("no price is over ten billion times another")
  proof is_ratio(rise.units, costs.opening_now.units, costs.opening_then.units)
  max(rise, 0.0001)
}

pub spec fn inflated(last_price: Int, rise: Int) -> Int {
  min(max((last_price * rise + 5000) / 10_000, 1), dearest)
}

pub spec fn deflated(price: Int, rise: Int) -> Int { min(ratio(price, rise), dearest) }

pub fn inflate(last_price: Price, rise: Rise) -> Price {
  claim result.units == inflated(last_price.units, rise.units)

  estimate(last_price, rise, 1)
}

pub fn deflate(price: Price, rise: Rise) -> Price {
  claim result.units == deflated(price.units, rise.units)

  estimate(price, 1, rise)
}

// An estimate is rounded half up, and is from 0.0001 to 1,000,000.
fn estimate(price: Price, times: Rise, over: Rise) -> Price {
  units = i128(price.units).mul_div(times.units, over.units, :half_up) else never
  PerMetre.units(Int(units.clamp(1, dearest)))
}

// ## What a purchase moves
//
// A receipt at a quality's average price leaves the average as it is. But an unbought quality then
// counts towards the rise, which can move, since its estimate was rounded or was at a limit. That
// moves the new qualities' last prices, by the same amount whatever the length.

// The rise once any of lines[at] has been received at its price, or 0 if that moves no price.
pub spec fn moved_rise(lines: [Line], at: Int) -> Int {
  bought = lines.get(at) else return 0
  if bought.estimated != :price { return 0 }

  counted =
    lines.filter(line => line.estimated == :neither or quality_of(line) == quality_of(bought))
  ratio(opening_now(counted), opening_then(counted))
}

pub spec fn moved_last_price(line: Line, rise: Int) -> Int {
  if rise > 0 and line.estimated == :last_price {
    min(ratio(line.price.units, rise), dearest)
  } else {
    line.last_price.units
  }
}

pub spec fn moved_closing_then(lines: [Line], rise: Int) -> Int {
  lines.sum(line => line.closing.units * moved_last_price(line, rise))
}

// Returns what the closing stock will cost at last year's prices, in millionths, once any of
// lines[at] has been received at its price. That leaves out the receipt itself.
pub fn closing_once_bought(lines: [Line], at: Int) -> i128 {
  require 0 <= at < lines.size
  proved require are_costs_within_limit(lines)
  claim never panics
  claim succeeds and result >= 0 and result == moved_closing_then(lines, moved_rise(lines, at))

  moved = rise_once_bought(lines, at)
  var total: i128 = 0
  for done, line in lines {
    // The total is the claim's sum so far, and is too small to overflow.
    invariant total == moved_closing_then(lines[..done], moved?.units else 0)
    invariant 0 <= total <= dearest * closing_then(lines[..done])

    total += i128(line.closing.units) * last_price_under(line, moved).units
  }

  total
}

// Returns none if the receipt can't move any price.
fn rise_once_bought(lines: [Line], at: Int) -> Rise? {
  require 0 <= at < lines.size
  claim never panics
  claim if are_costs_within_limit(lines) { succeeds }
  claim if succeeds { (result?.units else 0) == moved_rise(lines, at) }

  if lines[at].estimated != :price { return none }
  bought = quality_of(lines[at])
  counted = lines.filter(line => line.estimated == :neither or quality_of(line) == bought)
  prove opening_then(counted) <= opening_then(lines)
  prove opening_now(counted) <= opening_now(lines)
  prove closing_then(counted) <= closing_then(lines)
  prove closing_now(counted) <= closing_now(lines)
  rise_of(counted)
}

fn last_price_under(line: Line, moved: Rise?) -> Price {
  claim result.units == moved_last_price(line, moved?.units else 0)

  if moved is some(rise) and line.estimated == :last_price {
    deflate(line.price, rise)
  } else {
    line.last_price
  }
}
