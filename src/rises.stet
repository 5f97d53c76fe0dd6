// A pool's rise in prices over a year, and the prices that are estimated from it.
import ./amounts { PerMetre, Price }
import ./price_index { Index, Line }
import ./qualities { quality_of }

pub type Rise = Index where it > 0

// The lines' opening stock at this year's prices, over the same stock at last year's.
pub fn rise_of(lines: [Line]) -> Rise? {
  costs = price_index.costs_of(lines)
  if costs.opening_then == 0 { return none }

  ratio = Index.from_ratio(costs.opening_now.units, costs.opening_then.units, :half_up)
    else panic("no price is over ten billion times another")
  max(ratio, 0.0001)
}

pub fn inflate(last_price: Price, rise: Rise) -> Price { estimate(last_price, rise, 1) }
pub fn deflate(price: Price, rise: Rise) -> Price { estimate(price, 1, rise) }

// An estimate is rounded half up, and is from 0.0001 to 1,000,000.
fn estimate(price: Price, times: Rise, over: Rise) -> Price {
  units = i128(price.units).mul_div(times.units, over.units, :half_up) else never
  PerMetre.units(Int(units.clamp(1, 10_000_000_000)))
}

// Returns what the closing stock will cost at last year's prices, in millionths, once any of
// lines[at] has been received at its price. That leaves out the receipt itself.
//
// A receipt at a quality's average price leaves the average as it is. But an unbought quality then
// counts towards the rise, which can move, since its estimate was rounded or was at a limit. That
// moves the new qualities' last prices, by the same amount whatever the length.
pub fn closing_once_bought(lines: [Line], at: Int) -> i128 {
  require 0 <= at < lines.size

  moved = rise_once_bought(lines, at)
  lines.sum(line => i128(line.closing.units) * last_price_under(line, moved).units)
}

// Of the estimated fabrics, the unbought ones were all in stock at the start, and no new one was.
fn is_unbought(line: Line) -> Bool { line.estimated and line.opening > 0 }
fn is_new(line: Line) -> Bool { line.estimated and line.opening == 0 }

// Returns none if the receipt can't move any price.
fn rise_once_bought(lines: [Line], at: Int) -> Rise? {
  require 0 <= at < lines.size

  if not is_unbought(lines[at]) { return none }
  bought = quality_of(lines[at])
  rise_of(lines.filter(line => not line.estimated or quality_of(line) == bought))
}

fn last_price_under(line: Line, moved: Rise?) -> Price {
  if moved is some(rise) and is_new(line) { deflate(line.price, rise) } else { line.last_price }
}
