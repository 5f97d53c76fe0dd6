// Gives each fabric in an open year its two prices.
import ./amounts { Length, PerMetre, Price, is_share }
import ./price_index { Line }
import ./qualities { Quality, share_prices }
import ./rises { Rise, deflate, inflate, rise_of }

// One fabric's own figures. `last_price` is its price in last year's report, if it's there, and
// `paid` is what its receipts cost, in millionths.
pub data FabricYear {
  fabric_id: Int,
  quality: Text?,
  opening: Length,
  closing: Length,
  last_price: Price?,
  received: Length,
  paid: i128,
  returned: Length = 0,
}

fn FabricYear.key(self) -> Quality { Quality.of(@fabric_id, @quality) }

// Cloth that comes back needs a line even if it's all sold again, since that sale may come back
// next year. But a sale that came back on its own day can outlive its receipt, and then there may
// be no cloth and no price.
fn FabricYear.was_stocked(self) -> Bool {
  @opening > 0 or @closing > 0 or @received > 0 or (@returned > 0 and @last_price is not none)
}

// What a quality's fabrics share. A new one has no `last_price`, and an unbought one no `price`.
data Averages { last_price: Price?, price: Price? }

// Returns a line for each fabric that was in stock at any time in the year, and the year's rise.
// Pass all of the pool's fabrics, since one that sold out last year may still give a last price.
pub fn price_year(fabrics: [FabricYear], follow_rise: Bool) -> (List<Line>, Rise?) {
  claim if succeeds { share_prices(result.0) }
  claim if not follow_rise { succeeds and result.1 is none }
  claim if succeeds and result.1 is none {
    every line in result.0 { not line.estimated }
  }

  var averages = Map<Quality, Averages>()
  for quality, patterns in fabrics.group_by(fabric => fabric.key()) {
    averages[quality] = Averages { last_price: last_price_of(patterns), price: price_of(patterns) }
  }

  stocked = fabrics.filter(fabric => fabric.was_stocked())
  rise = if follow_rise {
    bought = stocked.filter(fabric => averages.get(fabric.key())?.price is not none)
    rise_of(bought.map(fabric => line_of(fabric, averages, none)))
  } else {
    none
  }

  (stocked.map(fabric => line_of(fabric, averages, rise)), rise)
}

fn line_of(fabric: FabricYear, averages: Map<Quality, Averages>, rise: Rise?) -> Line {
  known = averages.get(fabric.key()) else panic("every fabric's quality is averaged")
  (last_price, price) = match (known.last_price, known.price) {
    (some(then), some(now)) => (then, now)
    (some(then), none) => (then, inflate(then, rise else 1))
    (none, some(now)) => (deflate(now, rise else 1), now)
    (none, none) => panic("cloth in stock was in last year's report or was received")
  }

  Line {
    fabric_id: fabric.fabric_id,
    quality: fabric.quality,
    opening: fabric.opening,
    closing: fabric.closing,
    last_price,
    price,
    estimated: rise is not none and (known.last_price is none or known.price is none),
    is_new: known.last_price is none,
  }
}

fn price_of(patterns: [FabricYear]) -> Price? {
  claim is_average(
    result,
    patterns.sum(fabric => fabric.paid),
    patterns.sum(fabric => fabric.received.units),
  )

  average(patterns.sum(fabric => fabric.paid), patterns.sum(fabric => fabric.received.units))
}

// Last year's prices are weighed by the opening lengths, or equally if there's no opening stock.
fn last_price_of(patterns: [FabricYear]) -> Price? {
  has_stock = patterns.any(fabric => fabric.opening > 0)
  var total: i128 = 0, weights = 0
  for fabric in patterns {
    price = fabric.last_price else continue
    weight = if has_stock { fabric.opening.units } else { 1 }
    total += i128(weight) * price.units
    weights += weight
  }

  average(total, weights)
}

// `total` is the sum of some prices' units times their weights. Returns none if there were none.
fn average(total: i128, weights: Int) -> Price? {
  require weights >= 0
  claim is_average(result, total, weights)

  PerMetre.units(Int(try total.div_round(weights, :half_up)))
}

spec fn is_average(price: Price?, total: Int, weights: Int) -> Bool {
  if price is some(rounded) { is_share(rounded.units, total, 1, weights) } else { weights == 0 }
}

// Purchases rely on this: a receipt at the average price, rounded as it is, doesn't move it.
pub proof fn receipt_keeps_average(price: Price, paid: Int, received: Int, more: Int) {
  require is_average(price, paid, received), more >= 0
  claim is_average(price, paid + more * price.units, received + more)
}
