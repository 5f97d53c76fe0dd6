// Gives each fabric in an open year its two prices. pricing_proof.stet has the terms that the
// claims use, and the lemmas.
part pricing_proof

import ./amounts { Length, PerMetre, Price }
import ./price_index { Estimated, Line, opening_now, opening_then }
import ./qualities { Quality, quality_of, share_prices }
import ./rises { Rise, deflate, inflate, ratio, rise_of }

// One fabric's own figures. `last_price` is its price in last year's report, if it's there, and
// `paid` is what its receipts cost, in millionths.
pub data FabricYear {
  fabric_id: Int,
  quality: Text?,
  opening: Length,
  closing: Length,
  last_price: Price?,
  received: Length,
  paid: i128,
  returned: Length = 0,
}

fn FabricYear.key(self) -> Quality { Quality.of(@fabric_id, @quality) }

// Cloth that comes back needs a line even if it's all sold again, since that sale may come back
// next year. But a sale that came back on its own day can outlive its receipt, and then there may
// be no cloth and no price.
fn FabricYear.was_stocked(self) -> Bool {
  @opening > 0 or @closing > 0 or @received > 0 or (@returned > 0 and @last_price is not none)
}

// What a quality's fabrics share. A new one has no `last_price`, and an unbought one no `price`.
data Averages { last_price: Price?, price: Price? }

// A year's lines, and the rise that any estimated prices in them came from.
pub data PricedStock { lines: List<Line>, rise: Rise? = none }

// Gives a line to each fabric that was in stock at any time in the year.
// Pass all of the pool's fabrics, since one that sold out last year may still give a last price.
pub fn price_year(fabrics: [FabricYear], follow_rise: Bool) -> PricedStock {
  claim if succeeds { share_prices(result.lines) }
  claim if not follow_rise { succeeds and result.rise is none }
  claim if succeeds and result.rise is none {
    every line in result.lines { line.estimated == :neither }
  }

  // No cloth is left out, however it came to be there.
  claim if succeeds {
    result.lines.sum(line => line.closing.units) == fabrics.sum(fabric => fabric.closing.units)
  }

  // Neither of these reads a closing length or a return.
  claim if succeeds and follow_rise { (result.rise?.units else 0) == rise_in(fabrics) }
  claim if succeeds {
    every line in result.lines { is_priced(line, fabrics, result.rise else 1) }
  }

  averages = averages_of(fabrics)
  stocked = fabrics.filter(fabric => fabric.was_stocked())
  rise = if follow_rise { pool_rise(fabrics, averages) } else { none }
  lines = stocked.map(fabric => line_of(fabric, averages, rise))
  proof stocked_hold_all(fabrics, lines)
  PricedStock { lines, rise }
}

// A purchase that moves the rise is worked out from lines, by `rise_of`, so the year's own rise is
// too, and the two can't disagree. These lines are only for that, since the year's real ones have
// to wait for the rise.
fn pool_rise(fabrics: [FabricYear], averages: Map<Quality, Averages>) -> Rise? {
  proved require are_averages(averages, fabrics)
  claim if succeeds { (result?.units else 0) == rise_in(fabrics) }

  bought = fabrics.filter(fabric => averages.get(fabric.key())?.price is not none)
  counted = bought.map(fabric => line_of(fabric, averages, none))
  proof bought_give_rise(fabrics, averages, counted)
  rise_of(counted)
}

fn averages_of(fabrics: [FabricYear]) -> Map<Quality, Averages> {
  claim are_averages(result, fabrics)

  var averages = Map<Quality, Averages>()
  for quality, patterns in fabrics.group_by(fabric => fabric.key()) {
    invariant every done, known in averages { are_averages_of(known, fabrics, done) }

    prove patterns == patterns_of(fabrics, quality)
    averages[quality] = Averages { last_price: last_price_of(patterns), price: price_of(patterns) }
  }

  averages
}

fn line_of(fabric: FabricYear, averages: Map<Quality, Averages>, rise: Rise?) -> Line {
  claim result.opening == fabric.opening and result.closing == fabric.closing

  known = averages.get(fabric.key()) else panic("every fabric's quality is averaged")
  (last_price, price, missing) = match (known.last_price, known.price) {
    (some(then), some(now)) => (then, now, Estimated.neither)
    (some(then), none) => (then, inflate(then, rise else 1), Estimated.price)
    (none, some(now)) => (deflate(now, rise else 1), now, Estimated.last_price)
    (none, none) => panic("cloth in stock was in last year's report or was received")
  }

  Line {
    fabric_id: fabric.fabric_id,
    quality: fabric.quality,
    opening: fabric.opening,
    closing: fabric.closing,
    last_price,
    price,
    estimated: if rise is none { :neither } else { missing },
  }
}

fn price_of(patterns: [FabricYear]) -> Price? {
  claim result?.units == paid_average(patterns)

  average(patterns.sum(fabric => fabric.paid), patterns.sum(fabric => fabric.received.units))
}

// Last year's prices are weighed by the opening lengths, or equally if there's no opening stock.
fn last_price_of(patterns: [FabricYear]) -> Price? {
  claim result?.units == last_average(patterns)

  has_stock = patterns.any(fabric => fabric.opening > 0)
  var total: i128 = 0, weights = 0
  for done, fabric in patterns {
    // These are the two sums of last_average, so far.
    invariant weights == patterns[..done].sum(f => weight_of(f, has_stock))
    invariant total
      == patterns[..done].sum(f => weight_of(f, has_stock) * (f.last_price?.units else 0))

    price = fabric.last_price else continue
    weight = if has_stock { fabric.opening.units } else { 1 }
    total += i128(weight) * price.units
    weights += weight
  }

  average(total, weights)
}

// `total` is the sum of some prices' units times their weights. Returns none if there were none.
fn average(total: i128, weights: Int) -> Price? {
  require weights >= 0
  claim result?.units == rounded(total, weights)

  PerMetre.units(Int(try total.div_round(weights, :half_up)))
}
