// Gives each fabric in an open year its two prices.
import ./amounts { Length, PerMetre, Price, is_share }
import ./price_index { Estimated, Line, opening_now, opening_then }
import ./qualities { Quality, quality_of, share_prices }
import ./rises { Rise, deflate, inflate, ratio, rise_of }

// One fabric's own figures. `last_price` is its price in last year's report, if it's there, and
// `paid` is what its receipts cost, in millionths.
pub data FabricYear {
  fabric_id: Int,
  quality: Text?,
  opening: Length,
  closing: Length,
  last_price: Price?,
  received: Length,
  paid: i128,
  returned: Length = 0,
}

fn FabricYear.key(self) -> Quality { Quality.of(@fabric_id, @quality) }

// Cloth that comes back needs a line even if it's all sold again, since that sale may come back
// next year. But a sale that came back on its own day can outlive its receipt, and then there may
// be no cloth and no price.
fn FabricYear.was_stocked(self) -> Bool {
  @opening > 0 or @closing > 0 or @received > 0 or (@returned > 0 and @last_price is not none)
}

// What a quality's fabrics share. A new one has no `last_price`, and an unbought one no `price`.
data Averages { last_price: Price?, price: Price? }

// A year's lines, and the rise that any estimated prices in them came from.
pub data PricedStock { lines: List<Line>, rise: Rise? = none }

// Gives a line to each fabric that was in stock at any time in the year.
// Pass all of the pool's fabrics, since one that sold out last year may still give a last price.
pub fn price_year(fabrics: [FabricYear], follow_rise: Bool) -> PricedStock {
  claim if succeeds { share_prices(result.lines) }
  claim if not follow_rise { succeeds and result.rise is none }
  claim if succeeds and result.rise is none {
    every line in result.lines { line.estimated == :neither }
  }

  // No cloth is left out, however it came to be there.
  claim if succeeds {
    result.lines.sum(line => line.closing.units) == fabrics.sum(fabric => fabric.closing.units)
  }

  // Neither of these reads a closing length or a return.
  claim if succeeds and follow_rise { (result.rise?.units else 0) == rise_in(fabrics) }
  claim if succeeds {
    every line in result.lines { is_priced(line, fabrics, result.rise else 1) }
  }

  averages = averages_of(fabrics)
  stocked = fabrics.filter(fabric => fabric.was_stocked())
  rise = if follow_rise { pool_rise(fabrics, averages) } else { none }
  lines = stocked.map(fabric => line_of(fabric, averages, rise))
  prove lines.sum(line => line.closing.units) == stocked.sum(fabric => fabric.closing.units)
  proof filter_sum(fabrics, fabric => fabric.was_stocked(), fabric => fabric.closing.units)
  proof sum_same(
    fabrics,
    f => if f.was_stocked() { f.closing.units } else { 0 },
    f => f.closing.units,
  )
  PricedStock { lines, rise }
}

fn pool_rise(fabrics: [FabricYear], averages: Map<Quality, Averages>) -> Rise? {
  proved require are_averages(averages, fabrics)
  claim if succeeds { (result?.units else 0) == rise_in(fabrics) }

  bought = fabrics.filter(fabric => averages.get(fabric.key())?.price is not none)
  counted = bought.map(fabric => line_of(fabric, averages, none))
  prove every i in 0..bought.size {
    counted[i].opening == bought[i].opening
      and counted[i].price.units == now_in(fabrics, bought[i].key())
      and counted[i].last_price.units == counted_then(fabrics, bought[i].key())
  }

  prove opening_now(counted) == bought.sum(f => f.opening.units * now_in(fabrics, f.key()))
  prove opening_then(counted) == bought.sum(f => f.opening.units * counted_then(fabrics, f.key()))

  // The fabrics that weren't bought add nothing to either sum.
  proof sum_of_bought(fabrics, averages, f => f.opening.units * now_in(fabrics, f.key()))
  proof sum_of_bought(fabrics, averages, f => f.opening.units * counted_then(fabrics, f.key()))
  rise_of(counted)
}

fn averages_of(fabrics: [FabricYear]) -> Map<Quality, Averages> {
  claim are_averages(result, fabrics)

  var averages = Map<Quality, Averages>()
  for quality, patterns in fabrics.group_by(fabric => fabric.key()) {
    invariant every done, known in averages { are_averages_of(known, fabrics, done) }

    prove patterns == patterns_of(fabrics, quality)
    averages[quality] = Averages { last_price: last_price_of(patterns), price: price_of(patterns) }
  }

  averages
}

fn line_of(fabric: FabricYear, averages: Map<Quality, Averages>, rise: Rise?) -> Line {
  claim result.opening == fabric.opening and result.closing == fabric.closing

  known = averages.get(fabric.key()) else panic("every fabric's quality is averaged")
  (last_price, price, missing) = match (known.last_price, known.price) {
    (some(then), some(now)) => (then, now, Estimated.neither)
    (some(then), none) => (then, inflate(then, rise else 1), Estimated.price)
    (none, some(now)) => (deflate(now, rise else 1), now, Estimated.last_price)
    (none, none) => panic("cloth in stock was in last year's report or was received")
  }

  Line {
    fabric_id: fabric.fabric_id,
    quality: fabric.quality,
    opening: fabric.opening,
    closing: fabric.closing,
    last_price,
    price,
    estimated: if rise is none { :neither } else { missing },
  }
}

fn price_of(patterns: [FabricYear]) -> Price? {
  claim is_average(
    result,
    patterns.sum(fabric => fabric.paid),
    patterns.sum(fabric => fabric.received.units),
  )
  claim (result?.units else 0) == paid_average(patterns)

  average(patterns.sum(fabric => fabric.paid), patterns.sum(fabric => fabric.received.units))
}

// Last year's prices are weighed by the opening lengths, or equally if there's no opening stock.
fn last_price_of(patterns: [FabricYear]) -> Price? {
  claim (result?.units else 0) == last_average(patterns)

  has_stock = patterns.any(fabric => fabric.opening > 0)
  var total: i128 = 0, weights = 0
  for done, fabric in patterns {
    // These are the two sums of last_average, so far.
    invariant weights == patterns[..done].sum(f => weight_of(f, has_stock))
    invariant total
      == patterns[..done].sum(f => weight_of(f, has_stock) * (f.last_price?.units else 0))

    price = fabric.last_price else continue
    weight = if has_stock { fabric.opening.units } else { 1 }
    total += i128(weight) * price.units
    weights += weight
  }

  average(total, weights)
}

// `total` is the sum of some prices' units times their weights. Returns none if there were none.
fn average(total: i128, weights: Int) -> Price? {
  require weights >= 0
  claim is_average(result, total, weights)
  claim (result?.units else 0) == rounded(total, weights)

  PerMetre.units(Int(try total.div_round(weights, :half_up)))
}

spec fn is_average(price: Price?, total: Int, weights: Int) -> Bool {
  if price is some(known) { is_share(known.units, total, 1, weights) } else { weights == 0 }
}

// Purchases rely on this: a receipt at the average price, rounded as it is, doesn't move it.
pub proof fn receipt_keeps_average(price: Price, paid: Int, received: Int, more: Int) {
  require is_average(price, paid, received), more >= 0
  claim is_average(price, paid + more * price.units, received + more)
}

// ## What prices come from
//
// These are in ten-thousandths, and 0 stands for none.

spec fn rounded(total: Int, weights: Int) -> Int {
  if weights <= 0 { 0 } else { (2 * total + weights) / (2 * weights) }
}

spec fn paid_average(patterns: [FabricYear]) -> Int {
  rounded(patterns.sum(fabric => fabric.paid), patterns.sum(fabric => fabric.received.units))
}

spec fn weight_of(fabric: FabricYear, has_stock: Bool) -> Int {
  if fabric.last_price is none { 0 } else if has_stock { fabric.opening.units } else { 1 }
}

spec fn last_average(patterns: [FabricYear]) -> Int {
  has_stock = patterns.any(fabric => fabric.opening > 0)
  rounded(
    patterns.sum(f => weight_of(f, has_stock) * (f.last_price?.units else 0)),
    patterns.sum(f => weight_of(f, has_stock)),
  )
}

spec fn patterns_of(fabrics: [FabricYear], quality: Quality) -> [FabricYear] {
  fabrics.filter(fabric => fabric.key() == quality)
}

spec fn now_in(fabrics: [FabricYear], quality: Quality) -> Int {
  paid_average(patterns_of(fabrics, quality))
}

spec fn then_in(fabrics: [FabricYear], quality: Quality) -> Int {
  last_average(patterns_of(fabrics, quality))
}

spec fn are_averages_of(known: Averages, fabrics: [FabricYear], quality: Quality) -> Bool {
  (known.last_price?.units else 0) == then_in(fabrics, quality)
    and (known.price?.units else 0) == now_in(fabrics, quality)
}

spec fn are_averages(averages: Map<Quality, Averages>, fabrics: [FabricYear]) -> Bool {
  (every fabric in fabrics { averages.has(fabric.key()) })
    and every quality, known in averages { are_averages_of(known, fabrics, quality) }
}

// The last price that a quality counts at in the rise, if it was bought.
spec fn counted_then(fabrics: [FabricYear], quality: Quality) -> Int {
  (then, now) = (then_in(fabrics, quality), now_in(fabrics, quality))
  if now == 0 { 0 } else if then == 0 { now } else { then }
}

spec fn rise_in(fabrics: [FabricYear]) -> Int {
  ratio(
    fabrics.sum(fabric => fabric.opening.units * now_in(fabrics, fabric.key())),
    fabrics.sum(fabric => fabric.opening.units * counted_then(fabrics, fabric.key())),
  )
}

proof fn sum_of_bought(
  fabrics: [FabricYear],
  averages: Map<Quality, Averages>,
  term: fn(FabricYear) -> Int,
) {
  require every f in fabrics { term(f) == 0 or averages.get(f.key())?.price is not none }
  claim fabrics.filter(f => averages.get(f.key())?.price is not none).sum(term) == fabrics.sum(term)

  if fabrics.size > 0 { sum_of_bought(fabrics[..fabrics.size - 1], averages, term) }
}

spec fn is_priced(line: Line, fabrics: [FabricYear], rise: Rise) -> Bool {
  (then, now) = (then_in(fabrics, quality_of(line)), now_in(fabrics, quality_of(line)))
  (then > 0 or now > 0)
    and line.last_price.units == (if then > 0 { then } else { rises.deflated(now, rise.units) })
    and line.price.units == (if now > 0 { now } else { rises.inflated(then, rise.units) })
}

// Whether the fabrics differ in nothing but their closing lengths and what was returned.
spec fn differ_by_returns(after: [FabricYear], before: [FabricYear]) -> Bool {
  after.size == before.size and every i in 0..before.size {
    after[i] == FabricYear { ..before[i], closing: after[i].closing, returned: after[i].returned }
  }
}

// Returns change a year's lengths, but neither its rise nor any quality's prices.
pub proof fn returns_move_no_price(after: [FabricYear], before: [FabricYear], follow_rise: Bool) {
  require differ_by_returns(after, before)
  claim if price_year(after, follow_rise) returns now
      and price_year(before, follow_rise) returns was {
    now.rise == was.rise and every a in now.lines {
      every b in was.lines {
        if quality_of(a) == quality_of(b) { a.last_price == b.last_price and a.price == b.price }
      }
    }
  }

  prove every quality: Quality {
    now_in(after, quality) == now_in(before, quality)
      and then_in(after, quality) == then_in(before, quality)
  } by {
    same_averages(after, before, quality)
  }
}

proof fn same_patterns(after: [FabricYear], before: [FabricYear], quality: Quality) {
  require differ_by_returns(after, before)
  claim differ_by_returns(patterns_of(after, quality), patterns_of(before, quality))

  if before.size > 0 {
    same_patterns(after[..after.size - 1], before[..before.size - 1], quality)
  }
}

proof fn same_averages(after: [FabricYear], before: [FabricYear], quality: Quality) {
  require differ_by_returns(after, before)
  claim now_in(after, quality) == now_in(before, quality)
  claim then_in(after, quality) == then_in(before, quality)

  same_patterns(after, before, quality)
}
