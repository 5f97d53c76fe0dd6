// What pricing.stet's claims mean, and why they hold. None of this runs. It restates the
// calculation on purpose, so don't have the two share code.
part of pricing

// ## What prices come from
//
// These are in ten-thousandths.

// An average, rounded half up. There's none if nothing was weighed.
spec fn rounded(total: Int, weights: Int) -> Int? {
  if weights <= 0 { none } else { (2 * total + weights) / (2 * weights) }
}

spec fn paid_average(patterns: [FabricYear]) -> Int? {
  rounded(patterns.sum(fabric => fabric.paid), patterns.sum(fabric => fabric.received.units))
}

spec fn weight_of(fabric: FabricYear, has_stock: Bool) -> Int {
  if fabric.last_price is none { 0 } else if has_stock { fabric.opening.units } else { 1 }
}

spec fn last_average(patterns: [FabricYear]) -> Int? {
  has_stock = patterns.any(fabric => fabric.opening > 0)
  rounded(
    patterns.sum(f => weight_of(f, has_stock) * (f.last_price?.units else 0)),
    patterns.sum(f => weight_of(f, has_stock)),
  )
}

spec fn patterns_of(fabrics: [FabricYear], quality: Quality) -> [FabricYear] {
  fabrics.filter(fabric => fabric.key() == quality)
}

// A quality's average this year, and last year. From here on, 0 stands for none.
spec fn now_in(fabrics: [FabricYear], quality: Quality) -> Int {
  paid_average(patterns_of(fabrics, quality)) else 0
}

spec fn then_in(fabrics: [FabricYear], quality: Quality) -> Int {
  last_average(patterns_of(fabrics, quality)) else 0
}

spec fn are_averages_of(known: Averages, fabrics: [FabricYear], quality: Quality) -> Bool {
  (known.last_price?.units else 0) == then_in(fabrics, quality)
    and (known.price?.units else 0) == now_in(fabrics, quality)
}

spec fn are_averages(averages: Map<Quality, Averages>, fabrics: [FabricYear]) -> Bool {
  (every fabric in fabrics { averages.has(fabric.key()) })
    and every quality, known in averages { are_averages_of(known, fabrics, quality) }
}

// The last price that a quality counts at in the rise, if it was bought.
spec fn counted_then(fabrics: [FabricYear], quality: Quality) -> Int {
  (then, now) = (then_in(fabrics, quality), now_in(fabrics, quality))
  if now == 0 { 0 } else if then == 0 { now } else { then }
}

spec fn rise_in(fabrics: [FabricYear]) -> Int {
  ratio(
    fabrics.sum(fabric => fabric.opening.units * now_in(fabrics, fabric.key())),
    fabrics.sum(fabric => fabric.opening.units * counted_then(fabrics, fabric.key())),
  )
}

spec fn is_priced(line: Line, fabrics: [FabricYear], rise: Rise) -> Bool {
  (then, now) = (then_in(fabrics, quality_of(line)), now_in(fabrics, quality_of(line)))
  (then > 0 or now > 0)
    and line.last_price.units == (if then > 0 { then } else { rises.deflated(now, rise.units) })
    and line.price.units == (if now > 0 { now } else { rises.inflated(then, rise.units) })
}

// ## Steps in pricing a year

// A fabric that gets no line has no closing stock.
proof fn stocked_hold_all(fabrics: [FabricYear], lines: [Line]) {
  require lines.map(line => line.closing)
    == fabrics.filter(f => f.was_stocked()).map(f => f.closing)
  claim lines.sum(line => line.closing.units) == fabrics.sum(fabric => fabric.closing.units)
}

// Whether there's a line for each fabric that was bought, at the prices that the rise counts it at.
spec fn are_counted(lines: [Line], bought: [FabricYear], fabrics: [FabricYear]) -> Bool {
  lines.size == bought.size and every i in 0..bought.size {
    lines[i].opening == bought[i].opening
      and lines[i].price.units == now_in(fabrics, bought[i].key())
      and lines[i].last_price.units == counted_then(fabrics, bought[i].key())
  }
}

proof fn bought_give_rise(fabrics: [FabricYear], averages: Map<Quality, Averages>, lines: [Line]) {
  require are_averages(averages, fabrics)
  require are_counted(lines, fabrics.filter(f => averages.get(f.key())?.price is not none), fabrics)
  claim ratio(opening_now(lines), opening_then(lines)) == rise_in(fabrics)

  bought = fabrics.filter(f => averages.get(f.key())?.price is not none)
  prove opening_now(lines) == bought.sum(f => f.opening.units * now_in(fabrics, f.key()))
  prove opening_then(lines) == bought.sum(f => f.opening.units * counted_then(fabrics, f.key()))

  // The fabrics that weren't bought add nothing to either sum.
  sum_of_bought(fabrics, averages, f => f.opening.units * now_in(fabrics, f.key()))
  sum_of_bought(fabrics, averages, f => f.opening.units * counted_then(fabrics, f.key()))
}

proof fn sum_of_bought(
  fabrics: [FabricYear],
  averages: Map<Quality, Averages>,
  term: fn(FabricYear) -> Int,
) {
  require every f in fabrics { term(f) == 0 or averages.get(f.key())?.price is not none }
  claim fabrics.filter(f => averages.get(f.key())?.price is not none).sum(term) == fabrics.sum(term)

  if fabrics.size > 0 { sum_of_bought(fabrics[..fabrics.size - 1], averages, term) }
}

// ## What moves no price

// Purchases rely on this: a receipt at the average price, rounded as it is, doesn't move it.
pub proof fn receipt_keeps_average(price: Price, paid: Int, received: Int, more: Int) {
  require rounded(paid, received) == price.units, more >= 0
  claim rounded(paid + more * price.units, received + more) == price.units
}

// Whether the fabrics differ in nothing but their closing lengths and what was returned.
spec fn differ_by_returns(after: [FabricYear], before: [FabricYear]) -> Bool {
  after.size == before.size and every i in 0..before.size {
    after[i] == FabricYear { ..before[i], closing: after[i].closing, returned: after[i].returned }
  }
}

// Returns change a year's lengths, but neither its rise nor any quality's prices.
pub proof fn returns_move_no_price(after: [FabricYear], before: [FabricYear], follow_rise: Bool) {
  require differ_by_returns(after, before)
  claim if price_year(after, follow_rise) returns now
      and price_year(before, follow_rise) returns was {
    now.rise == was.rise and every a in now.lines {
      every b in was.lines {
        if quality_of(a) == quality_of(b) { a.last_price == b.last_price and a.price == b.price }
      }
    }
  }

  prove every quality: Quality {
    now_in(after, quality) == now_in(before, quality)
      and then_in(after, quality) == then_in(before, quality)
  } by {
    same_averages(after, before, quality)
  }
}

proof fn same_patterns(after: [FabricYear], before: [FabricYear], quality: Quality) {
  require differ_by_returns(after, before)
  claim differ_by_returns(patterns_of(after, quality), patterns_of(before, quality))

  if before.size > 0 {
    same_patterns(after[..after.size - 1], before[..before.size - 1], quality)
  }
}

proof fn same_averages(after: [FabricYear], before: [FabricYear], quality: Quality) {
  require differ_by_returns(after, before)
  claim now_in(after, quality) == now_in(before, quality)
  claim then_in(after, quality) == then_in(before, quality)

  same_patterns(after, before, quality)
}
