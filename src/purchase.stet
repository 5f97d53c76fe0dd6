// Works out the purchase that would keep old layers.
import json { Json }
import time { Date }
import ./amounts { Amount, Length, Metres, Price, TooLarge, Year }
import ./layers { keeps }
import ./price_index { Costs, Line, base_after, closing_then, opening_then }
import ./valuation { Books }

// Receiving this by the date would keep the layer of `keeps_year` whole, and all the older ones.
pub data Purchase is Json {
  keeps_year: Year,
  fabric_id: Int,
  metres: Length,
  price: Price,
  cost: Amount,
  receive_by: Date,
}

// Returns the purchase of the fabric in lines[at] that would keep the oldest `count` layers.
fn to_keep(books: Books, costs: Costs, count: Int, at: Int) -> Purchase {
  proved require are_costs_of(books, costs)

  (line, metres) = (books.lines[at], length_to_keep(books, costs, count, at))
  Purchase {
    keeps_year: books.layers[count - 1].year,
    fabric_id: line.fabric_id,
    metres,
    price: line.price,
    cost: amounts.to_cents(price_index.add_cost(0, metres, line.price)),
    receive_by: amounts.last_day(books.year),
  }
}

// Returns a purchase for each layer that's about to be released, oldest first. They're
// alternatives, so the last keeps every layer.
pub fn options(books: Books, at: Int) -> List<Purchase> {
  costs = price_index.costs_of(books.lines)
  all = List.filled_by(books.layers.size, older => to_keep(books, costs, older + 1, at))
  all.filter(purchase => purchase.metres > 0)
}

// Returns the shortest length of the fabric in lines[at] whose receipt would keep the oldest
// `count` layers whole. Growth is weighed at last year's prices, so what's paid doesn't matter,
// except for a new fabric, whose last price is this year's average.
fn length_to_keep(books: Books, costs: Costs, count: Int, at: Int) -> Length {
  proved require are_costs_of(books, costs)
  require 1 <= count <= books.layers.size, 0 <= at < books.lines.size
  claim if succeeds { is_enough(books, count, at, result.units) }
  claim if succeeds and result > 0 { not is_enough(books, count, at, result.units - 1) }

  opening_base = Amount.of(layers.total_base(books.layers)) else fail TooLarge {}
  wanted = layers.total_base(books.layers[..count])
  needed = price_index.cost_to_reach(wanted, opening_base, costs.opening_then)
  if needed <= costs.closing_then { return 0 }

  Metres.units((needed - costs.closing_then).units.ceil_div(books.lines[at].last_price.units))
}

spec fn are_costs_of(books: Books, costs: Costs) -> Bool {
  costs.opening_then.units == opening_then(books.lines)
    and costs.closing_then.units == closing_then(books.lines)
}

spec fn is_enough(books: Books, count: Int, at: Int, centimetres: Int) -> Bool {
  require 1 <= count <= books.layers.size, 0 <= at < books.lines.size

  books.layers[..count].sum(layer => layer.base.units) <= base_after(
    books.layers.sum(layer => layer.base.units),
    opening_then(books.lines),
    closing_then(books.lines) + centimetres * books.lines[at].last_price.units,
  )
}

// Whether `after` is `before` with more of one fabric at the end. This year's prices may differ.
spec fn is_bought(after: [Line], before: [Line], at: Int, centimetres: Int) -> Bool {
  after.size == before.size and every i in 0..before.size {
    after[i].opening == before[i].opening
      and after[i].last_price == before[i].last_price
      and after[i].closing.units == before[i].closing.units + if i == at { centimetres } else { 0 }
  }
}

proof fn bought_adds_cost(after: [Line], before: [Line], at: Int, centimetres: Int) {
  require at >= 0, is_bought(after, before, at, centimetres)
  claim opening_then(after) == opening_then(before)
  claim closing_then(after)
    == closing_then(before)
      + if at < before.size { centimetres * before[at].last_price.units } else { 0 }

  if before.size > 0 {
    bought_adds_cost(after[..after.size - 1], before[..before.size - 1], at, centimetres)
  }
}

// Buying that length or more keeps those layers when the year is valued, and buying less doesn't.
// This is only here to be proved. It fails if a figure is too large.
pub fn purchase_keeps_layers(
  before: Books,
  after: Books,
  count: Int,
  at: Int,
  length: Length,
) -> ProofOnly<Bool> {
  require 1 <= count <= before.layers.size, 0 <= at < before.lines.size
  proved require after.layers == before.layers,
    is_bought(after.lines, before.lines, at, length.units)
  claim if succeeds { result }

  least = length_to_keep(before, price_index.costs_of(before.lines), count, at)
  valued = after.valuation()
  proof bought_adds_cost(after.lines, before.lines, at, length.units)
  prove keeps(valued.layers, before.layers, count) == is_enough(before, count, at, length.units)
  proof_only((length >= least) == keeps(valued.layers, before.layers, count))
}

// Returns the place of the fabric that has been run down the most, at last year's prices.
pub fn most_run_down(books: Books) -> Int? {
  books.lines.find_max_by(line => i128((line.opening - line.closing).units) * line.last_price.units)
}
