// Works out the purchase that would keep old layers.
import json { Json }
import time { Date }
import ./amounts {
  Amount, Cost, Length, Metres, Price, TooLarge, Year, in_cents, trillion_in_millionths,
}
import ./layers { keeps }
import ./price_index { Costs, Line, are_costs_within_limit, base_after, closing_then, opening_then }
import ./qualities { Quality, quality_of }
import ./rises { moved_closing_then, moved_last_price, moved_rise }
import ./valuation { Books, Valuation, is_within_limits }

// Receiving this by the date would keep the layer of `keeps_year` whole, and all the older ones.
pub data Purchase is Json {
  keeps_year: Year,
  fabric_id: Int,
  metres: Length,
  price: Price,
  cost: Amount,
  receive_by: Date,
}

// Returns the purchase of the fabric in lines[at] that would keep the oldest `count` layers.
fn to_keep(books: Books, costs: Costs, once_bought: i128, count: Int, at: Int) -> Purchase {
  proved require are_costs_of(books, costs, once_bought, at)
  require 1 <= count <= books.layers.size, 0 <= at < books.stock.lines.size
  claim if succeeds { is_purchase(result, books, count, at) }
  claim if is_within_limits(books) and can_quote(books, at) { succeeds }

  (line, metres) = (books.stock.lines[at], length_to_keep(books, costs, once_bought, count, at))
  Purchase {
    keeps_year: books.layers[count - 1].year,
    fabric_id: line.fabric_id,
    metres,
    price: line.price,
    cost: amounts.to_cents(price_index.add_cost(0, metres, line.price)),
    receive_by: amounts.last_day(books.year),
  }
}

// Returns a purchase for each layer that's about to be released, oldest first. They're
// alternatives, so the last keeps every layer.
pub fn options(books: Books, at: Int) -> List<Purchase> {
  require 0 <= at < books.stock.lines.size
  claim never panics
  claim if is_within_limits(books) and can_quote(books, at) { succeeds }
  claim if succeeds { are_options(result, books, books.layers.size, at) }

  costs = price_index.costs_of(books.stock.lines)
  once_bought = rises.closing_once_bought(books.stock.lines, at)
  var purchases = List<Purchase>()
  for older in 0..books.layers.size {
    invariant are_options(purchases, books, older, at)

    purchase = to_keep(books, costs, once_bought, older + 1, at)
    if purchase.metres > 0 { purchases.push(purchase) }
  }

  purchases
}

// Whether `purchase` is the least of the fabric in lines[at] that keeps the oldest `count` layers.
pub spec fn is_purchase(purchase: Purchase, books: Books, count: Int, at: Int) -> Bool {
  1 <= count <= books.layers.size
    and 0 <= at < books.stock.lines.size
    and purchase.keeps_year == books.layers[count - 1].year
    and purchase.fabric_id == books.stock.lines[at].fabric_id
    and purchase.price == books.stock.lines[at].price
    and purchase.cost.units == in_cents(purchase.metres.units * purchase.price.units)
    and (purchase.receive_by.year, purchase.receive_by.month, purchase.receive_by.day)
      == (books.year, 12, 31)
    and is_enough(books, count, at, purchase.metres.units)
    and (purchase.metres == 0 or not is_enough(books, count, at, purchase.metres.units - 1))
    and (purchase.metres == 0 or not is_enough(books, count, at, 0))
}

// Whether there's a purchase for each of the oldest `count` layers that needs one, and no other.
pub spec fn are_options(purchases: [Purchase], books: Books, count: Int, at: Int) -> Bool {
  safe = count - purchases.size
  0 <= safe <= count <= books.layers.size
    and 0 <= at < books.stock.lines.size
    and (safe == 0 or is_enough(books, safe, at, 0))
    and every i in 0..purchases.size {
      purchases[i].metres > 0 and is_purchase(purchases[i], books, safe + i + 1, at)
    }
}

// Whether replacing all of the opening stock by the fabric in lines[at] would cost no more than a
// trillion.
pub spec fn can_quote(books: Books, at: Int) -> Bool {
  0 <= at < books.stock.lines.size
    and opening_then(books.stock.lines).ceil_div(books.stock.lines[at].last_price.units)
        * books.stock.lines[at].price.units
      <= trillion_in_millionths
}

// Returns the shortest length of the fabric in lines[at] whose receipt would keep the oldest
// `count` layers whole. Growth is weighed at last year's prices, at which the closing stock costs
// `once_bought` as soon as any of that fabric has been received at its price.
fn length_to_keep(books: Books, costs: Costs, once_bought: i128, count: Int, at: Int) -> Length {
  proved require are_costs_of(books, costs, once_bought, at)
  require 1 <= count <= books.layers.size, 0 <= at < books.stock.lines.size
  claim if succeeds { is_enough(books, count, at, result.units) }
  claim if succeeds and result > 0 { not is_enough(books, count, at, result.units - 1) }

  claim if is_within_limits(books) { succeeds }
  claim if succeeds {
    result.units <= opening_then(books.stock.lines).ceil_div(books.stock.lines[at].last_price.units)
  }

  proof layers.are_few(books.layers, books.year)
  opening_base = Amount.of(layers.total_base(books.layers)) else fail TooLarge {}
  wanted = layers.total_base(books.layers[..count])
  needed = price_index.cost_to_reach(wanted, opening_base, costs.opening_then)
  if needed <= costs.closing_then { return 0 }
  if needed.units <= once_bought { return 0.01 }

  Metres.units((needed.units - Int(once_bought)).ceil_div(books.stock.lines[at].last_price.units))
}

spec fn are_costs_of(books: Books, costs: Costs, once_bought: Int, at: Int) -> Bool {
  costs.opening_then.units == opening_then(books.stock.lines)
    and costs.closing_then.units == closing_then(books.stock.lines)
    and once_bought >= 0
    and once_bought == moved_closing_then(books.stock.lines, moved_rise(books.stock.lines, at))
}

// Buying nothing moves no price.
spec fn rise_after(books: Books, at: Int, centimetres: Int) -> Int {
  if centimetres > 0 { moved_rise(books.stock.lines, at) } else { 0 }
}

spec fn is_enough(books: Books, count: Int, at: Int, centimetres: Int) -> Bool {
  require 1 <= count <= books.layers.size, 0 <= at < books.stock.lines.size

  books.layers[..count].sum(layer => layer.base.units) <= base_after(
    books.layers.sum(layer => layer.base.units),
    opening_then(books.stock.lines),
    moved_closing_then(books.stock.lines, rise_after(books, at, centimetres))
      + centimetres * books.stock.lines[at].last_price.units,
  )
}

// Whether `after` is `before` with more of one fabric at the end, and with the last prices that
// follow from a moved `rise`. This year's prices may differ.
spec fn is_bought(after: [Line], before: [Line], at: Int, centimetres: Int, rise: Int) -> Bool {
  after.size == before.size and every i in 0..before.size {
    after[i].opening == before[i].opening
      and after[i].last_price.units == moved_last_price(before[i], rise)
      and after[i].closing.units == before[i].closing.units + if i == at { centimetres } else { 0 }
  }
}

proof fn bought_adds_cost(after: [Line], before: [Line], at: Int, centimetres: Int, rise: Int) {
  require at >= 0, is_bought(after, before, at, centimetres, rise)
  claim opening_then(after) == opening_then(before)
  claim closing_then(after)
    == moved_closing_then(before, rise)
      + if at < before.size { centimetres * moved_last_price(before[at], rise) } else { 0 }

  if before.size > 0 {
    bought_adds_cost(after[..after.size - 1], before[..before.size - 1], at, centimetres, rise)
  }
}

// Each layer that the year would release has its own purchase, and no other layer has one.
pub proof fn each_release_has_a_purchase(
  books: Books,
  valued: Valuation,
  purchases: [Purchase],
  at: Int,
) {
  require books.valuation() == valued, are_options(purchases, books, books.layers.size, at)
  claim purchases.size == valued.releases.size
  claim every i in 0..purchases.size { purchases[i].keeps_year == valued.releases[i].year }

  prove moved_closing_then(books.stock.lines, 0) == closing_then(books.stock.lines)

  // Both lists begin at the first layer that there isn't stock enough for.
  whole = books.layers.size - valued.releases.size
  safe = books.layers.size - purchases.size
  prove if safe > 0 { keeps(valued.layers, books.layers, safe) }
  prove if whole < books.layers.size {
    valued.releases[0].base > 0 and not keeps(valued.layers, books.layers, whole + 1)
  }

  // So the purchases begin no later than the releases.
  prove safe <= whole
  prove if safe < books.layers.size {
    not is_enough(books, safe + 1, at, purchases[0].metres.units - 1)
  }

  prove if safe < books.layers.size { not keeps(valued.layers, books.layers, safe + 1) }
  prove whole <= safe  // Nor do they begin earlier.
}

// Buying a purchase's length or more keeps its layers when the year is valued, and buying less
// doesn't. This is only here to be proved. It fails if a figure is too large.
//
// A layer that needs no purchase isn't quoted one, and could be cut by a receipt that moves the
// rise.
pub fn purchase_keeps_layers(
  before: Books,
  after: Books,
  purchase: Purchase,
  count: Int,
  at: Int,
  length: Length,
) -> ProofOnly<Bool> {
  proved require is_purchase(purchase, before, count, at),
    purchase.metres > 0 or moved_rise(before.stock.lines, at) == 0,
    after.layers == before.layers,
    is_bought(
      after.stock.lines,
      before.stock.lines,
      at,
      length.units,
      rise_after(before, at, length.units),
    )
  claim if succeeds { result }

  valued = after.valuation()
  spec rise = rise_after(before, at, length.units)
  proof bought_adds_cost(after.stock.lines, before.stock.lines, at, length.units, rise)
  prove keeps(valued.layers, before.layers, count) == is_enough(before, count, at, length.units)
  proof_only((length >= purchase.metres) == keeps(valued.layers, before.layers, count))
}

// A quality's stock at last year's price, and the place of its last line.
data QualityTotal { opening: Cost = 0, closing: Cost = 0, newest: Int }

// Returns the place of the newest fabric in the quality that has been run down the most, since old
// patterns can't be reordered. Lines are in order of fabric id, and a tie goes to the first
// quality.
pub fn most_run_down(books: Books) -> Int? {
  claim never panics
  claim if are_costs_within_limit(books.stock.lines) { succeeds }
  claim if succeeds {
    if result is some(at) { 0 <= at < books.stock.lines.size } else { books.stock.lines.is_empty() }
  }

  var totals = Map<Quality, QualityTotal>()
  for at, line in books.stock.lines {
    invariant totals.is_empty() == (at == 0)
    invariant every _, total in totals {
      0 <= total.newest < at
        and total.opening.units <= opening_then(books.stock.lines[..at])
        and total.closing.units <= closing_then(books.stock.lines[..at])
    }

    edit total = totals.get_or_insert(quality_of(line), QualityTotal { newest: at })
    total.opening = price_index.add_cost(total.opening, line.opening, line.last_price)
    total.closing = price_index.add_cost(total.closing, line.closing, line.last_price)
    total.newest = at
  }

  totals.values().max_by(total => total.opening - total.closing)?.newest
}
