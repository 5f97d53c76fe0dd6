// Works out a pool's year: the layers that it ends with, and the old costs that it releases.
import sql { Row }
import ./amounts {
  Amount, Money, PositiveAmount, TooLarge, Year, in_cents, is_share, share, to_cents,
  trillion_in_cents, trillion_in_millionths,
}
import ./layers { Layer, are_in_order, is_peeled, keeps }
import ./price_index { base_after, closing_now, closing_then, opening_now, opening_then }
import ./pricing { PricedStock }
import ./qualities { are_steady, share_prices }

// All that a year's valuation depends on. `layers` are those that the year began with.
pub data Books { year: Year, layers: List<Layer>, stock: PricedStock }
  where are_in_order(layers, year)
    and layers.is_empty() == stock.lines.all(line => line.opening == 0)

// The closing stock at the prices of the pool's base year, in cents.
pub spec fn year_base(books: Books) -> Int {
  if books.layers.is_empty() { return in_cents(closing_now(books.stock.lines)) }
  base_after(
    books.layers.sum(layer => layer.base.units),
    opening_then(books.stock.lines),
    closing_then(books.stock.lines),
  )
}

// The part of a layer that a year used up. Its old `cost` is set against the year's sales, so
// profit is higher by however much more it would cost to replace.
pub data Release is Row { year: Year, base: PositiveAmount, cost: Amount, replacement_cost: Amount }

pub fn Release.profit(self) -> Money { @replacement_cost - @cost }

// What the releases add to profit, in cents.
pub spec fn profit_of(releases: [Release]) -> Int {
  releases.sum(release => release.replacement_cost.units)
    - releases.sum(release => release.cost.units)
}

pub type Valuation {
  pub readonly layers: List<Layer>,
  pub readonly value: Amount,
  pub readonly current_cost: Amount,
  pub readonly releases: List<Release>,
}
  claim @value.units == @layers.sum(layer => layer.value.units)

pub fn Valuation.of(
  take left: List<Layer>,
  current_cost: Amount,
  take releases: List<Release>,
) -> Valuation {
  value = Amount.of(layers.total_value(left)) else fail TooLarge {}
  Valuation { layers: left, value, current_cost, releases }
}

pub fn Valuation.released_profit(self) -> Money {
  require @releases.size <= layers.most_layers
  claim never panics
  claim result.units == profit_of(@releases)

  @releases.sum(release => release.profit())
}

// Whether `after` is `before`, untouched, with one layer for `year` on top.
spec fn is_topped(after: [Layer], before: [Layer], year: Year) -> Bool {
  after.size == before.size + 1
    and after[..before.size] == before
    and after[before.size].year == year
}

// Whether `release` is what opening[at] has lost. `replacement` is what all of the opening stock
// would cost at this year's prices, in cents.
spec fn is_release(
  release: Release,
  at: Int,
  opening: [Layer],
  kept: [Layer],
  replacement: Int,
) -> Bool {
  0 <= at < opening.size
    and release.year == opening[at].year
    and release.base.units
      == opening[at].base.units - (if at < kept.size { kept[at].base.units } else { 0 })
    and release.cost.units
      == opening[at].value.units - (if at < kept.size { kept[at].value.units } else { 0 })
    and is_share(
      release.replacement_cost.units,
      replacement,
      release.base.units,
      opening.sum(layer => layer.base.units),
    )
}

// Whether there's one release for each layer that isn't kept whole, oldest first, and no other.
pub spec fn are_releases(
  releases: [Release],
  opening: [Layer],
  kept: [Layer],
  replacement: Int,
) -> Bool {
  whole = opening.size - releases.size
  keeps(kept, opening, whole) and every i in 0..releases.size {
    is_release(releases[i], whole + i, opening, kept, replacement)
  }
}

// Whether none of these is over a trillion: the stock's cost at either end of the year and at
// either year's prices, its base at either end, and the opening layers' value with any new layer's.
pub spec fn is_within_limits(books: Books) -> Bool {
  opening_base = books.layers.sum(layer => layer.base.units)
  base = year_base(books)
  added = if base > opening_base {
    (2 * in_cents(closing_now(books.stock.lines)) * (base - opening_base) + base) / (2 * base)
  } else {
    0
  }

  max(opening_then(books.stock.lines), opening_now(books.stock.lines)) <= trillion_in_millionths
    and max(closing_then(books.stock.lines), closing_now(books.stock.lines))
      <= trillion_in_millionths
    and max(opening_base, base) <= trillion_in_cents
    and books.layers.sum(layer => layer.value.units) + added <= trillion_in_cents
}

pub fn Books.valuation(self) -> Valuation {
  // A year is valued unless one of its figures is over a trillion.
  claim never panics
  claim if is_within_limits(self) { succeeds }

  // The layers stay in order of their years, so the last is the newest.
  claim if succeeds { are_in_order(result.layers, @year + 1) }

  // Either the newest layers go, or this year's is added. An earlier year's never appears or grows.
  claim if succeeds {
    is_peeled(result.layers, @layers) or is_topped(result.layers, @layers, @year)
  }

  // The layers' bases add up to the year's. So a new layer's base is the year's real growth.
  claim if succeeds {
    result.layers.sum(layer => layer.base.units) == year_base(self)
  }

  claim if succeeds {
    result.current_cost.units == in_cents(closing_now(@stock.lines))
  }

  // A new layer costs its share of the closing stock at this year's prices.
  claim if succeeds and result.layers.get(@layers.size) is some(new) {
    is_share(new.value.units, result.current_cost.units, new.base.units, year_base(self))
  }

  claim if succeeds {
    are_releases(result.releases, @layers, result.layers, in_cents(opening_now(@stock.lines)))
  }

  // With unchanged quantities the layers stay as they are, whatever prices did.
  claim if succeeds and (every line in @stock.lines { line.closing == line.opening }) {
    result.layers == @layers and result.releases.is_empty()
  }

  // They also stay if each quality's total length is unchanged, whatever its patterns did.
  claim if succeeds and share_prices(@stock.lines) and are_steady(@stock.lines) {
    result.layers == @layers and result.releases.is_empty()
  }

  // Unless some fabric's stock grew, no layer is added. Unless some shrank, none is released.
  claim if succeeds and (every line in @stock.lines { line.closing <= line.opening }) {
    is_peeled(result.layers, @layers)
  }

  claim if succeeds and (every line in @stock.lines { line.closing >= line.opening }) {
    result.releases.is_empty()
  }

  // The oldest layers stay whole exactly when there's stock enough for them.
  claim every count in 1..=@layers.size {
    if succeeds {
      keeps(result.layers, @layers, count)
        == (@layers[..count].sum(layer => layer.base.units) <= base_after(
          @layers.sum(layer => layer.base.units),
          opening_then(@stock.lines),
          closing_then(@stock.lines),
        ))
    }
  }

  // Cloth that's gone isn't left on the books, and cloth that's there isn't left off them.
  claim if succeeds { result.layers.is_empty() == (closing_now(@stock.lines) == 0) }

  // A year never adds more to the books than all of its closing stock costs.
  claim if succeeds {
    result.value.units <= @layers.sum(layer => layer.value.units) + result.current_cost.units
  }

  // No cent goes missing: what leaves the layers is what's reported as released.
  claim if succeeds and is_peeled(result.layers, @layers) {
    result.value.units + result.releases.sum(release => release.cost.units)
      == @layers.sum(layer => layer.value.units)
  }

  proof layers.are_few(@layers, @year)
  costs = price_index.costs_of(@stock.lines)
  opening_base = Amount.of(layers.total_base(@layers)) else fail TooLarge {}
  base = price_index.closing_base(opening_base, costs)
  proof price_index.costs_follow_lengths(@stock.lines)
  prove if (every line in @stock.lines { line.closing <= line.opening }) { base <= opening_base }
  prove if (every line in @stock.lines { line.closing >= line.opening }) { base >= opening_base }
  prove if share_prices(@stock.lines) and are_steady(@stock.lines) { base == opening_base } by {
    qualities.steady_has_no_growth(@stock.lines)
  }

  current_cost = to_cents(costs.closing_now)

  var kept = layers.peel(@layers, base)
  releases = releases_of(@layers, kept, to_cents(costs.opening_now))
  if base > opening_base {
    growth = base - opening_base
    value = share(current_cost, growth, base)

    // This is the new layer's value as is_within_limits has it.
    prove value.units == (2 * current_cost.units * growth.units + base.units) / (2 * base.units)
    kept.push(Layer { year: @year, base: growth, value })
  }

  Valuation.of(kept, current_cost, releases)
}

// Returns what was peeled off, oldest first. `replacement` is what all of the opening stock would
// cost at this year's prices.
fn releases_of(opening: [Layer], kept: [Layer], replacement: Amount) -> List<Release> {
  proved require is_peeled(kept, opening)
  claim result.sum(release => release.cost.units)
    == opening.sum(layer => layer.value.units) - kept.sum(layer => layer.value.units)
  claim if kept == opening { result.is_empty() }
  claim are_releases(result, opening, kept, replacement.units)

  var releases = List<Release>()
  for at, layer in opening {
    invariant releases.sum(release => release.cost.units)
      == opening[..at].sum(l => l.value.units) - kept[..min(at, kept.size)].sum(l => l.value.units)
    invariant keeps(kept, opening, at - releases.size)

    // Each release so far is what its own layer lost.
    invariant every i in 0..releases.size {
      is_release(releases[i], at - releases.size + i, opening, kept, replacement.units)
    }

    (base, cost) = if kept.get(at) is some(left) {
      (layer.base - left.base, layer.value - left.value)
    } else {
      (layer.base, layer.value)
    }

    if base == 0 { continue }

    replacement_cost = share(replacement, base, layers.total_base(opening))
    releases.push(Release { year: layer.year, base, cost, replacement_cost })
  }

  releases
}
