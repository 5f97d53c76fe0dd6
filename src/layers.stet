// A pool's cost layers. A list of them always has the oldest first.
import json { Json }
import sql { Row }
import ./amounts { Amount, Money, PositiveAmount, Year, is_share, share }

// What's left of one year's real growth. `base` measures it at the prices of the pool's base year,
// and `value` is what it cost at its own year's prices.
pub data Layer is Json, Row { year: Year, base: PositiveAmount, value: Amount }

// One for each Year.
pub const most_layers = 9999 - 1800 + 1

pub fn total_base(layers: [Layer]) -> Money {
  require layers.size <= most_layers
  claim never panics

  layers.sum(layer => layer.base)
}

pub fn total_value(layers: [Layer]) -> Money { layers.sum(layer => layer.value) }

// Whether the layers are in order of their years, and all older than `year`.
pub fn are_in_order(layers: [Layer], year: Int) -> Bool {
  every i in 0..layers.size {
    layers[i].year < if i + 1 < layers.size { layers[i + 1].year } else { year }
  }
}

// With at most one layer a year, their totals can't overflow.
pub proof fn are_few(layers: [Layer], year: Int) {
  require are_in_order(layers, year)
  claim layers.size <= max(year - 1800, 0)

  if layers.last() is some(newest) { are_few(layers[..layers.size - 1], newest.year) }
}

// A layer that's cut keeps its share of its cost.
spec fn is_part(part: Layer, whole: Layer) -> Bool {
  part.year == whole.year
    and part.base < whole.base
    and part.value <= whole.value
    and is_share(part.value.units, whole.value.units, part.base.units, whole.base.units)
}

// Whether `after` is `before` with some of its newest end taken off. Only the newest layer that's
// left may have changed, and only by shrinking.
pub spec fn is_peeled(after: [Layer], before: [Layer]) -> Bool {
  after.size <= before.size and every i in 0..after.size {
    after[i] == before[i] or (i == after.size - 1 and is_part(after[i], before[i]))
  }
}

// Whether `after` still has the oldest `count` layers of `before`, untouched.
pub spec fn keeps(after: [Layer], before: [Layer], count: Int) -> Bool {
  0 <= count <= after.size and count <= before.size and after[..count] == before[..count]
}

// Returns what's left of the layers once the stock is down to `base`.
pub fn peel(layers: [Layer], base: Amount) -> List<Layer> {
  claim is_peeled(result, layers)
  claim result.sum(l => l.base.units) == min(base.units, layers.sum(l => l.base.units))
  claim if layers.sum(l => l.base.units) <= base.units { result == layers }

  // A layer stays whole exactly when there's stock enough for it and the older ones.
  claim every count in 0..=layers.size {
    keeps(result, layers, count) == (layers[..count].sum(l => l.base.units) <= base.units)
  }

  var kept = List<Layer>(), left: Amount = base
  for at, layer in layers {
    invariant kept == layers[..at] and left.units == base.units - kept.sum(l => l.base.units)

    if left < layer.base {
      if left > 0 {
        kept.push(Layer {
          year: layer.year,
          base: left,
          value: share(layer.value, left, layer.base),
        })
      }

      return kept
    }

    kept.push(layer)
    left -= layer.base
  }

  kept
}
