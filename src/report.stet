// What an accountant is shown of a pool's year.
import codec
import json { Json }
import sha256
import server/row_ids
import ./amounts { Amount, Money, Year }
import ./layers { Layer }
import ./price_index { Index, index_of }
import ./rises { Rise }
import ./valuation { Release, Valuation, profit_of }
import ./year_ends { SavedLine, YearEnd }

// `reserve` is how far the books' value is below what the stock costs at this year's prices. An
// empty pool has no `index`.
pub type Report {
  pool_id: Int,
  year: Year,
  value: Amount,
  current_cost: Amount,
  reserve: Money,
  index: Index?,
  rise: Rise?,
  layers: List<ShownLayer>,
  released_profit: Money,
  releases: List<ShownRelease>,
  fabrics: List<SavedLine>,
}
  claim @value.units == @layers.sum(layer => layer.value.units)

pub Report is Json { writes_null = true }

// A close's reply is kept for retries. It may show qualities, since a closed year is never deleted.
pub Report is row_ids.Searchable { skip fabrics }

// Stands for the whole report, which has every figure that a close saves.
pub fn Report.fingerprint(self) -> Text { codec.hex(sha256.sha256(json.encode(self))[..16]) }

data ShownLayer { year: Year, base: Money, index: Index, value: Amount }

fn ShownLayer.of(layer: Layer) -> ShownLayer {
  index = index_of(layer.value, layer.base)
  ShownLayer { year: layer.year, base: layer.base, index, value: layer.value }
}

data ShownRelease {
  year: Year,
  age: Int,
  is_whole_layer: Bool,
  base: Money,
  cost: Amount,
  replacement_cost: Amount,
  profit: Money,
}

fn ShownRelease.of(release: Release, year: Year, left: [Layer]) -> ShownRelease {
  ShownRelease {
    year: release.year,
    age: year - release.year,
    is_whole_layer: not left.any(layer => layer.year == release.year),
    base: release.base,
    cost: release.cost,
    replacement_cost: release.replacement_cost,
    profit: release.profit(),
  }
}

// Whether the report has the valuation's figures, layers and releases, each in its own place.
pub spec fn shows(report: Report, pool_id: Int, year: Year, valued: Valuation) -> Bool {
  report.pool_id == pool_id
    and report.year == year
    and report.value == valued.value
    and report.current_cost == valued.current_cost
    and report.reserve.units == valued.current_cost.units - valued.value.units
    and report.released_profit.units == profit_of(valued.releases)
    and report.layers.size == valued.layers.size
    and report.releases.size == valued.releases.size
    and (every i, layer in valued.layers { shows_layer(report.layers[i], layer) })
    and (every i, release in valued.releases { shows_release(report.releases[i], release, year) })
}

spec fn shows_layer(shown: ShownLayer, layer: Layer) -> Bool {
  shown.year == layer.year and shown.base == layer.base and shown.value == layer.value
}

spec fn shows_release(shown: ShownRelease, release: Release, year: Year) -> Bool {
  shown.year == release.year
    and shown.age == year - release.year
    and shown.base == release.base
    and shown.cost == release.cost
    and shown.replacement_cost == release.replacement_cost
    and shown.profit.units == release.replacement_cost.units - release.cost.units
}

pub fn Report.of(pool_id: Int, year: Year, take end: YearEnd) -> Report {
  claim shows(result, pool_id, year, old end.valued)
  claim result.fabrics == old end.lines and result.rise == old end.rise

  YearEnd { valued, lines, rise } = take end
  base = layers.total_base(valued.layers)
  Report {
    pool_id,
    year,
    value: valued.value,
    current_cost: valued.current_cost,
    reserve: valued.current_cost - valued.value,
    index: if base > 0 { index_of(valued.current_cost, base) } else { none },
    rise,
    layers: valued.layers.map(layer => ShownLayer.of(layer)),
    released_profit: valued.released_profit(),
    releases: valued.releases.map(release => ShownRelease.of(release, year, valued.layers)),
    fabrics: lines,
  }
}
