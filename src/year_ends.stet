// Saves and reads what a pool's years ended with. Each year has its own copy of the layers, so
// closing one only ever adds rows.
import json { Json }
import sql { Row }
import server/db { Tx }
import ./access { Accountant }
import ./amounts { Amount, Length, Price, Year }
import ./layers { Layer }
import ./price_index { Line }
import ./pricing { PricedStock }
import ./rises { Rise }
import ./valuation { Release, Valuation }

// Says which pool's year is meant.
pub data Key is Row { pool_id: Int, closed_year: Year }

// A line as it's saved and shown, which says only whether one of its prices was estimated. Nothing
// but an open year's purchases needs to know which.
pub data SavedLine is Row {
  fabric_id: Int,
  quality: Text? = none,
  opening: Length,
  closing: Length,
  last_price: Price,
  price: Price,
  estimated: Bool = false,
}

pub SavedLine is Json { writes_null = true }

fn SavedLine.of(take line: Line) -> SavedLine {
  SavedLine {
    fabric_id: line.fabric_id,
    quality: line.quality,
    opening: line.opening,
    closing: line.closing,
    last_price: line.last_price,
    price: line.price,
    estimated: line.estimated != :neither,
  }
}

// All that closing a year saves.
pub data YearEnd { valued: Valuation, lines: List<SavedLine>, rise: Rise? }

pub fn YearEnd.of(take valued: Valuation, take stock: PricedStock) -> YearEnd {
  claim result.valued == old valued and result.rise == old stock.rise
  claim result.lines.size == old stock.lines.size
  claim every i, line in old stock.lines { is_saved_as(line, result.lines[i]) }

  // Unlike `map`, this doesn't copy each line's quality.
  var lines = List<SavedLine>()
  for line in take stock.lines { lines.push(SavedLine.of(line)) }
  YearEnd { valued, lines, rise: stock.rise }
}

spec fn is_saved_as(line: Line, saved: SavedLine) -> Bool {
  (saved.fabric_id, saved.quality) == (line.fabric_id, line.quality)
    and (saved.opening, saved.closing) == (line.opening, line.closing)
    and (saved.last_price, saved.price) == (line.last_price, line.price)
    and saved.estimated == (line.estimated is :last_price | :price)
}

data YearEndRow is Row {
  key: Key,
  value: Amount,
  current_cost: Amount,
  rise: Rise?,
  closed_by: Int,
}

data LayerRow is Row { key: Key, layer: Layer }
data ReleaseRow is Row { key: Key, release: Release }
data LineRow is Row { key: Key, line: SavedLine }

pub fn save(accountant: Accountant, edit tx: Tx, key: Key, end: YearEnd) {
  valued = end.valued
  tx.insert(access.year_ends(accountant), YearEndRow {
    key,
    value: valued.value,
    current_cost: valued.current_cost,
    rise: end.rise,
    closed_by: accountant.account_id,
  })

  _ = tx.insert_all(access.layers(accountant), valued.layers.map(layer => LayerRow { key, layer }))
  _ = tx.insert_all(
    access.releases(accountant),
    valued.releases.map(release => ReleaseRow { key, release }),
  )
  _ = tx.insert_all(
    access.lines_to_change(accountant),
    end.lines.map(line => LineRow { key, line }),
  )
}

// Only for a pool's opening figures. The year's other rows go with it.
pub fn remove(accountant: Accountant, edit tx: Tx, key: Key) {
  tx.execute("""
    delete from {access.year_ends(accountant)}
    where pool_id = {key.pool_id} and closed_year = {key.closed_year}
    """)
}

pub fn layers_of(accountant: Accountant, edit tx: Tx, key: Key) -> List<Layer> {
  tx.all<Layer>("""
    select * from {access.layers(accountant)}
    where pool_id = {key.pool_id} and closed_year = {key.closed_year} order by year
    """)
}

pub fn lines_of(edit tx: Tx, key: Key) -> List<SavedLine> {
  tx.all<SavedLine>("""
    select * from {access.lines()}
    where pool_id = {key.pool_id} and closed_year = {key.closed_year} order by fabric_id
    """)
}

pub fn find(accountant: Accountant, edit tx: Tx, key: Key) -> YearEnd? {
  saved = try tx.one<YearEndRow>("""
    select * from {access.year_ends(accountant)}
    where pool_id = {key.pool_id} and closed_year = {key.closed_year}
    """)
  releases = tx.all<Release>("""
    select * from {access.releases(accountant)}
    where pool_id = {key.pool_id} and closed_year = {key.closed_year} order by year
    """)
  lines = lines_of(edit tx, key)
  valued = Valuation.of(layers_of(accountant, edit tx, key), saved.current_cost, releases)
  YearEnd { valued, lines, rise: saved.rise }
}
