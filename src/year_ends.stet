// Saves and reads what a pool's years ended with. Each year has its own copy of the layers, so
// closing one only ever adds rows.
import sql { Row }
import server/db { Tx }
import ./access { Accountant }
import ./amounts { Amount, Year }
import ./layers { Layer }
import ./price_index { Line }
import ./pricing { PricedStock }
import ./rises { Rise }
import ./valuation { Release, Valuation }

// Says which pool's year is meant.
pub data Key is Row { pool_id: Int, closed_year: Year }

data YearEndRow is Row {
  key: Key,
  value: Amount,
  current_cost: Amount,
  rise: Rise?,
  closed_by: Int,
}

data LayerRow is Row { key: Key, layer: Layer }
data ReleaseRow is Row { key: Key, release: Release }
data LineRow is Row { key: Key, line: Line }

pub fn save(accountant: Accountant, edit tx: Tx, key: Key, valued: Valuation, stock: PricedStock) {
  tx.insert(access.year_ends(accountant), YearEndRow {
    key,
    value: valued.value,
    current_cost: valued.current_cost,
    rise: stock.rise,
    closed_by: accountant.account_id,
  })

  _ = tx.insert_all(access.layers(accountant), valued.layers.map(layer => LayerRow { key, layer }))
  _ = tx.insert_all(
    access.releases(accountant),
    valued.releases.map(release => ReleaseRow { key, release }),
  )
  _ = tx.insert_all(
    access.lines_to_change(accountant),
    stock.lines.map(line => LineRow { key, line }),
  )
}

// Only for a pool's opening figures. The year's other rows go with it.
pub fn remove(accountant: Accountant, edit tx: Tx, key: Key) {
  tx.execute("""
    delete from {access.year_ends(accountant)}
    where pool_id = {key.pool_id} and closed_year = {key.closed_year}
    """)
}

pub fn layers_of(accountant: Accountant, edit tx: Tx, key: Key) -> List<Layer> {
  tx.all<Layer>("""
    select * from {access.layers(accountant)}
    where pool_id = {key.pool_id} and closed_year = {key.closed_year} order by year
    """)
}

pub fn lines_of(edit tx: Tx, key: Key) -> List<Line> {
  tx.all<Line>("""
    select * from {access.lines()}
    where pool_id = {key.pool_id} and closed_year = {key.closed_year} order by fabric_id
    """)
}

pub data YearEnd {
  layers: List<Layer>,
  current_cost: Amount,
  releases: List<Release>,
  stock: PricedStock,
}

pub fn find(accountant: Accountant, edit tx: Tx, key: Key) -> YearEnd? {
  saved = try tx.one<YearEndRow>("""
    select * from {access.year_ends(accountant)}
    where pool_id = {key.pool_id} and closed_year = {key.closed_year}
    """)
  releases = tx.all<Release>("""
    select * from {access.releases(accountant)}
    where pool_id = {key.pool_id} and closed_year = {key.closed_year} order by year
    """)
  stock = PricedStock { lines: lines_of(edit tx, key), rise: saved.rise }
  left = layers_of(accountant, edit tx, key)
  YearEnd { layers: left, current_cost: saved.current_cost, releases, stock }
}
