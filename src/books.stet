// Reads what a pool's open year is valued from.
import error
import sql { Row }
import server/db { Tx }
import ./access { Accountant }
import ./amounts { Length, Metres, Price, TooLarge, last_day }
import ./pools { Pool }
import ./price_index { Line }
import ./valuation { Books }
import ./year_ends

// `average_price` is over the year's receipts, weighted by their lengths. It's cut off at five
// places and then rounded to four, since Postgres's `/` would round it a first time.
data FabricYear is Row {
  fabric_id: Int,
  opening: Length,
  change: Metres,
  last_price: Price?,
  average_price: Price?,
}

// Has a line for each fabric that was in stock at any time in the year.
pub fn of_open_year(accountant: Accountant, edit tx: Tx, pool: Pool) -> Books {
  fabrics = tx.all<FabricYear>("""
    select fabric.id as fabric_id, coalesce(held.closing, 0) as opening,
      coalesce(moved.change, 0) as change, held.price as last_price, moved.average_price
    from {access.fabrics()}
    left join {access.lines()} held
      on held.fabric_id = fabric.id and held.closed_year = {pool.open_year - 1}
    cross join lateral (
      select sum(change) as change,
        round(div(sum(metres * entry.price) * 100000, sum(metres) filter (where kind = 'receipt'))
          * 0.00001, 4) as average_price
      from {access.entries()}
      where entry.fabric_id = fabric.id
        and date between {pool.open_from()} and {last_day(pool.open_year)}) moved
    where fabric.pool_id = {pool.id} and (held.closing > 0 or moved.change is not null)
    order by fabric.id
    """)

  Books {
    year: pool.open_year,
    layers: year_ends.layers_of(accountant, edit tx, pool.id.value, pool.open_year - 1),
    lines: fabrics.map(fabric => fabric.line()),
  }
}

// A fabric that wasn't bought this year keeps its last price, and a new one has only this year's.
fn FabricYear.line(self) -> Line {
  price = @average_price else @last_price else panic("cloth is received before it's sold")
  Line {
    fabric_id: @fabric_id,
    opening: @opening,
    closing: @opening + @change,
    last_price: @last_price else price,
    price,
  }
}

// Runs a sum, and refuses the request if a figure is over the limit.
pub fn within_limit<T>(pool: Pool, sum: fn() -> T fails TooLarge) -> T {
  sum() catch _ {
    fail error.new(422, "a figure in pool {pool.id.value} is over a trillion", "too_large")
  }
}
