// Reads what a pool's open year is valued from.
import error
import sql { Row }
import time { Date }
import server/db { Tx }
import ./access { Accountant }
import ./amounts { Metres, Price, TooLarge }
import ./pools { Pool }
import ./price_index { Line }
import ./valuation { Books }

// `average_price` is over the year's receipts, weighted by their lengths.
data FabricYear is Row { fabric_id: Int, change: Metres, average_price: Price? }

pub fn of_open_year(_: Accountant, edit tx: Tx, pool: Pool) -> Books {
  fabrics = tx.all<FabricYear>("""
    select fabric_id, sum(change) as change,
      round(sum(metres * price) / sum(metres) filter (where kind = 'receipt'), 4) as average_price
    from {access.entries()}
    where fabric_id in (select fabric.id from {access.fabrics()} where fabric.pool_id = {pool.id})
      and date between {pool.open_from()} and {last_day(pool.open_year)}
    group by fabric_id order by fabric_id
    """)
  Books { year: pool.open_year, layers: [], lines: fabrics.map(fabric => fabric.line()) }
}

fn FabricYear.line(self) -> Line {
  price = @average_price else panic("cloth is received before it's sold")
  Line { fabric_id: @fabric_id, opening: 0, closing: @change, last_price: price, price }
}

pub fn last_day(year: amounts.Year) -> Date { Date { year, month: 12, day: 31 } }

// Runs a sum, and refuses the request if a figure is over the limit.
pub fn within_limit<T>(pool: Pool, sum: fn() -> T fails TooLarge) -> T {
  sum() catch _ {
    fail error.new(422, "a figure in pool {pool.id.value} is over a trillion", "too_large")
  }
}
