// Reads what a pool's open years are valued from.
import error
import sql { Row }
import server/db { Tx }
import ./access { Accountant }
import ./amounts { Length, Metres, Price, TooLarge, Year, first_day, last_day }
import ./fabrics
import ./layers { Layer }
import ./pools { Pool }
import ./price_index { Line }
import ./valuation { Books }
import ./year_ends

// What a fabric's entries came to in the year. `average_price` is over its receipts, weighted by
// their lengths. It's cut off at five places and then rounded to four, since Postgres's `/` would
// round it a first time.
data Trade is Row { fabric_id: Int, change: Metres, average_price: Price? }

pub fn of_open_year(accountant: Accountant, edit tx: Tx, pool: Pool) -> Books {
  last_layers = year_ends.layers_of(accountant, edit tx, pool.id.value, pool.open_year - 1)
  last_lines = year_ends.lines_of(edit tx, pool.id.value, pool.open_year - 1)
  of_year(edit tx, pool, pool.open_year, last_layers, last_lines)
}

// The year after `open`, starting from the layers and the lines that closing `open` would save.
pub fn of_next_year(edit tx: Tx, pool: Pool, open: Books) -> Books {
  valued = within_limit(pool, () => open.valuation())
  of_year(edit tx, pool, open.year + 1, valued.layers, open.lines)
}

// Has a line for each fabric that was in stock at any time in the year.
fn of_year(
  edit tx: Tx,
  pool: Pool,
  year: Year,
  take last_layers: List<Layer>,
  last_lines: [Line],
) -> Books {
  // A year is read without a join. Postgres's statistics may not know of the latest year, and it
  // would then expect one row of it, and go through all of them for each fabric.
  fabric_ids = fabrics.ids_in(edit tx, pool)
  trades = tx.all<Trade>("""
    select fabric_id, sum(change) as change,
      round(div(sum(metres * price) * 100000, sum(metres) filter (where kind = 'receipt'))
        * 0.00001, 4) as average_price
    from {access.entries()}
    where fabric_id = any({fabric_ids})
      and date between {first_day(year)} and {last_day(year)}
    group by fabric_id
    """)

  last_year = Map.of(last_lines, line => (line.fabric_id, line))
  traded = Map.of(trades, trade => (trade.fabric_id, trade))
  Books {
    year,
    layers: last_layers,
    lines: fabric_ids.filter_map(id => line_of(id, last_year.get(id), traded.get(id))),
  }
}

// A fabric that wasn't bought this year keeps its last price, and a new one has only this year's.
fn line_of(fabric_id: Int, last_year: Line?, trade: Trade?) -> Line? {
  opening = last_year?.closing else 0
  if opening == 0 and trade is none { return none }

  price =
    trade?.average_price else last_year?.price else panic("cloth is received before it's sold")
  Line {
    fabric_id,
    opening,
    closing: opening + (trade?.change else 0),
    last_price: last_year?.price else price,
    price,
  }
}

// Runs a sum, and refuses the request if a figure is over the limit.
pub fn within_limit<T>(pool: Pool, sum: fn() -> T fails TooLarge) -> T {
  sum() catch _ {
    fail error.new(422, "a figure in pool {pool.id.value} is over a trillion", "too_large")
  }
}
