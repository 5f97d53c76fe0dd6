// Reads what a pool's open years are valued from. It can fail as unworkable.stet says.
import sql { Row }
import server/db { Tx }
import ./access { Accountant }
import ./amounts { Length, Metres, Year, first_day, last_day }
import ./fabrics { Fabric }
import ./layers { Layer }
import ./plans
import ./pools { Pool }
import ./pricing { FabricYear }
import ./unworkable { Short }
import ./valuation { Books }
import ./year_ends { SavedLine, YearEnd }

// What a fabric's entries came to in the year. `paid` is what its receipts cost, in millionths.
data Trade is Row { fabric_id: Int, change: Metres, received: Length, paid: i128, returned: Length }

pub fn of_open_year(accountant: Accountant, edit tx: Tx, pool: Pool) -> Books {
  last_layers = year_ends.layers_of(accountant, edit tx, pool.latest_end())
  last_lines = year_ends.lines_of(edit tx, pool.latest_end())
  of_year(edit tx, pool, pool.open_year, last_layers, last_lines)
}

// The year after `open`, starting from the layers and the lines that closing `open` would save.
pub fn of_next_year(edit tx: Tx, pool: Pool, open: Books) -> Books {
  end = YearEnd.of(open.valuation(), open.stock)
  of_year(edit tx, pool, open.year + 1, end.valued.layers, end.lines)
}

// Has a line for each fabric that was in stock at any time in the year.
fn of_year(
  edit tx: Tx,
  pool: Pool,
  year: Year,
  take last_layers: List<Layer>,
  take last_lines: List<SavedLine>,
) -> Books {
  in_pool = fabrics.in_pool(edit tx, pool)
  trades = trades_of(edit tx, in_pool.map(fabric => fabric.id.value), year)
  var last_year = Map<Int, SavedLine>()
  for line in take last_lines { last_year[line.fabric_id] = line }
  traded = Map.of(trades, trade => (trade.fabric_id, trade))
  years = in_pool.map(fabric => {
    year_of(fabric, last_year.get(fabric.id.value), traded.get(fabric.id.value))
  })

  stock = pricing.price_year(years, pool.follow_rise)

  // allow(slow-guard): The proofs rely on Books' rule, and none can see what the database holds.
  // Checking it takes one pass over the layers and the lines, which is far less than reading them.
  Books { year, layers: last_layers, stock }
}

// A year is read without a join. Postgres's statistics may not know of the latest year, and it
// would then expect one row of it, and go through all of them for each fabric.
fn trades_of(edit tx: Tx, fabric_ids: [Int], year: Year) -> List<Trade> {
  plans.for_fabrics(edit tx, fabric_ids, same => same.all<Trade>("""
    select fabric_id, sum(change) as change,
      coalesce(sum(metres) filter (where kind = 'receipt'), 0) as received,
      coalesce(trunc(sum(metres * price) * 1000000), 0) as paid,
      coalesce(sum(metres) filter (where kind = 'return'), 0) as returned
    from {access.entries()}
    where fabric_id = any({fabric_ids})
      and date between {first_day(year)} and {last_day(year)}
    group by fabric_id
    """))
}

fn year_of(fabric: Fabric, last_year: SavedLine?, trade: Trade?) -> FabricYear {
  opening = last_year?.closing else 0
  closing = Length.of(opening + (trade?.change else 0))
    else fail Short { fabric_id: fabric.id.value }
  FabricYear {
    fabric_id: fabric.id.value,
    quality: fabric.quality,
    opening,
    closing,
    last_price: last_year?.price,
    received: trade?.received else 0,
    paid: trade?.paid else 0,
    returned: trade?.returned else 0,
  }
}
