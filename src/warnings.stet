// Warns of the pools whose open year is about to release old costs into profit.
import json { Json }
import server/db { Tx }
import server/http
import server/verbs { Verbs }
import ./access { Accountant }
import ./amounts { Money, Year }
import ./books { within_limit }
import ./pools { Pool }
import ./purchase { Purchase }
import ./valuation { Books }

pub fn add_routes(edit router: http.Router<Text>) { router.query("GET /warnings", list_warnings) }

// `age` is that of the oldest layer that's touched, and `purchase` would keep every layer.
data Warning {
  pool_id: Int,
  year: Year,
  oldest_layer: Year,
  age: Int,
  released_profit: Money,
  purchase: Purchase,
  message: Text,
}

data Warnings is Json { items: List<Warning> }
data Filter is http.Query { min_age: Int = 0 }

// The oldest come first.
fn list_warnings(accountant: Accountant, edit tx: Tx, filter: Filter) -> Warnings {
  var items = List<Warning>()
  for pool in tx.all<Pool>("select * from {access.pools()} order by id") {
    open = books.of_open_year(accountant, edit tx, pool)
    warning = within_limit(pool, () => warning_for(pool, open)) else continue
    if warning.age >= filter.min_age { items.push(warning) }
  }

  Warnings { items: items.sorted_by(warning => -warning.age) }
}

fn warning_for(pool: Pool, open: Books) -> Warning? {
  valued = open.valuation()
  oldest = try valued.releases.first()
  at = purchase.most_run_down(open) else panic("a pool with layers has stock")
  keeps_all = purchase.options(open, at).last() else panic("a released layer can be kept")
  age = open.year - oldest.year
  profit = valued.released_profit()
  effect = if profit < 0 { "lower" } else { "raise" }

  Warning {
    pool_id: pool.id.value,
    year: open.year,
    oldest_layer: oldest.year,
    age,
    released_profit: profit,
    purchase: keeps_all,
    message: "Closing {open.year} would release {pool.name} costs from as far back as "
      + "{oldest.year}, and {effect} profit by {profit.abs().text().with_commas()}. Receiving "
      + "{keeps_all.metres} m of fabric {keeps_all.fabric_id} by {keeps_all.receive_by} would keep "
      + "every layer.",
  }
}
