// Warns of the pools whose first open year, or the next, is about to release old costs into profit.
import json { Json }
import server/db { Tx }
import server/http
import server/verbs { Verbs }
import ./access { Accountant }
import ./amounts { Money, Year, has_ended }
import ./books
import ./layers
import ./pools { Pool }
import ./purchase { Purchase, can_quote, is_purchase }
import ./unworkable { or_none }
import ./valuation { Books, is_within_limits, profit_of }

pub fn add_routes(edit router: access.Router) { router.query("GET /warnings", list_warnings) }

// `age` is that of the oldest layer that's touched, and `purchase` would keep every layer. It's
// still given once the year has ended, since a delivery may not have been recorded yet.
data Warning {
  pool_id: Int,
  year: Year,
  year_ended: Bool,
  oldest_layer: Year,
  age: Int,
  released_profit: Money,
  purchase: Purchase,
  message: Text,
}

// A year that the warnings cover, but that couldn't be worked out.
data LeftOut { pool_id: Int, year: Year }

data Warnings is Json { items: List<Warning>, left_out: List<LeftOut> }
data Filter is http.Query { min_age: Int = 0 }

// The oldest come first. The sort is stable, so ties stay in order of pool, and then of year.
fn list_warnings(accountant: Accountant, edit tx: Tx, filter: Filter) -> Warnings {
  now = Clock.now()
  var items = List<Warning>(), left_out = List<LeftOut>()
  for pool in tx.all<Pool>("select * from {access.pools()} order by id") {
    first = or_none(() => books.of_open_year(accountant, edit tx, pool))
    next = or_none(() => books.of_next_year(edit tx, pool, try first))
    for (year, covered) in [(pool.open_year, first), (pool.open_year + 1, next)] {
      // This is none if the year couldn't be worked out, and some(none) if it releases nothing.
      worked_out = or_none<Warning?>(() => some(warning_for(pool, try covered, now)))
      found = worked_out else {
        left_out.push(LeftOut { pool_id: pool.id.value, year })
        continue
      }

      if found is some(warning) and warning.age >= filter.min_age { items.push(warning) }
    }
  }

  Warnings { items: items.sorted_by(warning => -warning.age), left_out }
}

fn warning_for(pool: Pool, open: Books, now: Moment) -> Warning? {
  claim never panics
  claim if purchase.most_run_down(open) returns chosen {
    if is_within_limits(open) and (if chosen is some(at) { can_quote(open, at) }) { succeeds }
  }

  // Every release raises a warning, and nothing else does.
  claim if succeeds { (result is none) == open.valuation().releases.is_empty() }
  claim if succeeds and result is some(warning) {
    warning.pool_id == pool.id.value
      and warning.year == open.year
      and warning.year_ended == has_ended(open.year, now)
      and warning.oldest_layer == open.valuation().releases[0].year
      and warning.age == open.year - warning.oldest_layer
      and warning.released_profit.units == profit_of(open.valuation().releases)
  }

  // Its purchase is the least that keeps every layer.
  claim if succeeds and result is some(warning) {
    purchase.most_run_down(open) is some(at)
      and is_purchase(warning.purchase, open, open.layers.size, at)
  }

  valued = open.valuation()
  oldest = try valued.releases.first()
  at = purchase.most_run_down(open) else panic("a pool with layers has stock")
  purchases = purchase.options(open, at)
  proof purchase.each_release_has_a_purchase(open, valued, purchases, at)
  keeps_all = purchases.last() else panic("a released layer can be kept")
  profit = valued.released_profit()
  year_ended = has_ended(open.year, now)
  Warning {
    pool_id: pool.id.value,
    year: open.year,
    year_ended,
    oldest_layer: oldest.year,
    age: open.year - oldest.year,
    released_profit: profit,
    purchase: keeps_all,
    message: "{outlook(pool, open.year, oldest.year, profit)} {advice(keeps_all, year_ended)}",
  }
}

// ## The message's two sentences

fn outlook(pool: Pool, year: Year, oldest_layer: Year, profit: Money) -> Text {
  effect = if profit < 0 { "lower" } else { "raise" }
  "Closing {year} would release {pool.name} costs from as far back as {oldest_layer}, "
    + "and {effect} profit by {profit.abs().text().with_commas()}."
}

fn advice(keeps_all: Purchase, year_ended: Bool) -> Text {
  (metres, fabric_id, deadline) = (keeps_all.metres, keeps_all.fabric_id, keeps_all.receive_by)
  if year_ended {
    "{deadline.year} has ended, and keeping every layer needed {metres} m more of fabric "
      + "{fabric_id} by {deadline}."
  } else {
    "Receiving {metres} m of fabric {fabric_id} by {deadline} would keep every layer."
  }
}
