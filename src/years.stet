// The routes that value and close a pool's years.
import error
import json { Json }
import sql { Row }
import server/db { Tx }
import server/http
import server/verbs { Verbs }
import ./access { Accountant }
import ./amounts { Amount, Money, Year, has_ended }
import ./books
import ./pools
import ./preview { Preview }
import ./purchase
import ./report { Report }
import ./unworkable { or_refuse }
import ./year_ends { Key, YearEnd }

pub fn add_routes(edit router: access.Router) {
  router.query("GET /pools/:id/preview", show_preview)
  router.change("POST /pools/:id/years/:year/close", close)
  router.query("GET /pools/:id/years/:year", show_closed)
  router.read("GET /years/:year", show_total)
}

// The fabric to work the purchases out for. By default it's the one that was run down the most.
data ToBuy is http.Query { fabric_id: Int? = none }

// Shows the open year as it would close if nothing more were recorded.
fn show_preview(accountant: Accountant, edit tx: Tx, id: Int, to_buy: ToBuy) -> Preview {
  pool = pools.find(edit tx, id)
  open = or_refuse(pool, () => books.of_open_year(accountant, edit tx, pool))
  at = match to_buy.fabric_id {
    some(fabric_id) => some(
      open.stock.lines.find_where(line => line.fabric_id == fabric_id)
        else fail error.conflict("this pool hasn't stocked that fabric in {open.year}", "no_price")
    )
    none => or_refuse(pool, () => purchase.most_run_down(open))
  }

  or_refuse(pool, () => Preview.of(id, open, at))
}

// Closing can't be undone, so the accountant repeats these from the preview that they saw.
data Agreed is Json { value: Money, released_profit: Money, fingerprint: Text }

fn close(accountant: Accountant, edit tx: Tx, id: Int, year: Year, agreed: Agreed) -> Report {
  // Nothing is saved but the figures that have the agreed fingerprint.
  claim before year_ends.save(_, _, key, end) {
    Report.of(key.pool_id, key.closed_year, end).fingerprint() == agreed.fingerprint
  }

  pool = pools.find(edit tx, id)
  if year < pool.open_year {
    fail error.conflict("{year} is closed already", "year_closed")
  }

  if year > pool.open_year {
    fail error.conflict("close {pool.open_year} first", "earlier_year_open")
  }

  if not has_ended(year, Clock.now()) {
    fail error.conflict("{year} hasn't ended", "year_not_over")
  }

  open = or_refuse(pool, () => books.of_open_year(accountant, edit tx, pool))
  end = YearEnd.of(or_refuse(pool, () => open.valuation()), open.stock)
  report = Report.of(id, year, end)
  if end.valued.value != agreed.value
      or end.valued.released_profit() != agreed.released_profit
      or report.fingerprint() != agreed.fingerprint {
    fail error.conflict("those aren't the year's figures, so preview it again", "figures_differ")
  }

  key = Key { pool_id: id, closed_year: year }
  year_ends.save(accountant, edit tx, key, end)
  tx.must_change(
    "update {access.pools_to_change(accountant)} set open_year = {year + 1} where id = {id}"
  )
  report
}

fn show_closed(accountant: Accountant, edit tx: Tx, id: Int, year: Year) -> Report {
  pool = pools.find(edit tx, id)
  key = Key { pool_id: id, closed_year: year }
  end = or_refuse(pool, () => year_ends.find(accountant, edit tx, key))
    else fail error.not_found("this pool hasn't closed {year}")
  Report.of(id, year, end)
}

// A pool has no value for a year that it hasn't closed, and then neither has the whole stock. The
// total isn't saved, so a pool that's added later changes it (see NOTES.md).
data PoolValue is Row { pool_id: Int, name: Text, value: Amount? }
PoolValue is Json { writes_null = true }

data Total { year: Year, value: Money?, pools: List<PoolValue> }
Total is Json { writes_null = true }

fn show_total(accountant: Accountant, year: Year) -> Total {
  values = db.all<PoolValue>("""
    select pool.id as pool_id, pool.name, year_end.value from {access.pools()}
    left join {access.year_ends(accountant)}
      on year_end.pool_id = pool.id and year_end.closed_year = {year}
    where pool.first_year <= {year} or year_end.value is not null
    order by pool.id
    """)
  if values.is_empty() { fail error.not_found("no pool has books for {year}") }

  closed = values.filter_map(pool => pool.value)
  Total { year, value: if closed.size == values.size { closed.sum() } else { none }, pools: values }
}
