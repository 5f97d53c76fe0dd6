// Pools of fabrics. Each has its own price index and layers, and closes its years by itself.
import error
import json { Json }
import sql { Row }
import time { Date }
import server/db { Page, Tx }
import server/http { Created }
import server/owned
import server/row
import server/row_ids { Id }
import server/verbs { Verbs }
import ./access { Accountant, Employee, Pools }
import ./amounts { Year, first_day }
import ./year_ends { Key }

pub fn add_routes(edit router: access.Router) {
  router.change("POST /pools", add_pool)
  router.read("GET /pools", list_pools)
  router.change("PUT /pools/:id/pricing", set_pricing)
  router.change("PUT /pools/:id/first_year", set_first_year)
}

// The years from first_year up to open_year, but not including it, are closed. With `follow_rise`,
// new and unbought qualities are taken to have risen in price as the pool's others did.
pub data Pool is Json, Row {
  id: Id<Pools>,
  name: Text,
  first_year: Year,
  open_year: Year,
  follow_rise: Bool,
}

pub fn Pool.open_from(self) -> Date { first_day(@open_year) }
pub fn Pool.has_closed_a_year(self) -> Bool { @open_year > @first_year }

// Opening figures are saved as the end of the year before the pool's first.
pub fn Pool.opening_figures(self) -> Key {
  Key { pool_id: @id.value, closed_year: @first_year - 1 }
}

// What the open year starts from: the latest closed year, or the opening figures until there is
// one.
pub fn Pool.latest_end(self) -> Key { Key { pool_id: @id.value, closed_year: @open_year - 1 } }

pub fn find(edit tx: Tx, id: Int) -> Pool {
  tx.find<Pool>(access.pools(), id) else fail error.not_found("there's no such pool")
}

// Reads a list's `after` and `limit` from the query string.
pub type Paging = owned.Wanted<200>

fn list_pools(_: Employee, paging: Paging) -> Page<Pool> {
  db.page<Pool>(access.pools(), "id", paging.page())
}

pub type Name = Text
  where it.char_count() <= 100 and not it.is_blank(), "must have 1 to 100 characters"

// The year before it has to be a Year too, for the opening figures.
type FirstYear = Year where it > 1800

fn refuse_future(first_year: FirstYear) {
  error.check(first_year <= time.date(Clock.now()).year, "first_year hasn't begun", "future")
}

data NewPool is Json { name: Name, first_year: FirstYear }

fn add_pool(accountant: Accountant, edit tx: Tx, new: NewPool) -> Created<Pool> {
  refuse_future(new.first_year)
  added = tx.execute_one<Pool>("""
    insert into {access.pools_to_change(accountant)} (name, first_year, open_year)
    values ({new.name}, {new.first_year}, {new.first_year})
    on conflict (name) do nothing returning *
    """)
  Created(added else fail error.conflict("another pool has that name", "name_taken"))
}

data NewFirstYear is Json { first_year: FirstYear }

// Mends a mistyped year, so long as nothing in the books depends on it.
fn set_first_year(accountant: Accountant, edit tx: Tx, id: Int, new: NewFirstYear) -> Pool {
  (pool, year) = (find(edit tx, id), new.first_year)
  refuse_future(year)
  if pool.has_closed_a_year() {
    fail error.conflict("this pool has closed {pool.first_year}", "pool_in_use")
  }

  if not year_ends.layers_of(accountant, edit tx, pool.opening_figures()).is_empty() {
    fail error.conflict("this pool has opening layers", "pool_in_use")
  }

  if has_entry_before(edit tx, pool, year) {
    fail error.conflict("this pool has an entry before {year}", "pool_in_use")
  }

  // Empty opening figures would be left as the end of the wrong year.
  year_ends.remove(accountant, edit tx, pool.opening_figures())
  tx.must_change("""
    update {access.pools_to_change(accountant)} set first_year = {year}, open_year = {year}
    where id = {id}
    """)
  Pool { ..pool, first_year: year, open_year: year }
}

// Unlike a join, `intersect` reads each table once, whatever the statistics say.
fn has_entry_before(edit tx: Tx, pool: Pool, year: Year) -> Bool {
  row.required(tx.one<Bool>("""
    select exists (
      select id from {access.fabrics()} where pool_id = {pool.id}
      intersect
      select fabric_id from {access.entries()}
      where date >= {pool.open_from()} and date < {first_day(year)})
    """))
}

data Pricing is Json { follow_rise: Bool }

fn set_pricing(accountant: Accountant, edit tx: Tx, id: Int, new: Pricing) -> Pool {
  pool = find(edit tx, id)
  tx.must_change("""
    update {access.pools_to_change(accountant)} set follow_rise = {new.follow_rise} where id = {id}
    """)
  Pool { ..pool, follow_rise: new.follow_rise }
}
