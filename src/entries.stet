// The clerks' record of bolts received, lengths sold and cloth that tailors bring back.
import error
import json { Json }
import sql { Row }
import time { Date }
import server/db { Page, Tx }
import server/http { Created }
import server/row
import server/row_ids { Id }
import server/verbs { Verbs }
import ./access { Employee, Entries }
import ./amounts { Metres, Price }
import ./fabrics { Fabric }
import ./pools { Paging, Pool }
import ./stock
import ./usual_prices

pub fn add_routes(edit router: access.Router) {
  router.change("POST /receipts", receive)
  router.change("POST /sales", sell)
  router.change("POST /returns", take_back)
  router.read("GET /entries", list_entries)
  router.change("DELETE /entries/:id", remove_entry)
}

type Kind = receipt | sale | returned
Kind is Json { returned as "return" }
Kind is Row { returned as "return" }

// Only a receipt has a price. What a sale fetched has no bearing on the stock's cost. Only a return
// has a `sale_id`.
data Entry is Json, Row {
  id: Id<Entries>,
  kind: Kind,
  sale_id: Int?,
  fabric_id: Int,
  date: Date,
  metres: Metres,
  price: Price?,
  reference: Text?,
  recorded_by: Int,
}

type Cut = Metres where 0 < it <= 1_000_000

// Such as the number of a bolt or an invoice.
type Reference = Text where it.char_count() <= 200

data Receipt is Json {
  fabric_id: Int,
  date: Date,
  metres: Cut,
  price: Price,
  confirm_price: Bool = false,
  reference: Reference?,
}

data Sale is Json { fabric_id: Int, date: Date, metres: Cut, reference: Reference? }
data Return is Json { sale_id: Int, date: Date, metres: Cut, reference: Reference? }

fn receive(clerk: Employee, edit tx: Tx, new: Receipt) -> Created<Entry> {
  fabric = fabrics.find(edit tx, new.fabric_id)
  pool = pool_open_on(edit tx, fabric, new.date)
  if not new.confirm_price {
    usual_prices.refuse_unusual(edit tx, pool, fabric, new.price)
  }

  Created(row.required(tx.execute_one<Entry>("""
    insert into {access.entries_to_change(clerk)}
      (kind, fabric_id, date, metres, price, reference, recorded_by)
    values ('receipt', {new.fabric_id}, {new.date}, {new.metres}, {new.price}, {new.reference},
      {clerk.account_id})
    returning *
    """)))
}

fn sell(clerk: Employee, edit tx: Tx, new: Sale) -> Created<Entry> {
  pool = pool_open_on(edit tx, fabrics.find(edit tx, new.fabric_id), new.date)
  entry = row.required(tx.execute_one<Entry>("""
    insert into {access.entries_to_change(clerk)}
      (kind, fabric_id, date, metres, reference, recorded_by)
    values ('sale', {new.fabric_id}, {new.date}, {new.metres}, {new.reference},
      {clerk.account_id})
    returning *
    """))
  stock.refuse_shortage(edit tx, pool, [new.fabric_id])
  Created(entry)
}

const days_to_return = 365

// Only the return's own year has to be open, and not the sale's.
fn take_back(clerk: Employee, edit tx: Tx, new: Return) -> Created<Entry> {
  sale =
    tx.find<Entry>(access.entries(), new.sale_id) else fail error.not_found("there's no such sale")
  error.check(sale.kind == :sale, "entry {new.sale_id} isn't a sale", "bad_return")
  error.check(
    0 <= time.days_between(sale.date, new.date) <= days_to_return,
    "a return is dated from its sale's day to {days_to_return} days after it",
    "bad_return",
  )

  _ = pool_open_on(edit tx, fabrics.find(edit tx, sale.fabric_id), new.date)
  if new.metres > sale.metres - returned_of(edit tx, sale) {
    fail error.conflict("that's more than is left of the sale", "over_returned")
  }

  Created(row.required(tx.execute_one<Entry>("""
    insert into {access.entries_to_change(clerk)}
      (kind, sale_id, fabric_id, date, metres, reference, recorded_by)
    values ('return', {sale.id}, {sale.fabric_id}, {new.date}, {new.metres}, {new.reference},
      {clerk.account_id})
    returning *
    """)))
}

// How much of a sale has come back, on any date.
fn returned_of(edit tx: Tx, sale: Entry) -> Metres {
  row.required(
    tx.one<Metres>(
      "select coalesce(sum(metres), 0) from {access.entries()} where sale_id = {sale.id}"
    )
  )
}

data Removal is http.Query { with_returns: Bool = false }

// A mistake is mended by removing its entry and recording another. No return is dated before its
// sale, so if the sale's year is open, theirs are too.
fn remove_entry(clerk: Employee, edit tx: Tx, id: Int, removal: Removal) {
  entry = error.found(tx.find<Entry>(access.entries(), id))
  pool = pool_open_on(edit tx, fabrics.find(edit tx, entry.fabric_id), entry.date)
  if not removal.with_returns and returned_of(edit tx, entry) > 0 {
    fail error.conflict("remove that sale's returns first", "has_returns")
  }

  tx.must_change("delete from {access.entries_to_change(clerk)} where id = {id} or sale_id = {id}")
  stock.refuse_shortage(edit tx, pool, [entry.fabric_id])
}

// The furthest that any time zone is ahead of UTC.
const most_ahead = 14h

// Returns the fabric's pool, and fails unless its books can take an entry on that date.
fn pool_open_on(edit tx: Tx, fabric: Fabric, date: Date) -> Pool {
  pool = pools.find(edit tx, fabric.pool_id)
  error.check(date <= time.date(Clock.now() + most_ahead), "that date hasn't come", "future")
  if date.year < pool.open_year {
    fail error.conflict("this pool's books are closed before {pool.open_year}", "year_closed")
  }

  pool
}

data Filter is http.Query { fabric_id: Int? = none, from: Date? = none, to: Date? = none }

fn list_entries(_: Employee, filter: Filter, paging: Paging) -> Page<Entry> {
  var rows = access.entries()
  if filter.fabric_id is some(fabric_id) { rows = rows.where("fabric_id = {fabric_id}") }
  if filter.from is some(from) { rows = rows.where("date >= {from}") }
  if filter.to is some(to) { rows = rows.where("date <= {to}") }
  db.page<Entry>(rows, "date, id", paging.page())
}
