// The clerks' record of bolts received and lengths sold.
import error
import json { Json }
import sql { Row }
import time { Date }
import server/db { Page, Tx }
import server/http { Created }
import server/row
import server/row_ids { Id }
import server/verbs { Verbs }
import ./access { Employee, Entries }
import ./amounts { Metres, Price }
import ./fabrics
import ./pools { Paging, Pool }
import ./stock

pub fn add_routes(edit router: access.Router) {
  router.change("POST /receipts", receive)
  router.change("POST /sales", sell)
  router.read("GET /entries", list_entries)
  router.change("DELETE /entries/:id", remove_entry)
}

type Kind = receipt | sale
Kind is Json
Kind is Row

// Only a receipt has a price. What a sale fetched has no bearing on the stock's cost.
data Entry is Json, Row {
  id: Id<Entries>,
  kind: Kind,
  fabric_id: Int,
  date: Date,
  metres: Metres,
  price: Price?,
  reference: Text?,
  recorded_by: Int,
}

type Cut = Metres where 0 < it <= 1_000_000

// Such as the number of a bolt or an invoice.
type Reference = Text where it.char_count() <= 200

data Receipt is Json {
  fabric_id: Int,
  date: Date,
  metres: Cut,
  price: Price,
  reference: Reference?,
}

data Sale is Json { fabric_id: Int, date: Date, metres: Cut, reference: Reference? }

fn receive(clerk: Employee, edit tx: Tx, new: Receipt) -> Created<Entry> {
  _ = pool_open_on(edit tx, new.fabric_id, new.date)
  Created(row.required(tx.execute_one<Entry>("""
    insert into {access.entries_to_change(clerk)}
      (kind, fabric_id, date, metres, price, reference, recorded_by)
    values ('receipt', {new.fabric_id}, {new.date}, {new.metres}, {new.price}, {new.reference},
      {clerk.account_id})
    returning *
    """)))
}

fn sell(clerk: Employee, edit tx: Tx, new: Sale) -> Created<Entry> {
  pool = pool_open_on(edit tx, new.fabric_id, new.date)
  entry = row.required(tx.execute_one<Entry>("""
    insert into {access.entries_to_change(clerk)}
      (kind, fabric_id, date, metres, reference, recorded_by)
    values ('sale', {new.fabric_id}, {new.date}, {new.metres}, {new.reference},
      {clerk.account_id})
    returning *
    """))
  stock.refuse_shortage(edit tx, pool, [new.fabric_id])
  Created(entry)
}

// A mistake is mended by removing its entry and recording another.
fn remove_entry(clerk: Employee, edit tx: Tx, id: Int) {
  entry = error.found(tx.find<Entry>(access.entries(), id))
  pool = pool_open_on(edit tx, entry.fabric_id, entry.date)
  tx.must_change("delete from {access.entries_to_change(clerk)} where id = {id}")
  stock.refuse_shortage(edit tx, pool, [entry.fabric_id])
}

// The furthest that any time zone is ahead of UTC.
const most_ahead = 14h

// Returns the fabric's pool, and fails unless its books can take an entry on that date.
fn pool_open_on(edit tx: Tx, fabric_id: Int, date: Date) -> Pool {
  pool = pools.find(edit tx, fabrics.find(edit tx, fabric_id).pool_id)
  error.check(date <= time.date(Clock.now() + most_ahead), "that date hasn't come", "future")
  if date.year < pool.open_year {
    fail error.conflict("this pool's books are closed before {pool.open_year}", "year_closed")
  }

  pool
}

data Filter is http.Query { fabric_id: Int? = none, from: Date? = none, to: Date? = none }

fn list_entries(_: Employee, filter: Filter, paging: Paging) -> Page<Entry> {
  var rows = access.entries()
  if filter.fabric_id is some(fabric_id) { rows = rows.where("fabric_id = {fabric_id}") }
  if filter.from is some(from) { rows = rows.where("date >= {from}") }
  if filter.to is some(to) { rows = rows.where("date <= {to}") }
  db.page<Entry>(rows, "date, id", paging.page())
}
