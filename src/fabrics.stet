// The fabrics that the merchant stocks. An accountant puts each in a pool.
import error
import json { Json }
import sql { Row }
import server/db { Page, Tx }
import server/http { Created }
import server/row
import server/row_ids { Id }
import server/verbs { Verbs }
import ./access { Accountant, Employee, Fabrics }
import ./amounts { Length }
import ./pools { Name, Paging, Pool }
import ./stock

pub fn add_routes(edit router: access.Router) {
  router.change("POST /fabrics", add_fabric)
  router.read("GET /fabrics", list_fabrics)
  router.query("GET /fabrics/:id", show_fabric)
  router.change("PUT /fabrics/:id/pool", regroup)
  router.change("PUT /fabrics/:id/quality", set_quality)
}

// A `quality` is one cloth in many patterns, which a mill sells at one price.
pub data Fabric is Row { id: Id<Fabrics>, name: Text, pool_id: Int, quality: Text? }
pub Fabric is Json { writes_null = true }

pub fn find(edit tx: Tx, id: Int) -> Fabric {
  tx.find<Fabric>(access.fabrics(), id) else fail error.not_found("there's no such fabric")
}

pub fn in_pool(edit tx: Tx, pool: Pool) -> List<Fabric> {
  tx.all<Fabric>("select * from {access.fabrics()} where pool_id = {pool.id} order by id")
}

// The fabrics that share this one's prices, including itself.
pub fn ids_in_quality(edit tx: Tx, fabric: Fabric) -> List<Int> {
  quality = fabric.quality else return [fabric.id.value]
  tx.all<Int>(
    "select id from {access.fabrics()} where quality = {quality} and pool_id = {fabric.pool_id}"
  )
}

data NewFabric is Json { name: Name, pool_id: Int, quality: Name? }

fn add_fabric(accountant: Accountant, edit tx: Tx, new: NewFabric) -> Created<Fabric> {
  pool = pools.find(edit tx, new.pool_id)
  added = tx.execute_one<Fabric>("""
    insert into {access.fabrics_to_change(accountant)} (name, pool_id, quality)
    values ({new.name}, {pool.id}, {new.quality})
    on conflict (name) do nothing returning *
    """)
  Created(added else fail error.conflict("another fabric has that name", "name_taken"))
}

data NewPool is Json { pool_id: Int }

// The fabric's entries go with it, so neither pool's closed books may cover any of them.
fn regroup(accountant: Accountant, edit tx: Tx, id: Int, new: NewPool) -> Fabric {
  fabric = find(edit tx, id)
  pool = pools.find(edit tx, new.pool_id)
  if fabric.pool_id == new.pool_id { return fabric }

  open_from = max(pools.find(edit tx, fabric.pool_id).open_from(), pool.open_from())
  is_in_closed_books = row.required(tx.one<Bool>("""
    select exists (select 1 from {access.lines()} where fabric_id = {id})
      or exists (select 1 from {access.entries()} where fabric_id = {id} and date < {open_from})
    """))
  if is_in_closed_books {
    fail error.conflict("that would change a closed year", "year_closed")
  }

  tx.must_change(
    "update {access.fabrics_to_change(accountant)} set pool_id = {pool.id} where id = {id}"
  )
  Fabric { ..fabric, pool_id: new.pool_id }
}

// It may be null, but can't be left out.
data NewQuality is Json { quality: Name?? }

fn set_quality(accountant: Accountant, edit tx: Tx, id: Int, new: NewQuality) -> Fabric {
  quality = error.check_field("quality", new.quality, "is needed")
  fabric = find(edit tx, id)
  tx.must_change(
    "update {access.fabrics_to_change(accountant)} set quality = {quality} where id = {id}"
  )
  Fabric { ..fabric, quality }
}

data Filter is http.Query { pool_id: Int? = none }

fn list_fabrics(_: Employee, filter: Filter, paging: Paging) -> Page<Fabric> {
  var rows = access.fabrics()
  if filter.pool_id is some(pool_id) { rows = rows.where("pool_id = {pool_id}") }
  db.page<Fabric>(rows, "id", paging.page())
}

data Stocked { id: Int, name: Text, pool_id: Int, quality: Text?, metres: Length }
Stocked is Json { writes_null = true }

fn show_fabric(_: Employee, edit tx: Tx, id: Int) -> Stocked {
  fabric = find(edit tx, id)
  pool = pools.find(edit tx, fabric.pool_id)
  Stocked {
    id,
    name: fabric.name,
    pool_id: fabric.pool_id,
    quality: fabric.quality,
    metres: stock.on_hand(edit tx, pool, id),
  }
}
