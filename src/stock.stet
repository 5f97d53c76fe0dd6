// How much cloth there is, worked out from the entries.
import error
import sql { Row }
import time { Date }
import server/db { Tx }
import server/row
import ./access
import ./amounts { Length }
import ./pools { Pool }

pub fn on_hand(edit tx: Tx, pool: Pool, fabric_id: Int) -> Length {
  row.required(tx.one<Length>("""
    select coalesce(sum(change), 0) from {access.entries()}
    where fabric_id = {fabric_id} and date >= {pool.open_from()}
    """))
}

data Shortage is Row { fabric_id: Int, date: Date }

// Fails if one of these fabrics ends any day with less than nothing. Call it after a write that
// takes stock away, since a backdated one can leave a later sale short.
pub fn refuse_shortage(edit tx: Tx, pool: Pool, fabric_ids: [Int]) {
  shortage = tx.one<Shortage>("""
    select fabric_id, date from (
      select fabric_id, date, sum(sum(change)) over (partition by fabric_id order by date) as so_far
      from {access.entries()}
      where fabric_id = any({fabric_ids}) and date >= {pool.open_from()}
      group by fabric_id, date) days
    where so_far < 0
    order by date, fabric_id limit 1
    """)
    else return

  fail error.conflict(
    "fabric {shortage.fabric_id} would be short on {shortage.date.year}-{shortage.date.month}-{shortage.date.day}",
    "not_enough_stock",
  )
}
