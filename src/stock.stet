// How much cloth there is, worked out from the last closed year and the entries since.
import error
import sql { Row }
import time { Date }
import server/db { Tx }
import server/row
import ./access
import ./amounts { Length, Metres }
import ./plans
import ./pools { Pool }

pub fn on_hand(edit tx: Tx, pool: Pool, fabric_id: Int) -> Length {
  opening = tx.one<Length>("""
    select closing from {access.lines()}
    where fabric_id = {fabric_id} and closed_year = {pool.latest_end().closed_year}
    """)
  change = row.required(tx.one<Metres>("""
    select coalesce(sum(change), 0) from {access.entries()}
    where fabric_id = {fabric_id} and date >= {pool.open_from()}
    """))
  (opening else 0) + change
}

data Shortage is Row { fabric_id: Int, date: Date }

// Fails if one of these fabrics ends any day with less than nothing. Call it after a write that
// takes stock away, since a backdated one can leave a later sale short. The database would refuse
// the commit anyway, but with 500, and without saying which day.
pub fn refuse_shortage(edit tx: Tx, pool: Pool, fabric_ids: [Int]) {
  // The opening stock counts as a change on the first day. A join could be slow, as in books.stet.
  shortage = plans.for_fabrics(edit tx, fabric_ids, same => same.one<Shortage>("""
    select fabric_id, date from (
      select fabric_id, date, sum(sum(change)) over (partition by fabric_id order by date) as so_far
      from (
        select fabric_id, {pool.open_from()}::date as date, closing as change from {access.lines()}
        where fabric_id = any({fabric_ids}) and closed_year = {pool.latest_end().closed_year}
        union all
        select fabric_id, date, change from {access.entries()}
        where fabric_id = any({fabric_ids}) and date >= {pool.open_from()}) changes
      group by fabric_id, date) days
    where so_far < 0
    order by date, fabric_id limit 1
    """))
    else return

  fail error.conflict(
    "fabric {shortage.fabric_id} would be short on {as_sentence(shortage.date)}",
    "not_enough_stock",
  )
}

// An error's sentence can have numbers in it, but not a Date or a text.
fn as_sentence(date: Date) -> error.Sentence {
  "{date.year}-{date.month / 10}{date.month % 10}-{date.day / 10}{date.day % 10}"
}
