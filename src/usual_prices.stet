// One receipt can set its quality's price for the year, however short it is. Nobody can tell a
// swatch or a typing slip from a real price, so one that's far from the last has to be confirmed.
import error
import sql { Row }
import server/db { Tx }
import server/row
import ./access
import ./amounts { Price }
import ./fabrics { Fabric }
import ./plans
import ./pools { Pool }

// Both are none if the quality has no prices.
data Known is Row { lowest: Price?, highest: Price? }

// Fails if the price is under a fifth of the lowest, or over five times the highest, that the
// fabric's quality has in the pool's latest report. The refusal doesn't show a clerk those prices.
pub fn refuse_unusual(edit tx: Tx, pool: Pool, fabric: Fabric, price: Price) {
  fabric_ids = fabrics.ids_in_quality(edit tx, fabric)
  known = plans.for_fabrics(edit tx, fabric_ids, same => row.required(same.one<Known>("""
    select min(price) as lowest, max(price) as highest from {access.lines()}
    where fabric_id = any({fabric_ids}) and closed_year = {pool.latest_end().closed_year}
    """)))
  (some(lowest), some(highest)) = (known.lowest, known.highest) else return
  if price * 5 < lowest or price > highest * 5 {
    fail error.conflict(
      "that price is far from this cloth's last, so send confirm_price if it's right",
      "unusual_price",
    )
  }
}
