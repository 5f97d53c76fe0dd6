// The routes that value a pool's years.
import server/db { Tx }
import server/http
import server/verbs { Verbs }
import ./access { Accountant }
import ./books { within_limit }
import ./pools
import ./report { Report }

pub fn add_routes(edit router: http.Router<Text>) {
  router.query("GET /pools/:id/preview", preview)
}

// Shows the open year as it would close if nothing more were recorded.
fn preview(accountant: Accountant, edit tx: Tx, id: Int) -> Report {
  pool = pools.find(edit tx, id)
  open = books.of_open_year(accountant, edit tx, pool)
  Report.of(id, open.year, within_limit(pool, () => open.valuation()), open.lines)
}
