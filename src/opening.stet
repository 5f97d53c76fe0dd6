// Brings in the layers and the stock from the merchant's earlier books. They're saved as the end of
// the year before the pool's first, and can be sent again until that first year is closed.
import error
import json { Json }
import server/db { Tx }
import server/http
import server/verbs { Verbs }
import ./access { Accountant }
import ./amounts { Metres, Price }
import ./fabrics
import ./layers { Layer }
import ./pools { Pool }
import ./price_index { Line }
import ./pricing { PricedStock }
import ./report { Report }
import ./stock
import ./unworkable { or_refuse }
import ./valuation { Books }
import ./year_ends { YearEnd }

pub fn add_routes(edit router: access.Router) {
  router.with(http.Options { max_body: 2_000_000 }, group => {
    group.change("PUT /pools/:id/opening", set_opening)
  })
}

type Held = Metres where 0 < it <= 1_000_000_000

// `price` is what the fabric cost in the last year of the earlier books.
data Holding { fabric_id: Int, metres: Held, price: Price }
data Opening is Json { layers: List<Layer>, stock: List<Holding> }

fn set_opening(accountant: Accountant, edit tx: Tx, id: Int, opening: Opening) -> Report {
  pool = pools.find(edit tx, id)
  if pool.has_closed_a_year() {
    fail error.conflict("{pool.first_year} is closed already", "year_closed")
  }

  fabric_ids = fabrics.in_pool(edit tx, pool).map(fabric => fabric.id.value)
  opening.check(pool, Set.of(fabric_ids))

  // Valuing the first year as if nothing had moved leaves its layers as they are.
  still = opening.as_still_year(pool)
  end = YearEnd.of(or_refuse(pool, () => still.valuation()), still.stock)
  key = pool.opening_figures()
  year_ends.remove(accountant, edit tx, key)
  year_ends.save(accountant, edit tx, key, end)
  stock.refuse_shortage(edit tx, pool, fabric_ids)
  Report.of(id, key.closed_year, end)
}

fn Opening.check(self, pool: Pool, fabric_ids: Set<Int>) {
  error.check(
    @layers.is_empty() == @stock.is_empty(),
    "layers need stock, and stock needs layers",
    "bad_opening",
  )

  var years = Set<Int>(), listed = Set<Int>()
  for layer in @layers {
    error.check(layer.year < pool.first_year, "{layer.year} isn't before first_year", "bad_opening")
    error.check(not years.has(layer.year), "{layer.year} has two layers", "bad_opening")
    years.add(layer.year)
  }

  for holding in @stock {
    id = holding.fabric_id
    error.check(fabric_ids.has(id), "fabric {id} isn't in this pool", "bad_opening")
    error.check(not listed.has(id), "fabric {id} is listed twice", "bad_opening")
    listed.add(id)
  }
}

fn Opening.as_still_year(self, pool: Pool) -> Books {
  lines = @stock.sorted_by(holding => holding.fabric_id).map(holding => Line {
    fabric_id: holding.fabric_id,
    opening: holding.metres,
    closing: holding.metres,
    last_price: holding.price,
    price: holding.price,
  })

  layers = @layers.sorted_by(layer => layer.year)
  Books { year: pool.first_year, layers, stock: PricedStock { lines } }
}
