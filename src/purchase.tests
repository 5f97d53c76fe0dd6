import random
import ./layers { Layer }
import ./pricing { FabricYear, PricedStock }

// The index was 8 last year, so a base of 100 is 20 m of the first fabric, or 26.67 m of the
// second.
const run_down = Books {
  year: 2026,
  layers: [
    Layer { year: 1974, base: 1000, value: 1000 },
    Layer { year: 1990, base: 400, value: 1200 },
    Layer { year: 2020, base: 100, value: 700 },
  ],
  stock: PricedStock {
    lines: [
      Line { fabric_id: 1, opening: 225, closing: 150, last_price: 40, price: 50 },
      Line { fabric_id: 2, opening: 100, closing: 120, last_price: 30, price: 30 },
    ],
  },
}

fn lengths_of(at: Int) -> List<(Int, Metres)> {
  options(run_down, at).map(option => (option.keeps_year, option.metres))
}

test "an older layer takes less to keep" { expect lengths_of(0) == [(1990, 40), (2020, 60)] }

test "any fabric in the pool will do, and a length is rounded up" {
  expect lengths_of(1) == [(1990, 53.34), (2020, 80)]
}

expect most_run_down(run_down) == 0

// Each of these is a fabric's quality, what's left of its 100 m, and its last price.
fn default_among(fabrics: [(Text?, Length, Price)]) -> Int? {
  lines = List.filled_by(fabrics.size, i => {
    (quality, closing, last_price) = fabrics[i]
    Line { fabric_id: i, quality, opening: 100, closing, last_price, price: 1 }
  })

  most_run_down(Books { ..run_down, stock: PricedStock { lines } })
}

test "the default is the newest fabric of the quality that fell the most in total" {
  expect default_among([("A", 70, 10), ("A", 70, 10), (none, 50, 10)]) == 1
  expect default_among([("A", 70, 10), ("A", 70, 10), (none, 50, 13)]) == 2
  expect default_among([("A", 0, 10), (none, 50, 10), ("A", 160, 10)]) == 1
}

test "a tie goes to the quality with the lowest fabric id" {
  expect default_among([("B", 100, 10), ("A", 50, 10), ("B", 50, 10), (none, 50, 10)]) == 2
  expect default_among([(none, 50, 10), (none, 50, 10)]) == 0
}

test "nothing needs buying when nothing is released" {
  restocked = Line { ..run_down.stock.lines[0], closing: 210 }
  stock = PricedStock { lines: [restocked, run_down.stock.lines[1]] }
  expect options(Books { ..run_down, stock }, each(0, 1)).is_empty()
}

// The cheap ones are rounded a long way, and their rises take estimates to the limits.
const odd_prices: List<Price> = [0.0001, 0.0003, 0.0014, 0.0015, 0.3333, 40, 44.0007, 2000]

fn random_fabric(edit rng: random.Rng, fabric_id: Int, has_returns: Bool) -> FabricYear {
  (opening, received) = (rng.below(2) * rng.below(900), rng.below(2) * rng.below(900))
  is_listed = opening > 0 or rng.below(4) == 0
  returned = if has_returns and is_listed { rng.below(2) * rng.below(900) } else { 0 }
  FabricYear {
    fabric_id,
    quality: if rng.below(2) == 0 { "{rng.below(3)}" } else { none },
    opening: Metres.units(opening),
    closing: Metres.units(rng.below(opening + received + returned + 1)),
    last_price: if is_listed { odd_prices[rng.below(odd_prices.size)] } else { none },
    received: Metres.units(received),
    paid: received * odd_prices[rng.below(odd_prices.size)].units,
    returned: Metres.units(returned),
  }
}

fn books_of(fabrics: [FabricYear], follow_rise: Bool) -> Books {
  Books { ..run_down, stock: pricing.price_year(fabrics, follow_rise) }
}

fn with_receipt(take fabrics: List<FabricYear>, of: Purchase, metres: Length) -> List<FabricYear> {
  edit fabric = fabrics[of.fabric_id]
  fabric.closing += metres
  fabric.received += metres
  fabric.paid += i128(metres.units) * of.price.units
  fabrics
}

test "once it's received and the year is priced again, a purchase is just enough" {
  (follow_rise, has_returns) = (each(true, false), each(true, false))
  var rng = random.new(1), tried = 0, moved = 0
  for _ in 0..2000 {
    fabrics = List.filled_by(6, id => random_fabric(edit rng, id, has_returns))
    if fabrics.all(fabric => fabric.opening == 0) { continue }

    before = books_of(fabrics, follow_rise)
    for purchase in options(before, rng.below(before.stock.lines.size)) catch TooLarge(_) {
      continue
    } {
      wanted = before.layers.filter(layer => layer.year <= purchase.keeps_year)
      for metres in [purchase.metres, purchase.metres - 0.01] {
        after = books_of(with_receipt(fabrics, purchase, metres), follow_rise)
        left = after.valuation().layers
        expect (left.first_items(wanted.size) == wanted) == (metres == purchase.metres)
        tried += 1
        if after.stock.rise != before.stock.rise { moved += 1 }
      }
    }
  }

  expect tried > 2000 and (moved > 100) == follow_rise
}
