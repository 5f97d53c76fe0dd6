import ./amounts { Length, Price }
import ./price_index { Line }

// 300 m, which were worth 40.00 a metre last year and 5.00 in 1974.
const old_layers: List<Layer> = [
  Layer { year: 1974, base: 1000, value: 1000 },
  Layer { year: 1990, base: 400, value: 1200 },
  Layer { year: 2020, base: 100, value: 700 },
]

fn only(line: Line) -> PricedStock { PricedStock { lines: [line] } }

fn year_ending_with(closing: Length, price: Price) -> Valuation {
  line = Line { fabric_id: 1, opening: 300, closing, last_price: 40, price }
  Books { year: 2026, layers: old_layers, stock: only(line) }.valuation()
}

test "a price rise with unchanged quantities adds no layer" {
  year = year_ending_with(300, 47.1234)
  expect year.layers == old_layers and year.value == 2900 and year.current_cost == 14_137.02
}

test "real growth is added at this year's prices" {
  year = year_ending_with(330, 50)
  expect year.layers == old_layers + [Layer { year: 2026, base: 150, value: 1500 }]
  expect year.value == 4400 and year.releases.is_empty()
}

test "running stock down releases old costs into profit" {
  year = year_ending_with(240, 50)
  expect year.layers == [old_layers[0], Layer { year: 1990, base: 200, value: 600 }]
  expect year.releases == [
    Release { year: 1990, base: 200, cost: 600, replacement_cost: 2000 },
    Release { year: 2020, base: 100, cost: 700, replacement_cost: 1000 },
  ]
  expect year.releases.map(release => release.profit()) == [1400, 300]
}

test "selling out releases every layer" {
  year = year_ending_with(0, 50)
  expect year.layers.is_empty() and year.value == 0
  expect year.released_profit() == 15_000 - 2900
}

test "after prices fall, a release lowers profit" {
  expect year_ending_with(280, 20).releases.map(release => release.profit()) == [-300]
}

test "a first year's stock is one layer, at its cost" {
  line = Line { fabric_id: 1, opening: 0, closing: 12.5, last_price: 8.01, price: 8.01 }
  year = Books { year: 1974, layers: [], stock: only(line) }.valuation()
  expect year.layers == [Layer { year: 1974, base: 100.13, value: 100.13 }]
}

test "a year is valued up to a trillion, and no further" {
  line = Line { fabric_id: 1, opening: 1, closing: 2, last_price: 1, price: 1 }
  nearly = Layer { year: 1974, base: 1, value: 999_999_999_999 }
  expect Books { year: 2026, layers: [nearly], stock: only(line) }.valuation().value
    == 1_000_000_000_000

  over = Layer { ..nearly, value: 999_999_999_999.01 }
  expect Books { year: 2026, layers: [over], stock: only(line) }.valuation() fails TooLarge {}
}
