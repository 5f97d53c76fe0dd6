import ./layers { Layer }

// The index was 8 last year, so a base of 100 is 20 m of the first fabric, or 26.67 m of the
// second.
const run_down = Books {
  year: 2026,
  layers: [
    Layer { year: 1974, base: 1000, value: 1000 },
    Layer { year: 1990, base: 400, value: 1200 },
    Layer { year: 2020, base: 100, value: 700 },
  ],
  lines: [
    Line { fabric_id: 1, opening: 225, closing: 150, last_price: 40, price: 50 },
    Line { fabric_id: 2, opening: 100, closing: 120, last_price: 30, price: 30 },
  ],
}

fn lengths_of(at: Int) -> List<(Int, Metres)> {
  options(run_down, at).map(option => (option.keeps_year, option.metres))
}

test "an older layer takes less to keep" { expect lengths_of(0) == [(1990, 40), (2020, 60)] }

test "any fabric in the pool will do, and a length is rounded up" {
  expect lengths_of(1) == [(1990, 53.34), (2020, 80)]
}

expect most_run_down(run_down) == 0

// Each of these is a fabric's quality, what's left of its 100 m, and its last price.
fn default_among(fabrics: [(Text?, Length, Price)]) -> Int? {
  lines = List.filled_by(fabrics.size, i => {
    (quality, closing, last_price) = fabrics[i]
    Line { fabric_id: i, quality, opening: 100, closing, last_price, price: 1 }
  })

  most_run_down(Books { ..run_down, lines })
}

test "the default is the newest fabric of the quality that fell the most in total" {
  expect default_among([("A", 70, 10), ("A", 70, 10), (none, 50, 10)]) == 1
  expect default_among([("A", 70, 10), ("A", 70, 10), (none, 50, 13)]) == 2
  expect default_among([("A", 0, 10), (none, 50, 10), ("A", 160, 10)]) == 1
}

test "a tie goes to the quality with the lowest fabric id" {
  expect default_among([("B", 100, 10), ("A", 50, 10), ("B", 50, 10), (none, 50, 10)]) == 2
  expect default_among([(none, 50, 10), (none, 50, 10)]) == 0
}

test "nothing needs buying when nothing is released" {
  restocked = Line { ..run_down.lines[0], closing: 210 }
  expect options(Books { ..run_down, lines: [restocked, run_down.lines[1]] }, each(0, 1)).is_empty()
}
