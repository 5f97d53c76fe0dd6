fn line(opening: Length, closing: Length, last_price: Price, price: Price) -> Line {
  Line { fabric_id: 1, opening, closing, last_price, price }
}

test "the base follows the quantities, whatever the prices did" (price: Price) {
  expect closing_base(500, costs_of([line(100, 100, 10, price)])) == 500
  expect closing_base(500, costs_of([line(100, 120, 10, price)])) == 600
  expect closing_base(500, costs_of([line(100, 25, 10, price)])) == 125
  expect closing_base(500, costs_of([line(100, 0, 10, price)])) == 0
}

test "fabrics are weighed by last year's prices" {
  // 20 m of a cloth at 30 make up for 60 m of one at 10.
  expect closing_base(500, costs_of([line(100, 40, 10, 11), line(0, 20, 30, 90)])) == 500
}

test "a pool that began empty takes this year as its base year" {
  expect closing_base(0, costs_of([line(0, 10, 7, 9.5)])) == 95
  expect closing_base(0, costs_of([])) == 0
}

test "a remnant keeps a cent" {
  expect closing_base(500, costs_of([line(100_000, 0.01, 10, 10)])) == 0.01
  expect closing_base(0, costs_of([line(0, 0.01, 0.0001, 0.0001)])) == 0.01
}

test "a figure over a trillion is refused" {
  expect costs_of([line(0, 1_000_000, 1, 1_000_000)]).closing_now == 1_000_000_000_000
  expect costs_of([line(0, each(1_000_000.01, 90_000_000_000), 1, 1_000_000)]) fails TooLarge {}
  expect closing_base(1_000_000_000_000, costs_of([
    line(1, each(2, 900_000), 1, 1),
  ])) fails TooLarge {}
}

expect index_of(200, 3) == 66.6667
expect index_of(1_000_000_000_000, 0.01) == 100_000_000_000_000
