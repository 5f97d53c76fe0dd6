fn harris(
  last_price: Price?,
  opening: Length,
  received: Length = 0,
  price: Price = 1,
) -> FabricYear {
  paid = i128(received.units) * price.units
  FabricYear { fabric_id: 1, quality: "Harris", opening, closing: 0, last_price, received, paid }
}

fn prices_of(fabrics: [FabricYear]) -> List<(Price, Price)> {
  price_year(fabrics, false).lines.map(line => (line.last_price, line.price))
}

test "a pattern that sold out last year counts only if its quality has no opening stock" {
  (gone, new) = (harris(90, 0), harris(none, 0, 10, 50))
  expect prices_of([gone, harris(30, 0.01), new]) == [(30, 50), (30, 50)]
  expect prices_of([gone, harris(30, 0), new]) == [(60, 50)]
}

test "a quality's averages are rounded half up" {
  expect prices_of([harris(1, 5, 7, 2), harris(1.0001, 5, 7, 2.0001)])[0] == (1.0001, 2.0001)
  expect prices_of([harris(1, 5.01, 7.01, 2), harris(1.0001, 5, 7, 2.0001)])[0] == (1, 2)
}

test "only exactly the same name makes one quality" {
  other = FabricYear { ..harris(30, 1), quality: each("harris", "Harris ") }
  expect prices_of([harris(10, 1), other]) == [(10, 10), (30, 30)]

  alone = FabricYear { ..harris(10, 1), quality: none }
  expect prices_of([alone, FabricYear { ..other, quality: "1" }]) == [(10, 10), (30, 30)]
}

test "the rise counts all of a bought quality's opening stock, whichever pattern came" {
  plain = FabricYear { ..harris(10, 100, 1, 10), quality: none }
  expect price_year([harris(10, 300), harris(none, 0, 1, 14), plain], true).rise == 1.3
}

test "a quality that's restocked after selling out neither gives the rise nor follows it" {
  restocked = FabricYear { ..harris(10, 0, 5, 30), quality: none }
  expect price_year([harris(10, 100), restocked], true).rise is none

  PricedStock { lines, rise } = price_year([harris(10, 100, 1, 11), restocked], true)
  expect rise == 1.1 and (lines[1].last_price, lines[1].estimated) == (10, :neither)
}
