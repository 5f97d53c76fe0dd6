import ./amounts { Length }

fn held(opening: Length, last_price: Price, price: Price) -> Line {
  Line { fabric_id: 1, opening, closing: 1, last_price, price }
}

test "a rise needs opening stock, is rounded half up, and is at least 0.0001" {
  expect rise_of([]) is none and rise_of([held(0, 40, 44)]) is none
  expect rise_of([held(1, 2, 2.0001)]) == 1.0001
  expect rise_of([held(1, 2.0001, 2.0002)]) == 1
  expect rise_of([held(1, 1_000_000, 0.0001)]) == 0.0001
  expect rise_of([held(1, 0.0001, 1_000_000)]) == 10_000_000_000
}

test "an estimate is rounded half up, and is from 0.0001 to 1,000,000" {
  expect inflate(0.0001, 2.5) == 0.0003 and inflate(0.0001, 2.4999) == 0.0002
  expect deflate(0.0005, 2) == 0.0003 and deflate(0.0005, 2.0001) == 0.0002
  expect inflate(0.0001, 0.0001) == 0.0001 and deflate(0.0001, 10_000_000_000) == 0.0001
  expect inflate(1_000_000, 10_000_000_000) == 1_000_000 and deflate(101, 0.0001) == 1_000_000
}
