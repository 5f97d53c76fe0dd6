const stack: List<Layer> = [
  Layer { year: 1974, base: 1000, value: 1000 },
  Layer { year: 1990, base: 300, value: 1000 },
  Layer { year: 2020, base: 100, value: 900 },
]

test "nothing is peeled while the stock covers every layer" {
  expect peel(stack, each(1400, 5000)) == stack
}

test "the newest layer goes first, and one that's cut keeps its own prices" {
  expect peel(stack, 1350) == [stack[0], stack[1], Layer { year: 2020, base: 50, value: 450 }]
  expect peel(stack, 1300) == [stack[0], stack[1]]
  expect peel(stack, 1200) == [stack[0], Layer { year: 1990, base: 200, value: 666.67 }]
  expect peel(stack, 0.01) == [Layer { year: 1974, base: 0.01, value: 0.01 }]
}

test "no stock leaves no layers" { expect peel(stack, 0).is_empty() and peel([], 10).is_empty() }

test "half a cent of a cut layer's cost stays on the books" {
  odd = Layer { year: 1990, base: 2, value: 0.03 }
  expect peel([odd], 1) == [Layer { year: 1990, base: 1, value: 0.02 }]
}

// The valuation's claims rely on this to say which layer is the newest.
test "layers are in order only if each is older than the next, and than the year" {
  expect are_in_order(stack, 2021) and are_in_order([], 1800)
  expect not are_in_order(stack, 2020)
  expect not are_in_order([stack[1], stack[0], stack[2]], 2026)
  expect not are_in_order([stack[0], stack[1], stack[1]], 2026)
}
