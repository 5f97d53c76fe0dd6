// What a year is worth, and how its layers come and go.
import ../main { with_server }
import ./shop {
  add_fabric, add_pool, close, closed_year, figures, in_february, in_june, layers_in, listed,
  new_wool, old_wool, on_hand, open_with, preview, receive, refusal, remove, sell, sold,
  usual_layers,
}

with main

test "a year is valued at the average price of the pool's own purchases in that year" {
  with_server(() => {
    wool = add_pool("Wool", 2026)
    (tweed, satin) = (add_fabric("Tweed", wool), add_fabric("Satin", add_pool("Silk", 2026)))
    expect preview(wool).json_at("value") == "0.00" and preview(wool).json_at("index") == "null"

    _ = receive(tweed, "2026-01-01", "100", "10")
    _ = receive(tweed, "2026-12-31", "50", "14")
    _ = sell(tweed, "2026-12-31", "30")
    _ = receive(tweed, "2027-01-01", "70", "99")
    _ = receive(satin, "2026-06-01", "70", "99")

    year = preview(wool)
    expect year.json_at("fabrics.0.price") == "11.3333" and year.json_at("value") == "1360.00"
    expect year.json_at("layers") == `[{"year":2026,"base":1360.00,"index":1.0000,"value":1360.00}]`
  })
}

test "an average price is rounded once, however near it is to a half" {
  with_server(() => {
    tweed = new_wool(2026)
    _ = receive(tweed, "2026-02-01", "1000000", "90000.0000")
    _ = receive(tweed, "2026-02-01", "999999.99", "90000.0001")
    expect preview(1).json_at("fabrics.0.price") == "90000.0000"
    _ = receive(tweed, "2026-02-01", "0.01", "90000.0001")
    expect preview(1).json_at("fabrics.0.price") == "90000.0001"
  })
}

test "a pool that's worth over a trillion is refused until the entry is removed" {
  with_server(() => {
    tweed = new_wool(2026)
    _ = receive(tweed, "2026-02-01", "1000000", "1000000")
    expect preview(1).json_at("value") == "1000000000000.00"
    extra = receive(tweed, "2026-02-01", "0.01", "1000000").int_at("id")
    expect refusal(preview(1)) == "422 too_large"
    _ = remove(extra)
    expect preview(1).status() == 200
  })
}

test "receipts that cost many trillions are still averaged, if little is left of them" {
  with_server(() => {
    tweed = new_wool(2026)
    for _ in 0..10 {
      _ = (receive(tweed, "2026-02-01", "1000000", "999999"), sell(tweed, "2026-02-01", "999999"))
    }

    expect figures(preview(1), "fabrics.0.price value") == "999999.0000 9999990.00"
  })
}

test "layers come and go over the years, and one that has gone never returns" {
  with_server(() => {
    tweed = new_wool(2020)
    _ = receive(tweed, "2020-05-01", "100", "10")
    expect layers_in(close(1, 2020)) == "2020=1000.00"

    _ = receive(tweed, "2021-05-01", "50", "12")
    expect layers_in(close(1, 2021)) == "2020=1000.00 2021=600.00"

    // The price rises, and the quantity stays.
    _ = (sell(tweed, "2022-01-01", "150"), receive(tweed, "2022-05-01", "150", "15"))
    dearer = close(1, 2022)
    expect layers_in(dearer) == "2020=1000.00 2021=600.00" and dearer.json_at("index") == "1.5000"

    _ = sell(tweed, "2023-05-01", "70")
    seen = preview(1)
    expect layers_in(seen) == "2020=800.00" and seen.json_at("released_profit") == "250.00"
    expect seen.json_at("releases.1.is_whole_layer") == "true"
      and seen.int_at("releases.0.age") == 3
    closed = close(1, 2023)
    expect seen.body.starts_with(closed.body.trim_suffix("}") + `,"purchases":`)
    expect on_hand(tweed) == "80.00"

    _ = receive(tweed, "2024-05-01", "70", "20")
    expect layers_in(close(1, 2024)) == "2020=800.00 2024=1400.00"
    expect closed_year(1, 2023).body == closed.body
    expect closed_year(1, 2025).status() == 404
  })
}

test "rounding can take a cent of base from an old layer when stock goes back to its old length" {
  with_server(() => {
    _ = (
      new_wool(2025),
      open_with(usual_layers, [(1, 700, "40")]),
      receive(1, "2025-06-01", "10", "40"),
    )
    _ = (close(1, 2025), sell(1, in_june, "10"))
    expect figures(preview(1), "value releases.0.year releases.0.base") == "2499.97 1990 0.01"
  })
}

test "a pool that sells out has no index, and the year that it's restocked becomes its base year" {
  with_server(() => {
    _ = old_wool([(1, 200, "40"), (2, 100, "40")], first_year: 2025)
    _ = (sold(1, in_february, "200"), sold(2, in_february, "100"))
    expect figures(close(1, 2025), "value released_profit index layers") == "0.00 9500.00 null []"

    _ = receive(1, in_june, "10", "50")
    expect preview(1).json_at("index") == "1.0000"
    expect listed(preview(1), "layers", "year base value") == ["2026 500.00 500.00"]
  })
}

test "the index comes from the base in whole cents, even for a scrap of stock" {
  with_server(() => {
    _ = old_wool([(1, 200, "40"), (2, 100, "40")], first_year: 2025)
    _ = receive(1, in_february, "1", "31")
    _ = (sold(1, in_february, "200.99"), sold(2, in_february, "100"))
    expect figures(preview(1), "current_cost index") == "0.31 6.2000"
    expect listed(preview(1), "layers", "year base value") == ["1974 0.05 0.05"]
  })
}
