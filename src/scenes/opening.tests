// The layers and the stock that a pool brings in from earlier books.
import ../main { with_server }
import ./shop {
  Holding, OldLayer, add_fabric, add_pool, close, closed_year, follow_rise, group, in_june,
  layers_in, listed, new_wool, old_wool, old_wool_in_three_layers, on_hand, one_holding, one_layer,
  open_with, receive, refusal, remove, sell, sold, usual_layers,
}

with main

test "layers from earlier books are carried on" {
  with_server(() => {
    (tweed, _) = old_wool_in_three_layers()
    opened = closed_year(1, 2025)
    expect layers_in(opened) == "1974=1000.00 1990=1200.00 2020=700.00"
    expect opened.json_at("index") == "8.0000" and opened.json_at("reserve") == "9100.00"

    _ = (receive(tweed, "2026-02-01", "10", "50"), sell(tweed, "2026-03-01", "70"))
    closed = close(1, 2026)
    expect layers_in(closed) == "1974=1000.00 1990=600.00"

    // A fifth of the opening stock went. All of it would now cost 200 * 50 + 160 * 25.
    expect closed.json_at("released_profit") == "1500.00"
  })
}

test "opening figures have to make sense" {
  with_server(() => {
    _ = (new_wool(2026), add_fabric("Satin", add_pool("Silk", 2026)))
    senseless: List<(List<OldLayer>, List<Holding>)> = [
      ([one_layer], []),
      ([], [one_holding]),
      ([(2026, 10, 10)], [one_holding]),
      ([one_layer, (1974, 1, 1)], [one_holding]),
      ([one_layer], [(2, 5, "40")]),
      ([one_layer], [one_holding, one_holding]),
    ]
    for (layers, stock) in senseless {
      expect refusal(open_with(layers, stock)) == "400 bad_opening"
    }

    expect open_with([(1974, 0, 10)], [one_holding]).status() == 400
    for huge in [(1980, 1_000_000_000_000, 1), (1980, 1, 1_000_000_000_000)] {
      expect refusal(open_with([one_layer, huge], [one_holding])) == "422 too_large"
    }
  })
}

test "opening figures can be mended until the first year closes, unless a sale would be short" {
  with_server(() => {
    (tweed, serge) = old_wool_in_three_layers()
    sale = sold(serge, "2026-01-01", "1")
    expect refusal(open_with([one_layer], [one_holding])) == "409 not_enough_stock"
    _ = remove(sale)
    expect layers_in(open_with([one_layer], [one_holding])) == "1974=10.00"
    expect on_hand(tweed) == "5.00" and on_hand(serge) == "0.00"

    expect layers_in(close(1, 2026)) == "1974=10.00"
    expect refusal(open_with([one_layer], [one_holding])) == "409 year_closed"
  })
}

test "opening figures keep their prices as given" {
  with_server(() => {
    _ = old_wool(fabrics: 4)
    group([1, 2], "Harris")
    _ = (follow_rise(1), receive(1, in_june, "10", "44"))
    opened = open_with(usual_layers, [(1, 100, "30"), (2, 200, "45")])
    expect listed(opened, "fabrics", "quality last_price price estimated")
      == ["null 30.0000 30.0000 false", "null 45.0000 45.0000 false"]
    expect opened.json_at("rise") == "null"
    expect closed_year(1, 2025).body == opened.body
  })
}
