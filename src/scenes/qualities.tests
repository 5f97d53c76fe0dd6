// The fabrics of one quality share their prices.
import json
import ../main { with_server }
import ./shop {
  accountant, add_fabric, add_pool, close, close_as, closed_year, figures, group, hire, in_june,
  listed, new_wool, old_wool, preview, receive, refusal, regroup, report_in, sell, set_quality,
  warnings,
}

with main

test "a fabric shows its quality, and keeps it when it changes pools" {
  with_server(() => {
    (tweed, silk, clerk) = (new_wool(2026), add_pool("Silk", 2026), hire("ann"))
    expect clerk.get("/fabrics").json_at("items.0.quality") == "null"
    expect clerk.get("/fabrics/1").json_at("quality") == "null"
    expect set_quality(tweed, "Harris").body
      == `{"id":1,"name":"Tweed","pool_id":1,"quality":"Harris"}`
    expect regroup(tweed, silk).text_at("quality") == "Harris"
    expect clerk.get("/fabrics").text_at("items.0.quality") == "Harris"
    expect clerk.get("/fabrics/1").text_at("quality") == "Harris"

    added = accountant().post("/fabrics", `{"name":"Serge","pool_id":1,"quality":"Flannel"}`)
    expect added.text_at("quality") == "Flannel"
    expect set_quality(tweed, none).json_at("quality") == "null"
    expect clerk.get("/fabrics/1").json_at("quality") == "null"
    expect clerk.get("/fabrics/2").text_at("quality") == "Flannel"
  })
}

test "only an accountant sets a quality, which is a name or null" {
  with_server(() => {
    tweed = old_wool()
    expect set_quality(tweed, "é".repeat(100)).status() == 200
    expect set_quality(tweed, "Harris", hire("ann")).status() == 403
    expect set_quality(99, "Harris").status() == 404
    for bad in ["", " ", "x".repeat(101)] {
      expect set_quality(tweed, bad).status() == 400
      new = json.object().put("name", "Serge").put("pool_id", 1).put("quality", bad).finish()
      expect accountant().post("/fabrics", new).status() == 400
    }

    for bad in [`{}`, `{"quality":1}`, `{"quality":"a\u0000"}`] {
      expect accountant().put("/fabrics/1/quality", bad).status() == 400
    }

    expect accountant().get("/fabrics/1").text_at("quality") == "é".repeat(100)
  })
}

test "a change of pattern within a quality is inflation, and not growth" {
  with_server(() => {
    _ = old_wool(fabrics: 4)
    _ = (sell(1, in_june, "300"), receive(2, in_june, "300", "48"))
    first = preview(1)
    expect first.json_at("value") == "4900.00"

    group([1, 2], "Harris")
    seen = preview(1)
    expect listed(seen, "fabrics", "last_price price estimated")
      == ["40.0000 48.0000 false", "40.0000 48.0000 false"]
    expect figures(seen, "value index rise") == "2500.00 9.6000 null"
    expect refusal(close_as(first)) == "409 figures_differ"
  })
}

test "a quality's last price is weighed by the opening lengths, within its own pool" {
  with_server(() => {
    _ = old_wool([(1, 100, "30"), (2, 200, "45")], fabrics: 4)
    elsewhere = add_fabric("Satin", add_pool("Silk", 2026))
    group([1, 2, elsewhere], "Harris")
    _ = (sell(2, in_june, "100"), receive(1, in_june, "100", "42"))
    _ = receive(elsewhere, in_june, "100", "90")
    seen = preview(1)
    expect listed(seen, "fabrics", "last_price price") == ["40.0000 42.0000", "40.0000 42.0000"]
    expect figures(seen, "value index") == "2500.00 8.4000"

    group([2], none)
    expect figures(preview(1), "value released_profit") == "1937.50 1087.50"
  })
}

test "a quality that sold out last year starts from the plain average of its prices" {
  with_server(() => {
    _ = old_wool(fabrics: 4)
    _ = (receive(2, in_june, "10", "30"), receive(3, in_june, "90", "45"))
    _ = (sell(2, in_june, "10"), sell(3, in_june, "90"), close(1, 2026))
    group([2, 3, 4], "Flannel")
    _ = receive(4, "2027-01-04", "80", "50")
    seen = preview(1)
    expect listed(seen, "fabrics", "fabric_id last_price price")
      == ["1 40.0000 40.0000", "4 37.5000 50.0000"]
    expect listed(seen, "layers", "year base value")[2] == "2027 375.00 3200.00"
  })
}

test "a quality's patterns share a price but not their stock, and its newest is the one to buy" {
  with_server(() => {
    _ = old_wool(fabrics: 4)
    group([1, 2, 3, 4], "Harris")
    _ = (sell(1, in_june, "250"), receive(2, in_june, "100", "44"), sell(2, in_june, "100"))
    _ = receive(3, in_june, "100", "48")
    seen = preview(1)
    expect listed(seen, "fabrics", "fabric_id price") == ["1 46.0000", "2 46.0000", "3 46.0000"]
    expect figures(seen, "value released_profit") == "750.00 5150.00"
    expect listed(seen, "purchases", "metres fabric_id price")
      == ["50.00 3 46.0000", "150.00 3 46.0000"]
    expect listed(preview(1, buying: 1), "purchases", "metres fabric_id") == ["50.00 1", "150.00 1"]
    expect refusal(sell(1, in_june, "51")) == "409 not_enough_stock"
  })
}

test "qualities apply at once to the warnings' second year, and not to a closed one" {
  with_server(() => {
    _ = old_wool(fabrics: 4)
    group([1, 2, 3], "Harris")
    _ = (sell(1, in_june, "300"), receive(2, in_june, "300", "48"))
    _ = (sell(2, "2027-01-04", "200"), receive(3, "2027-01-04", "50", "54"))
    fields = "year released_profit purchase.metres purchase.fabric_id purchase.price"
    warned = warnings()
    expect listed(warned, "items", fields) == ["2027 6350.00 150.00 3 54.0000"]
    expect close(1, 2026).status() == 200 and warnings().body == warned.body

    group([1, 2, 3], none)
    expect listed(warnings(), "items", fields) == ["2027 5181.25 143.75 2 48.0000"]
    closed = closed_year(1, 2026)
    expect figures(closed, "fabrics.0.quality fabrics.1.quality index")
      == `"Harris" "Harris" 9.6000`
  })
}

test "the fingerprint covers qualities, and a close saves them" {
  with_server(() => {
    _ = old_wool(fabrics: 4)
    first = preview(1)
    group([1], "Harris")
    expect report_in(preview(1)) == report_in(first).replace(`"quality":null`, `"quality":"Harris"`)
    expect refusal(close_as(first)) == "409 figures_differ"

    closed = close(1, 2026)
    expect closed.text_at("fabrics.0.quality") == "Harris"
    group([1], "Flannel")
    expect closed_year(1, 2026).body == closed.body
  })
}
