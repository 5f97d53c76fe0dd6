// Cloth that tailors bring back.
import server/scenarios { kill, start }
import ../main { with_server }
import ./by_hand { broken_by }
import ./random_books { Changes, Either, Settings, make, set_up_books }
import ./shop {
  accountant, add_fabric, add_pool, close, close_as, closed_year, figures, follow_rise, hire,
  in_june, layers_in, listed, new_wool, old_wool, on_hand, open_with, preview, receive, refusal,
  regroup, remove, sell, sold, take_back, usual_layers, warnings,
}

with main

// ## Recording a return

test "a return is listed beside its sale, and a retry isn't counted twice" {
  with_server(() => {
    sale = sell(old_wool(), "2026-09-14", "200")
    clerk = hire("ann").with_header("idempotency-key", "k")
    body = `{"sale_id":1,"date":"2026-09-20","metres":50,"reference":"CN-17"}`
    _ = simulate(only: [:lost_reply], () => clerk.post("/returns", body))
    back = clerk.post("/returns", body)
    expect back.status() == 201 and figures(back, "sale_id reference") == `1 "CN-17"`

    kill()
    start([])
    expect sale.body
      == `{"id":1,"kind":"sale","fabric_id":1,"date":"2026-09-14","metres":200.00,"recorded_by":1}`
    expect clerk.get("/entries").json_at("items") == "[{sale.body},{back.body}]"
    seen = preview(1)
    expect figures(seen, "value released_profit") == "750.00 4250.00"
    expect listed(seen, "purchases", "metres price") == ["50.00 40.0000", "150.00 40.0000"]
  })
}

test "a sale comes back in parts up to its length, and can't be removed before they are" {
  with_server(() => {
    sale = sold(old_wool(), "2026-05-01", "100")
    first = take_back(sale, "2026-05-03", "60").int_at("id")
    expect refusal(take_back(sale, "2026-05-02", "40.01")) == "409 over_returned"
    second = take_back(sale, "2026-05-02", "40").int_at("id")
    for part in [first, second] {
      expect refusal(remove(sale)) == "409 has_returns"
      expect remove(part).status() == 204
    }

    expect remove(sale).status() == 204 and on_hand(1) == "300.00"
  })
}

test "returned cloth can be sold from the return's date, and then the return has to stay" {
  with_server(() => {
    back = take_back(sold(old_wool(), "2026-05-01", "300"), "2026-05-10", "20").int_at("id")
    expect refusal(sell(1, "2026-05-09", "20")) == "409 not_enough_stock"
    expect sell(1, "2026-05-10", "20").status() == 201
    expect refusal(remove(back)) == "409 not_enough_stock"
    expect broken_by("delete from entry where id = {back}") == "stock_is_never_short"
  })
}

test "a return needs a sale, a length and a date within 365 days after it" {
  with_server(() => {
    bolt = receive(old_wool(), "2026-01-02", "10", "44").int_at("id")
    sale = sold(1, "2026-01-05", "100")
    for date in ["2026-01-04", "2027-01-06", "0000-01-01", "9999-12-31"] {
      expect refusal(take_back(sale, date, "5")) == "400 bad_return"
    }

    expect refusal(take_back(bolt, "2026-01-05", "5")) == "400 bad_return"
    for bad in ["0", "-1", "0.001", "1000000.01"] {
      expect take_back(sale, "2026-01-05", bad).status() == 400
    }

    for extra in [`"price":70`, "\"reference\":\"{"x".repeat(201)}\""] {
      body = "\{\"sale_id\":{sale},\"date\":\"2026-01-05\",\"metres\":5,{extra}}"
      expect accountant().post("/returns", body).status() == 400
    }

    expect take_back(99, "2026-01-05", "5").status() == 404
    back = take_back(sale, "2026-01-05", "5").int_at("id")
    expect refusal(take_back(back, "2026-01-05", "5")) == "400 bad_return"
    expect take_back(sale, "2027-01-05", "5").status() == 201
  })
}

test "a leap day counts among a return's 365 days" {
  with_server(() => {
    _ = receive(new_wool(2024), "2024-01-05", "10", "30")
    sale = sold(1, "2024-01-05", "10")
    expect refusal(take_back(sale, "2025-01-05", "1")) == "400 bad_return"
    expect take_back(sale, "2025-01-04", "1").status() == 201
  })
}

test "a closed year's sale can come back in an open year, on a date that has come" {
  with_server(() => {
    sale = sold(old_wool(), "2026-11-01", "100")
    early = take_back(sale, "2026-12-31", "10").int_at("id")
    closed = close(1, 2026)
    expect refusal(take_back(sale, "2026-12-31", "1")) == "409 year_closed"
    expect refusal(remove(early)) == "409 year_closed"
      and refusal(remove(sale)) == "409 year_closed"
    expect refusal(take_back(sale, "2027-03-02", "1")) == "400 future"
    expect refusal(take_back(sale, "2027-03-01", "90.01")) == "409 over_returned"
    expect take_back(sale, "2027-03-01", "90").status() == 201 and on_hand(1) == "300.00"

    // The cloth comes back, but the layer that it left doesn't.
    expect layers_in(preview(1)) == "1974=1000.00 1990=150.00 2027=3600.00"
    expect closed_year(1, 2026).body == closed.body
  })
}

// ## What a return does to the figures

test "a return keeps the layers that its sale would release, and leaves the price alone" {
  with_server(() => {
    tweed = old_wool()
    _ = receive(tweed, "2026-03-01", "100", "44")
    sale = sold(tweed, "2026-04-01", "130")
    first = preview(1)
    expect figures(first, "value released_profit") == "2050.00 870.00"

    back = take_back(sale, "2026-04-09", "30", hire("ann"))
    expect back.status() == 201
    expect back.body
      == `{"id":3,"kind":"return","sale_id":2,"fabric_id":1,"date":"2026-04-09","metres":30.00,`
        + `"recorded_by":2}`
    expect on_hand(tweed) == "300.00"
    expect figures(preview(1), "fabrics.0.price value index") == "44.0000 2500.00 8.8000"
    expect warnings().json_at("items") == "[]"
    expect refusal(close_as(first)) == "409 figures_differ"
  })
}

test "a return leaves an unbought quality unbought" {
  with_server(() => {
    _ = old_wool([(1, 200, "40"), (2, 100, "40")], fabrics: 4)
    _ = (follow_rise(1), receive(1, in_june, "50", "44"), sell(1, in_june, "50"))
    expect take_back(sold(2, in_june, "100"), "2026-06-08", "40").status() == 201
    seen = preview(1)
    expect figures(seen, "rise fabrics.1.estimated fabrics.1.price") == "1.1000 true 44.0000"
    expect figures(seen, "value released_profit") == "1600.00 1740.00"
    expect listed(seen, "purchases", "metres fabric_id") == ["60.00 2"]
  })
}

test "a fabric that sold out last year comes back into the books at last year's price" {
  with_server(() => {
    _ = old_wool([(1, 200, "40"), (2, 160, "25")], fabrics: 4)
    sale = sold(2, "2026-12-01", "160")
    _ = (take_back(sale, "2027-01-04", "32"), sell(1, "2027-01-04", "30"))
    warned = warnings().json_at("items.0")
    expect close(1, 2026).json_at("value") == "1000.00"

    seen = preview(1)
    expect listed(seen, "fabrics", "opening closing last_price price")[1]
      == "0.00 32.00 25.0000 25.0000"
    expect figures(seen, "value current_cost") == "950.00 7600.00"
    expect warnings().json_at("items") == "[{warned}]"
    expect warnings().json_at("items.0.purchase.metres") == "10.00"
  })
}

test "a return restocks an empty pool, and can itself be sold and come back a year later" {
  with_server(() => {
    _ = receive(new_wool(2023), "2023-06-01", "10", "30")
    var sale = sold(1, "2023-06-01", "10")
    _ = (follow_rise(1, each(true, false)), close(1, 2023))
    for year in 2024..=2025 {
      expect take_back(sale, "{year}-0{2029 - year}-01", "4").status() == 201
      sale = sold(1, "{year}-06-01", "4")
      expect listed(close(1, year), "fabrics", "opening closing price") == ["0.00 0.00 30.0000"]
    }

    expect take_back(sale, "2026-05-01", "3").status() == 201
    expect layers_in(close(1, 2026)) == "2026=90.00" and on_hand(1) == "3.00"
  })
}

test "cloth that came back and was sold again still gives the next year its last price" {
  with_server(() => {
    _ = (new_wool(2024), add_fabric("Serge", 1), follow_rise(1))
    _ = (
      open_with(usual_layers, [(1, 200, "40"), (2, 100, "40")]),
      receive(1, "2024-06-01", "100", "40"),
    )
    sale = sold(2, "2024-06-01", "100")
    _ = (close(1, 2024), receive(1, "2025-06-01", "10", "60"), sell(1, "2025-06-01", "10"))
    came_back = each(false, true)
    if came_back {
      _ = (take_back(sale, "2025-01-10", "1"), sell(2, "2025-01-11", "1"))
    }

    _ = (close(1, 2025), receive(1, in_june, "10", "60"), receive(2, in_june, "150", "80"))
    _ = sell(1, in_june, "160")
    expect figures(preview(1), "fabrics.1.last_price value")
      == if came_back { "60.0000 2500.00" } else { "80.0000 5500.00" }
  })
}

test "a return never moves a price or the rise" (
  changes: Changes,
  chosen: Settings,
  fabric: Either,
  is_next_year: Bool,
) {
  set_time_limit(5m)
  with_server(() => {
    set_up_books(changes)
    make(:settings(chosen))
    _ = receive(fabric, "2025-12-31", "1", "25")
    sale = sold(fabric, "2025-12-31", "1")
    if is_next_year { _ = (close(1, 2025), close(2, 2025)) }
    before = [preview(1), preview(2)]
    expect take_back(sale, if is_next_year { "2026-01-01" } else { "2025-12-31" }, "1").status()
      == 201

    fields = "fabric_id last_price price estimated"
    for at, seen in before {
      after = preview(at + 1)
      expect after.json_at("rise") == seen.json_at("rise")
      expect Set.of(listed(after, "fabrics", fields))
        .has_all(Set.of(listed(seen, "fabrics", fields)))
    }
  })
}

// ## A sale that outlives its receipt

// Leaves a fabric with no cloth and no price, and only a sale that came back on its own day.
fn outlive_receipt(fabric: Int) {
  bolt = receive(fabric, in_june, "10", "30").int_at("id")
  expect take_back(sold(fabric, in_june, "10"), in_june, "10").status() == 201
  expect remove(bolt).status() == 204
}

test "a sale that came back on its own day can outlive its receipt, and then counts for nothing" {
  with_server(() => {
    _ = old_wool(fabrics: 4)
    seen = preview(1)
    outlive_receipt(2)
    expect preview(1).body == seen.body and warnings().json_at("items") == "[]"
    expect refusal(remove(3)) == "409 not_enough_stock"
    expect close_as(seen).status() == 200
  })
}

test "a closed year's entries hold their fabric in its pool, even if it has no line" {
  with_server(() => {
    _ = old_wool(fabrics: 4)
    outlive_receipt(2)
    expect listed(close(1, 2026), "fabrics", "fabric_id") == ["1"]
    silk = add_pool("Silk", 2026)
    expect refusal(regroup(2, silk)) == "409 year_closed"
    expect broken_by("update fabric set pool_id = {silk} where id = 2") == "moved_entries_were_open"
  })
}
