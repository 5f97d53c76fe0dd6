// These tests run the real server beside an empty database, on a simulated network and clock.
import json
import tasks
import time
import server/scenarios { Reply, kill, move_clock, start, wait }
import ./amounts { Metres }
import ./scenes/by_hand { broken_by }
import ./scenes/random_books { Changes, Day, Either, Few, Settings, make, set_up_books }
import ./scenes/shop {
  accountant, add_fabric, add_pool, agreeing_to, close, close_as, close_with, closed_year,
  entries_from, figures, follow_rise, group, hire, in_february, in_june, layers_in, listed,
  new_wool, old_wool, old_wool_in_three_layers, on_hand, one_holding, one_layer, open_with,
  paths_in, preview, receive, refusal, regroup, remove, remove_with_returns, report_in, sell,
  set_first_year, set_quality, sold, take_back, total_for, usual_layers, warnings,
}

with main

// ## Entries

test "when three clerks sell the last length at once, only one does" {
  with_server(() => {
    (tweed, clerks) = (new_wool(2026), [hire("ann"), hire("bo"), hire("cy")])
    _ = receive(tweed, "2026-02-01", "10", "30")
    statuses = tasks.map_index(3, i => sell(tweed, "2026-03-01", "6", clerks[i]).status())
    expect statuses.sorted() == [201, 409, 409] and on_hand(tweed) == "4.00"
  })
}

// ## Closing

test "a sale that races the close is either in the closed year or refused" {
  with_server(() => {
    (tweed, clerk) = (new_wool(2026), hire("ann"))
    _ = receive(tweed, "2026-05-01", "100", "10")
    agreed = agreeing_to(preview(1))
    statuses = simulate(only: [], () => tasks.map_index(3, i => {
      if i == 0 { return sell(tweed, "2026-12-31", "1", clerk).status() }
      close_with(1, 2026, agreed).status()
    }))

    expect statuses.sorted() == [201, 409, 409] or statuses.sorted() == [200, 409, 409]
    expect on_hand(tweed) == if statuses[0] == 201 { "99.00" } else { "100.00" }
  })
}

// ## Keeping old layers

test "the preview names a purchase for each layer that's about to go, and not a centimetre more" {
  with_server(() => {
    (tweed, serge) = old_wool_in_three_layers()
    expect preview(1).json_at("purchases") == "[]"
    expect hire("ann").get("/pools/1/preview").status() == 403
    _ = (sell(tweed, "2026-03-01", "100"), sell(serge, "2026-03-01", "120"))
    seen = preview(1)
    expect layers_in(seen) == "1974=625.00"
    expect seen.json_at("purchases.0")
      == `{"keeps_year":1974,"fabric_id":1,"metres":75.00,`
        + `"price":40.0000,"cost":3000.00,"receive_by":"2026-12-31"}`
    expect seen.json_at("purchases.1.metres") == "155.00"

    in_serge = preview(1, buying: serge)
    expect in_serge.json_at("purchases.2.metres") == "280.00"
    expect in_serge.text_at("fingerprint") == seen.text_at("fingerprint")
    expect refusal(preview(1, buying: 9)) == "409 no_price"

    _ = receive(serge, "2026-12-31", "279.99", "33")
    expect layers_in(preview(1)) == "1974=1000.00 1990=1200.00 2020=699.72"
    _ = receive(serge, "2026-12-31", "0.01", "1", confirmed: true)
    expect layers_in(close(1, 2026)) == "1974=1000.00 1990=1200.00 2020=700.00"
  })
}

test "a fabric that's new this year keeps the layers too, at the price that's quoted" {
  with_server(() => {
    (tweed, _) = old_wool_in_three_layers()
    flannel = add_fabric("Flannel", 1)
    _ = (receive(flannel, "2026-02-01", "1", "10"), receive(flannel, "2026-02-01", "2", "15"))
    _ = sell(tweed, "2026-03-01", "200")

    seen = preview(1, buying: flannel)
    (metres, price) = (seen.json_at("purchases.2.metres"), seen.json_at("purchases.2.price"))
    expect (metres, price) == ("597.01", "13.3333")
    _ = receive(flannel, "2026-12-31", metres, price)
    expect preview(1).json_at("releases") == "[]"
  })
}

test "a warning stands for each pool that's run down, oldest first, until it's restocked" {
  with_server(() => {
    (tweed, _) = old_wool_in_three_layers()
    satin = add_fabric("Satin", add_pool("Silk", 2025))
    _ = (receive(satin, "2025-01-01", "10", "90"), close(2, 2025))
    expect warnings().body == `{"items":[],"left_out":[]}`

    _ = (receive(satin, "2026-01-01", "1", "80"), sell(satin, "2026-03-01", "5"))
    _ = sell(tweed, "2026-03-01", "150")
    warned = warnings()
    expect warned.int_at("items.0.age") == 52
      and warned.json_at("items.1.released_profit") == "-40.00"
    expect warned.text_at("items.0.message")
      == "Closing 2026 would release Wool costs from as far "
        + "back as 1974, and raise profit by 3,850.00. 2026 has ended, and keeping every layer "
        + "needed 150.00 m more of fabric 1 by 2026-12-31."
    expect warned.text_at("items.1.message").contains("lower profit by 40.00.")
    expect warnings(min_age: 52).int_at("items.size") == 1

    _ = receive(tweed, "2026-12-31", "150", "55")
    expect warnings(min_age: 2).int_at("items.size") == 0
  })
}

test "this year's sales raise a warning while last year is open" {
  with_server(() => {
    tweed = old_wool()
    _ = sell(tweed, "2027-01-04", "290")
    warned = warnings()
    expect warned.int_at("items.size") == 1 and warned.int_at("items.0.year") == 2027
    expect warned.int_at("items.0.oldest_layer") == 1974 and warned.int_at("items.0.age") == 53
    expect warned.json_at("items.0.released_profit") == "9150.00"
    expect warned.json_at("items.0.year_ended") == "false"
    expect warned.text_at("items.0.message")
      == "Closing 2027 would release Wool costs from as far back as 1974, and raise profit by "
        + "9,150.00. Receiving 290.00 m of fabric 1 by 2027-12-31 would keep every layer."
    expect preview(1).int_at("year") == 2026

    _ = receive(tweed, "2027-01-05", "290", "40")
    expect warnings().int_at("items.size") == 0
  })
}

test "a warning for a year that has ended doesn't ask for a receipt" {
  with_server(() => {
    tweed = old_wool()
    _ = (receive(tweed, "2026-03-02", "50", "44"), sell(tweed, "2026-09-14", "200"))
    warned = warnings()
    expect warned.int_at("items.size") == 1 and warned.json_at("items.0.year_ended") == "true"
    expect warned.json_at("items.0.purchase.metres") == "150.00"
    expect warned.text_at("items.0.message")
      == "Closing 2026 would release Wool costs from as far back as 1974, and raise profit by "
        + "4,850.00. 2026 has ended, and keeping every layer needed 150.00 m more of fabric 1 by "
        + "2026-12-31."
  })
}

test "a pool can have two warnings, and closing its first year leaves the second as it was" {
  with_server(() => {
    tweed = old_wool()
    _ = (receive(tweed, "2026-03-02", "50", "44"), sell(tweed, "2026-09-14", "200"))
    last_year = warnings().json_at("items.0")
    _ = sell(tweed, "2027-01-04", "100")
    both = warnings()
    expect both.int_at("items.size") == 2 and both.json_at("items.1") == last_year
    expect both.int_at("items.0.year") == 2027 and both.int_at("items.0.age") == 53
    expect both.json_at("items.0.released_profit") == "3900.00"
    expect both.json_at("items.0.purchase")
      == `{"keeps_year":1974,"fabric_id":1,"metres":100.00,`
        + `"price":44.0000,"cost":4400.00,"receive_by":"2027-12-31"}`

    this_year = "[{both.json_at("items.0")}]"
    expect warnings(min_age: 53).json_at("items") == this_year
    expect close(1, 2026).status() == 200 and warnings().json_at("items") == this_year
  })
}

test "warnings cover two years of each pool, by age and then by pool" {
  with_server(() => {
    for name in ["Wool", "Silk"] {
      pool = add_pool(name, 2025)
      fabric = add_fabric(name, pool)
      _ = open_with([one_layer], [(fabric, 5, "40")], pool)
      for year in 2025..=2027 { _ = sell(fabric, "{year}-01-01", "1") }
    }

    expect listed(warnings(), "items", "pool_id year") == ["1 2026", "2 2026", "1 2025", "2 2025"]
    _ = close(2, 2025)
    expect listed(warnings(), "items", "pool_id year") == ["2 2027", "1 2026", "2 2026", "1 2025"]
  })
}

test "the next year's warning can be for a layer that the open year has yet to add" {
  with_server(() => {
    tweed = new_wool(2026)
    _ = (receive(tweed, "2026-12-31", "10", "30"), sell(tweed, "2027-01-01", "4"))
    expect listed(warnings(), "items", "pool_id year") == ["1 2027"]
    expect warnings().int_at("items.0.oldest_layer") == 2026
  })
}

test "the warnings leave out a year that's over a trillion and the next, if they cover them" {
  with_server(() => {
    (tweed, year) = (new_wool(2025), each(2025, 2026, 2027))
    _ = receive(tweed, "{year}-02-01", "1000000", "1000000")
    expect warnings().json_at("left_out") == "[]"
    _ = receive(tweed, "{year}-02-01", "0.01", "1000000")
    expect listed(warnings(), "left_out", "year").join(" ")
      == ["2025 2026", "2026", ""][year - 2025]
    expect listed(warnings(), "items", "pool_id year") == []
    expect preview(1).status() == if year == 2025 { 422 } else { 200 }
  })
}

test "a pool that's over a trillion hides no warning but its own, and its years are listed" {
  with_server(() => {
    _ = old_wool([(1, 200, "40"), (2, 100, "40")], first_year: 2025)
    linen = add_fabric("Linen", add_pool("Linen", 2026))
    _ = open_with(usual_layers, [(linen, 300, "40")], 2)
    _ = (sell(2, "2025-03-01", "100"), sell(linen, "2026-03-01", "200"))
    before = warnings()
    expect listed(before, "items", "pool_id year released_profit")
      == ["2 2026 6000.00", "1 2025 2500.00"]

    huge = receive(1, "2026-02-01", "1000000", "1000000", confirmed: true).int_at("id")
    expect warnings().status() == 200 and warnings().json_at("items") == before.json_at("items")
    expect before.json_at("left_out") == "[]"
    expect warnings().json_at("left_out") == `[{"pool_id":1,"year":2026}]`
    expect warnings(min_age: 100).body == `{"items":[],"left_out":[{"pool_id":1,"year":2026}]}`

    _ = (remove(huge), receive(1, "2025-02-01", "1000000", "1000000", confirmed: true))
    expect warnings().json_at("items") == "[{before.json_at("items.0")}]"
    expect listed(warnings(), "left_out", "pool_id year") == ["1 2025", "1 2026"]
    expect refusal(preview(1)) == "422 too_large"
    agreed = `{"value":0,"released_profit":0,"fingerprint":""}`
    expect refusal(close_with(1, 2025, agreed)) == "422 too_large"
  })
}

test "a year whose purchase is over a trillion is left out, and the next is still warned of" {
  with_server(() => {
    _ = old_wool([(1, 900_000, "0.0001"), (2, 2, "40"), (3, 1, "40")], fabrics: 4)
    _ = (receive(1, in_june, "1", "1000000", confirmed: true), sell(1, in_june, "900001"))
    _ = (sell(2, in_june, "2"), sell(3, "2027-01-04", "1"))
    expect refusal(preview(1)) == "422 too_large"
    expect listed(warnings(), "left_out", "year") == ["2026"]
    expect listed(warnings(), "items", "pool_id year") == ["1 2027"]
  })
}

// ## The pool's rise

// Fabric 1 gives a rise of 1.1, and fabric 3 is new. Fabric 2 is unbought, and so cheap that its
// estimate is rounded a long way. Receiving it moves the rise, and so fabric 3's last price.
test "a purchase allows for the rise that its own receipt moves" {
  with_server(() => {
    (last_price, new_metres, metres, nearly, price, moved) = each(
      ("0.0015", "10", "735521.34", "735521.33", "0.0017", "1.1091"),
      ("0.0014", "10", "712350.72", "712350.71", "0.0015", "1.0926"),
      ("0.0014", "34.9", "0.01", "0", "0.0015", "1.0926"),
    )
    _ = old_wool([(1, 100, "40"), (2, 1_000_000, last_price)], fabrics: 4)
    _ = (follow_rise(1), receive(1, in_june, "1", "44"), sell(1, in_june, "1"))
    _ = (sell(2, in_june, "1000000"), receive(3, in_june, new_metres, "44"))
    seen = preview(1)
    expect listed(seen, "purchases", "fabric_id metres price") == ["2 {metres} {price}"]
    expect warnings().json_at("items.0.purchase") == seen.json_at("purchases.0")

    if nearly != "0" { expect receive(2, in_june, nearly, price).status() == 201 }
    expect preview(1).int_at("releases.size") == 1
    _ = receive(2, in_june, "0.01", price)
    expect figures(preview(1), "releases rise") == "[] {moved}"
  })
}

// ## Returns

test "a return keeps the layers that its sale would release, and leaves the price alone" {
  with_server(() => {
    tweed = old_wool()
    _ = receive(tweed, "2026-03-01", "100", "44")
    sale = sold(tweed, "2026-04-01", "130")
    first = preview(1)
    expect figures(first, "value released_profit") == "2050.00 870.00"

    back = take_back(sale, "2026-04-09", "30", hire("ann"))
    expect back.status() == 201
    expect back.body
      == `{"id":3,"kind":"return","sale_id":2,"fabric_id":1,"date":"2026-04-09","metres":30.00,`
        + `"recorded_by":2}`
    expect on_hand(tweed) == "300.00"
    expect figures(preview(1), "fabrics.0.price value index") == "44.0000 2500.00 8.8000"
    expect warnings().json_at("items") == "[]"
    expect refusal(close_as(first)) == "409 figures_differ"
  })
}

test "a return is listed beside its sale, and a retry isn't counted twice" {
  with_server(() => {
    sale = sell(old_wool(), "2026-09-14", "200")
    clerk = hire("ann").with_header("idempotency-key", "k")
    body = `{"sale_id":1,"date":"2026-09-20","metres":50,"reference":"CN-17"}`
    _ = simulate(only: [:lost_reply], () => clerk.post("/returns", body))
    back = clerk.post("/returns", body)
    expect back.status() == 201 and figures(back, "sale_id reference") == `1 "CN-17"`

    kill()
    start([])
    expect sale.body
      == `{"id":1,"kind":"sale","fabric_id":1,"date":"2026-09-14","metres":200.00,"recorded_by":1}`
    expect clerk.get("/entries").json_at("items") == "[{sale.body},{back.body}]"
    seen = preview(1)
    expect figures(seen, "value released_profit") == "750.00 4250.00"
    expect listed(seen, "purchases", "metres price") == ["50.00 40.0000", "150.00 40.0000"]
  })
}

test "a return leaves an unbought quality unbought" {
  with_server(() => {
    _ = old_wool([(1, 200, "40"), (2, 100, "40")], fabrics: 4)
    _ = (follow_rise(1), receive(1, in_june, "50", "44"), sell(1, in_june, "50"))
    expect take_back(sold(2, in_june, "100"), "2026-06-08", "40").status() == 201
    seen = preview(1)
    expect figures(seen, "rise fabrics.1.estimated fabrics.1.price") == "1.1000 true 44.0000"
    expect figures(seen, "value released_profit") == "1600.00 1740.00"
    expect listed(seen, "purchases", "metres fabric_id") == ["60.00 2"]
  })
}

test "a sale comes back in parts up to its length, and can't be removed before they are" {
  with_server(() => {
    sale = sold(old_wool(), "2026-05-01", "100")
    first = take_back(sale, "2026-05-03", "60").int_at("id")
    expect refusal(take_back(sale, "2026-05-02", "40.01")) == "409 over_returned"
    second = take_back(sale, "2026-05-02", "40").int_at("id")
    for part in [first, second] {
      expect refusal(remove(sale)) == "409 has_returns"
      expect remove(part).status() == 204
    }

    expect remove(sale).status() == 204 and on_hand(1) == "300.00"
  })
}

test "returned cloth can be sold from the return's date, and then the return has to stay" {
  with_server(() => {
    back = take_back(sold(old_wool(), "2026-05-01", "300"), "2026-05-10", "20").int_at("id")
    expect refusal(sell(1, "2026-05-09", "20")) == "409 not_enough_stock"
    expect sell(1, "2026-05-10", "20").status() == 201
    expect refusal(remove(back)) == "409 not_enough_stock"
    expect broken_by("delete from entry where id = {back}") == "stock_is_never_short"
  })
}

test "a return needs a sale, a length and a date within 365 days after it" {
  with_server(() => {
    bolt = receive(old_wool(), "2026-01-02", "10", "44").int_at("id")
    sale = sold(1, "2026-01-05", "100")
    for date in ["2026-01-04", "2027-01-06", "0000-01-01", "9999-12-31"] {
      expect refusal(take_back(sale, date, "5")) == "400 bad_return"
    }

    expect refusal(take_back(bolt, "2026-01-05", "5")) == "400 bad_return"
    for bad in ["0", "-1", "0.001", "1000000.01"] {
      expect take_back(sale, "2026-01-05", bad).status() == 400
    }

    for extra in [`"price":70`, "\"reference\":\"{"x".repeat(201)}\""] {
      body = "\{\"sale_id\":{sale},\"date\":\"2026-01-05\",\"metres\":5,{extra}}"
      expect accountant().post("/returns", body).status() == 400
    }

    expect take_back(99, "2026-01-05", "5").status() == 404
    back = take_back(sale, "2026-01-05", "5").int_at("id")
    expect refusal(take_back(back, "2026-01-05", "5")) == "400 bad_return"
    expect take_back(sale, "2027-01-05", "5").status() == 201
  })
}

test "a leap day counts among a return's 365 days" {
  with_server(() => {
    _ = receive(new_wool(2024), "2024-01-05", "10", "30")
    sale = sold(1, "2024-01-05", "10")
    expect refusal(take_back(sale, "2025-01-05", "1")) == "400 bad_return"
    expect take_back(sale, "2025-01-04", "1").status() == 201
  })
}

test "a closed year's sale can come back in an open year, on a date that has come" {
  with_server(() => {
    sale = sold(old_wool(), "2026-11-01", "100")
    early = take_back(sale, "2026-12-31", "10").int_at("id")
    closed = close(1, 2026)
    expect refusal(take_back(sale, "2026-12-31", "1")) == "409 year_closed"
    expect refusal(remove(early)) == "409 year_closed"
      and refusal(remove(sale)) == "409 year_closed"
    expect refusal(take_back(sale, "2027-03-02", "1")) == "400 future"
    expect refusal(take_back(sale, "2027-03-01", "90.01")) == "409 over_returned"
    expect take_back(sale, "2027-03-01", "90").status() == 201 and on_hand(1) == "300.00"

    // The cloth comes back, but the layer that it left doesn't.
    expect layers_in(preview(1)) == "1974=1000.00 1990=150.00 2027=3600.00"
    expect closed_year(1, 2026).body == closed.body
  })
}

test "a fabric that sold out last year comes back into the books at last year's price" {
  with_server(() => {
    _ = old_wool([(1, 200, "40"), (2, 160, "25")], fabrics: 4)
    sale = sold(2, "2026-12-01", "160")
    _ = (take_back(sale, "2027-01-04", "32"), sell(1, "2027-01-04", "30"))
    warned = warnings().json_at("items.0")
    expect close(1, 2026).json_at("value") == "1000.00"

    seen = preview(1)
    expect listed(seen, "fabrics", "opening closing last_price price")[1]
      == "0.00 32.00 25.0000 25.0000"
    expect figures(seen, "value current_cost") == "950.00 7600.00"
    expect warnings().json_at("items") == "[{warned}]"
    expect warnings().json_at("items.0.purchase.metres") == "10.00"
  })
}

test "a return restocks an empty pool, and can itself be sold and come back a year later" {
  with_server(() => {
    _ = receive(new_wool(2023), "2023-06-01", "10", "30")
    var sale = sold(1, "2023-06-01", "10")
    _ = (follow_rise(1, each(true, false)), close(1, 2023))
    for year in 2024..=2025 {
      expect take_back(sale, "{year}-0{2029 - year}-01", "4").status() == 201
      sale = sold(1, "{year}-06-01", "4")
      expect listed(close(1, year), "fabrics", "opening closing price") == ["0.00 0.00 30.0000"]
    }

    expect take_back(sale, "2026-05-01", "3").status() == 201
    expect layers_in(close(1, 2026)) == "2026=90.00" and on_hand(1) == "3.00"
  })
}

test "cloth that came back and was sold again still gives the next year its last price" {
  with_server(() => {
    _ = (new_wool(2024), add_fabric("Serge", 1), follow_rise(1))
    _ = (
      open_with(usual_layers, [(1, 200, "40"), (2, 100, "40")]),
      receive(1, "2024-06-01", "100", "40"),
    )
    sale = sold(2, "2024-06-01", "100")
    _ = (close(1, 2024), receive(1, "2025-06-01", "10", "60"), sell(1, "2025-06-01", "10"))
    came_back = each(false, true)
    if came_back {
      _ = (take_back(sale, "2025-01-10", "1"), sell(2, "2025-01-11", "1"))
    }

    _ = (close(1, 2025), receive(1, in_june, "10", "60"), receive(2, in_june, "150", "80"))
    _ = sell(1, in_june, "160")
    expect figures(preview(1), "fabrics.1.last_price value")
      == if came_back { "60.0000 2500.00" } else { "80.0000 5500.00" }
  })
}

// As in "a purchase allows for the rise that its own receipt moves", with fabric 4 too. That came
// back with no opening stock, and is estimated as a new fabric is, but its last price is fixed.
test "a purchase is just enough beside cloth that came back, or of that cloth" {
  with_server(() => {
    (quality, last_price, to_buy) = each((some("Harris"), "0.0015", 4), (none, "40", 2))
    _ = old_wool([(1, 100, "40"), (2, 1_000_000, "0.0015")], fabrics: 4)
    _ = receive(4, in_june, "5", last_price)
    sale = sold(4, in_june, "5")
    _ = (close(1, 2026), follow_rise(1), group([2, 4], quality))

    day = "2027-01-04"
    _ = (receive(1, day, "1", "44"), sell(1, day, "1"), sell(2, day, "1000000"))
    _ = (receive(3, day, "10", "44"), take_back(sale, day, "5"))
    seen = preview(1)
    expect listed(seen, "fabrics", "fabric_id estimated")
      == ["1 false", "2 true", "3 true", "4 true"]
    expect listed(seen, "purchases", "fabric_id price") == ["{to_buy} 0.0017"]

    metres = json.decode<Metres>(seen.json_at("purchases.0.metres"))
    expect receive(to_buy, day, "{metres - 0.01}", "0.0017").status() == 201
    expect preview(1).int_at("releases.size") == 1
    _ = receive(to_buy, day, "0.01", "0.0017")
    expect figures(preview(1), "releases rise") == "[] 1.1091"
  })
}

// Leaves a fabric with no cloth and no price, and only a sale that came back on its own day.
fn outlive_receipt(fabric: Int) {
  bolt = receive(fabric, in_june, "10", "30").int_at("id")
  expect take_back(sold(fabric, in_june, "10"), in_june, "10").status() == 201
  expect remove(bolt).status() == 204
}

test "a sale that came back on its own day can outlive its receipt, and then counts for nothing" {
  with_server(() => {
    _ = old_wool(fabrics: 4)
    seen = preview(1)
    outlive_receipt(2)
    expect preview(1).body == seen.body and warnings().json_at("items") == "[]"
    expect refusal(remove(3)) == "409 not_enough_stock"
    expect close_as(seen).status() == 200
  })
}

test "a closed year's entries hold their fabric in its pool, even if it has no line" {
  with_server(() => {
    _ = old_wool(fabrics: 4)
    outlive_receipt(2)
    expect listed(close(1, 2026), "fabrics", "fabric_id") == ["1"]
    silk = add_pool("Silk", 2026)
    expect refusal(regroup(2, silk)) == "409 year_closed"
    expect broken_by("update fabric set pool_id = {silk} where id = 2") == "moved_entries_were_open"
  })
}

// ## Races between routes

test "a sale, a removal and new opening figures that race leave no shortage" {
  with_server(() => {
    tweed = new_wool(2026)
    _ = open_with([one_layer], [one_holding])
    bolt = receive(tweed, "2026-02-01", "5", "40").int_at("id")
    statuses = simulate(only: [], () => tasks.map_index(3, i => match i {
      0 => sell(tweed, "2026-03-01", "5").status()
      1 => remove(bolt).status()
      else => open_with([], []).status()
    }))

    // Each takes 5 m of the 10, so any two can be done.
    expect [[409, 204, 200], [201, 409, 200], [201, 204, 409]].has([
      statuses[0],
      statuses[1],
      statuses[2],
    ])
    expect on_hand(tweed) == "0.00"
  })
}

test "when three clerks take back most of a sale at once, only one does" {
  with_server(() => {
    (sale, clerks) = (sold(old_wool(), in_june, "10"), [hire("ann"), hire("bo"), hire("cy")])
    replies = simulate(only: [], () => tasks.map_index(3, i => {
      take_back(sale, in_june, "6", clerks[i])
    }))

    refused = replies.filter(reply => reply.status() != 201).map(reply => refusal(reply))
    expect refused == ["409 over_returned", "409 over_returned"] and on_hand(1) == "296.00"
  })
}

test "a return that races its sale's removal either stops it or finds no sale" {
  with_server(() => {
    (sale, clerk) = (sold(old_wool(), in_june, "10"), hire("ann"))
    head_start = each(0ms, 5ms, 200ms)
    replies = simulate(only: [], () => tasks.map_index(2, i => {
      if i == 0 { return take_back(sale, in_june, "6", clerk) }
      wait(head_start)
      remove(sale)
    }))

    if replies[0].status() == 201 {
      expect refusal(replies[1]) == "409 has_returns" and on_hand(1) == "296.00"
    } else {
      expect (replies[0].status(), replies[1].status()) == (404, 204) and on_hand(1) == "300.00"
    }
  })
}

test "a return that races its sale's removal with its returns either goes too or finds no sale" {
  with_server(() => {
    (sale, clerk) = (sold(old_wool(), in_june, "10"), hire("ann"))
    _ = take_back(sale, in_june, "1")
    head_start = each(0ms, 5ms, 200ms)
    statuses = simulate(only: [], () => tasks.map_index(2, i => {
      if i == 0 { return take_back(sale, in_june, "6", clerk).status() }
      wait(head_start)
      remove_with_returns(sale).status()
    }))

    expect statuses == [201, 204] or statuses == [404, 204]
    expect entries_from(2026) == [] and on_hand(1) == "300.00"
  })
}

test "a return that races the close is either in the closed year or refused" {
  with_server(() => {
    (sale, clerk) = (sold(old_wool(), in_june, "10"), hire("ann"))
    seen = preview(1)
    head_start = each(0ms, 5ms, 200ms)
    replies = simulate(only: [], () => tasks.map_index(2, i => {
      if i == 0 { return close_as(seen) }
      wait(head_start)
      take_back(sale, in_june, "6", clerk)
    }))

    if replies[0].status() == 200 {
      expect refusal(replies[1]) == "409 year_closed" and on_hand(1) == "290.00"
    } else {
      expect refusal(replies[0]) == "409 figures_differ" and on_hand(1) == "296.00"
    }
  })
}

test "a receipt that races new opening prices is judged by the old ones or the new" {
  with_server(() => {
    _ = old_wool([(1, 200, "40"), (2, 100, "40")], first_year: 2025)
    clerk = hire("ann")
    head_start = each(0ms, 5ms, 200ms)
    statuses = simulate(only: [], () => tasks.map_index(3, i => {
      if i == 0 { return open_with(usual_layers, [(1, 200, "4000")]).status() }
      wait(head_start)
      receive(1, in_february, "1", if i == 1 { "4000" } else { "400" }, clerk).status()
    }))

    // 400 is unusual under both, and there's no moment at which the fabric has no price.
    expect statuses == [200, 201, 409] or statuses == [200, 409, 409]
    expect on_hand(1) == if statuses[1] == 201 { "201.00" } else { "200.00" }
  })
}

test "a write that races a new first year either stops it or goes by it" {
  set_time_limit(5m)
  with_server(() => {
    tweed = new_wool(2025)
    satin = add_fabric("Satin", add_pool("Silk", 2025))
    _ = receive(satin, in_february, "1", "9")
    seen = preview(1)
    (rival, head_start) = (each(0..4), each(0ms, 5ms, 200ms))
    statuses = simulate(only: [], () => tasks.map_index(2, i => {
      if i == 0 {
        wait(head_start)
        return set_first_year(1, 2026).status()
      }

      wait(5ms)
      match rival {
        0 => receive(tweed, in_february, "1", "9").status()
        1 => regroup(satin, 1).status()
        2 => close_as(seen).status()
        else => open_with([(2024, 10, 10)], [one_holding]).status()
      }
    }))

    has_moved = statuses[0] == 200
    expect has_moved or statuses[0] == 409
    expect accountant().get("/pools").int_at("items.0.first_year")
      == if has_moved { 2026 } else { 2025 }

    // Opening figures that come second are those of the new first year.
    expect if has_moved and rival < 3 { statuses[1] == 409 } else { statuses[1] < 300 }
    expect rival < 3 or preview(1).json_at("value") == "10.00"
  })
}

test "a fabric that moves as both pools close is in just one's closed year" {
  with_server(() => {
    (tweed, silk) = (new_wool(2026), add_pool("Silk", 2026))
    _ = receive(tweed, "2026-02-01", "10", "30")
    agreed = [agreeing_to(preview(1)), agreeing_to(preview(silk))]
    statuses = simulate(only: [], () => tasks.map_index(3, i => {
      if i == 2 { return regroup(tweed, silk).status() }
      close_with(i + 1, 2026, agreed[i]).status()
    }))

    has_moved = statuses[2] == 200
    expect statuses == if has_moved { [409, 409, 200] } else { [200, 200, 409] }
    if has_moved { _ = (close(1, 2026), close(silk, 2026)) }
    total = total_for(2026)
    expect total.json_at("value") == "300.00"
    expect total.json_at("pools.1.value") == if has_moved { "300.00" } else { "0.00" }
  })
}

test "settings that race the close either stop it or are left out of the closed year" {
  set_time_limit(5m)
  with_server(() => {
    _ = old_wool(fabrics: 4)
    _ = (receive(1, in_june, "10", "44"), receive(2, in_june, "10", "48"))
    seen = preview(1)
    head_start = each(0ms, 5ms, 20ms, 200ms)
    statuses = simulate(only: [], () => tasks.map_index(3, i => {
      if i == 0 { return close_as(seen).status() }
      wait(head_start)
      if i == 1 { set_quality(1, "Harris").status() } else { follow_rise(1).status() }
    }))

    saved = closed_year(1, 2026)
    if saved.status() == 404 {
      expect statuses == [409, 200, 200]
    } else {
      expect statuses == [200, 200, 200] and saved.body == report_in(seen)
    }

    expect preview(1).text_at("fabrics.0.quality") == "Harris"
    expect accountant().get("/pools").json_at("items.0.follow_rise") == "true"
  })
}

// ## Previews, warnings and closes of random books

test "a return never moves a price or the rise" (
  changes: Changes,
  chosen: Settings,
  fabric: Either,
  is_next_year: Bool,
) {
  set_time_limit(5m)
  with_server(() => {
    set_up_books(changes)
    make(:settings(chosen))
    _ = receive(fabric, "2025-12-31", "1", "25")
    sale = sold(fabric, "2025-12-31", "1")
    if is_next_year { _ = (close(1, 2025), close(2, 2025)) }
    before = [preview(1), preview(2)]
    expect take_back(sale, if is_next_year { "2026-01-01" } else { "2025-12-31" }, "1").status()
      == 201

    fields = "fabric_id last_price price estimated"
    for at, seen in before {
      after = preview(at + 1)
      expect after.json_at("rise") == seen.json_at("rise")
      expect Set.of(listed(after, "fabrics", fields))
        .has_all(Set.of(listed(seen, "fabrics", fields)))
    }
  })
}

fn warnings_of(year: Int) -> List<Text> { warnings_in(warnings(), "year", year) }

// The warnings that have some value in a field, each as its JSON.
fn warnings_in(warned: Reply, field: Str, value: Int) -> List<Text> {
  paths_in(warned, "items")
    .filter(item => warned.int_at("{item}.{field}") == value)
    .map(item => warned.json_at(item))
}

test "closing a year changes nothing in the next year's warnings" (changes: Changes, sold: Few) {
  set_time_limit(5m)
  with_server(() => {
    set_up_books(changes)
    for fabric in 1..=2 { _ = sell(fabric, "2026-12-31", "{sold}") }
    early = warnings_of(2026)
    for pool in 1..=2 {
      expect close(pool, 2025).status() == 200 and warnings_of(2026) == early
    }

    expect early.size == [1, 2].count(pool => preview(pool).int_at("releases.size") > 0)
  })
}

// A receipt with the least or the greatest length and price, which may be sold again at once.
data Extreme { fabric: Either, day: Day, is_short: Bool, is_cheap: Bool, is_sold: Bool }
type Extremes = List<Extreme> where 1 <= it.size <= 3

test "each year is left out just if it can't be previewed, and no pool hides another's warning" (
  changes: Changes,
  extremes: Extremes,
  chosen: Settings,
) {
  set_time_limit(5m)
  with_server(() => {
    set_up_books(changes)
    make(:settings(chosen))
    linen = add_fabric("Linen", add_pool("Linen", 2025))
    _ = open_with([one_layer], [(3, 5, "40")], 3)
    for day in Day.all { _ = sell(linen, day.date, "1") }
    of_linen = warnings_in(warnings(), "pool_id", 3)
    expect of_linen.size == 2

    for extreme in extremes {
      metres = if extreme.is_short { "0.01" } else { "1000000" }
      price = if extreme.is_cheap { "0.0001" } else { "1000000" }
      _ = receive(extreme.fabric, extreme.day.date, metres, price, confirmed: true)
      if extreme.is_sold { _ = sell(extreme.fabric, "2026-12-31", metres) }
    }

    warned = warnings()
    expect warned.status() == 200 and warnings_in(warned, "pool_id", 3) == of_linen

    // A year is closed to preview the next, so that's only done if it could be previewed itself.
    left_out = listed(warned, "left_out", "pool_id year")
    expect left_out.is_sorted() and not left_out.any(year => year.starts_with("3"))
    for pool in 1..=2 {
      for year in 2025..=2026 {
        seen = preview(pool)
        expect left_out.has("{pool} {year}") == (seen.status() == 422)
        releases = seen.status() == 200 and seen.int_at("releases.size") > 0
        expect listed(warned, "items", "pool_id year").has("{pool} {year}") == releases
        if seen.status() == 422 { break }
        expect close_as(seen).status() == 200
      }
    }
  })
}

// The new year comes up to 14 hours earlier or 12 hours later than in UTC, so these span it.
type Hours = Int where -15 <= it <= 13

test "a warning asks for a receipt exactly while its year is too early to close" (hours: Hours) {
  set_time_limit(5m)
  with_server(() => {
    tweed = old_wool()
    _ = (sell(tweed, "2026-03-01", "1"), sell(tweed, "2027-03-01", "1"))
    new_year = time.parse("2028-01-01T00:00:00Z") else never
    late_by = 1h * hours + each(-10s, 0s)
    move_clock(new_year + late_by - Clock.now())

    // The later year's warning has the greater age.
    warned = warnings()
    for (year, item) in [(2026, "items.1"), (2027, "items.0")] {
      is_over = close(1, year).status() == 200
      expect is_over == (year == 2026 or late_by >= 0s)
      expect warned.text_at("{item}.message").contains("Receiving") == not is_over
      expect warned.json_at("{item}.year_ended") == "{is_over}"
    }
  })
}
