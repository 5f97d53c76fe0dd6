// These tests run the real server beside an empty database, on a simulated network and clock.
import json
import tasks
import time
import server/scenarios { Reply, kill, move_clock, start, wait }
import ./amounts { Metres }
import ./scenes/by_hand { broken_by }
import ./scenes/random_books { Changes, Day, Either, Few, Settings, make, set_up_books }
import ./scenes/shop {
  accountant, add_fabric, add_pool, agreeing_to, close, close_as, close_with, closed_year,
  entries_from, figures, follow_rise, group, hire, in_february, in_june, layers_in, listed,
  new_wool, old_wool, old_wool_in_three_layers, on_hand, one_holding, one_layer, open_with,
  paths_in, preview, receive, refusal, regroup, remove, remove_with_returns, report_in, sell,
  set_first_year, set_quality, sold, take_back, total_for, usual_layers, warnings,
}

with main

// ## Entries

test "when three clerks sell the last length at once, only one does" {
  with_server(() => {
    (tweed, clerks) = (new_wool(2026), [hire("ann"), hire("bo"), hire("cy")])
    _ = receive(tweed, "2026-02-01", "10", "30")
    statuses = tasks.map_index(3, i => sell(tweed, "2026-03-01", "6", clerks[i]).status())
    expect statuses.sorted() == [201, 409, 409] and on_hand(tweed) == "4.00"
  })
}

// ## Valuing a year

test "a year is valued at the average price of the pool's own purchases in that year" {
  with_server(() => {
    wool = add_pool("Wool", 2026)
    (tweed, satin) = (add_fabric("Tweed", wool), add_fabric("Satin", add_pool("Silk", 2026)))
    expect preview(wool).json_at("value") == "0.00" and preview(wool).json_at("index") == "null"

    _ = receive(tweed, "2026-01-01", "100", "10")
    _ = receive(tweed, "2026-12-31", "50", "14")
    _ = sell(tweed, "2026-12-31", "30")
    _ = receive(tweed, "2027-01-01", "70", "99")
    _ = receive(satin, "2026-06-01", "70", "99")

    year = preview(wool)
    expect year.json_at("fabrics.0.price") == "11.3333" and year.json_at("value") == "1360.00"
    expect year.json_at("layers") == `[{"year":2026,"base":1360.00,"index":1.0000,"value":1360.00}]`
  })
}

test "an average price is rounded once, however near it is to a half" {
  with_server(() => {
    tweed = new_wool(2026)
    _ = receive(tweed, "2026-02-01", "1000000", "90000.0000")
    _ = receive(tweed, "2026-02-01", "999999.99", "90000.0001")
    expect preview(1).json_at("fabrics.0.price") == "90000.0000"
    _ = receive(tweed, "2026-02-01", "0.01", "90000.0001")
    expect preview(1).json_at("fabrics.0.price") == "90000.0001"
  })
}

test "a pool that's worth over a trillion is refused until the entry is removed" {
  with_server(() => {
    tweed = new_wool(2026)
    _ = receive(tweed, "2026-02-01", "1000000", "1000000")
    expect preview(1).json_at("value") == "1000000000000.00"
    extra = receive(tweed, "2026-02-01", "0.01", "1000000").int_at("id")
    expect refusal(preview(1)) == "422 too_large"
    _ = remove(extra)
    expect preview(1).status() == 200
  })
}

test "receipts that cost many trillions are still averaged, if little is left of them" {
  with_server(() => {
    tweed = new_wool(2026)
    for _ in 0..10 {
      _ = (receive(tweed, "2026-02-01", "1000000", "999999"), sell(tweed, "2026-02-01", "999999"))
    }

    expect figures(preview(1), "fabrics.0.price value") == "999999.0000 9999990.00"
  })
}

// ## Closing

test "layers come and go over the years, and one that has gone never returns" {
  with_server(() => {
    tweed = new_wool(2020)
    _ = receive(tweed, "2020-05-01", "100", "10")
    expect layers_in(close(1, 2020)) == "2020=1000.00"

    _ = receive(tweed, "2021-05-01", "50", "12")
    expect layers_in(close(1, 2021)) == "2020=1000.00 2021=600.00"

    // The price rises, and the quantity stays.
    _ = (sell(tweed, "2022-01-01", "150"), receive(tweed, "2022-05-01", "150", "15"))
    dearer = close(1, 2022)
    expect layers_in(dearer) == "2020=1000.00 2021=600.00" and dearer.json_at("index") == "1.5000"

    _ = sell(tweed, "2023-05-01", "70")
    seen = preview(1)
    expect layers_in(seen) == "2020=800.00" and seen.json_at("released_profit") == "250.00"
    expect seen.json_at("releases.1.is_whole_layer") == "true"
      and seen.int_at("releases.0.age") == 3
    closed = close(1, 2023)
    expect seen.body.starts_with(closed.body.trim_suffix("}") + `,"purchases":`)
    expect on_hand(tweed) == "80.00"

    _ = receive(tweed, "2024-05-01", "70", "20")
    expect layers_in(close(1, 2024)) == "2020=800.00 2024=1400.00"
    expect closed_year(1, 2023).body == closed.body
    expect closed_year(1, 2025).status() == 404
  })
}

test "rounding can take a cent of base from an old layer when stock goes back to its old length" {
  with_server(() => {
    _ = (
      new_wool(2025),
      open_with(usual_layers, [(1, 700, "40")]),
      receive(1, "2025-06-01", "10", "40"),
    )
    _ = (close(1, 2025), sell(1, in_june, "10"))
    expect figures(preview(1), "value releases.0.year releases.0.base") == "2499.97 1990 0.01"
  })
}

test "years close once, in order, after they end and on the figures that were seen" {
  with_server(() => {
    tweed = new_wool(2026)
    stale = agreeing_to(preview(1))
    entry = receive(tweed, "2026-05-01", "100", "10").int_at("id")
    expect refusal(close_with(1, 2026, stale)) == "409 figures_differ"
    expect refusal(close(1, 2027)) == "409 earlier_year_open"
    expect close(1, 2026).status() == 200
    expect refusal(close(1, 2026)) == "409 year_closed"
    expect refusal(close(1, 2027)) == "409 year_not_over"

    expect refusal(sell(tweed, "2026-12-31", "1")) == "409 year_closed"
    expect refusal(remove(entry)) == "409 year_closed"
    expect refusal(sell(tweed, "2027-01-01", "100.01")) == "409 not_enough_stock"
  })
}

test "a price that's mistyped after the preview stops the close, until it's removed" {
  with_server(() => {
    tweed = old_wool()
    seen = preview(1)
    expect seen.json_at("value") == "2500.00" and seen.json_at("released_profit") == "0.00"
    bolt = receive(tweed, "2026-06-01", "1", "400", confirmed: true).int_at("id")
    sale = sold(tweed, "2026-06-01", "1")
    refused = close_as(seen)
    expect refused.status() == 409 and refused.text_at("code") == "figures_differ"
    expect accountant().get("/pools").int_at("items.0.open_year") == 2026

    _ = (remove(sale), remove(bolt))
    expect close_as(seen).json_at("index") == "8.0000"
  })
}

test "a price that's mistyped for a fabric that sold out stops the close, though no total moves" {
  with_server(() => {
    _ = old_wool()
    first = preview(1)
    serge = add_fabric("Serge", 1)
    _ = (receive(serge, "2026-06-01", "100", "400"), sell(serge, "2026-07-01", "100"))
    second = preview(1)
    expect second.json_at("current_cost") == "12000.00"
    for total in ["value", "released_profit", "current_cost"] {
      expect second.json_at(total) == first.json_at(total)
    }

    refused = close_as(first)
    expect refused.status() == 409 and refused.text_at("code") == "figures_differ"
    without = agreeing_to(second, ["value", "released_profit"])
    expect close_with(1, 2026, without).status() == 400
    closed = close_as(second)
    expect closed.status() == 200 and not closed.contains("fingerprint")
    expect closed_year(1, 2026).body == closed.body
  })
}

test "the right fingerprint doesn't make up for a wrong value or released profit" {
  with_server(() => {
    _ = old_wool()
    wrong = agreeing_to(preview(1)).replace(each(":2500.00", ":0.00"), ":0.01")
    expect refusal(close_with(1, 2026, wrong)) == "409 figures_differ"
  })
}

test "a fingerprint outlasts a restart, the choice of fabric, and other years' and pools' entries" {
  with_server(() => {
    (tweed, serge) = (old_wool(), add_fabric("Serge", 1))
    _ = receive(serge, "2026-06-01", "10", "40")
    seen = [tweed, serge].map(fabric => preview(1, buying: fabric))
    expect seen[0].text_at("fingerprint") == seen[1].text_at("fingerprint")

    expect sell(tweed, "2027-01-04", "5").status() == 201
    satin = add_fabric("Satin", add_pool("Silk", 2026))
    expect receive(satin, "2026-06-01", "10", "90").status() == 201
    kill()
    start([])
    expect close_as(seen[each(0, 1)]).json_at("value") == "2900.00"
  })
}

test "a fingerprint is good only for its own pool and year" {
  with_server(() => {
    _ = (add_pool("Wool", 2025), add_pool("Silk", 2025))
    empty = agreeing_to(preview(1))
    expect refusal(close_with(2, 2025, empty)) == "409 figures_differ"
    expect close_with(1, 2025, empty).status() == 200
    expect refusal(close_with(1, 2026, empty)) == "409 figures_differ"
  })
}

test "a sale that races the close is either in the closed year or refused" {
  with_server(() => {
    (tweed, clerk) = (new_wool(2026), hire("ann"))
    _ = receive(tweed, "2026-05-01", "100", "10")
    agreed = agreeing_to(preview(1))
    statuses = simulate(only: [], () => tasks.map_index(3, i => {
      if i == 0 { return sell(tweed, "2026-12-31", "1", clerk).status() }
      close_with(1, 2026, agreed).status()
    }))

    expect statuses.sorted() == [201, 409, 409] or statuses.sorted() == [200, 409, 409]
    expect on_hand(tweed) == if statuses[0] == 201 { "99.00" } else { "100.00" }
  })
}

test "whatever fails while a year closes, it's closed whole or not at all" {
  set_time_limit(5m)
  with_server(() => {
    (tweed, _) = old_wool_in_three_layers()
    _ = sell(tweed, "2026-03-01", "60")
    seen = preview(1)
    agreed = agreeing_to(seen)
    reply = simulate(() => close_with(1, 2026, agreed))

    // A close whose caller was cut off goes on, for up to a request's 30 s.
    wait(31s)
    if accountant().get("/pools").int_at("items.0.open_year") == 2026 {
      expect reply.end is not :status(200) and preview(1).body == seen.body
      expect close(1, 2026).status() == 200
    }

    saved = closed_year(1, 2026)
    expect seen.body.starts_with(saved.body.trim_suffix("}") + `,"purchases":`)
  })
}

// ## Keeping old layers

test "the preview names a purchase for each layer that's about to go, and not a centimetre more" {
  with_server(() => {
    (tweed, serge) = old_wool_in_three_layers()
    expect preview(1).json_at("purchases") == "[]"
    expect hire("ann").get("/pools/1/preview").status() == 403
    _ = (sell(tweed, "2026-03-01", "100"), sell(serge, "2026-03-01", "120"))
    seen = preview(1)
    expect layers_in(seen) == "1974=625.00"
    expect seen.json_at("purchases.0")
      == `{"keeps_year":1974,"fabric_id":1,"metres":75.00,`
        + `"price":40.0000,"cost":3000.00,"receive_by":"2026-12-31"}`
    expect seen.json_at("purchases.1.metres") == "155.00"

    in_serge = preview(1, buying: serge)
    expect in_serge.json_at("purchases.2.metres") == "280.00"
    expect in_serge.text_at("fingerprint") == seen.text_at("fingerprint")
    expect refusal(preview(1, buying: 9)) == "409 no_price"

    _ = receive(serge, "2026-12-31", "279.99", "33")
    expect layers_in(preview(1)) == "1974=1000.00 1990=1200.00 2020=699.72"
    _ = receive(serge, "2026-12-31", "0.01", "1", confirmed: true)
    expect layers_in(close(1, 2026)) == "1974=1000.00 1990=1200.00 2020=700.00"
  })
}

test "a fabric that's new this year keeps the layers too, at the price that's quoted" {
  with_server(() => {
    (tweed, _) = old_wool_in_three_layers()
    flannel = add_fabric("Flannel", 1)
    _ = (receive(flannel, "2026-02-01", "1", "10"), receive(flannel, "2026-02-01", "2", "15"))
    _ = sell(tweed, "2026-03-01", "200")

    seen = preview(1, buying: flannel)
    (metres, price) = (seen.json_at("purchases.2.metres"), seen.json_at("purchases.2.price"))
    expect (metres, price) == ("597.01", "13.3333")
    _ = receive(flannel, "2026-12-31", metres, price)
    expect preview(1).json_at("releases") == "[]"
  })
}

test "a warning stands for each pool that's run down, oldest first, until it's restocked" {
  with_server(() => {
    (tweed, _) = old_wool_in_three_layers()
    satin = add_fabric("Satin", add_pool("Silk", 2025))
    _ = (receive(satin, "2025-01-01", "10", "90"), close(2, 2025))
    expect warnings().body == `{"items":[],"left_out":[]}`

    _ = (receive(satin, "2026-01-01", "1", "80"), sell(satin, "2026-03-01", "5"))
    _ = sell(tweed, "2026-03-01", "150")
    warned = warnings()
    expect warned.int_at("items.0.age") == 52
      and warned.json_at("items.1.released_profit") == "-40.00"
    expect warned.text_at("items.0.message")
      == "Closing 2026 would release Wool costs from as far "
        + "back as 1974, and raise profit by 3,850.00. 2026 has ended, and keeping every layer "
        + "needed 150.00 m more of fabric 1 by 2026-12-31."
    expect warned.text_at("items.1.message").contains("lower profit by 40.00.")
    expect warnings(min_age: 52).int_at("items.size") == 1

    _ = receive(tweed, "2026-12-31", "150", "55")
    expect warnings(min_age: 2).int_at("items.size") == 0
  })
}

test "this year's sales raise a warning while last year is open" {
  with_server(() => {
    tweed = old_wool()
    _ = sell(tweed, "2027-01-04", "290")
    warned = warnings()
    expect warned.int_at("items.size") == 1 and warned.int_at("items.0.year") == 2027
    expect warned.int_at("items.0.oldest_layer") == 1974 and warned.int_at("items.0.age") == 53
    expect warned.json_at("items.0.released_profit") == "9150.00"
    expect warned.json_at("items.0.year_ended") == "false"
    expect warned.text_at("items.0.message")
      == "Closing 2027 would release Wool costs from as far back as 1974, and raise profit by "
        + "9,150.00. Receiving 290.00 m of fabric 1 by 2027-12-31 would keep every layer."
    expect preview(1).int_at("year") == 2026

    _ = receive(tweed, "2027-01-05", "290", "40")
    expect warnings().int_at("items.size") == 0
  })
}

test "a warning for a year that has ended doesn't ask for a receipt" {
  with_server(() => {
    tweed = old_wool()
    _ = (receive(tweed, "2026-03-02", "50", "44"), sell(tweed, "2026-09-14", "200"))
    warned = warnings()
    expect warned.int_at("items.size") == 1 and warned.json_at("items.0.year_ended") == "true"
    expect warned.json_at("items.0.purchase.metres") == "150.00"
    expect warned.text_at("items.0.message")
      == "Closing 2026 would release Wool costs from as far back as 1974, and raise profit by "
        + "4,850.00. 2026 has ended, and keeping every layer needed 150.00 m more of fabric 1 by "
        + "2026-12-31."
  })
}

test "a pool can have two warnings, and closing its first year leaves the second as it was" {
  with_server(() => {
    tweed = old_wool()
    _ = (receive(tweed, "2026-03-02", "50", "44"), sell(tweed, "2026-09-14", "200"))
    last_year = warnings().json_at("items.0")
    _ = sell(tweed, "2027-01-04", "100")
    both = warnings()
    expect both.int_at("items.size") == 2 and both.json_at("items.1") == last_year
    expect both.int_at("items.0.year") == 2027 and both.int_at("items.0.age") == 53
    expect both.json_at("items.0.released_profit") == "3900.00"
    expect both.json_at("items.0.purchase")
      == `{"keeps_year":1974,"fabric_id":1,"metres":100.00,`
        + `"price":44.0000,"cost":4400.00,"receive_by":"2027-12-31"}`

    this_year = "[{both.json_at("items.0")}]"
    expect warnings(min_age: 53).json_at("items") == this_year
    expect close(1, 2026).status() == 200 and warnings().json_at("items") == this_year
  })
}

test "warnings cover two years of each pool, by age and then by pool" {
  with_server(() => {
    for name in ["Wool", "Silk"] {
      pool = add_pool(name, 2025)
      fabric = add_fabric(name, pool)
      _ = open_with([one_layer], [(fabric, 5, "40")], pool)
      for year in 2025..=2027 { _ = sell(fabric, "{year}-01-01", "1") }
    }

    expect listed(warnings(), "items", "pool_id year") == ["1 2026", "2 2026", "1 2025", "2 2025"]
    _ = close(2, 2025)
    expect listed(warnings(), "items", "pool_id year") == ["2 2027", "1 2026", "2 2026", "1 2025"]
  })
}

test "the next year's warning can be for a layer that the open year has yet to add" {
  with_server(() => {
    tweed = new_wool(2026)
    _ = (receive(tweed, "2026-12-31", "10", "30"), sell(tweed, "2027-01-01", "4"))
    expect listed(warnings(), "items", "pool_id year") == ["1 2027"]
    expect warnings().int_at("items.0.oldest_layer") == 2026
  })
}

test "the warnings leave out a year that's over a trillion and the next, if they cover them" {
  with_server(() => {
    (tweed, year) = (new_wool(2025), each(2025, 2026, 2027))
    _ = receive(tweed, "{year}-02-01", "1000000", "1000000")
    expect warnings().json_at("left_out") == "[]"
    _ = receive(tweed, "{year}-02-01", "0.01", "1000000")
    expect listed(warnings(), "left_out", "year").join(" ")
      == ["2025 2026", "2026", ""][year - 2025]
    expect listed(warnings(), "items", "pool_id year") == []
    expect preview(1).status() == if year == 2025 { 422 } else { 200 }
  })
}

test "a pool that's over a trillion hides no warning but its own, and its years are listed" {
  with_server(() => {
    _ = old_wool([(1, 200, "40"), (2, 100, "40")], first_year: 2025)
    linen = add_fabric("Linen", add_pool("Linen", 2026))
    _ = open_with(usual_layers, [(linen, 300, "40")], 2)
    _ = (sell(2, "2025-03-01", "100"), sell(linen, "2026-03-01", "200"))
    before = warnings()
    expect listed(before, "items", "pool_id year released_profit")
      == ["2 2026 6000.00", "1 2025 2500.00"]

    huge = receive(1, "2026-02-01", "1000000", "1000000", confirmed: true).int_at("id")
    expect warnings().status() == 200 and warnings().json_at("items") == before.json_at("items")
    expect before.json_at("left_out") == "[]"
    expect warnings().json_at("left_out") == `[{"pool_id":1,"year":2026}]`
    expect warnings(min_age: 100).body == `{"items":[],"left_out":[{"pool_id":1,"year":2026}]}`

    _ = (remove(huge), receive(1, "2025-02-01", "1000000", "1000000", confirmed: true))
    expect warnings().json_at("items") == "[{before.json_at("items.0")}]"
    expect listed(warnings(), "left_out", "pool_id year") == ["1 2025", "1 2026"]
    expect refusal(preview(1)) == "422 too_large"
    agreed = `{"value":0,"released_profit":0,"fingerprint":""}`
    expect refusal(close_with(1, 2025, agreed)) == "422 too_large"
  })
}

test "a year whose purchase is over a trillion is left out, and the next is still warned of" {
  with_server(() => {
    _ = old_wool([(1, 900_000, "0.0001"), (2, 2, "40"), (3, 1, "40")], fabrics: 4)
    _ = (receive(1, in_june, "1", "1000000", confirmed: true), sell(1, in_june, "900001"))
    _ = (sell(2, in_june, "2"), sell(3, "2027-01-04", "1"))
    expect refusal(preview(1)) == "422 too_large"
    expect listed(warnings(), "left_out", "year") == ["2026"]
    expect listed(warnings(), "items", "pool_id year") == ["1 2027"]
  })
}

// ## Qualities

test "a fabric shows its quality, and keeps it when it changes pools" {
  with_server(() => {
    (tweed, silk, clerk) = (new_wool(2026), add_pool("Silk", 2026), hire("ann"))
    expect clerk.get("/fabrics").json_at("items.0.quality") == "null"
    expect clerk.get("/fabrics/1").json_at("quality") == "null"
    expect set_quality(tweed, "Harris").body
      == `{"id":1,"name":"Tweed","pool_id":1,"quality":"Harris"}`
    expect regroup(tweed, silk).text_at("quality") == "Harris"
    expect clerk.get("/fabrics").text_at("items.0.quality") == "Harris"
    expect clerk.get("/fabrics/1").text_at("quality") == "Harris"

    added = accountant().post("/fabrics", `{"name":"Serge","pool_id":1,"quality":"Flannel"}`)
    expect added.text_at("quality") == "Flannel"
    expect set_quality(tweed, none).json_at("quality") == "null"
    expect clerk.get("/fabrics/1").json_at("quality") == "null"
    expect clerk.get("/fabrics/2").text_at("quality") == "Flannel"
  })
}

test "only an accountant sets a quality, which is a name or null" {
  with_server(() => {
    tweed = old_wool()
    expect set_quality(tweed, "é".repeat(100)).status() == 200
    expect set_quality(tweed, "Harris", hire("ann")).status() == 403
    expect set_quality(99, "Harris").status() == 404
    for bad in ["", " ", "x".repeat(101)] {
      expect set_quality(tweed, bad).status() == 400
      new = json.object().put("name", "Serge").put("pool_id", 1).put("quality", bad).finish()
      expect accountant().post("/fabrics", new).status() == 400
    }

    for bad in [`{}`, `{"quality":1}`, `{"quality":"a\u0000"}`] {
      expect accountant().put("/fabrics/1/quality", bad).status() == 400
    }

    expect accountant().get("/fabrics/1").text_at("quality") == "é".repeat(100)
  })
}

test "a change of pattern within a quality is inflation, and not growth" {
  with_server(() => {
    _ = old_wool(fabrics: 4)
    _ = (sell(1, in_june, "300"), receive(2, in_june, "300", "48"))
    first = preview(1)
    expect first.json_at("value") == "4900.00"

    group([1, 2], "Harris")
    seen = preview(1)
    expect listed(seen, "fabrics", "last_price price estimated")
      == ["40.0000 48.0000 false", "40.0000 48.0000 false"]
    expect figures(seen, "value index rise") == "2500.00 9.6000 null"
    expect refusal(close_as(first)) == "409 figures_differ"
  })
}

test "a quality's last price is weighed by the opening lengths, within its own pool" {
  with_server(() => {
    _ = old_wool([(1, 100, "30"), (2, 200, "45")], fabrics: 4)
    elsewhere = add_fabric("Satin", add_pool("Silk", 2026))
    group([1, 2, elsewhere], "Harris")
    _ = (sell(2, in_june, "100"), receive(1, in_june, "100", "42"))
    _ = receive(elsewhere, in_june, "100", "90")
    seen = preview(1)
    expect listed(seen, "fabrics", "last_price price") == ["40.0000 42.0000", "40.0000 42.0000"]
    expect figures(seen, "value index") == "2500.00 8.4000"

    group([2], none)
    expect figures(preview(1), "value released_profit") == "1937.50 1087.50"
  })
}

test "a quality that sold out last year starts from the plain average of its prices" {
  with_server(() => {
    _ = old_wool(fabrics: 4)
    _ = (receive(2, in_june, "10", "30"), receive(3, in_june, "90", "45"))
    _ = (sell(2, in_june, "10"), sell(3, in_june, "90"), close(1, 2026))
    group([2, 3, 4], "Flannel")
    _ = receive(4, "2027-01-04", "80", "50")
    seen = preview(1)
    expect listed(seen, "fabrics", "fabric_id last_price price")
      == ["1 40.0000 40.0000", "4 37.5000 50.0000"]
    expect listed(seen, "layers", "year base value")[2] == "2027 375.00 3200.00"
  })
}

test "a quality's patterns share a price but not their stock, and its newest is the one to buy" {
  with_server(() => {
    _ = old_wool(fabrics: 4)
    group([1, 2, 3, 4], "Harris")
    _ = (sell(1, in_june, "250"), receive(2, in_june, "100", "44"), sell(2, in_june, "100"))
    _ = receive(3, in_june, "100", "48")
    seen = preview(1)
    expect listed(seen, "fabrics", "fabric_id price") == ["1 46.0000", "2 46.0000", "3 46.0000"]
    expect figures(seen, "value released_profit") == "750.00 5150.00"
    expect listed(seen, "purchases", "metres fabric_id price")
      == ["50.00 3 46.0000", "150.00 3 46.0000"]
    expect listed(preview(1, buying: 1), "purchases", "metres fabric_id") == ["50.00 1", "150.00 1"]
    expect refusal(sell(1, in_june, "51")) == "409 not_enough_stock"
  })
}

test "qualities apply at once to the warnings' second year, and not to a closed one" {
  with_server(() => {
    _ = old_wool(fabrics: 4)
    group([1, 2, 3], "Harris")
    _ = (sell(1, in_june, "300"), receive(2, in_june, "300", "48"))
    _ = (sell(2, "2027-01-04", "200"), receive(3, "2027-01-04", "50", "54"))
    fields = "year released_profit purchase.metres purchase.fabric_id purchase.price"
    warned = warnings()
    expect listed(warned, "items", fields) == ["2027 6350.00 150.00 3 54.0000"]
    expect close(1, 2026).status() == 200 and warnings().body == warned.body

    group([1, 2, 3], none)
    expect listed(warnings(), "items", fields) == ["2027 5181.25 143.75 2 48.0000"]
    closed = closed_year(1, 2026)
    expect figures(closed, "fabrics.0.quality fabrics.1.quality index")
      == `"Harris" "Harris" 9.6000`
  })
}

test "the fingerprint covers qualities, and a close saves them" {
  with_server(() => {
    _ = old_wool(fabrics: 4)
    first = preview(1)
    group([1], "Harris")
    expect report_in(preview(1)) == report_in(first).replace(`"quality":null`, `"quality":"Harris"`)
    expect refusal(close_as(first)) == "409 figures_differ"

    closed = close(1, 2026)
    expect closed.text_at("fabrics.0.quality") == "Harris"
    group([1], "Flannel")
    expect closed_year(1, 2026).body == closed.body
  })
}

// ## The pool's rise

test "only an accountant has a pool follow its rise, and a clerk sees whether it does" {
  with_server(() => {
    (wool, _, clerk) = (add_pool("Wool", 2026), add_pool("Silk", 2026), hire("ann"))
    expect follow_rise(wool).body
      == `{"id":1,"name":"Wool","first_year":2026,"open_year":2026,"follow_rise":true}`
    expect follow_rise(wool, false, clerk).status() == 403 and follow_rise(99).status() == 404
    for bad in [`{"follow_rise":"yes"}`, `{"follow_rise":null}`, `{}`] {
      expect accountant().put("/pools/1/pricing", bad).status() == 400
    }

    expect listed(clerk.get("/pools"), "items", "follow_rise") == ["true", "false"]
    expect follow_rise(wool, false).json_at("follow_rise") == "false"
    expect listed(clerk.get("/pools"), "items", "follow_rise") == ["false", "false"]
  })
}

test "new and unbought fabrics follow the pool's rise, and a close saves that for good" {
  with_server(() => {
    _ = old_wool([(1, 200, "40"), (2, 100, "40")], fabrics: 4)
    _ = (receive(1, in_june, "50", "44"), sell(1, in_june, "50"))
    _ = (sell(2, in_june, "100"), receive(3, in_june, "100", "44"))
    expect figures(preview(1), "value rise") == "2925.81 null"

    _ = follow_rise(1)
    seen = preview(1)
    expect figures(seen, "rise value index") == "1.1000 2500.00 8.8000"
    expect listed(seen, "fabrics", "last_price price estimated")
      == ["40.0000 44.0000 false", "40.0000 44.0000 true", "40.0000 44.0000 true"]

    closed = close_as(seen)
    expect closed.body == report_in(seen) and follow_rise(1, false).status() == 200
    kill()
    start([])
    expect closed_year(1, 2026).body == closed.body

    // The next year starts from the estimate.
    _ = receive(2, "2027-01-04", "1", "50")
    expect listed(preview(1), "fabrics", "last_price price estimated")[1] == "44.0000 50.0000 false"
  })
}

test "the rise is weighed by opening stock, and prices what's released and what's to buy" {
  with_server(() => {
    _ = old_wool([(1, 200, "40"), (2, 100, "40"), (3, 60, "25")], fabrics: 4)
    _ = (follow_rise(1), sell(3, in_june, "60"))
    expect figures(preview(1), "rise released_profit fabrics.2.estimated") == "null 1000.02 false"

    _ = (receive(1, in_june, "10", "44"), sell(1, in_june, "10"))
    _ = (receive(2, in_june, "500", "50"), sell(2, in_june, "500"))
    seen = preview(1)
    expect figures(seen, "rise released_profit") == "1.1500 1225.02"
    expect listed(seen, "purchases", "metres fabric_id price cost") == ["60.00 3 28.7500 1725.00"]

    _ = receive(3, in_june, "60", "28.75")
    restocked = preview(1)
    expect figures(restocked, "releases index") == "[] 10.3500"
    expect listed(restocked, "fabrics", "estimated") == ["false", "false", "false"]
  })
}

test "the fingerprint covers the rise, and a close saves even the greatest" {
  with_server(() => {
    _ = old_wool([(1, 300, "0.0001")], fabrics: 4)
    _ = (receive(1, in_june, "1", "1000000", confirmed: true), sell(1, in_june, "1"))
    first = preview(1)
    _ = follow_rise(1)
    expect refusal(close_as(first)) == "409 figures_differ" and close(1, 2026).status() == 200
    expect closed_year(1, 2026).body
      == report_in(first).replace(`"rise":null`, `"rise":10000000000.0000`)
  })
}

test "the rise applies at once to the warnings' second year" {
  with_server(() => {
    _ = old_wool([(1, 200, "40"), (2, 100, "40")], fabrics: 4)
    for (date, price) in [(in_june, "44"), ("2027-01-04", "55")] {
      _ = (receive(1, date, "1", price), sell(1, date, "1"))
    }

    _ = sell(2, "2027-01-04", "100")
    fields = "year released_profit purchase.price"
    expect listed(warnings(), "items", fields) == ["2027 3281.25 40.0000"]
    _ = follow_rise(1)
    expect listed(warnings(), "items", fields) == ["2027 4000.00 55.0000"]
  })
}

// Fabric 1 gives a rise of 1.1, and fabric 3 is new. Fabric 2 is unbought, and so cheap that its
// estimate is rounded a long way. Receiving it moves the rise, and so fabric 3's last price.
test "a purchase allows for the rise that its own receipt moves" {
  with_server(() => {
    (last_price, new_metres, metres, nearly, price, moved) = each(
      ("0.0015", "10", "735521.34", "735521.33", "0.0017", "1.1091"),
      ("0.0014", "10", "712350.72", "712350.71", "0.0015", "1.0926"),
      ("0.0014", "34.9", "0.01", "0", "0.0015", "1.0926"),
    )
    _ = old_wool([(1, 100, "40"), (2, 1_000_000, last_price)], fabrics: 4)
    _ = (follow_rise(1), receive(1, in_june, "1", "44"), sell(1, in_june, "1"))
    _ = (sell(2, in_june, "1000000"), receive(3, in_june, new_metres, "44"))
    seen = preview(1)
    expect listed(seen, "purchases", "fabric_id metres price") == ["2 {metres} {price}"]
    expect warnings().json_at("items.0.purchase") == seen.json_at("purchases.0")

    if nearly != "0" { expect receive(2, in_june, nearly, price).status() == 201 }
    expect preview(1).int_at("releases.size") == 1
    _ = receive(2, in_june, "0.01", price)
    expect figures(preview(1), "releases rise") == "[] {moved}"
  })
}

// ## Returns

test "a return keeps the layers that its sale would release, and leaves the price alone" {
  with_server(() => {
    tweed = old_wool()
    _ = receive(tweed, "2026-03-01", "100", "44")
    sale = sold(tweed, "2026-04-01", "130")
    first = preview(1)
    expect figures(first, "value released_profit") == "2050.00 870.00"

    back = take_back(sale, "2026-04-09", "30", hire("ann"))
    expect back.status() == 201
    expect back.body
      == `{"id":3,"kind":"return","sale_id":2,"fabric_id":1,"date":"2026-04-09","metres":30.00,`
        + `"recorded_by":2}`
    expect on_hand(tweed) == "300.00"
    expect figures(preview(1), "fabrics.0.price value index") == "44.0000 2500.00 8.8000"
    expect warnings().json_at("items") == "[]"
    expect refusal(close_as(first)) == "409 figures_differ"
  })
}

test "a return is listed beside its sale, and a retry isn't counted twice" {
  with_server(() => {
    sale = sell(old_wool(), "2026-09-14", "200")
    clerk = hire("ann").with_header("idempotency-key", "k")
    body = `{"sale_id":1,"date":"2026-09-20","metres":50,"reference":"CN-17"}`
    _ = simulate(only: [:lost_reply], () => clerk.post("/returns", body))
    back = clerk.post("/returns", body)
    expect back.status() == 201 and figures(back, "sale_id reference") == `1 "CN-17"`

    kill()
    start([])
    expect sale.body
      == `{"id":1,"kind":"sale","fabric_id":1,"date":"2026-09-14","metres":200.00,"recorded_by":1}`
    expect clerk.get("/entries").json_at("items") == "[{sale.body},{back.body}]"
    seen = preview(1)
    expect figures(seen, "value released_profit") == "750.00 4250.00"
    expect listed(seen, "purchases", "metres price") == ["50.00 40.0000", "150.00 40.0000"]
  })
}

test "a return leaves an unbought quality unbought" {
  with_server(() => {
    _ = old_wool([(1, 200, "40"), (2, 100, "40")], fabrics: 4)
    _ = (follow_rise(1), receive(1, in_june, "50", "44"), sell(1, in_june, "50"))
    expect take_back(sold(2, in_june, "100"), "2026-06-08", "40").status() == 201
    seen = preview(1)
    expect figures(seen, "rise fabrics.1.estimated fabrics.1.price") == "1.1000 true 44.0000"
    expect figures(seen, "value released_profit") == "1600.00 1740.00"
    expect listed(seen, "purchases", "metres fabric_id") == ["60.00 2"]
  })
}

test "a sale comes back in parts up to its length, and can't be removed before they are" {
  with_server(() => {
    sale = sold(old_wool(), "2026-05-01", "100")
    first = take_back(sale, "2026-05-03", "60").int_at("id")
    expect refusal(take_back(sale, "2026-05-02", "40.01")) == "409 over_returned"
    second = take_back(sale, "2026-05-02", "40").int_at("id")
    for part in [first, second] {
      expect refusal(remove(sale)) == "409 has_returns"
      expect remove(part).status() == 204
    }

    expect remove(sale).status() == 204 and on_hand(1) == "300.00"
  })
}

test "returned cloth can be sold from the return's date, and then the return has to stay" {
  with_server(() => {
    back = take_back(sold(old_wool(), "2026-05-01", "300"), "2026-05-10", "20").int_at("id")
    expect refusal(sell(1, "2026-05-09", "20")) == "409 not_enough_stock"
    expect sell(1, "2026-05-10", "20").status() == 201
    expect refusal(remove(back)) == "409 not_enough_stock"
    expect broken_by("delete from entry where id = {back}") == "stock_is_never_short"
  })
}

test "a return needs a sale, a length and a date within 365 days after it" {
  with_server(() => {
    bolt = receive(old_wool(), "2026-01-02", "10", "44").int_at("id")
    sale = sold(1, "2026-01-05", "100")
    for date in ["2026-01-04", "2027-01-06", "0000-01-01", "9999-12-31"] {
      expect refusal(take_back(sale, date, "5")) == "400 bad_return"
    }

    expect refusal(take_back(bolt, "2026-01-05", "5")) == "400 bad_return"
    for bad in ["0", "-1", "0.001", "1000000.01"] {
      expect take_back(sale, "2026-01-05", bad).status() == 400
    }

    for extra in [`"price":70`, "\"reference\":\"{"x".repeat(201)}\""] {
      body = "\{\"sale_id\":{sale},\"date\":\"2026-01-05\",\"metres\":5,{extra}}"
      expect accountant().post("/returns", body).status() == 400
    }

    expect take_back(99, "2026-01-05", "5").status() == 404
    back = take_back(sale, "2026-01-05", "5").int_at("id")
    expect refusal(take_back(back, "2026-01-05", "5")) == "400 bad_return"
    expect take_back(sale, "2027-01-05", "5").status() == 201
  })
}

test "a leap day counts among a return's 365 days" {
  with_server(() => {
    _ = receive(new_wool(2024), "2024-01-05", "10", "30")
    sale = sold(1, "2024-01-05", "10")
    expect refusal(take_back(sale, "2025-01-05", "1")) == "400 bad_return"
    expect take_back(sale, "2025-01-04", "1").status() == 201
  })
}

test "a closed year's sale can come back in an open year, on a date that has come" {
  with_server(() => {
    sale = sold(old_wool(), "2026-11-01", "100")
    early = take_back(sale, "2026-12-31", "10").int_at("id")
    closed = close(1, 2026)
    expect refusal(take_back(sale, "2026-12-31", "1")) == "409 year_closed"
    expect refusal(remove(early)) == "409 year_closed"
      and refusal(remove(sale)) == "409 year_closed"
    expect refusal(take_back(sale, "2027-03-02", "1")) == "400 future"
    expect refusal(take_back(sale, "2027-03-01", "90.01")) == "409 over_returned"
    expect take_back(sale, "2027-03-01", "90").status() == 201 and on_hand(1) == "300.00"

    // The cloth comes back, but the layer that it left doesn't.
    expect layers_in(preview(1)) == "1974=1000.00 1990=150.00 2027=3600.00"
    expect closed_year(1, 2026).body == closed.body
  })
}

test "a fabric that sold out last year comes back into the books at last year's price" {
  with_server(() => {
    _ = old_wool([(1, 200, "40"), (2, 160, "25")], fabrics: 4)
    sale = sold(2, "2026-12-01", "160")
    _ = (take_back(sale, "2027-01-04", "32"), sell(1, "2027-01-04", "30"))
    warned = warnings().json_at("items.0")
    expect close(1, 2026).json_at("value") == "1000.00"

    seen = preview(1)
    expect listed(seen, "fabrics", "opening closing last_price price")[1]
      == "0.00 32.00 25.0000 25.0000"
    expect figures(seen, "value current_cost") == "950.00 7600.00"
    expect warnings().json_at("items") == "[{warned}]"
    expect warnings().json_at("items.0.purchase.metres") == "10.00"
  })
}

test "a return restocks an empty pool, and can itself be sold and come back a year later" {
  with_server(() => {
    _ = receive(new_wool(2023), "2023-06-01", "10", "30")
    var sale = sold(1, "2023-06-01", "10")
    _ = (follow_rise(1, each(true, false)), close(1, 2023))
    for year in 2024..=2025 {
      expect take_back(sale, "{year}-0{2029 - year}-01", "4").status() == 201
      sale = sold(1, "{year}-06-01", "4")
      expect listed(close(1, year), "fabrics", "opening closing price") == ["0.00 0.00 30.0000"]
    }

    expect take_back(sale, "2026-05-01", "3").status() == 201
    expect layers_in(close(1, 2026)) == "2026=90.00" and on_hand(1) == "3.00"
  })
}

test "cloth that came back and was sold again still gives the next year its last price" {
  with_server(() => {
    _ = (new_wool(2024), add_fabric("Serge", 1), follow_rise(1))
    _ = (
      open_with(usual_layers, [(1, 200, "40"), (2, 100, "40")]),
      receive(1, "2024-06-01", "100", "40"),
    )
    sale = sold(2, "2024-06-01", "100")
    _ = (close(1, 2024), receive(1, "2025-06-01", "10", "60"), sell(1, "2025-06-01", "10"))
    came_back = each(false, true)
    if came_back {
      _ = (take_back(sale, "2025-01-10", "1"), sell(2, "2025-01-11", "1"))
    }

    _ = (close(1, 2025), receive(1, in_june, "10", "60"), receive(2, in_june, "150", "80"))
    _ = sell(1, in_june, "160")
    expect figures(preview(1), "fabrics.1.last_price value")
      == if came_back { "60.0000 2500.00" } else { "80.0000 5500.00" }
  })
}

// As in "a purchase allows for the rise that its own receipt moves", with fabric 4 too. That came
// back with no opening stock, and is estimated as a new fabric is, but its last price is fixed.
test "a purchase is just enough beside cloth that came back, or of that cloth" {
  with_server(() => {
    (quality, last_price, to_buy) = each((some("Harris"), "0.0015", 4), (none, "40", 2))
    _ = old_wool([(1, 100, "40"), (2, 1_000_000, "0.0015")], fabrics: 4)
    _ = receive(4, in_june, "5", last_price)
    sale = sold(4, in_june, "5")
    _ = (close(1, 2026), follow_rise(1), group([2, 4], quality))

    day = "2027-01-04"
    _ = (receive(1, day, "1", "44"), sell(1, day, "1"), sell(2, day, "1000000"))
    _ = (receive(3, day, "10", "44"), take_back(sale, day, "5"))
    seen = preview(1)
    expect listed(seen, "fabrics", "fabric_id estimated")
      == ["1 false", "2 true", "3 true", "4 true"]
    expect listed(seen, "purchases", "fabric_id price") == ["{to_buy} 0.0017"]

    metres = json.decode<Metres>(seen.json_at("purchases.0.metres"))
    expect receive(to_buy, day, "{metres - 0.01}", "0.0017").status() == 201
    expect preview(1).int_at("releases.size") == 1
    _ = receive(to_buy, day, "0.01", "0.0017")
    expect figures(preview(1), "releases rise") == "[] 1.1091"
  })
}

// Leaves a fabric with no cloth and no price, and only a sale that came back on its own day.
fn outlive_receipt(fabric: Int) {
  bolt = receive(fabric, in_june, "10", "30").int_at("id")
  expect take_back(sold(fabric, in_june, "10"), in_june, "10").status() == 201
  expect remove(bolt).status() == 204
}

test "a sale that came back on its own day can outlive its receipt, and then counts for nothing" {
  with_server(() => {
    _ = old_wool(fabrics: 4)
    seen = preview(1)
    outlive_receipt(2)
    expect preview(1).body == seen.body and warnings().json_at("items") == "[]"
    expect refusal(remove(3)) == "409 not_enough_stock"
    expect close_as(seen).status() == 200
  })
}

test "a closed year's entries hold their fabric in its pool, even if it has no line" {
  with_server(() => {
    _ = old_wool(fabrics: 4)
    outlive_receipt(2)
    expect listed(close(1, 2026), "fabrics", "fabric_id") == ["1"]
    silk = add_pool("Silk", 2026)
    expect refusal(regroup(2, silk)) == "409 year_closed"
    expect broken_by("update fabric set pool_id = {silk} where id = 2") == "moved_entries_were_open"
  })
}

// ## Races between routes

test "a sale, a removal and new opening figures that race leave no shortage" {
  with_server(() => {
    tweed = new_wool(2026)
    _ = open_with([one_layer], [one_holding])
    bolt = receive(tweed, "2026-02-01", "5", "40").int_at("id")
    statuses = simulate(only: [], () => tasks.map_index(3, i => match i {
      0 => sell(tweed, "2026-03-01", "5").status()
      1 => remove(bolt).status()
      else => open_with([], []).status()
    }))

    // Each takes 5 m of the 10, so any two can be done.
    expect [[409, 204, 200], [201, 409, 200], [201, 204, 409]].has([
      statuses[0],
      statuses[1],
      statuses[2],
    ])
    expect on_hand(tweed) == "0.00"
  })
}

test "when three clerks take back most of a sale at once, only one does" {
  with_server(() => {
    (sale, clerks) = (sold(old_wool(), in_june, "10"), [hire("ann"), hire("bo"), hire("cy")])
    replies = simulate(only: [], () => tasks.map_index(3, i => {
      take_back(sale, in_june, "6", clerks[i])
    }))

    refused = replies.filter(reply => reply.status() != 201).map(reply => refusal(reply))
    expect refused == ["409 over_returned", "409 over_returned"] and on_hand(1) == "296.00"
  })
}

test "a return that races its sale's removal either stops it or finds no sale" {
  with_server(() => {
    (sale, clerk) = (sold(old_wool(), in_june, "10"), hire("ann"))
    head_start = each(0ms, 5ms, 200ms)
    replies = simulate(only: [], () => tasks.map_index(2, i => {
      if i == 0 { return take_back(sale, in_june, "6", clerk) }
      wait(head_start)
      remove(sale)
    }))

    if replies[0].status() == 201 {
      expect refusal(replies[1]) == "409 has_returns" and on_hand(1) == "296.00"
    } else {
      expect (replies[0].status(), replies[1].status()) == (404, 204) and on_hand(1) == "300.00"
    }
  })
}

test "a return that races its sale's removal with its returns either goes too or finds no sale" {
  with_server(() => {
    (sale, clerk) = (sold(old_wool(), in_june, "10"), hire("ann"))
    _ = take_back(sale, in_june, "1")
    head_start = each(0ms, 5ms, 200ms)
    statuses = simulate(only: [], () => tasks.map_index(2, i => {
      if i == 0 { return take_back(sale, in_june, "6", clerk).status() }
      wait(head_start)
      remove_with_returns(sale).status()
    }))

    expect statuses == [201, 204] or statuses == [404, 204]
    expect entries_from(2026) == [] and on_hand(1) == "300.00"
  })
}

test "a return that races the close is either in the closed year or refused" {
  with_server(() => {
    (sale, clerk) = (sold(old_wool(), in_june, "10"), hire("ann"))
    seen = preview(1)
    head_start = each(0ms, 5ms, 200ms)
    replies = simulate(only: [], () => tasks.map_index(2, i => {
      if i == 0 { return close_as(seen) }
      wait(head_start)
      take_back(sale, in_june, "6", clerk)
    }))

    if replies[0].status() == 200 {
      expect refusal(replies[1]) == "409 year_closed" and on_hand(1) == "290.00"
    } else {
      expect refusal(replies[0]) == "409 figures_differ" and on_hand(1) == "296.00"
    }
  })
}

test "a receipt that races new opening prices is judged by the old ones or the new" {
  with_server(() => {
    _ = old_wool([(1, 200, "40"), (2, 100, "40")], first_year: 2025)
    clerk = hire("ann")
    head_start = each(0ms, 5ms, 200ms)
    statuses = simulate(only: [], () => tasks.map_index(3, i => {
      if i == 0 { return open_with(usual_layers, [(1, 200, "4000")]).status() }
      wait(head_start)
      receive(1, in_february, "1", if i == 1 { "4000" } else { "400" }, clerk).status()
    }))

    // 400 is unusual under both, and there's no moment at which the fabric has no price.
    expect statuses == [200, 201, 409] or statuses == [200, 409, 409]
    expect on_hand(1) == if statuses[1] == 201 { "201.00" } else { "200.00" }
  })
}

test "a write that races a new first year either stops it or goes by it" {
  set_time_limit(5m)
  with_server(() => {
    tweed = new_wool(2025)
    satin = add_fabric("Satin", add_pool("Silk", 2025))
    _ = receive(satin, in_february, "1", "9")
    seen = preview(1)
    (rival, head_start) = (each(0..4), each(0ms, 5ms, 200ms))
    statuses = simulate(only: [], () => tasks.map_index(2, i => {
      if i == 0 {
        wait(head_start)
        return set_first_year(1, 2026).status()
      }

      wait(5ms)
      match rival {
        0 => receive(tweed, in_february, "1", "9").status()
        1 => regroup(satin, 1).status()
        2 => close_as(seen).status()
        else => open_with([(2024, 10, 10)], [one_holding]).status()
      }
    }))

    has_moved = statuses[0] == 200
    expect has_moved or statuses[0] == 409
    expect accountant().get("/pools").int_at("items.0.first_year")
      == if has_moved { 2026 } else { 2025 }

    // Opening figures that come second are those of the new first year.
    expect if has_moved and rival < 3 { statuses[1] == 409 } else { statuses[1] < 300 }
    expect rival < 3 or preview(1).json_at("value") == "10.00"
  })
}

test "a fabric that moves as both pools close is in just one's closed year" {
  with_server(() => {
    (tweed, silk) = (new_wool(2026), add_pool("Silk", 2026))
    _ = receive(tweed, "2026-02-01", "10", "30")
    agreed = [agreeing_to(preview(1)), agreeing_to(preview(silk))]
    statuses = simulate(only: [], () => tasks.map_index(3, i => {
      if i == 2 { return regroup(tweed, silk).status() }
      close_with(i + 1, 2026, agreed[i]).status()
    }))

    has_moved = statuses[2] == 200
    expect statuses == if has_moved { [409, 409, 200] } else { [200, 200, 409] }
    if has_moved { _ = (close(1, 2026), close(silk, 2026)) }
    total = total_for(2026)
    expect total.json_at("value") == "300.00"
    expect total.json_at("pools.1.value") == if has_moved { "300.00" } else { "0.00" }
  })
}

test "settings that race the close either stop it or are left out of the closed year" {
  set_time_limit(5m)
  with_server(() => {
    _ = old_wool(fabrics: 4)
    _ = (receive(1, in_june, "10", "44"), receive(2, in_june, "10", "48"))
    seen = preview(1)
    head_start = each(0ms, 5ms, 20ms, 200ms)
    statuses = simulate(only: [], () => tasks.map_index(3, i => {
      if i == 0 { return close_as(seen).status() }
      wait(head_start)
      if i == 1 { set_quality(1, "Harris").status() } else { follow_rise(1).status() }
    }))

    saved = closed_year(1, 2026)
    if saved.status() == 404 {
      expect statuses == [409, 200, 200]
    } else {
      expect statuses == [200, 200, 200] and saved.body == report_in(seen)
    }

    expect preview(1).text_at("fabrics.0.quality") == "Harris"
    expect accountant().get("/pools").json_at("items.0.follow_rise") == "true"
  })
}

// ## Previews, warnings and closes of random books

test "a close saves just what its preview showed, and is refused only if that has changed" (
  earlier: Changes,
  since: Changes,
) {
  set_time_limit(5m)
  with_server(() => {
    set_up_books(earlier)
    seen = preview(1)
    for change in since { make(change) }
    latest = preview(1)
    reply = close_as(seen)
    saved = closed_year(1, 2025)
    if report_in(latest) == report_in(seen) {
      expect reply.status() == 200 and saved.body == report_in(seen)
    } else {
      expect reply.status() == 409 and reply.text_at("code") == "figures_differ"
      expect saved.status() == 404 and preview(1).body == latest.body
    }
  })
}

test "neither setting changes a closed year" (changes: Changes, before: Settings, after: Settings) {
  set_time_limit(5m)
  with_server(() => {
    set_up_books(changes)
    opened = closed_year(1, 2024)
    make(:settings(before))
    closed = close(1, 2025)
    make(:settings(after))
    expect closed_year(1, 2024).body == opened.body
    expect closed_year(1, 2025).body == closed.body
  })
}

test "a return never moves a price or the rise" (
  changes: Changes,
  chosen: Settings,
  fabric: Either,
  is_next_year: Bool,
) {
  set_time_limit(5m)
  with_server(() => {
    set_up_books(changes)
    make(:settings(chosen))
    _ = receive(fabric, "2025-12-31", "1", "25")
    sale = sold(fabric, "2025-12-31", "1")
    if is_next_year { _ = (close(1, 2025), close(2, 2025)) }
    before = [preview(1), preview(2)]
    expect take_back(sale, if is_next_year { "2026-01-01" } else { "2025-12-31" }, "1").status()
      == 201

    fields = "fabric_id last_price price estimated"
    for at, seen in before {
      after = preview(at + 1)
      expect after.json_at("rise") == seen.json_at("rise")
      expect Set.of(listed(after, "fabrics", fields))
        .has_all(Set.of(listed(seen, "fabrics", fields)))
    }
  })
}

fn warnings_of(year: Int) -> List<Text> { warnings_in(warnings(), "year", year) }

// The warnings that have some value in a field, each as its JSON.
fn warnings_in(warned: Reply, field: Str, value: Int) -> List<Text> {
  paths_in(warned, "items")
    .filter(item => warned.int_at("{item}.{field}") == value)
    .map(item => warned.json_at(item))
}

test "closing a year changes nothing in the next year's warnings" (changes: Changes, sold: Few) {
  set_time_limit(5m)
  with_server(() => {
    set_up_books(changes)
    for fabric in 1..=2 { _ = sell(fabric, "2026-12-31", "{sold}") }
    early = warnings_of(2026)
    for pool in 1..=2 {
      expect close(pool, 2025).status() == 200 and warnings_of(2026) == early
    }

    expect early.size == [1, 2].count(pool => preview(pool).int_at("releases.size") > 0)
  })
}

// A receipt with the least or the greatest length and price, which may be sold again at once.
data Extreme { fabric: Either, day: Day, is_short: Bool, is_cheap: Bool, is_sold: Bool }
type Extremes = List<Extreme> where 1 <= it.size <= 3

test "each year is left out just if it can't be previewed, and no pool hides another's warning" (
  changes: Changes,
  extremes: Extremes,
  chosen: Settings,
) {
  set_time_limit(5m)
  with_server(() => {
    set_up_books(changes)
    make(:settings(chosen))
    linen = add_fabric("Linen", add_pool("Linen", 2025))
    _ = open_with([one_layer], [(3, 5, "40")], 3)
    for day in Day.all { _ = sell(linen, day.date, "1") }
    of_linen = warnings_in(warnings(), "pool_id", 3)
    expect of_linen.size == 2

    for extreme in extremes {
      metres = if extreme.is_short { "0.01" } else { "1000000" }
      price = if extreme.is_cheap { "0.0001" } else { "1000000" }
      _ = receive(extreme.fabric, extreme.day.date, metres, price, confirmed: true)
      if extreme.is_sold { _ = sell(extreme.fabric, "2026-12-31", metres) }
    }

    warned = warnings()
    expect warned.status() == 200 and warnings_in(warned, "pool_id", 3) == of_linen

    // A year is closed to preview the next, so that's only done if it could be previewed itself.
    left_out = listed(warned, "left_out", "pool_id year")
    expect left_out.is_sorted() and not left_out.any(year => year.starts_with("3"))
    for pool in 1..=2 {
      for year in 2025..=2026 {
        seen = preview(pool)
        expect left_out.has("{pool} {year}") == (seen.status() == 422)
        releases = seen.status() == 200 and seen.int_at("releases.size") > 0
        expect listed(warned, "items", "pool_id year").has("{pool} {year}") == releases
        if seen.status() == 422 { break }
        expect close_as(seen).status() == 200
      }
    }
  })
}

// The new year comes up to 14 hours earlier or 12 hours later than in UTC, so these span it.
type Hours = Int where -15 <= it <= 13

test "a warning asks for a receipt exactly while its year is too early to close" (hours: Hours) {
  set_time_limit(5m)
  with_server(() => {
    tweed = old_wool()
    _ = (sell(tweed, "2026-03-01", "1"), sell(tweed, "2027-03-01", "1"))
    new_year = time.parse("2028-01-01T00:00:00Z") else never
    late_by = 1h * hours + each(-10s, 0s)
    move_clock(new_year + late_by - Clock.now())

    // The later year's warning has the greater age.
    warned = warnings()
    for (year, item) in [(2026, "items.1"), (2027, "items.0")] {
      is_over = close(1, year).status() == 200
      expect is_over == (year == 2026 or late_by >= 0s)
      expect warned.text_at("{item}.message").contains("Receiving") == not is_over
      expect warned.json_at("{item}.year_ended") == "{is_over}"
    }
  })
}
