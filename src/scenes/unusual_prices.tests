// A receipt whose price is far from the last has to be confirmed.
import json
import server/scenarios { Reply }
import ../amounts { PerMetre }
import ../main { with_server }
import ./random_books { Changes, Either, Few, Settings, make, set_up_books }
import ./shop {
  accountant, add_fabric, add_pool, close, closed_year, figures, follow_rise, group, hire,
  in_february, in_june, listed, old_wool, on_hand, paths_in, preview, receive, refusal, sell, sold,
}

with main

// Sells the swatch and closes 2025. Returns 2026's figures once the rest of fabric 2 is sold.
fn sell_out_after_swatch() -> Text {
  expect sell(2, "2025-02-02", "0.10").status() == 201 and close(1, 2025).status() == 200
  expect sell(2, "2026-03-01", "100").status() == 201
  figures(preview(1), "value released_profit")
}

test "a swatch at a token price is refused, and at the usual price hides no release" {
  with_server(() => {
    _ = old_wool([(1, 200, "40"), (2, 100, "40")], first_year: 2025)
    for by in [hire("ann"), accountant()] {
      reply = receive(2, "2025-02-01", "0.10", "0.01", by)
      expect reply.status() == 409 and reply.text_at("code") == "unusual_price"
    }

    expect accountant().get("/entries").json_at("items") == "[]"
    expect receive(2, "2025-02-01", "0.10", "40").status() == 201
    expect sell_out_after_swatch() == "1000.00 2500.00"
  })
}

test "a swatch that's confirmed is taken, and sets the next year's usual price" {
  with_server(() => {
    _ = old_wool([(1, 200, "40"), (2, 100, "40")], first_year: 2025)
    expect receive(2, "2025-02-01", "0.10", "0.01", confirmed: true).status() == 201
    expect sell_out_after_swatch() == "2499.43 0.44"
    expect refusal(receive(2, "2026-04-01", "1", "40")) == "409 unusual_price"
  })
}

test "a price past a fifth or five times the last needs confirming, and other refusals come first" {
  with_server(() => {
    _ = old_wool([(1, 200, "40"), (2, 100, "40")], first_year: 2025)
    for price in ["8", "200"] { expect receive(1, in_february, "1", price).status() == 201 }
    for price in ["7.9999", "200.0001"] {
      clerk = hire(price).with_header("idempotency-key", "k")
      expect refusal(receive(1, in_february, "1", price, clerk)) == "409 unusual_price"
      expect receive(1, in_february, "1", price, clerk, confirmed: true).status() == 201
    }

    body = `{"fabric_id":1,"date":"2025-02-01","metres":1,"price":1,"confirm_price":false}`
    expect refusal(accountant().post("/receipts", body)) == "409 unusual_price"
    expect accountant().post("/receipts", body.replace("false", `"yes"`)).status() == 400
    expect refusal(receive(1, "2024-12-31", "1", "0.01")) == "409 year_closed"
    expect refusal(receive(1, "2027-03-02", "1", "0.01")) == "400 future"
    expect on_hand(1) == "204.00"
  })
}

test "a new fabric has the usual prices of its quality in its own pool, or none" {
  with_server(() => {
    _ = old_wool([(1, 200, "40"), (2, 100, "40")], first_year: 2025)
    expect receive(add_fabric("Flannel", 1), in_february, "1", "0.01").status() == 201
    (twill, satin) = (add_fabric("Twill", 1), add_fabric("Satin", add_pool("Silk", 2025)))
    group([1, twill, satin], "Harris")
    expect refusal(receive(twill, in_february, "1", "0.01")) == "409 unusual_price"
    expect receive(twill, in_february, "1", "44").status() == 201
    expect receive(satin, in_february, "1", "0.01").status() == 201
  })
}

test "a quality's limits come from its cheapest and its dearest fabric, even if they sold out" {
  with_server(() => {
    _ = old_wool([(1, 100, "10"), (2, 100, "1000")], fabrics: 4)
    _ = (sell(1, in_june, "100"), sell(2, in_june, "100"), close(1, 2026))
    group([1, 2, 3], "Harris")
    statuses = ["1.9999", "2", "100", "5000", "5000.0001"].map(price => {
      receive(3, "2027-01-04", "1", price).status()
    })

    expect statuses == [409, 201, 201, 201, 409]
  })
}

test "opening prices count only until the pool has closed a year" {
  with_server(() => {
    _ = old_wool([(1, 200, "40"), (2, 100, "40")], first_year: 2025)
    _ = (sold(2, "2025-03-01", "100"), close(1, 2025))
    expect refusal(receive(2, "2026-02-01", "1", "0.01")) == "409 unusual_price"
    expect listed(close(1, 2026), "fabrics", "fabric_id") == ["1"]
    expect receive(2, "2027-01-04", "1", "0.01").status() == 201
  })
}

test "an estimated price sets the next year's limits" {
  with_server(() => {
    _ = old_wool([(1, 200, "40"), (2, 100, "40")], first_year: 2025)
    _ = (follow_rise(1), receive(1, "2025-03-01", "10", "44"), sold(1, "2025-03-01", "10"))
    expect figures(close(1, 2025), "value fabrics.1.price fabrics.1.estimated")
      == "2500.00 44.0000 true"
    for price in ["8.80", "220"] { expect receive(2, in_june, "1", price).status() == 201 }
    for price in ["8.7999", "220.0001"] {
      expect refusal(receive(2, in_june, "1", price)) == "409 unusual_price"
    }
  })
}

// The prices of some fabrics in a report, in ten-thousandths.
fn prices_in(report: Reply, fabrics: [Int]) -> List<Int> {
  if report.status() == 404 { return [] }
  paths_in(report, "fabrics")
    .filter(line => fabrics.has(report.int_at("{line}.fabric_id")))
    .map(line => json.decode<PerMetre>(report.json_at("{line}.price")).units)
}

test "a receipt is taken unconfirmed exactly when it's within five times its quality's prices" (
  changes: Changes,
  closes: Few,
  chosen: Settings,
  fabric: Either,
) {
  set_time_limit(5m)
  with_server(() => {
    set_up_books(changes)
    latest = 2024 + min(closes, 2)
    for year in 2025..=latest { _ = (close(1, year), close(2, year)) }
    make(:settings(chosen))

    pool_of = [1, 2].map(id => accountant().get("/fabrics/{id}").int_at("pool_id"))
    are_kin = chosen.is_harris == [true, true] and pool_of[0] == pool_of[1]
    report = closed_year(pool_of[fabric - 1], latest)
    known = prices_in(report, [1, 2].filter(id => id == fabric or are_kin))

    // These are the least and the greatest price, and both sides of either fabric's limits.
    var tried: List<Int> = [1, 10_000_000_000]
    for price in prices_in(report, [1, 2]) {
      tried.extend([price.ceil_div(5) - 1, price.ceil_div(5), 5 * price, 5 * price + 1])
    }

    for price in tried {
      reply = receive(fabric, "2027-01-04", "1", "{PerMetre.units(price)}")
      is_usual = known.is_empty()
        or (known.any(usual => usual <= 5 * price) and known.any(usual => price <= 5 * usual))
      expect (reply.status() == 201) == is_usual
      expect is_usual or refusal(reply) == "409 unusual_price"
    }
  })
}
