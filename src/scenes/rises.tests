// With follow_rise, new and unbought qualities are priced by the pool's rise.
import server/scenarios { kill, start }
import ../main { with_server }
import ./shop {
  accountant, add_pool, close, close_as, closed_year, figures, follow_rise, hire, in_june, listed,
  old_wool, preview, receive, refusal, report_in, sell, warnings,
}

with main

test "only an accountant has a pool follow its rise, and a clerk sees whether it does" {
  with_server(() => {
    (wool, _, clerk) = (add_pool("Wool", 2026), add_pool("Silk", 2026), hire("ann"))
    expect follow_rise(wool).body
      == `{"id":1,"name":"Wool","first_year":2026,"open_year":2026,"follow_rise":true}`
    expect follow_rise(wool, false, clerk).status() == 403 and follow_rise(99).status() == 404
    for bad in [`{"follow_rise":"yes"}`, `{"follow_rise":null}`, `{}`] {
      expect accountant().put("/pools/1/pricing", bad).status() == 400
    }

    expect listed(clerk.get("/pools"), "items", "follow_rise") == ["true", "false"]
    expect follow_rise(wool, false).json_at("follow_rise") == "false"
    expect listed(clerk.get("/pools"), "items", "follow_rise") == ["false", "false"]
  })
}

test "new and unbought fabrics follow the pool's rise, and a close saves that for good" {
  with_server(() => {
    _ = old_wool([(1, 200, "40"), (2, 100, "40")], fabrics: 4)
    _ = (receive(1, in_june, "50", "44"), sell(1, in_june, "50"))
    _ = (sell(2, in_june, "100"), receive(3, in_june, "100", "44"))
    expect figures(preview(1), "value rise") == "2925.81 null"

    _ = follow_rise(1)
    seen = preview(1)
    expect figures(seen, "rise value index") == "1.1000 2500.00 8.8000"
    expect listed(seen, "fabrics", "last_price price estimated")
      == ["40.0000 44.0000 false", "40.0000 44.0000 true", "40.0000 44.0000 true"]

    closed = close_as(seen)
    expect closed.body == report_in(seen) and follow_rise(1, false).status() == 200
    kill()
    start([])
    expect closed_year(1, 2026).body == closed.body

    // The next year starts from the estimate.
    _ = receive(2, "2027-01-04", "1", "50")
    expect listed(preview(1), "fabrics", "last_price price estimated")[1] == "44.0000 50.0000 false"
  })
}

test "the rise is weighed by opening stock, and prices what's released and what's to buy" {
  with_server(() => {
    _ = old_wool([(1, 200, "40"), (2, 100, "40"), (3, 60, "25")], fabrics: 4)
    _ = (follow_rise(1), sell(3, in_june, "60"))
    expect figures(preview(1), "rise released_profit fabrics.2.estimated") == "null 1000.02 false"

    _ = (receive(1, in_june, "10", "44"), sell(1, in_june, "10"))
    _ = (receive(2, in_june, "500", "50"), sell(2, in_june, "500"))
    seen = preview(1)
    expect figures(seen, "rise released_profit") == "1.1500 1225.02"
    expect listed(seen, "purchases", "metres fabric_id price cost") == ["60.00 3 28.7500 1725.00"]

    _ = receive(3, in_june, "60", "28.75")
    restocked = preview(1)
    expect figures(restocked, "releases index") == "[] 10.3500"
    expect listed(restocked, "fabrics", "estimated") == ["false", "false", "false"]
  })
}

test "the fingerprint covers the rise, and a close saves even the greatest" {
  with_server(() => {
    _ = old_wool([(1, 300, "0.0001")], fabrics: 4)
    _ = (receive(1, in_june, "1", "1000000", confirmed: true), sell(1, in_june, "1"))
    first = preview(1)
    _ = follow_rise(1)
    expect refusal(close_as(first)) == "409 figures_differ" and close(1, 2026).status() == 200
    expect closed_year(1, 2026).body
      == report_in(first).replace(`"rise":null`, `"rise":10000000000.0000`)
  })
}

test "the rise applies at once to the warnings' second year" {
  with_server(() => {
    _ = old_wool([(1, 200, "40"), (2, 100, "40")], fabrics: 4)
    for (date, price) in [(in_june, "44"), ("2027-01-04", "55")] {
      _ = (receive(1, date, "1", price), sell(1, date, "1"))
    }

    _ = sell(2, "2027-01-04", "100")
    fields = "year released_profit purchase.price"
    expect listed(warnings(), "items", fields) == ["2027 3281.25 40.0000"]
    _ = follow_rise(1)
    expect listed(warnings(), "items", fields) == ["2027 4000.00 55.0000"]
  })
}
