// Recording receipts and sales, and removing entries.
import ../main { with_server }
import ./random_books { Changes, Day, Either, set_up_books }
import ./shop {
  accountant, close, entries_from, hire, in_june, new_wool, old_wool, on_hand, receive, refusal,
  remove, remove_with_returns, sell, sold, take_back, with_token,
}

with main

test "a clerk records receipts and sales, and can remove a mistake" {
  with_server(() => {
    (tweed, clerk) = (new_wool(2026), hire("ann"))
    expect receive(tweed, "2026-02-01", "50", "31.5", clerk).int_at("recorded_by") == 2
    mistake = sell(tweed, "2026-03-01", "32.5", clerk).int_at("id")
    expect sell(tweed, "2026-02-10", "3.25", clerk).status() == 201
    expect on_hand(tweed) == "14.25"

    found = clerk.get("/entries?fabric_id={tweed}&from=2026-02-10&to=2026-03-01")
    expect found.int_at("items.size") == 2 and found.int_at("items.1.id") == mistake
    expect clerk.delete("/entries/{mistake}").status() == 204
    expect on_hand(tweed) == "46.75"
  })
}

test "an entry needs a fabric, a length, a price and a date in the open books" {
  with_server(() => {
    tweed = new_wool(2026)
    expect receive(9, "2026-02-01", "1", "1").status() == 404
    for bad in ["0", "-1", "0.00001", "1000000.01"] {
      expect receive(tweed, "2026-02-01", bad, "1").status() == 400
      expect receive(tweed, "2026-02-01", "1", bad).status() == 400
      expect sell(tweed, "2026-02-01", bad).status() == 400
    }

    expect refusal(receive(tweed, "2025-12-31", "1", "1")) == "409 year_closed"
    expect refusal(receive(tweed, "2027-03-02", "1", "1")) == "400 future"
    expect receive(tweed, "2027-03-01", "1", "1").status() == 201
  })
}

test "stock is never short on any day" {
  with_server(() => {
    tweed = new_wool(2026)
    first = receive(tweed, "2026-02-01", "10", "30").int_at("id")
    expect refusal(sell(tweed, "2026-01-31", "1")) == "409 not_enough_stock"
    expect refusal(sell(tweed, "2026-02-01", "10.01")) == "409 not_enough_stock"
    expect sell(tweed, "2026-04-01", "10").status() == 201
    expect receive(tweed, "2026-05-01", "99", "30").status() == 201

    // There's cloth on this day and at the end, but April's sale would be left short.
    expect refusal(sell(tweed, "2026-03-01", "1")) == "409 not_enough_stock"
    expect refusal(remove(first)) == "409 not_enough_stock"
    expect on_hand(tweed) == "99.00"
  })
}

test "a shortage names its first day as dates are written everywhere else" {
  with_server(() => {
    tweed = new_wool(2026)
    _ = (receive(tweed, "2026-01-01", "10", "30"), sell(tweed, "2026-02-01", "10"))
    expect sell(tweed, "2026-01-05", "1").text_at("error")
      == "fabric 1 would be short on 2026-02-01"
  })
}

// ## Retries

test "a retry isn't counted twice, even if a reply is lost" {
  with_server(() => {
    (tweed, clerk) = (new_wool(2026), accountant().with_header("idempotency-key", "k"))
    _ = simulate(only: [:lost_reply], () => receive(tweed, "2026-02-01", "10", "30", clerk))
    expect receive(tweed, "2026-02-01", "10", "30", clerk).status() == 201
    expect on_hand(tweed) == "10.00"
  })
}

test "a retry isn't counted twice if the clerk has been given a new token since" {
  with_server(() => {
    (tweed, before) = (new_wool(2026), hire("ann").with_header("idempotency-key", "k"))
    first = receive(tweed, "2026-02-01", "10", "30", before)
    token = accountant().post("/accounts/2/token", "").text_at("token")
    after = with_token("ann", token).with_header("idempotency-key", "k")
    expect receive(tweed, "2026-02-01", "10", "30", after).body == first.body
    expect on_hand(tweed) == "10.00"
  })
}

// ## Removing a sale with its returns

test "a sale and a return that block each other's removal can go together" {
  with_server(() => {
    bolt = receive(new_wool(2026), "2026-02-01", "10", "30").int_at("id")
    sale = sold(1, "2026-03-01", "10")
    back = take_back(sale, "2026-03-01", "10").int_at("id")
    expect remove(bolt).status() == 204
    expect refusal(remove(sale)) == "409 has_returns"
    expect refusal(remove(back)) == "409 not_enough_stock"

    expect remove_with_returns(sale, hire("ann")).status() == 204
    expect accountant().get("/entries").json_at("items") == "[]"
  })
}

test "a sale goes with its returns in any year, unless its own year is closed" {
  with_server(() => {
    _ = old_wool([(1, 200, "40"), (2, 100, "40")], first_year: 2025)
    first = sold(2, "2025-12-01", "100")
    _ = (take_back(first, "2025-12-10", "30"), take_back(first, "2026-01-10", "20"))
    second = sold(2, "2026-02-01", "50")
    if each(false, true) {
      expect close(1, 2025).status() == 200
      expect refusal(remove_with_returns(first)) == "409 year_closed"
      expect entries_from(2025).size == 4
    } else {
      expect remove_with_returns(first).status() == 204
      expect entries_from(2025) == [second] and on_hand(2) == "50.00"
    }
  })
}

test "with_returns makes no difference to a receipt or a return, and has to be true" {
  with_server(() => {
    bolt = receive(new_wool(2026), in_june, "10", "30").int_at("id")
    sale = sold(1, in_june, "10")
    parts = ["1", "2"].map(metres => take_back(sale, in_june, metres).int_at("id"))
    expect refusal(remove_with_returns(bolt)) == "409 not_enough_stock"
    expect remove_with_returns(99).status() == 404
    expect refusal(accountant().delete("/entries/{sale}?with_returns=false")) == "409 has_returns"
    expect accountant().delete("/entries/{sale}?with_returns=maybe").status() == 400
    expect remove_with_returns(parts[0]).status() == 204
    expect entries_from(2026) == [bolt, sale, parts[1]]
  })
}

test "whatever has been recorded in the open years can all be removed again" (
  changes: Changes,
  fabric: Either,
  day: Day,
  closes: Bool,
) {
  set_time_limit(5m)
  with_server(() => {
    set_up_books(changes)
    _ = receive(fabric, day.date, "4", "10", confirmed: true)
    _ = take_back(sold(fabric, day.date, "4"), day.date, "4")
    if closes { _ = (close(1, 2025), close(2, 2025)) }
    open_year = if closes { 2026 } else { 2025 }
    closed_count = entries_from(2025).size - entries_from(open_year).size

    // Removing what can go singly comes first, since that's what leaves entries in a knot.
    for entry in entries_from(open_year) { _ = remove(entry) }
    var left = entries_from(open_year)
    while not left.is_empty() {
      expect left.any(entry => remove_with_returns(entry).status() == 204)
      left = entries_from(open_year)
    }

    expect entries_from(2025).size == closed_count
  })
}
