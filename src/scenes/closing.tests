// A close saves just the figures that were previewed, for good.
import server/scenarios { kill, start, wait }
import ../main { with_server }
import ./random_books { Changes, Settings, make, set_up_books }
import ./shop {
  accountant, add_fabric, add_pool, agreeing_to, close, close_as, close_with, closed_year, figures,
  new_wool, old_wool, old_wool_in_three_layers, preview, receive, refusal, remove, report_in, sell,
  sold,
}

with main

test "years close once, in order, after they end and on the figures that were seen" {
  with_server(() => {
    tweed = new_wool(2026)
    stale = agreeing_to(preview(1))
    entry = receive(tweed, "2026-05-01", "100", "10").int_at("id")
    expect refusal(close_with(1, 2026, stale)) == "409 figures_differ"
    expect refusal(close(1, 2027)) == "409 earlier_year_open"
    expect close(1, 2026).status() == 200
    expect refusal(close(1, 2026)) == "409 year_closed"
    expect refusal(close(1, 2027)) == "409 year_not_over"

    expect refusal(sell(tweed, "2026-12-31", "1")) == "409 year_closed"
    expect refusal(remove(entry)) == "409 year_closed"
    expect refusal(sell(tweed, "2027-01-01", "100.01")) == "409 not_enough_stock"
  })
}

test "a price that's mistyped after the preview stops the close, until it's removed" {
  with_server(() => {
    tweed = old_wool()
    seen = preview(1)
    expect seen.json_at("value") == "2500.00" and seen.json_at("released_profit") == "0.00"
    bolt = receive(tweed, "2026-06-01", "1", "400", confirmed: true).int_at("id")
    sale = sold(tweed, "2026-06-01", "1")
    refused = close_as(seen)
    expect refused.status() == 409 and refused.text_at("code") == "figures_differ"
    expect accountant().get("/pools").int_at("items.0.open_year") == 2026

    _ = (remove(sale), remove(bolt))
    expect close_as(seen).json_at("index") == "8.0000"
  })
}

test "a price that's mistyped for a fabric that sold out stops the close, though no total moves" {
  with_server(() => {
    _ = old_wool()
    first = preview(1)
    serge = add_fabric("Serge", 1)
    _ = (receive(serge, "2026-06-01", "100", "400"), sell(serge, "2026-07-01", "100"))
    second = preview(1)
    expect second.json_at("current_cost") == "12000.00"
    for total in ["value", "released_profit", "current_cost"] {
      expect second.json_at(total) == first.json_at(total)
    }

    refused = close_as(first)
    expect refused.status() == 409 and refused.text_at("code") == "figures_differ"
    without = agreeing_to(second, ["value", "released_profit"])
    expect close_with(1, 2026, without).status() == 400
    closed = close_as(second)
    expect closed.status() == 200 and not closed.contains("fingerprint")
    expect closed_year(1, 2026).body == closed.body
  })
}

test "the right fingerprint doesn't make up for a wrong value or released profit" {
  with_server(() => {
    _ = old_wool()
    wrong = agreeing_to(preview(1)).replace(each(":2500.00", ":0.00"), ":0.01")
    expect refusal(close_with(1, 2026, wrong)) == "409 figures_differ"
  })
}

test "a fingerprint outlasts a restart, the choice of fabric, and other years' and pools' entries" {
  with_server(() => {
    (tweed, serge) = (old_wool(), add_fabric("Serge", 1))
    _ = receive(serge, "2026-06-01", "10", "40")
    seen = [tweed, serge].map(fabric => preview(1, buying: fabric))
    expect seen[0].text_at("fingerprint") == seen[1].text_at("fingerprint")

    expect sell(tweed, "2027-01-04", "5").status() == 201
    satin = add_fabric("Satin", add_pool("Silk", 2026))
    expect receive(satin, "2026-06-01", "10", "90").status() == 201
    kill()
    start([])
    expect close_as(seen[each(0, 1)]).json_at("value") == "2900.00"
  })
}

// README.md's example closes its year with this fingerprint.
test "a fingerprint is the same from one build to the next" {
  with_server(() => {
    tweed = old_wool()
    _ = (receive(tweed, "2026-03-02", "50", "44"), sell(tweed, "2026-09-14", "200"))
    _ = receive(tweed, "2026-12-18", "50", "44")
    expect figures(preview(1), "value released_profit") == "1000.00 2900.00"
    expect preview(1).text_at("fingerprint") == "27b05467e4e0efba74189c02481d93d0"
  })
}

test "a fingerprint is good only for its own pool and year" {
  with_server(() => {
    _ = (add_pool("Wool", 2025), add_pool("Silk", 2025))
    empty = agreeing_to(preview(1))
    expect refusal(close_with(2, 2025, empty)) == "409 figures_differ"
    expect close_with(1, 2025, empty).status() == 200
    expect refusal(close_with(1, 2026, empty)) == "409 figures_differ"
  })
}

test "whatever fails while a year closes, it's closed whole or not at all" {
  set_time_limit(5m)
  with_server(() => {
    (tweed, _) = old_wool_in_three_layers()
    _ = sell(tweed, "2026-03-01", "60")
    seen = preview(1)
    agreed = agreeing_to(seen)
    reply = simulate(() => close_with(1, 2026, agreed))

    // A close whose caller was cut off goes on, for up to a request's 30 s.
    wait(31s)
    if accountant().get("/pools").int_at("items.0.open_year") == 2026 {
      expect reply.end is not :status(200) and preview(1).body == seen.body
      expect close(1, 2026).status() == 200
    }

    saved = closed_year(1, 2026)
    expect seen.body.starts_with(saved.body.trim_suffix("}") + `,"purchases":`)
  })
}

test "a close saves just what its preview showed, and is refused only if that has changed" (
  earlier: Changes,
  since: Changes,
) {
  set_time_limit(5m)
  with_server(() => {
    set_up_books(earlier)
    seen = preview(1)
    for change in since { make(change) }
    latest = preview(1)
    reply = close_as(seen)
    saved = closed_year(1, 2025)
    if report_in(latest) == report_in(seen) {
      expect reply.status() == 200 and saved.body == report_in(seen)
    } else {
      expect reply.status() == 409 and reply.text_at("code") == "figures_differ"
      expect saved.status() == 404 and preview(1).body == latest.body
    }
  })
}

test "neither setting changes a closed year" (changes: Changes, before: Settings, after: Settings) {
  set_time_limit(5m)
  with_server(() => {
    set_up_books(changes)
    opened = closed_year(1, 2024)
    make(:settings(before))
    closed = close(1, 2025)
    make(:settings(after))
    expect closed_year(1, 2024).body == opened.body
    expect closed_year(1, 2025).body == closed.body
  })
}
