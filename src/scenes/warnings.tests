// The warnings of old layers that are about to be released.
import time
import server/scenarios { Reply, move_clock }
import ../main { with_server }
import ./random_books { Changes, Day, Either, Few, Settings, make, set_up_books }
import ./shop {
  add_fabric, add_pool, close, close_as, close_with, figures, in_february, in_june, listed,
  new_wool, old_wool, old_wool_in_three_layers, one_layer, open_with, paths_in, preview, receive,
  refusal, remove, sell, sold, usual_layers, warnings,
}

with main

test "a warning stands for each pool that's run down, oldest first, until it's restocked" {
  with_server(() => {
    (tweed, _) = old_wool_in_three_layers()
    satin = add_fabric("Satin", add_pool("Silk", 2025))
    _ = (receive(satin, "2025-01-01", "10", "90"), close(2, 2025))
    expect warnings().body == `{"items":[],"left_out":[]}`

    _ = (receive(satin, "2026-01-01", "1", "80"), sell(satin, "2026-03-01", "5"))
    _ = sell(tweed, "2026-03-01", "150")
    warned = warnings()
    expect warned.int_at("items.0.age") == 52
      and warned.json_at("items.1.released_profit") == "-40.00"
    expect warned.text_at("items.0.message")
      == "Closing 2026 would release Wool costs from as far "
        + "back as 1974, and raise profit by 3,850.00. 2026 has ended, and keeping every layer "
        + "needed 150.00 m more of fabric 1 by 2026-12-31."
    expect warned.text_at("items.1.message").contains("lower profit by 40.00.")
    expect warnings(min_age: 52).int_at("items.size") == 1

    _ = receive(tweed, "2026-12-31", "150", "55")
    expect warnings(min_age: 2).int_at("items.size") == 0
  })
}

test "this year's sales raise a warning while last year is open" {
  with_server(() => {
    tweed = old_wool()
    _ = sell(tweed, "2027-01-04", "290")
    warned = warnings()
    expect warned.int_at("items.size") == 1 and warned.int_at("items.0.year") == 2027
    expect warned.int_at("items.0.oldest_layer") == 1974 and warned.int_at("items.0.age") == 53
    expect warned.json_at("items.0.released_profit") == "9150.00"
    expect warned.json_at("items.0.year_ended") == "false"
    expect warned.text_at("items.0.message")
      == "Closing 2027 would release Wool costs from as far back as 1974, and raise profit by "
        + "9,150.00. Receiving 290.00 m of fabric 1 by 2027-12-31 would keep every layer."
    expect preview(1).int_at("year") == 2026

    _ = receive(tweed, "2027-01-05", "290", "40")
    expect warnings().int_at("items.size") == 0
  })
}

test "a warning for a year that has ended doesn't ask for a receipt" {
  with_server(() => {
    tweed = old_wool()
    _ = (receive(tweed, "2026-03-02", "50", "44"), sell(tweed, "2026-09-14", "200"))
    warned = warnings()
    expect warned.int_at("items.size") == 1 and warned.json_at("items.0.year_ended") == "true"
    expect warned.json_at("items.0.purchase.metres") == "150.00"
    expect warned.text_at("items.0.message")
      == "Closing 2026 would release Wool costs from as far back as 1974, and raise profit by "
        + "4,850.00. 2026 has ended, and keeping every layer needed 150.00 m more of fabric 1 by "
        + "2026-12-31."
  })
}

test "a pool can have two warnings, and closing its first year leaves the second as it was" {
  with_server(() => {
    tweed = old_wool()
    _ = (receive(tweed, "2026-03-02", "50", "44"), sell(tweed, "2026-09-14", "200"))
    last_year = warnings().json_at("items.0")
    _ = sell(tweed, "2027-01-04", "100")
    both = warnings()
    expect both.int_at("items.size") == 2 and both.json_at("items.1") == last_year
    expect both.int_at("items.0.year") == 2027 and both.int_at("items.0.age") == 53
    expect both.json_at("items.0.released_profit") == "3900.00"
    expect both.json_at("items.0.purchase")
      == `{"keeps_year":1974,"fabric_id":1,"metres":100.00,`
        + `"price":44.0000,"cost":4400.00,"receive_by":"2027-12-31"}`

    this_year = "[{both.json_at("items.0")}]"
    expect warnings(min_age: 53).json_at("items") == this_year
    expect close(1, 2026).status() == 200 and warnings().json_at("items") == this_year
  })
}

test "warnings cover two years of each pool, by age and then by pool" {
  with_server(() => {
    for name in ["Wool", "Silk"] {
      pool = add_pool(name, 2025)
      fabric = add_fabric(name, pool)
      _ = open_with([one_layer], [(fabric, 5, "40")], pool)
      for year in 2025..=2027 { _ = sell(fabric, "{year}-01-01", "1") }
    }

    expect listed(warnings(), "items", "pool_id year") == ["1 2026", "2 2026", "1 2025", "2 2025"]
    _ = close(2, 2025)
    expect listed(warnings(), "items", "pool_id year") == ["2 2027", "1 2026", "2 2026", "1 2025"]
  })
}

test "the next year's warning can be for a layer that the open year has yet to add" {
  with_server(() => {
    tweed = new_wool(2026)
    _ = (receive(tweed, "2026-12-31", "10", "30"), sell(tweed, "2027-01-01", "4"))
    expect listed(warnings(), "items", "pool_id year") == ["1 2027"]
    expect warnings().int_at("items.0.oldest_layer") == 2026
  })
}

fn warnings_of(year: Int) -> List<Text> { warnings_in(warnings(), "year", year) }

// The warnings that have some value in a field, each as its JSON.
fn warnings_in(warned: Reply, field: Str, value: Int) -> List<Text> {
  paths_in(warned, "items")
    .filter(item => warned.int_at("{item}.{field}") == value)
    .map(item => warned.json_at(item))
}

test "closing a year changes nothing in the next year's warnings" (changes: Changes, sold: Few) {
  set_time_limit(5m)
  with_server(() => {
    set_up_books(changes)
    for fabric in 1..=2 { _ = sell(fabric, "2026-12-31", "{sold}") }
    early = warnings_of(2026)
    for pool in 1..=2 {
      expect close(pool, 2025).status() == 200 and warnings_of(2026) == early
    }

    expect early.size == [1, 2].count(pool => preview(pool).int_at("releases.size") > 0)
  })
}

// The new year comes up to 14 hours earlier or 12 hours later than in UTC, so these span it.
type Hours = Int where -15 <= it <= 13

test "a warning asks for a receipt exactly while its year is too early to close" (hours: Hours) {
  set_time_limit(5m)
  with_server(() => {
    tweed = old_wool()
    _ = (sell(tweed, "2026-03-01", "1"), sell(tweed, "2027-03-01", "1"))
    new_year = time.parse("2028-01-01T00:00:00Z") else never
    late_by = 1h * hours + each(-10s, 0s)
    move_clock(new_year + late_by - Clock.now())

    // The later year's warning has the greater age.
    warned = warnings()
    for (year, item) in [(2026, "items.1"), (2027, "items.0")] {
      is_over = close(1, year).status() == 200
      expect is_over == (year == 2026 or late_by >= 0s)
      expect warned.text_at("{item}.message").contains("Receiving") == not is_over
      expect warned.json_at("{item}.year_ended") == "{is_over}"
    }
  })
}

// ## Years that are left out

test "the warnings leave out a year that's over a trillion and the next, if they cover them" {
  with_server(() => {
    (tweed, year) = (new_wool(2025), each(2025, 2026, 2027))
    _ = receive(tweed, "{year}-02-01", "1000000", "1000000")
    expect warnings().json_at("left_out") == "[]"
    _ = receive(tweed, "{year}-02-01", "0.01", "1000000")
    expect listed(warnings(), "left_out", "year").join(" ")
      == ["2025 2026", "2026", ""][year - 2025]
    expect listed(warnings(), "items", "pool_id year") == []
    expect preview(1).status() == if year == 2025 { 422 } else { 200 }
  })
}

test "a pool that's over a trillion hides no warning but its own, and its years are listed" {
  with_server(() => {
    _ = old_wool([(1, 200, "40"), (2, 100, "40")], first_year: 2025)
    linen = add_fabric("Linen", add_pool("Linen", 2026))
    _ = open_with(usual_layers, [(linen, 300, "40")], 2)
    _ = (sell(2, "2025-03-01", "100"), sell(linen, "2026-03-01", "200"))
    before = warnings()
    expect listed(before, "items", "pool_id year released_profit")
      == ["2 2026 6000.00", "1 2025 2500.00"]

    huge = receive(1, "2026-02-01", "1000000", "1000000", confirmed: true).int_at("id")
    expect warnings().status() == 200 and warnings().json_at("items") == before.json_at("items")
    expect before.json_at("left_out") == "[]"
    expect warnings().json_at("left_out") == `[{"pool_id":1,"year":2026}]`
    expect warnings(min_age: 100).body == `{"items":[],"left_out":[{"pool_id":1,"year":2026}]}`

    _ = (remove(huge), receive(1, "2025-02-01", "1000000", "1000000", confirmed: true))
    expect warnings().json_at("items") == "[{before.json_at("items.0")}]"
    expect listed(warnings(), "left_out", "pool_id year") == ["1 2025", "1 2026"]
    expect refusal(preview(1)) == "422 too_large"
    agreed = `{"value":0,"released_profit":0,"fingerprint":""}`
    expect refusal(close_with(1, 2025, agreed)) == "422 too_large"
  })
}

test "a year whose purchase is over a trillion is left out, and the next is still warned of" {
  with_server(() => {
    _ = old_wool([(1, 900_000, "0.0001"), (2, 2, "40"), (3, 1, "40")], fabrics: 4)
    _ = (receive(1, in_june, "1", "1000000", confirmed: true), sell(1, in_june, "900001"))
    _ = (sell(2, in_june, "2"), sell(3, "2027-01-04", "1"))
    expect refusal(preview(1)) == "422 too_large"
    expect listed(warnings(), "left_out", "year") == ["2026"]
    expect listed(warnings(), "items", "pool_id year") == ["1 2027"]
  })
}

test "a year that's left out for its purchase can be previewed with another fabric, and closed" {
  with_server(() => {
    _ = old_wool([(1, 900_000, "0.0001"), (2, 2, "40")], first_year: 2025)
    _ = receive(1, in_february, "1", "1000000", confirmed: true)
    _ = (sold(1, in_february, "900001"), sold(2, in_february, "2"))
    expect refusal(preview(1)) == "422 too_large"
    expect listed(warnings(), "left_out", "pool_id year") == ["1 2025"]

    seen = preview(1, buying: 2)
    expect figures(seen, "value released_profit") == "0.00 899999997580.00"
    expect listed(seen, "purchases", "metres") == ["2.84", "4.25"]
    expect close_as(seen).status() == 200
  })
}

// A receipt with the least or the greatest length and price, which may be sold again at once.
data Extreme { fabric: Either, day: Day, is_short: Bool, is_cheap: Bool, is_sold: Bool }
type Extremes = List<Extreme> where 1 <= it.size <= 3

test "each year is left out just if it can't be previewed, and no pool hides another's warning" (
  changes: Changes,
  extremes: Extremes,
  chosen: Settings,
) {
  set_time_limit(5m)
  with_server(() => {
    set_up_books(changes)
    make(:settings(chosen))
    linen = add_fabric("Linen", add_pool("Linen", 2025))
    _ = open_with([one_layer], [(3, 5, "40")], 3)
    for day in Day.all { _ = sell(linen, day.date, "1") }
    of_linen = warnings_in(warnings(), "pool_id", 3)
    expect of_linen.size == 2

    for extreme in extremes {
      metres = if extreme.is_short { "0.01" } else { "1000000" }
      price = if extreme.is_cheap { "0.0001" } else { "1000000" }
      _ = receive(extreme.fabric, extreme.day.date, metres, price, confirmed: true)
      if extreme.is_sold { _ = sell(extreme.fabric, "2026-12-31", metres) }
    }

    warned = warnings()
    expect warned.status() == 200 and warnings_in(warned, "pool_id", 3) == of_linen

    // A year is closed to preview the next, so that's only done if it could be previewed itself.
    left_out = listed(warned, "left_out", "pool_id year")
    expect left_out.is_sorted() and not left_out.any(year => year.starts_with("3"))
    for pool in 1..=2 {
      for year in 2025..=2026 {
        seen = preview(pool)
        expect left_out.has("{pool} {year}") == (seen.status() == 422)
        releases = seen.status() == 200 and seen.int_at("releases.size") > 0
        expect listed(warned, "items", "pool_id year").has("{pool} {year}") == releases
        if seen.status() == 422 { break }
        expect close_as(seen).status() == 200
      }
    }
  })
}
