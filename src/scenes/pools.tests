// Pools, the fabrics in them, and the total over all of them.
import ../main { with_server }
import ./shop {
  accountant, add_fabric, add_pool, close, closed_year, figures, follow_rise, hire, layers_in,
  listed, new_wool, old_wool, old_wool_in_three_layers, one_layer, open_with, preview, receive,
  refusal, regroup, set_first_year, total_for,
}

with main

test "a pool has a name of its own, and a first year that has begun" {
  with_server(() => {
    _ = add_pool("Wool", 2027)
    add = accountant()
    expect refusal(add.post("/pools", `{"name":"Wool","first_year":2020}`)) == "409 name_taken"
    expect refusal(add.post("/pools", `{"name":"Silk","first_year":2028}`)) == "400 future"
    expect add.post("/pools", `{"name":" ","first_year":2020}`).status() == 400
  })
}

test "an accountant groups fabrics into pools, and a clerk can list them" {
  with_server(() => {
    (wool, silk, clerk) = (add_pool("Wool", 2025), add_pool("Silk", 2025), hire("ann"))
    _ = (add_fabric("Tweed", wool), add_fabric("Satin", silk), add_fabric("Serge", wool))
    expect clerk.get("/pools").text_at("items.1.name") == "Silk"
    expect clerk.get("/fabrics").int_at("items.size") == 3
    expect clerk.get("/fabrics?pool_id={wool}").text_at("items.1.name") == "Serge"

    taken = accountant().post("/fabrics", `{"name":"Tweed","pool_id":2}`)
    expect refusal(taken) == "409 name_taken"
    expect accountant().post("/fabrics", `{"name":"Lace","pool_id":9}`).status() == 404
  })
}

test "a fabric can change pools until it's in closed books" {
  with_server(() => {
    (tweed, _) = old_wool_in_three_layers()
    (silk, lace) = (add_pool("Silk", 2026), add_pool("Lace", 2027))
    satin = add_fabric("Satin", 1)
    _ = receive(satin, "2026-02-01", "10", "90")
    expect refusal(regroup(satin, lace)) == "409 year_closed"
    expect refusal(regroup(tweed, silk)) == "409 year_closed"

    expect regroup(satin, silk).int_at("pool_id") == silk
    expect preview(1).json_at("value") == "2900.00"
    expect close(silk, 2026).json_at("value") == "900.00"
    expect refusal(regroup(satin, 1)) == "409 year_closed" and regroup(satin, silk).status() == 200
  })
}

// ## The total

test "the whole stock has a value for a year once every pool has closed it" {
  with_server(() => {
    _ = old_wool_in_three_layers()
    _ = receive(add_fabric("Satin", add_pool("Silk", 2026)), "2026-02-01", "10", "90.011")
    _ = (add_pool("Lace", 2027), close(1, 2026))
    expect total_for(2026).body
      == `{"year":2026,"value":null,"pools":[`
        + `{"pool_id":1,"name":"Wool","value":2900.00},{"pool_id":2,"name":"Silk","value":null}]}`

    _ = close(2, 2026)
    expect total_for(2026).json_at("value") == "3800.11"
    expect total_for(2025).json_at("value") == "2900.00"
    expect total_for(2024).status() == 404
  })
}

test "a pool that's added later joins a year's total, and changes no other pool's value" {
  with_server(() => {
    _ = (receive(new_wool(2025), "2025-02-01", "10", "30"), close(1, 2025))
    wool = closed_year(1, 2025).body
    expect total_for(2025).json_at("value") == "300.00"

    _ = add_fabric("Satin", add_pool("Silk", 2026))
    expect total_for(2025).json_at("value") == "300.00"
    _ = open_with([one_layer], [(2, 5, "40")], 2)
    expect total_for(2025).json_at("value") == "310.00"

    lace = add_pool("Lace", 2024)
    expect total_for(2025).json_at("value") == "null"
    expect total_for(2025).json_at("pools.0.value") == "300.00"
    _ = (close(lace, 2024), close(lace, 2025))
    expect total_for(2025).json_at("value") == "310.00"
    expect closed_year(1, 2025).body == wool
  })
}

// ## Mending a first year

test "a mistyped first year can be mended, and the year's total comes back" {
  with_server(() => {
    _ = old_wool([(1, 200, "40"), (2, 100, "40")], first_year: 2025)
    expect close(1, 2025).status() == 200
    linen = add_pool("Linen", 2016)
    fabric = add_fabric("Linen", linen)
    _ = receive(fabric, "2026-03-01", "10", "20")
    expect total_for(2025).json_at("value") == "null"

    expect set_first_year(linen, 2026, hire("bo", "accountant")).body
      == `{"id":2,"name":"Linen","first_year":2026,"open_year":2026,"follow_rise":false}`
    expect total_for(2025).json_at("value") == "2500.00"
    expect figures(preview(linen), "year value") == "2026 200.00"
    expect refusal(receive(fabric, "2025-12-31", "1", "20")) == "409 year_closed"
  })
}

test "only an accountant sets a first year, which has begun and is no later than any entry" {
  with_server(() => {
    _ = receive(new_wool(2016), "2026-12-31", "10", "20")
    _ = receive(add_fabric("Satin", add_pool("Silk", 2016)), "2020-01-01", "10", "20")
    expect refusal(set_first_year(1, 2027)) == "409 pool_in_use"
    expect refusal(set_first_year(1, 2028)) == "400 future"
    expect set_first_year(1, 2026, hire("ann")).status() == 403
    expect set_first_year(9, 2026).status() == 404 and set_first_year(1, 1800).status() == 400
    expect accountant().put("/pools/1/first_year", `{}`).status() == 400
    expect listed(accountant().get("/pools"), "items", "first_year") == ["2016", "2016"]

    _ = follow_rise(1)
    for year in [1801, 2026] {
      expect figures(set_first_year(1, year), "first_year open_year follow_rise")
        == "{year} {year} true"
    }
  })
}

test "a pool that has opening layers or a closed year keeps its first year" {
  with_server(() => {
    _ = old_wool([(1, 200, "40"), (2, 100, "40")], first_year: 2025)
    empty = add_pool("Silk", 2025)
    for year in 2024..=2026 { expect refusal(set_first_year(1, year)) == "409 pool_in_use" }
    for pool in [1, empty] {
      closed = close(pool, 2025)
      for year in 2024..=2026 {
        expect refusal(set_first_year(pool, year)) == "409 pool_in_use"
      }

      expect closed_year(pool, 2025).body == closed.body
    }
  })
}

type Recent = Int where 2023 <= it <= 2027

// A pool's years and their figures, without its name and its ids.
fn view_of(pool: Int) -> List<Text> {
  var view = List<Text>()
  view.push(figures(accountant().get("/pools"), "first_year open_year", "items.{pool - 1}."))
  for year in 2022..=2027 {
    saved = closed_year(pool, year)
    view.push(if saved.status() == 404 { "none" } else { layers_in(saved) })
  }

  view + [figures(preview(pool), "year value layers releases")]
}

test "a pool whose first year is mended is like one that was made with that year" (
  typed: Recent,
  meant: Recent,
  has_empty_opening: Bool,
  receipts: [Recent; 2],
) {
  set_time_limit(5m)
  with_server(() => {
    for (name, first_year) in [("Mended", typed), ("Right", meant)] {
      fabric = add_fabric(name, add_pool(name, first_year))
      _ = receive(fabric, "{max(receipts[0], max(typed, meant))}-01-01", "10", "20")
    }

    if has_empty_opening { expect open_with([], []).status() == 200 }
    expect set_first_year(1, meant).status() == 200 and view_of(1) == view_of(2)

    statuses = [1, 2].map(fabric => receive(fabric, "{receipts[1]}-01-01", "5", "30").status())
    expect statuses[0] == statuses[1]
    for year in meant..2027 {
      expect close(1, year).status() == 200 and close(2, year).status() == 200
    }

    expect view_of(1) == view_of(2)
  })
}
