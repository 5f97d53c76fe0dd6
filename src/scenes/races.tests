// Requests that arrive at the same time.
import tasks
import server/scenarios { wait }
import ../main { with_server }
import ./shop {
  accountant, add_fabric, add_pool, agreeing_to, close, close_as, close_with, closed_year,
  entries_from, follow_rise, hire, in_february, in_june, new_wool, old_wool, on_hand, one_holding,
  one_layer, open_with, preview, receive, refusal, regroup, remove, remove_with_returns, report_in,
  sell, set_first_year, set_quality, sold, take_back, total_for, usual_layers,
}

with main

// ## Entries

test "when three clerks sell the last length at once, only one does" {
  with_server(() => {
    (tweed, clerks) = (new_wool(2026), [hire("ann"), hire("bo"), hire("cy")])
    _ = receive(tweed, "2026-02-01", "10", "30")
    statuses = tasks.map_index(3, i => sell(tweed, "2026-03-01", "6", clerks[i]).status())
    expect statuses.sorted() == [201, 409, 409] and on_hand(tweed) == "4.00"
  })
}

test "a sale, a removal and new opening figures that race leave no shortage" {
  with_server(() => {
    tweed = new_wool(2026)
    _ = open_with([one_layer], [one_holding])
    bolt = receive(tweed, "2026-02-01", "5", "40").int_at("id")
    statuses = simulate(only: [], () => tasks.map_index(3, i => match i {
      0 => sell(tweed, "2026-03-01", "5").status()
      1 => remove(bolt).status()
      else => open_with([], []).status()
    }))

    // Each takes 5 m of the 10, so any two can be done.
    expect [[409, 204, 200], [201, 409, 200], [201, 204, 409]].has([
      statuses[0],
      statuses[1],
      statuses[2],
    ])
    expect on_hand(tweed) == "0.00"
  })
}

test "when three clerks take back most of a sale at once, only one does" {
  with_server(() => {
    (sale, clerks) = (sold(old_wool(), in_june, "10"), [hire("ann"), hire("bo"), hire("cy")])
    replies = simulate(only: [], () => tasks.map_index(3, i => {
      take_back(sale, in_june, "6", clerks[i])
    }))

    refused = replies.filter(reply => reply.status() != 201).map(reply => refusal(reply))
    expect refused == ["409 over_returned", "409 over_returned"] and on_hand(1) == "296.00"
  })
}

test "a return that races its sale's removal either stops it or finds no sale" {
  with_server(() => {
    (sale, clerk) = (sold(old_wool(), in_june, "10"), hire("ann"))
    head_start = each(0ms, 5ms, 200ms)
    replies = simulate(only: [], () => tasks.map_index(2, i => {
      if i == 0 { return take_back(sale, in_june, "6", clerk) }
      wait(head_start)
      remove(sale)
    }))

    if replies[0].status() == 201 {
      expect refusal(replies[1]) == "409 has_returns" and on_hand(1) == "296.00"
    } else {
      expect (replies[0].status(), replies[1].status()) == (404, 204) and on_hand(1) == "300.00"
    }
  })
}

test "a return that races its sale's removal with its returns either goes too or finds no sale" {
  with_server(() => {
    (sale, clerk) = (sold(old_wool(), in_june, "10"), hire("ann"))
    _ = take_back(sale, in_june, "1")
    head_start = each(0ms, 5ms, 200ms)
    statuses = simulate(only: [], () => tasks.map_index(2, i => {
      if i == 0 { return take_back(sale, in_june, "6", clerk).status() }
      wait(head_start)
      remove_with_returns(sale).status()
    }))

    expect statuses == [201, 204] or statuses == [404, 204]
    expect entries_from(2026) == [] and on_hand(1) == "300.00"
  })
}

test "a receipt that races new opening prices is judged by the old ones or the new" {
  with_server(() => {
    _ = old_wool([(1, 200, "40"), (2, 100, "40")], first_year: 2025)
    clerk = hire("ann")
    head_start = each(0ms, 5ms, 200ms)
    statuses = simulate(only: [], () => tasks.map_index(3, i => {
      if i == 0 { return open_with(usual_layers, [(1, 200, "4000")]).status() }
      wait(head_start)
      receive(1, in_february, "1", if i == 1 { "4000" } else { "400" }, clerk).status()
    }))

    // 400 is unusual under both, and there's no moment at which the fabric has no price.
    expect statuses == [200, 201, 409] or statuses == [200, 409, 409]
    expect on_hand(1) == if statuses[1] == 201 { "201.00" } else { "200.00" }
  })
}

// ## Closes and first years

test "a sale that races the close is either in the closed year or refused" {
  with_server(() => {
    (tweed, clerk) = (new_wool(2026), hire("ann"))
    _ = receive(tweed, "2026-05-01", "100", "10")
    agreed = agreeing_to(preview(1))
    statuses = simulate(only: [], () => tasks.map_index(3, i => {
      if i == 0 { return sell(tweed, "2026-12-31", "1", clerk).status() }
      close_with(1, 2026, agreed).status()
    }))

    expect statuses.sorted() == [201, 409, 409] or statuses.sorted() == [200, 409, 409]
    expect on_hand(tweed) == if statuses[0] == 201 { "99.00" } else { "100.00" }
  })
}

test "a return that races the close is either in the closed year or refused" {
  with_server(() => {
    (sale, clerk) = (sold(old_wool(), in_june, "10"), hire("ann"))
    seen = preview(1)
    head_start = each(0ms, 5ms, 200ms)
    replies = simulate(only: [], () => tasks.map_index(2, i => {
      if i == 0 { return close_as(seen) }
      wait(head_start)
      take_back(sale, in_june, "6", clerk)
    }))

    if replies[0].status() == 200 {
      expect refusal(replies[1]) == "409 year_closed" and on_hand(1) == "290.00"
    } else {
      expect refusal(replies[0]) == "409 figures_differ" and on_hand(1) == "296.00"
    }
  })
}

test "a fabric that moves as both pools close is in just one's closed year" {
  with_server(() => {
    (tweed, silk) = (new_wool(2026), add_pool("Silk", 2026))
    _ = receive(tweed, "2026-02-01", "10", "30")
    agreed = [agreeing_to(preview(1)), agreeing_to(preview(silk))]
    statuses = simulate(only: [], () => tasks.map_index(3, i => {
      if i == 2 { return regroup(tweed, silk).status() }
      close_with(i + 1, 2026, agreed[i]).status()
    }))

    has_moved = statuses[2] == 200
    expect statuses == if has_moved { [409, 409, 200] } else { [200, 200, 409] }
    if has_moved { _ = (close(1, 2026), close(silk, 2026)) }
    total = total_for(2026)
    expect total.json_at("value") == "300.00"
    expect total.json_at("pools.1.value") == if has_moved { "300.00" } else { "0.00" }
  })
}

test "settings that race the close either stop it or are left out of the closed year" {
  set_time_limit(5m)
  with_server(() => {
    _ = old_wool(fabrics: 4)
    _ = (receive(1, in_june, "10", "44"), receive(2, in_june, "10", "48"))
    seen = preview(1)
    head_start = each(0ms, 5ms, 20ms, 200ms)
    statuses = simulate(only: [], () => tasks.map_index(3, i => {
      if i == 0 { return close_as(seen).status() }
      wait(head_start)
      if i == 1 { set_quality(1, "Harris").status() } else { follow_rise(1).status() }
    }))

    saved = closed_year(1, 2026)
    if saved.status() == 404 {
      expect statuses == [409, 200, 200]
    } else {
      expect statuses == [200, 200, 200] and saved.body == report_in(seen)
    }

    expect preview(1).text_at("fabrics.0.quality") == "Harris"
    expect accountant().get("/pools").json_at("items.0.follow_rise") == "true"
  })
}

test "a write that races a new first year either stops it or goes by it" {
  set_time_limit(5m)
  with_server(() => {
    tweed = new_wool(2025)
    satin = add_fabric("Satin", add_pool("Silk", 2025))
    _ = receive(satin, in_february, "1", "9")
    seen = preview(1)
    (rival, head_start) = (each(0..4), each(0ms, 5ms, 200ms))
    statuses = simulate(only: [], () => tasks.map_index(2, i => {
      if i == 0 {
        wait(head_start)
        return set_first_year(1, 2026).status()
      }

      wait(5ms)
      match rival {
        0 => receive(tweed, in_february, "1", "9").status()
        1 => regroup(satin, 1).status()
        2 => close_as(seen).status()
        else => open_with([(2024, 10, 10)], [one_holding]).status()
      }
    }))

    has_moved = statuses[0] == 200
    expect has_moved or statuses[0] == 409
    expect accountant().get("/pools").int_at("items.0.first_year")
      == if has_moved { 2026 } else { 2025 }

    // Opening figures that come second are those of the new first year.
    expect if has_moved and rival < 3 { statuses[1] == 409 } else { statuses[1] < 300 }
    expect rival < 3 or preview(1).json_at("value") == "10.00"
  })
}
