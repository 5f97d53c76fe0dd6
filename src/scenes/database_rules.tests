// No route breaks the database's own rules, so these tests try to by hand.
import server/test_db
import ../main { with_server }
import ./by_hand { broken_by, sell_by_hand }
import ./shop {
  add_fabric, add_pool, close, closed_year, in_june, layers_in, new_wool, old_wool,
  old_wool_in_three_layers, receive, sell, sold, take_back,
}

with main

const database_source: [u8] = embed "../database.stet"

test "database.stet begins with today's tables and their columns" {
  with_server(() => {
    described = database_source.utf8_lossy().replace("//", "").words().list().join(" ")
    tables = test_db.rows("""
      select table_name || ' (' || string_agg(column_name, ', ' order by ordinal_position) || ')'
      from information_schema.columns
      where table_schema = current_schema and table_name !~ '^(st_.*|acted_once)$'
      group by table_name
      """)
    expect tables.size == 8
    expect tables.filter_map(row => row[0]).filter(line => not described.contains(line)) == []
  })
}

// ## Closed years

test "the database refuses a statement that would rewrite a closed year" {
  with_server(() => {
    (tweed, _) = old_wool_in_three_layers()
    _ = sell(tweed, "2026-03-01", "60")
    closed = close(1, 2026)
    expect layers_in(closed) == "1974=1000.00 1990=600.00"

    expect broken_by("insert into year_end values (1, 2027, 0.01, 0, 1)") == "layers_add_up"
    expect broken_by("""
      with next as (insert into year_end values (1, 2027, 700, 0, 1))
      insert into layer values (1, 2027, 2020, 100, 700)
      """)
      == "layer_never_returns"
    expect broken_by("update pool set open_year = 2026") == "closed_year_never_reopens"
    expect broken_by("update layer set base = base + 1") == "layer_is_final"
    expect broken_by("update year_end set current_cost = 0") == "year_end_is_final"
    expect broken_by("update released set cost = 0") == "released_is_final"
    expect broken_by("update stock_line set closing = 0") == "stock_line_is_final"
    expect broken_by("update entry set metres = 1") == "entry_is_final"
    expect broken_by("delete from year_end where closed_year = 2026") == "year_end_stays"
    expect broken_by("delete from released") == "released_stays"
    expect broken_by("delete from stock_line") == "stock_line_stays"
    expect broken_by("delete from entry") == "closed_entry_stays"
    expect broken_by("""
      insert into entry (kind, fabric_id, date, metres, recorded_by)
      values ('sale', 1, '2026-12-31', 1, 1)
      """)
      == "entry_is_in_open_year"
    expect broken_by("update pool set name = 'Woollens'") == "none"
    expect closed_year(1, 2026).body == closed.body
  })
}

test "the database lets nothing be added to a closed year" {
  with_server(() => {
    (tweed, _) = old_wool_in_three_layers()
    _ = (add_fabric("Flannel", 1), sell(tweed, "2026-03-01", "10"))
    closed = close(1, 2026)
    expect layers_in(closed) == "1974=1000.00 1990=1200.00 2020=350.00"

    // None of these changes the year's value.
    late = "rows_come_with_their_year"
    expect broken_by("insert into layer values (1, 2026, 2026, 5, 0)") == late
    expect broken_by("insert into released values (1, 2026, 1974, 5, 5, 40)") == late
    expect broken_by("insert into released values (1, 2025, 1974, 5, 5, 40)") == late
    expect broken_by("insert into stock_line values (1, 2026, 3, 0, 9, 1, 1)") == late
    expect broken_by("insert into stock_line values (1, 2025, 3, 9, 9, 1, 1)") == late
    expect closed_year(1, 2026).body == closed.body
  })
}

test "the database has a year saved exactly when it's closed" {
  with_server(() => {
    _ = (new_wool(2024), close(1, 2024))
    expect broken_by("update pool set open_year = 2026") == "closing_saves_its_year"
    expect broken_by("insert into year_end values (1, 2025, 0, 0, 1)") == "saved_year_is_closed"
    expect broken_by("insert into year_end values (1, 2023, 0, 0, 1)") == "saved_year_is_closed"
    expect broken_by("""
      with next as (insert into year_end values (1, 2026, 0, 0, 1)) update pool set open_year = 2027
      """)
      == "closing_saves_its_year"

    // The pool would look as if it had closed nothing, and then its years could be deleted.
    expect broken_by("update pool set first_year = open_year") == "first_year_moves_while_unused"
    expect close(1, 2025).status() == 200
  })
}

fn move_by_hand(pool: Int, first_year: Int, open_year: Int) -> Text {
  broken_by("update pool set first_year = {first_year}, open_year = {open_year} where id = {pool}")
}

test "the database lets a first year move only while no saved year or earlier entry needs it" {
  with_server(() => {
    _ = old_wool()
    (silk, lace) = (add_pool("Silk", 2020), add_pool("Lace", 2020))
    _ = (receive(add_fabric("Satin", silk), "2024-12-31", "1", "9"), close(lace, 2020))

    in_use = "first_year_moves_while_unused"
    for year in [2025, 2027] { expect move_by_hand(1, year, year) == in_use }
    for year in [2019, 2021, 2022] { expect move_by_hand(lace, year, year) == in_use }
    expect move_by_hand(silk, 2025, 2025) == in_use
    expect move_by_hand(silk, 2019, 2020) == in_use and move_by_hand(silk, 2022, 2023) == in_use
    for year in [2024, 2000] { expect move_by_hand(silk, year, year) == "none" }
  })
}

// Closes 2026 of old_wool_in_three_layers in plain SQL. A layer or a release is its year, its base
// and its cost.
fn close_by_hand(kept: [(Int, Int, Int)], released: [(Int, Int, Int)]) -> Text {
  broken_by("""
    with kept as (
      insert into layer select 1, 2026, * from unnest({kept.map(row => row.0)}::int8[],
        {kept.map(row => row.1)}::int8[], {kept.map(row => row.2)}::int8[]) returning value),
    gone as (
      insert into released select 1, 2026, *, 0 from unnest({released.map(row => row.0)}::int8[],
        {released.map(row => row.1)}::int8[], {released.map(row => row.2)}::int8[])),
    saved as (insert into year_end select 1, 2026, coalesce(sum(value), 0), 0, 1 from kept)
    update pool set open_year = 2027
    """)
}

test "the database takes a close only if it releases the newest layers, and says so" {
  with_server(() => {
    _ = old_wool_in_three_layers()
    oldest = (1974, 1000, 1000)
    middle = (1990, 400, 1200)
    newest = (2020, 100, 700)
    half = (1990, 200, 600)

    out_of_turn = "newest_layers_go_first"
    expect close_by_hand([middle, newest], [oldest]) == out_of_turn
    expect close_by_hand([oldest, half, newest], [half]) == out_of_turn
    expect close_by_hand([oldest, (1990, 400, 1199), newest], []) == out_of_turn
    expect close_by_hand([oldest, middle, (2026, 10, 80)], [newest]) == out_of_turn

    unaccounted = "what_leaves_is_released"
    expect close_by_hand([oldest, half], [newest]) == unaccounted
    expect close_by_hand([oldest, half], [(1990, 200, 599), newest]) == unaccounted
    expect close_by_hand([oldest, half], [(1990, 199, 600), newest]) == unaccounted
    expect close_by_hand([oldest, middle, newest], [(1980, 1, 1)]) == unaccounted
    expect close_by_hand([oldest, half], [half, newest]) == "none"
  })
}

test "the database lets a fabric neither leave closed books nor enter them" {
  with_server(() => {
    (tweed, serge) = old_wool_in_three_layers()
    (silk, lace) = (add_pool("Silk", 2026), add_pool("Lace", 2026))
    (satin, flannel) = (add_fabric("Satin", silk), add_fabric("Flannel", 1))
    _ = (receive(satin, "2026-12-31", "10", "90"), sell(serge, "2026-01-01", "160"))
    _ = (receive(flannel, "2026-02-01", "5", "9"), sell(flannel, "2026-02-01", "5"))
    expect close(1, 2026).status() == 200

    // The last two have nothing in stock, but the closed year lists them.
    for fabric in [tweed, serge, flannel] {
      expect broken_by("update fabric set pool_id = {lace} where id = {fabric}") == "foreign_key"
    }

    expect broken_by("update fabric set pool_id = 1 where id = {satin}") == "moved_entries_are_open"
    expect broken_by("update fabric set pool_id = {lace} where id = {satin}") == "none"
    expect broken_by("update fabric set name = name || ' cloth'") == "none"
  })
}

// ## Stock and returns

test "the database refuses any write that leaves a day short" {
  with_server(() => {
    (tweed, serge) = old_wool_in_three_layers()
    short = "stock_is_never_short"
    bolt = receive(tweed, "2026-02-01", "10", "40").int_at("id")
    expect sell_by_hand(tweed, "2026-01-31", "200.01") == short
    expect sell_by_hand(tweed, "2026-02-01", "210") == "none"

    // There's cloth at the end, but February's sale would be left short.
    _ = receive(tweed, "2026-05-01", "99", "40")
    expect sell_by_hand(tweed, "2026-01-01", "0.01") == short
    expect broken_by("delete from entry where id = {bolt}") == short
    expect broken_by("delete from stock_line where fabric_id = {tweed}") == short
    expect broken_by("delete from year_end") == short

    // This close carries no stock into the next year, which has sold some.
    _ = sell(serge, "2027-01-01", "1")
    expect close_by_hand([(1974, 1000, 1000), (1990, 400, 1200), (2020, 100, 700)], []) == short

    expect close(1, 2026).status() == 200
    expect sell_by_hand(tweed, "2027-01-01", "99.01") == short
    expect sell_by_hand(tweed, "2027-01-01", "99") == "none"
  })
}

test "the database still sees a shortage when a receipt goes with a sale and its return" {
  with_server(() => {
    bolt = receive(new_wool(2026), in_june, "10", "30").int_at("id")
    sale = sold(1, in_june, "10")
    back = take_back(sale, in_june, "10").int_at("id")
    _ = sold(1, in_june, "1")
    expect broken_by("delete from entry where id = any({[bolt, sale, back]})")
      == "stock_is_never_short"
    expect broken_by("delete from entry where id = any({[sale, back]})") == "none"
  })
}

fn return_by_hand(sale: Int?, fabric: Int, date: Str, metres: Str) -> Text {
  broken_by("""
    insert into entry (kind, sale_id, fabric_id, date, metres, recorded_by)
    values ('return', {sale}, {fabric}, {date}::text::date, {metres}::text::numeric, 1)
    """)
}

test "the database takes a return only of a sale, and of what's left of it" {
  with_server(() => {
    (tweed, serge) = old_wool_in_three_layers()
    bolt = receive(tweed, "2026-01-05", "10", "40").int_at("id")
    sale = sold(tweed, "2026-01-05", "10")
    expect return_by_hand(none, tweed, "2026-01-05", "1") == "constraint"
    expect return_by_hand(bolt, tweed, "2026-01-05", "1") == "return_is_of_a_sale"
    expect return_by_hand(sale, serge, "2026-01-05", "1") == "return_is_of_a_sale"
    expect return_by_hand(sale, tweed, "2026-01-04", "1") == "return_is_of_a_sale"
    expect return_by_hand(sale, tweed, "2027-01-06", "1") == "return_is_of_a_sale"

    expect return_by_hand(sale, tweed, "2027-01-05", "6") == "none"
    expect return_by_hand(sale, tweed, "2026-01-05", "4.01") == "returns_fit_their_sale"
    expect return_by_hand(sale, tweed, "2026-01-05", "4") == "none"
    expect broken_by("delete from entry where id = {sale}") == "foreign_key"
  })
}
