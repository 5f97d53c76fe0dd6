// Today's server, on a database that the first release left.
import sql
import ../main { with_upgraded_server }
import ./by_hand { broken_by, sell_by_hand }
import ./shop {
  add_fabric, add_pool, close, closed_year, figures, group, in_june, layers_in, listed, on_hand,
  preview, receive, remove, sell, take_back, warnings, with_token,
}

with main

const closed_by_first_release: Sql = """
  insert into pool (name, first_year, open_year) values ('Wool', 2025, 2026);
  insert into fabric (name, pool_id) values ('Tweed', 1), ('Serge', 1);
  with saved as (insert into year_end values (1, 2025, 300, 300, 1))
  insert into layer values (1, 2025, 2025, 300, 300);
  insert into stock_line values (1, 2025, 1, 0, 10, 30, 30)
  """

test "books that the first release closed are carried on, and kept by the newer rules" {
  with_upgraded_server([closed_by_first_release], () => {
    expect sell(1, "2026-03-01", "4").status() == 201
    expect sell_by_hand(1, "2026-03-01", "7") == "stock_is_never_short"
    expect broken_by("insert into stock_line values (1, 2025, 2, 0, 9, 1, 1)")
      == "rows_come_with_their_year"
    group([1], "Harris")
    expect layers_in(close(1, 2026)) == "2025=180.00"
    expect figures(closed_year(1, 2025), "rise fabrics.0.quality fabrics.0.estimated")
      == "null null false"
  })
}

const entries_of_first_release: Sql = """
  insert into entry (kind, fabric_id, date, metres, price, recorded_by)
  values ('receipt', 1, '2026-02-01', 5, 33, 1), ('sale', 1, '2026-03-01', 12, null, 1)
  """

test "entries from before there were returns count as they did, and their sales can come back" {
  with_upgraded_server([closed_by_first_release, entries_of_first_release], () => {
    expect on_hand(1) == "3.00"
    expect take_back(2, "2026-03-02", "7").status() == 201
    expect figures(close(1, 2026), "value fabrics.0.price") == "300.00 33.0000"
  })
}

const tokens_of_first_release: Sql = """
  update account set token_hash = sha256('second token');
  insert into account (name, role, token_hash) values ('ann', 'clerk', sha256('token of ann'))
  """

test "a token that the first release gave the admin's account is ended, and no other is" {
  with_upgraded_server([tokens_of_first_release], () => {
    expect with_token("bo", "second token").get("/pools").status() == 401
    expect with_token("ann", "token of ann").get("/pools").status() == 200
    expect broken_by("update account set token_hash = 'x' where id = 1") == "constraint"
  })
}

// The first release's database didn't refuse this, and today's can miss it in a race.
const shortage_from_outside: Sql = """
  insert into entry (kind, fabric_id, date, metres, recorded_by)
  values ('sale', 1, '2026-03-01', 11, 1)
  """

test "a pool that a statement from outside left short hides no other pool's warning" {
  with_upgraded_server([closed_by_first_release, shortage_from_outside], () => {
    satin = add_fabric("Satin", add_pool("Silk", 2026))
    _ = (receive(satin, in_june, "10", "90"), sell(satin, "2027-01-04", "1"))
    expect preview(1).status() == 500
    expect listed(warnings(), "items", "pool_id year") == ["2 2027"]
    expect listed(warnings(), "left_out", "pool_id year") == ["1 2026", "1 2027"]
    expect remove(1).status() == 204 and warnings().json_at("left_out") == "[]"
  })
}
