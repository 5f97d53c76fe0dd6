// Pools of fabrics. Each has its own price index and layers, and closes its years by itself.
import error
import json { Json }
import sql { Row }
import time
import server/db { Tx }
import server/http { Created }
import server/row_ids { Id }
import server/verbs { Verbs }
import ./access { Accountant, Pools }
import ./amounts { Year }

pub fn add_routes(edit router: http.Router<Text>) { router.change("POST /pools", add_pool) }

// The years from first_year up to open_year, but not including it, are closed.
pub data Pool is Json, Row { id: Id<Pools>, name: Text, first_year: Year, open_year: Year }

pub type Name = Text
  where it.char_count() <= 100 and not it.is_blank(), "must have 1 to 100 characters"

data NewPool is Json { name: Name, first_year: Year }

fn add_pool(accountant: Accountant, edit tx: Tx, new: NewPool) -> Created<Pool> {
  error.check(new.first_year <= time.date(Clock.now()).year, "first_year hasn't begun", "future")
  added = tx.execute_one<Pool>("""
    insert into {access.pools_to_change(accountant)} (name, first_year, open_year)
    values ({new.name}, {new.first_year}, {new.first_year})
    on conflict (name) do nothing returning *
    """)
  Created(added else fail error.conflict("another pool has that name", "name_taken"))
}
