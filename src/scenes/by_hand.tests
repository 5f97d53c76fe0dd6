// Sends statements straight to the scene's database, as someone at a SQL prompt would.
import sql
import server/db
import server/test_db

// Returns the name of the rule that the statement breaks.
pub fn broken_by(statement: sql.Statement) -> Text {
  with db.Pool = db.new_pool(), db.Db = test_db.of_scene() {
    db.transaction(tx => tx.execute(statement)) catch e { return "{e.log_tag()}" }
  }

  "none"
}

pub fn sell_by_hand(fabric: Int, date: Str, metres: Str) -> Text {
  broken_by("""
    insert into entry (kind, fabric_id, date, metres, recorded_by)
    values ('sale', {fabric}, {date}::text::date, {metres}::text::numeric, 1)
    """)
}
