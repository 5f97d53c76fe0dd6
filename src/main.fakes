// What the tests in scenes/ need to run the real server beside an empty database, on a simulated
// network and clock. Each of those files says `with main`.
import keys { FakeKeys }
import sql
import server/db { Schema }
import server/scenarios
import server/test_db

pub const admin_token: Str = "the admin's token for tests"

with scenarios

// The test database accepts any client, so its password is empty.
with Keys, KeyChecks =
  FakeKeys.with_keys([("DATABASE_URL", "".bytes), ("ADMIN_TOKEN", admin_token.bytes)])

pub fn with_server(scene: fn()) { test_db.run(main, database.Migrations.steps, scene) }

// The first release ended with `closed_entry_stays`.
const first_release = 21

// Starts the server on a database that the first release made, and that these statements filled.
pub fn with_upgraded_server(inserts: [Sql], scene: fn()) {
  test_db.run(main, database.Migrations.steps[..first_release], inserts: inserts, scene)
}
