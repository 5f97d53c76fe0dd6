// Values a cloth merchant's stock in yearly layers, newest used first (dollar-value LIFO). Any
// number of copies can share the database. NOTES.md lists the rules that must always hold, and
// README.md says what checks each.

import cores
import keys
import settings
import system
import server/config
import server/db { Db, Tx }
import server/http
import ./access { Role }
import ./accounts
import ./database
import ./entries
import ./fabrics
import ./opening
import ./pools
import ./warnings
import ./years

fn add_routes(edit router: access.Router) {
  accounts.add_routes(edit router)
  pools.add_routes(edit router)
  fabrics.add_routes(edit router)
  entries.add_routes(edit router)

  // These work through every fabric in a pool, and there may be tens of thousands.
  router.with(http.Options { cpu: 5s }, group => {
    opening.add_routes(edit group)
    years.add_routes(edit group)
    warnings.add_routes(edit group)
  })

  router.health("/healthz", () => true)
}

// HOSTS lists the names that the server answers to, and DATABASE_URL names the database.
fn main() {
  system.private_file_modes()  // so that this machine's other users can't read what it saves
  host = settings.host("HOST") else "127.0.0.1"
  port = settings.port("PORT") else 8080
  admin_token = Keys.get("ADMIN_TOKEN") else fail config.invalid("ADMIN_TOKEN", "it isn't set")
  if not keys.has_min_size(admin_token, 16) {
    fail config.invalid("ADMIN_TOKEN", "it's under 16 bytes, so it could be guessed")
  }

  http_config = http.Config { max_body: 65_536, staff_role: Int(Role.accountant) }

  // Check the settings first, since a migration can't be undone.
  http_config.validate(host)

  // Transactions behave as if they ran one at a time, across all copies of the server. So what a
  // handler has checked is still true when it commits.
  var opened = db.open_from_settings(db.all_serializable())
  opened.migrate<database.Migrations>()

  // All entries and closes take one turn under `entry_is_in_open_year`, so any two that overlap
  // conflict. In busy trade a sale can lose many times in a row, and a large pool's close only wins
  // if the other writes wait for all of it.
  opened.max_attempts = 200
  opened.max_write_pause = 10s

  // Up to four cores serve requests. They share what's created above, and the database's
  // connections. Each has its own copy of anything that's created inside this call.
  cores.each(config.core_count(port), _ => {
    with Db = opened {
      http.serve(
        host,
        port,
        http_config,
        request => access.sign_in(request, admin_token),
        http.json_errors,
        add_routes,
      )
    }
  })
}
