// An HTTP service that reconciles loader scoops with surveys of a city's salt piles, and divides
// the cost among the departments. Any number of copies can share the database. database.stet has
// the tables, and access.stet says who may do what. NOTES.md lists the rules that must always hold.

import cores
import keys
import settings
import system
import server/config
import server/db { Db, Tx }
import server/http
import ./access { Credential, Role }
import ./accounts
import ./database
import ./deliveries
import ./departments
import ./loaders
import ./piles
import ./reports
import ./scoops
import ./set_asides
import ./statements
import ./storms
import ./surveys
import ./winters

fn add_routes(edit router: http.Router<Credential>) {
  accounts.add_routes(edit router)
  departments.add_routes(edit router)
  winters.add_routes(edit router)
  piles.add_routes(edit router)
  loaders.add_routes(edit router)
  deliveries.add_routes(edit router)
  scoops.add_routes(edit router)
  surveys.add_routes(edit router)
  set_asides.add_routes(edit router)
  reports.add_routes(edit router)
  statements.add_routes(edit router)
  storms.add_routes(edit router)
  router.health("/healthz", () => true)
}

// HOSTS lists the names that the server answers to, and DATABASE_URL names the database.
fn main() {
  system.private_file_modes()  // so that this machine's other users can't read what it saves
  host = settings.host("HOST") else "127.0.0.1"
  port = settings.port("PORT") else 8080
  admin_token = Keys.get("ADMIN_TOKEN") else fail config.invalid("ADMIN_TOKEN", "it isn't set")
  if not keys.has_min_size(admin_token, 16) {
    fail config.invalid("ADMIN_TOKEN", "it's under 16 bytes, so it could be guessed")
  }

  http_config = http.Config { max_body: 65_536, staff_role: Int(Role.admin) }

  // Check the settings first, since a migration can't be undone.
  http_config.validate(host)

  // Transactions behave as if they ran one at a time, across all copies of the server. So what a
  // handler has checked is still true when it commits.
  var opened = db.open_from_settings(db.all_serializable())

  // If a statement keeps losing to new entries, they wait while it's tried alone. The usual pause
  // is too short for a large winter, which could then never be billed while the yard was busy.
  opened.max_write_pause = 15s
  opened.migrate<database.Migrations>()

  // Up to four cores serve requests. They share what's created above, and the database's
  // connections. Each has its own copy of anything that's created inside this call.
  cores.each(config.core_count(port), _ => {
    with Db = opened {
      http.serve(
        host,
        port,
        http_config,
        request => access.sign_in(request, admin_token),
        http.json_errors,
        add_routes,
      )
    }
  })
}
