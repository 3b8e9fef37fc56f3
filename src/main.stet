// A museum's loan desk, which keeps each object within its lifetime budget of light. Any number of
// copies can share the database. NOTES.md lists the rules that must always hold.

import cores
import keys
import settings
import system
import zone
import server/config
import server/db { Db }
import server/http
import ./access
import ./accounts
import ./budgets
import ./database
import ./decisions
import ./exhibitions
import ./forecast
import ./handovers
import ./ledger_store
import ./locations
import ./objects
import ./requests
import ./showings

// ## Claims about every route, including those that are added later

// A ledger is only saved over the one that the same transaction last loaded for that object, and
// only if the change keeps the ledger's rules.
claim before ledger_store.save(_, object_id, before, after) inside db.change {
  last ledger_store.load(_, object_id) returned loaded
    and loaded == before
    and after.may_follow(before)
}

fn add_routes(edit router: http.Router<Text>) {
  accounts.add_routes(edit router)
  locations.add_routes(edit router)
  objects.add_routes(edit router)
  exhibitions.add_routes(edit router)
  requests.add_routes(edit router)
  budgets.add_routes(edit router)
  decisions.add_routes(edit router)
  showings.add_routes(edit router)
  forecast.add_routes(edit router)
  handovers.add_routes(edit router)
  router.health("/healthz", () => true)
}

// HOSTS lists the names that the server answers to, DATABASE_URL names the database, and TZ is
// the museum's time zone.
fn main() {
  system.private_file_modes()  // so that this machine's other users can't read what it saves
  host = settings.host("HOST") else "127.0.0.1"
  port = settings.port("PORT") else 8080
  admin_token = Keys.get("ADMIN_TOKEN") else fail config.invalid("ADMIN_TOKEN", "it isn't set")
  if not keys.has_min_size(admin_token, 16) {
    fail config.invalid("ADMIN_TOKEN", "it's under 16 bytes, so it could be guessed")
  }

  museum_zone = zone.local(system.time_zone())
  http_config = http.Config { max_body: 65_536, staff_role: access.admin_rank }

  // Check the settings first, since a migration can't be undone.
  http_config.validate(host)

  // Transactions behave as if they ran one at a time, across all copies of the server. So what a
  // handler has checked is still true when it commits.
  var opened = db.open_from_settings(db.all_serializable())
  opened.migrate<database.Migrations>()

  // Up to four cores serve requests. They share what's created above, and the database's
  // connections.
  cores.each(config.core_count(port), _ => {
    with Db = opened, settings.Given = settings.give(copy museum_zone) {
      http.serve(
        host,
        port,
        http_config,
        request => access.sign_in(request, admin_token),
        http.json_errors,
        add_routes,
      )
    }
  })
}
