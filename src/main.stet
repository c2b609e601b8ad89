// The roster service: an HTTP API on Postgres. Any number of copies can share the database.
// NOTES.md lists the rules that must always hold, and README.md says what keeps each of them.

import cores
import keys
import settings
import system
import server/config
import server/db { Db, Tx }
import server/http
import ./access { Login, Role }
import ./accounts
import ./database
import ./duties
import ./editions
import ./formations
import ./moves
import ./players
import ./roster
import ./since_last_year
import ./teams
import ./unfinished
import ./windows

// Nothing is saved unless the same transaction has checked the caller's token, and holds it. The
// check is only skipped where Postgres has said that it would refuse any write.
claim before db.Db.write inside db.change {
  access.hold_token returned _ or access.is_read_only returned true
}

// Only `update_team`, `save_batch` and the copy of an edition write a squad's or a lineup's rows.
// Deleting a team or an edition also removes them, by cascade.
claim never uses access.Draft.team except [roster.update_team, roster.save_batch]
claim never uses access.Draft.members except [roster.copy_from]
claim never uses access.Draft.formations except [roster.copy_from]
claim never uses access.Draft.slots except [roster.copy_from]

fn add_routes(edit router: http.Router<Login>) {
  claim before http.Router.adds(_, route, _) {
    route.entry is :credential | :staff or route.text == "GET /healthz"
  }

  accounts.add_routes(edit router)
  editions.add_routes(edit router)
  players.add_routes(edit router)
  teams.add_routes(edit router)
  formations.add_routes(edit router)
  duties.add_routes(edit router)
  moves.add_routes(edit router)
  windows.add_routes(edit router)
  unfinished.add_routes(edit router)
  since_last_year.add_routes(edit router)
  router.health("/healthz", () => true)
}

// HOSTS lists the names that the server answers to, and DATABASE_URL names the database.
fn main() {
  system.private_file_modes()  // so that this machine's other users can't read what it saves
  host = settings.host("HOST") else "127.0.0.1"
  port = settings.port("PORT") else 8080
  admin_token = Keys.get("ADMIN_TOKEN") else fail config.invalid("ADMIN_TOKEN", "it isn't set")
  if not keys.has_min_size(admin_token, 16) {
    fail config.invalid("ADMIN_TOKEN", "it's under 16 bytes, so it could be guessed")
  }

  http_config = http.Config { max_body: 65_536, staff_role: Int(Role.lead) }

  // Check the settings first, since a migration can't be undone.
  http_config.validate(host)

  // Each write to a roster first locks its edition (src/access/drafts.stet). Editors then wait
  // their turn, where serializable transactions would conflict and run again.
  var opened = db.open_from_settings(db.all_read_committed())
  opened.migrate<database.Migrations>()

  // Up to four cores serve requests. They share what's created above, and the database's
  // connections. Each has its own copy of anything that's created inside this call.
  cores.each(config.core_count(port), _ => {
    with Db = opened {
      http.serve(
        host,
        port,
        http_config,
        request => access.sign_in(request, admin_token),
        http.json_errors,
        add_routes,
      )
    }
  })
}
