// An HTTP service that fits strawberry growers' watering turns within the pipes that they share.
// Any number of copies can use one database. NOTES.md lists the rules that must always hold, and
// README.md says what checks each of them.

import cores
import keys
import settings
import system
import server/config
import server/db { Db }
import server/http
import ./access { Caller, Role }
import ./accounts
import ./bookings
import ./database
import ./lowering
import ./orders
import ./schedules
import ./requests
import ./plots
import ./planning
import ./pipes
import ./timing

// No route saves a turn except by planning a day or making a cut. Both are proved safe, and the
// database checks them.
claim never uses access.editable_turns except [access.all_turns, bookings.save]
claim never uses bookings.save except [planning.plan_day]
claim never uses access.shared_day except [lowering.cut_turns]

fn add_routes(edit router: http.Router<Caller>) {
  accounts.add_routes(edit router)
  pipes.add_routes(edit router)
  plots.add_routes(edit router)
  requests.add_routes(edit router)
  orders.add_routes(edit router)
  schedules.add_routes(edit router)
  router.health("/healthz", () => true)
}

// HOSTS lists the names that the server answers to, and DATABASE_URL names the database.
fn main() {
  system.private_file_modes()  // so that this machine's other users can't read what it saves
  host = settings.host("HOST") else "127.0.0.1"
  port = settings.port("PORT") else 8080
  admin_token = Keys.get("ADMIN_TOKEN") else fail config.invalid("ADMIN_TOKEN", "it isn't set")
  if not keys.has_min_size(admin_token, 16) {
    fail config.invalid("ADMIN_TOKEN", "it's under 16 bytes, so it could be guessed")
  }

  http_config = http.Config { max_body: 65_536, staff_role: Int(Role.technician) }

  // Check the settings first, since a migration can't be undone.
  http_config.validate(host)

  // Transactions behave as if they ran one at a time, across all copies of the server. So what a
  // handler has checked is still true when it commits.
  var opened = db.open_from_settings(db.all_serializable())
  opened.idle_transaction_timeout = timing.time_limit  // It's idle while the planner works.

  // A plan can conflict with a cut or a cancellation, even for another day. If it keeps losing,
  // other writes wait for it, for up to half of their time limit.
  opened.max_write_pause = 15s
  opened.migrate<database.Migrations>()

  // Up to four cores serve requests. They share what's created above, and the database's
  // connections.
  cores.each(config.core_count(port), _ => {
    with Db = opened {
      http.serve(
        host,
        port,
        http_config,
        request => access.sign_in(request, admin_token),
        http.json_errors,
        add_routes,
      )
    }
  })
}
