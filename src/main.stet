// Would the Winner Still Win: follows public contracts from bid to final payment, and reprices the
// losing bids at the quantities that were built. NOTES.md lists the rules that must always hold.

import cores
import keys
import settings
import system
import server/config
import server/db { Db }
import server/http
import server/slots { SlotTable, Slots }
import ./access { Login, Role }
import ./accounts
import ./bids
import ./change_orders
import ./contracts
import ./database
import ./forecast_route
import ./links
import ./payments
import ./report_route

// Room for a document with every line at its longest, and for the largest contract's report.
const document_limits = http.Options { max_body: 16 << 20, cpu: 5s }

fn add_routes(edit router: http.Router<Login>) {
  accounts.add_routes(edit router)
  router.with(document_limits, group => {
    contracts.add_routes(edit group)
    bids.add_routes(edit group)
    change_orders.add_routes(edit group)
    payments.add_routes(edit group)
    report_route.add_routes(edit group)
    forecast_route.add_routes(edit group)
    links.add_routes(edit group)
  })

  router.health("/healthz", () => true)
}

// HOSTS lists the names that the server answers to, and DATABASE_URL names the database.
pub fn main() {
  system.private_file_modes()  // so that this machine's other users can't read what it saves
  host = settings.host("HOST") else "127.0.0.1"
  port = settings.port("PORT") else 8080
  admin_token = Keys.get("ADMIN_TOKEN") else fail config.invalid("ADMIN_TOKEN", "it isn't set")
  if not keys.has_min_size(admin_token, 16) {
    fail config.invalid("ADMIN_TOKEN", "it's under 16 bytes, so it could be guessed")
  }

  http_config = http.Config { max_body: 65_536, staff_role: Int(Role.admin) }

  // Check the settings first, since a migration can't be undone.
  http_config.validate(host)

  // Each change locks its contract (see access.Editor), so read committed is enough.
  var opened = db.open_from_settings(db.all_read_committed())
  opened.migrate<database.Migrations>()

  // Up to four cores serve requests. They share what's created outside `cores.each`, and the
  // database's connections. Each has its own copy of anything that's created inside it.
  with Slots = SlotTable.new() {
    cores.each(config.core_count(port), _ => {
      with Db = opened {
        http.serve(
          host,
          port,
          http_config,
          request => access.sign_in(request, admin_token),
          http.json_errors,
          add_routes,
        )
      }
    })
  }
}
