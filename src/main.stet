// Could We Get Back In: a register of how an organization's accounts unlock one another.
//
// What must never happen, and what stops it. Check every change against these.
// - Someone reads a register that they don't administer. The claims here and in access.stet.
// - Someone changes a register that they don't administer. `State.rules` refuses that.

import cores
import settings
import system
import server/auth
import server/config
import server/http
import server/members
import server/private_rows
import server/saved_state
import ./access
import ./routes/members as member_routes
import ./routes/registers
import ./routes/entries
import ./routes/seats
import ./routes/holdings
import ./routes/reports
import ./routes/withdrawals
import ./state { database }

// Only these may look inside a saved register.
claim never uses private_rows.read_as except [
  access.seated,
  access.accept_invitation,
  state.State.rules,
]

fn add_routes(edit router: http.Router<Text>) {
  member_routes.add_routes(edit router)
  registers.add_routes(edit router)
  entries.add_routes(edit router)
  seats.add_routes(edit router)
  holdings.add_routes(edit router)
  reports.add_routes(edit router)
  withdrawals.add_routes(edit router)
  router.health("/healthz", () => true)
}

fn sign_in(request: http.SignInRequest) -> auth.SignIn<Text> {
  members.identify_caller(request, database.members())
}

// HOSTS lists the names that the server answers to, and DATA is the folder for its data.
fn main() {
  system.private_file_modes()  // so that this machine's other users can't read what it saves
  host = settings.host("HOST") else "127.0.0.1"
  port = settings.port("PORT") else 8080

  http_config = http.Config {
    max_body: 65_536,
    logged_params: ["id"],  // The log shows which register each write was for.
  }

  // Check the settings first, since opening the data may upgrade it, and that can't be undone.
  http_config.validate(host)
  with saved_state.Store = database.open() {
    // Up to four cores serve requests. They share what's provided above, and each has its own
    // copy of anything that's created inside this call.
    cores.each(config.core_count(port), _ => {
      http.serve(
        host,
        port,
        http_config,
        sign_in,
        http.coded_errors,
        add_routes,
        store: database.upkeep(),
      )
    })
  }
}
