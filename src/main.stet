// Checks gift boxes against each sender's duty-free allowance. NOTES.md lists the rules that must
// always hold, and README.md says what checks each one.

import cores
import settings
import system
import server/auth
import server/config
import server/http
import server/members
import server/private_rows
import server/saved_state
import ./access
import ./accounts
import ./box_routes
import ./consignment_routes
import ./customs_routes
import ./plan_routes
import ./privacy
import ./shipment_routes
import ./state { database, specialist_role }

// These are the only ways to look inside a saved box.
claim never uses private_rows.read_as except [
  access.viewer_for,
  access.writer_for,
  access.inspector_for,
  state.State.rules,
]

// A write's reply is kept for a day under its idempotency key. Together, these bound the memory
// that one account can take that way.
const max_kept_reply_bytes = 8_192
const max_keys_per_account = 4_000

fn add_routes(edit router: http.Router<Text>) {
  accounts.add_routes(edit router)
  customs_routes.add_routes(edit router)
  consignment_routes.add_routes(edit router)
  box_routes.add_routes(edit router)
  shipment_routes.add_routes(edit router)
  plan_routes.add_routes(edit router)
  router.health("/healthz", () => true)
}

fn sign_in(request: http.SignInRequest) -> auth.SignIn<Text> {
  members.identify_caller(request, database.members())
}

// HOSTS lists the names that the server answers to, and DATA is the folder for its data.
fn main() {
  system.private_file_modes()  // so that this machine's other users can't read what it saves
  host = settings.host("HOST") else "127.0.0.1"
  port = settings.port("PORT") else 8080

  http_config = http.Config {
    max_body: 65_536,
    max_kept_response: max_kept_reply_bytes,
    staff_role: specialist_role,
    logged_params: ["id"],  // The log shows each write's :id, so it mustn't be a secret.
  }

  // Check the settings first, since opening the data may upgrade it, and that can't be undone.
  http_config.validate(host)
  options = saved_state.Options { max_idempotency_keys_per_caller: max_keys_per_account }
  with saved_state.Store = database.open(options) {
    accounts.appoint_specialist()
    cores.each(config.core_count(port), _ => {
      http.serve(
        host,
        port,
        http_config,
        sign_in,
        http.coded_errors,
        add_routes,
        store: database.upkeep(),
      )
    })
  }
}
