// A quota service in which teams borrow their neighbors' idle allowance. NOTES.md has the rules
// that must always hold, and README.md says how each is checked.

import cores
import settings
import system
import server/config
import server/http
import server/saved_state
import ./access
import ./key_routes
import ./lease_routes
import ./plan_routes
import ./privacy
import ./report_routes
import ./saving { WriteFailures }
import ./spend_routes
import ./state { database }

fn add_routes(edit router: http.Router<Text>) {
  plan_routes.add_routes(edit router)
  key_routes.add_routes(edit router)
  spend_routes.add_routes(edit router)
  lease_routes.add_routes(edit router)
  report_routes.add_routes(edit router)
  router.health("/healthz", saving.is_working)
}

fn main() {
  system.private_file_modes()  // so that this machine's other users can't read what it saves
  host = settings.host("HOST") else "127.0.0.1"
  port = settings.port("PORT") else 8080
  admin_token = config.token_from_env("ADMIN_TOKEN", "admin")
  http_config = http.Config {
    max_body: 65_536,
    staff_role: access.admin_role,
    logged_params: ["month", "team", "id"],
  }

  // Check the settings first, since opening the data may upgrade it, and that can't be undone.
  http_config.validate(host)

  // An application sends an idempotency key with every spend, so it needs more than is usual.
  options = saved_state.Options { max_idempotency_keys_per_caller: 1_000_000 }
  with saved_state.Store = database.open(options), WriteFailures = saving.LastFailure.new() {
    cores.each(config.core_count(port), _ => {
      http.serve(
        host,
        port,
        http_config,
        request => access.sign_in(admin_token, request),
        http.coded_errors,
        add_routes,
        store: database.upkeep(),
      )
    })
  }
}
