// Reviews requests for operational support. NOTES.md lists the rules that must always hold, and
// README.md says what makes sure of each.

import cores
import settings
import system
import server/auth
import server/config
import server/http
import server/members
import server/saved_state
import ./access
import ./accounts
import ./catalog
import ./quota
import ./requests
import ./reviews
import ./service { Policy }
import ./state { database }

const usual_probation = 24h * 30

fn add_routes(edit router: http.Router<Text>) {
  accounts.add_routes(edit router)
  catalog.add_routes(edit router)
  requests.add_routes(edit router)
  reviews.add_routes(edit router)
  router.health("/healthz", () => true)
}

fn sign_in(request: http.SignInRequest) -> auth.SignIn<Text> {
  members.identify_caller(request, database.members())
}

pub fn main() {
  system.private_file_modes()  // so that this machine's other users can't read what it saves
  host = settings.host("HOST") else "127.0.0.1"
  port = settings.port("PORT") else 8080
  policy = Policy { probation: settings.duration("PROBATION") else usual_probation }
  http_config = http.Config {
    max_body: 65_536,
    max_kept_response: quota.max_kept_reply,
    staff_role: access.admin_rank,
    logged_params: ["name"],
  }

  store_options = saved_state.Options {
    idempotency_key_ttl: quota.key_lifetime,
    max_idempotency_keys_per_caller: quota.max_keys,
  }

  // Check the settings first, since opening the data may upgrade it, and that can't be undone.
  http_config.validate(host)
  with saved_state.Store = database.open(store_options), settings.Given = settings.give(policy) {
    members.add_admin_from_env("ADMIN_NAME", "ADMIN_PASSWORD", database, access.admin_rank)
    cores.each(config.core_count(port), _ => {
      http.serve(
        host,
        port,
        http_config,
        sign_in,
        http.coded_errors,
        add_routes,
        store: database.upkeep(),
      )
    })
  }
}
