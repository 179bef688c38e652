// A service that builds each host's settings from layers, and corrects the hosts that drift.
// NOTES.md lists the rules that must always hold, and README.md says what checks each of them.

import codec
import cores
import settings
import system
import server/auth
import server/config
import server/http
import server/saved_state
import server/saved_state_disk
import ./access
import ./contest_routes
import ./drift_routes
import ./exception_requests
import ./exception_routes
import ./host_routes
import ./key_routes
import ./layer_routes
import ./queries
import ./state { database, move_old_reversals, store_options }

fn add_routes(edit router: http.Router<Text>) {
  // Any write may have to help compact what the largest check-ins have just written.
  router.with(http.Options { cpu: 2s }, group => {
    layer_routes.add_routes(edit group)
    host_routes.add_routes(edit group)
    key_routes.add_routes(edit group)
    drift_routes.add_routes(edit group)
    exception_requests.add_routes(edit group)
    exception_routes.add_routes(edit group)
    contest_routes.add_routes(edit group)
  })

  router.health("/healthz", () => true)
}

fn sign_in(admins: config.Tokens, request: http.SignInRequest) -> auth.SignIn<Text> {
  if auth.verify_token(request.bearer(), admins) is some(proof) {
    return auth.by_proof(proof, access.admin_role)
  }

  auth.by_hash(request.bearer(), hash => {
    (id, _) = database.state().keys.find(it => it.hash, codec.hex(hash)) else return :unknown
    :found(id, 0)
  })
}

fn main() {
  system.private_file_modes()  // so that this machine's other users can't read what it saves
  host = settings.host("HOST") else "127.0.0.1"
  port = settings.port("PORT") else 8080
  admins = config.tokens_from_env("ADMIN_TOKENS")
  http_config = http.Config {
    max_body: 65_536,
    staff_role: access.admin_role,
    max_kept_response: 2 << 20,  // A request for a role can list 5,000 long names, in 1.5 MB.
  }

  // Check the settings first, since opening the data may upgrade it, and that can't be undone.
  http_config.validate(host)
  with saved_state.Store = saved_state_disk.open(database, store_options) {
    move_old_reversals()
    cores.each(config.core_count(port), _ => {
      http.serve(
        host,
        port,
        http_config,
        request => sign_in(admins, request),
        http.coded_errors,
        add_routes,
        store: database.upkeep(),
        order: queries.KnownNamesOnly {},
      )
    })
  }
}
