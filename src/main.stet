// A service that starts and drains remote desktop hosts around a tax office's shifts.
//
// What must never happen, and what stops it:
// - Anyone but a manager changes the schedule. `State.rules` refuses that, whichever route tries.

import cores
import settings
import system
import server/config
import server/http
import server/saved_state
import ./access
import ./agent_routes
import ./cost_routes
import ./gateway_routes
import ./host_routes
import ./shift_routes
import ./state { database }
import ./team_routes

fn add_routes(edit router: http.Router<Text>) {
  team_routes.add_routes(edit router)
  shift_routes.add_routes(edit router)
  host_routes.add_routes(edit router)
  agent_routes.add_routes(edit router)
  gateway_routes.add_routes(edit router)
  cost_routes.add_routes(edit router)
  router.health("/healthz", () => true)
}

fn main() {
  system.private_file_modes()  // so that this machine's other users can't read what it saves
  host = settings.host("HOST") else "127.0.0.1"
  port = settings.port("PORT") else 8080
  tokens = access.read_tokens()
  http_config = http.Config { max_body: 65_536, logged_params: ["id", "name"] }

  // Check the settings first, since opening the data may upgrade it, and that can't be undone.
  http_config.validate(host)
  with saved_state.Store = database.open() {
    cores.each(config.core_count(port), _ => {
      http.serve(
        host,
        port,
        http_config,
        request => access.sign_in(tokens, request),
        http.coded_errors,
        add_routes,
        store: database.upkeep(),
      )
    })
  }
}
