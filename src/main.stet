// Judges planned computer outages against what the hospital's functions need. NOTES.md lists the
// rules that must always hold, and README.md says what checks each of them.
import cores
import semaphore
import settings
import system
import server/config
import server/http
import server/saved_state
import ./access
import ./component_routes
import ./plan_routes
import ./refusals
import ./state { database }
import ./writes

fn add_routes(edit router: http.Router<Text>) {
  component_routes.add_routes(edit router)
  plan_routes.add_routes(edit router)
  router.health("/healthz", () => true)
}

fn main() {
  system.private_file_modes()  // so that this machine's other users can't read what it saves
  host = settings.host("HOST") else "127.0.0.1"
  port = settings.port("PORT") else 8080
  tokens = access.tokens_from_env()
  http_config = http.Config {
    max_body: 262_144,
    staff_role: access.owner_role,
    logged_params: ["name", "id"],
  }

  // Check the settings first, since opening the data may upgrade it, and that can't be undone.
  http_config.validate(host)
  with saved_state.Store = database.open(), writes.Turn = semaphore.Semaphore(1) {
    cores.each(config.core_count(port), _ => {
      http.serve(
        host,
        port,
        http_config,
        request => access.sign_in(tokens, request),
        refusals.respond,
        add_routes,
        store: database.upkeep(),
      )
    })
  }
}
