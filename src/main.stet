// Replays a service's recorded upstream exchanges against a live upstream, and reports the first
// divergence. NOTES.md lists the rules that must always hold.

import client
import cores
import settings
import system
import server/auth
import server/config
import server/http
import server/saved_state
import ./errors
import ./recorders
import ./recordings
import ./replays
import ./room
import ./runner
import ./state { database }
import ./upstream

fn add_routes(edit router: http.Router<Text>) {
  recorders.add_routes(edit router)
  recordings.add_routes(edit router)
  replays.add_routes(edit router)
  runner.add_background_tasks(edit router)
  router.health("/healthz", () => true)
}

fn main() {
  system.private_file_modes()  // Recordings hold whatever the recorded service sent.
  host = settings.host("HOST") else "127.0.0.1"
  port = settings.port("PORT") else 8080
  operators = config.tokens_from_env("OPERATOR_TOKENS")
  upstreams = upstream.from_settings()
  http_config = http.Config { max_body: 65_536, logged_params: ["id", "name"] }

  // Check the settings first, since opening the data may upgrade it, and that can't be undone.
  http_config.validate(host)
  with saved_state.Store = database.open() {
    runner.log_resumed_replays()
    room.add_missing_widths()
    cores.each(config.core_count(port), _ => {
      with settings.Given = settings.give(copy upstreams), Http = client.new_pool() {
        http.serve(
          host,
          port,
          http_config,
          request => auth.by_token(request.bearer(), operators),
          errors.respond,
          add_routes,
          store: database.upkeep(),
        )
      }
    })
  }
}
