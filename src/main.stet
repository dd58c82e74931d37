// Read It Back: a message service in which an instruction is acknowledged by restating it.

import cores
import settings
import system
import server/auth
import server/config
import server/http
import server/members
import server/private_rows
import server/saved_state
import ./access
import ./accounts
import ./glossary
import ./messages
import ./missions
import ./state { database }

// A saved row can only be read for a member of its mission's crew, or by the rules.
claim never uses private_rows.read_as except [access.viewer_for, state.State.rules]

fn add_routes(edit router: http.Router<Text>) {
  accounts.add_routes(edit router)
  glossary.add_routes(edit router)
  missions.add_routes(edit router)
  messages.add_routes(edit router)
  router.health("/healthz", () => true)
}

fn sign_in(request: http.SignInRequest) -> auth.SignIn<Text> {
  members.identify_caller(request, database.members())
}

fn main() {
  system.private_file_modes()  // so that this machine's other users can't read what it saves
  host = settings.host("HOST") else "127.0.0.1"
  port = settings.port("PORT") else 8080

  // The longest readback fits in a body, even if JSON escapes every byte of it.
  http_config = http.Config { max_body: 200_000, logged_params: ["mission", "id"] }

  // Check the settings first, since opening the data may upgrade it, and that can't be undone.
  http_config.validate(host)
  with saved_state.Store = database.open() {
    cores.each(config.core_count(port), _ => {
      http.serve(
        host,
        port,
        http_config,
        sign_in,
        http.coded_errors,
        add_routes,
        store: database.upkeep(),
      )
    })
  }
}
