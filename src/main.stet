// The Patch Request Desk, where technicians file patch moves and a lead approves them.
//
// NOTES.md lists the rules that must always hold, and "The code" in README.md says where each is
// kept.

import cores
import error
import settings
import system
import server/auth
import server/config
import server/http
import server/members
import server/saved_state
import ./accounts
import ./audit
import ./buttons
import ./closets
import ./filing
import ./layout
import ./list_filing
import ./live
import ./panels
import ./people
import ./queue
import ./request_page
import ./state { database, lead_role }

fn add_routes(edit router: http.Router<Text>) {
  accounts.add_routes(edit router)
  people.add_routes(edit router)
  closets.add_routes(edit router)
  panels.add_routes(edit router)
  filing.add_routes(edit router)
  list_filing.add_routes(edit router)
  queue.add_routes(edit router)
  request_page.add_routes(edit router)
  buttons.add_routes(edit router)
  live.add_routes(edit router)
  audit.add_routes(edit router)
  router.health("/healthz", () => true)
}

fn sign_in(request: http.SignInRequest) -> auth.SignIn<Text> {
  members.identify_caller(request, database.members())
}

// Makes the response for every failure, including the library's own.
fn error_page(request: http.Request, failure: error.Error) -> http.Response {
  layout.error_page(failure, panels.why_forbidden(request))
}

fn main() {
  system.private_file_modes()  // so that this machine's other users can't read what it saves
  host = settings.host("HOST") else "127.0.0.1"
  port = settings.port("PORT") else 8080
  http_config = http.Config {
    max_body: 65_536,
    staff_role: lead_role,
    logged_params: ["id", "number"],
  }

  // Check the settings first, since opening the data may upgrade it, and that can't be undone.
  http_config.validate(host)
  options = saved_state.Options { members: members.Options { token_transport: :cookie } }
  with saved_state.Store = database.open(options) {
    members.add_admin_from_env("LEAD_NAME", "LEAD_PASSWORD", database, lead_role)
    cores.each(config.core_count(port), _ => {
      http.serve(host, port, http_config, sign_in, error_page, add_routes, store: database.upkeep())
    })
  }
}
