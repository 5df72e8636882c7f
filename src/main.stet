// A server where editors and sales staff plan the pages of one folded booklet. NOTES.md lists what
// must always hold.

import cores
import settings
import system
import server/auth
import server/config
import server/http
import server/members
import server/saved_state
import ./access
import ./accounts
import ./errors
import ./plan { Plan }
import ./privacy
import ./routes
import ./staff
import ./state { admin_role, database }

// This covers routes that are added later too: none makes a plan before it has checked a desk.
claim before Plan.of(_) inside http.run_route { access.permit returned _ }

// Nor does any make one inside a change, whose response is stored for a day in case of a retry.
claim before Plan.of(_) inside saved_state.Database.read { access.permit returned _ }

fn add_routes(edit router: http.Router<Text>) {
  accounts.add_routes(edit router)
  staff.add_routes(edit router)
  routes.add_routes(edit router)
  router.health("/healthz", () => true)
}

fn sign_in(request: http.SignInRequest) -> auth.SignIn<Text> {
  members.identify_caller(request, database.members())
}

fn main() {
  system.private_file_modes()  // so that this machine's other users can't read what it saves
  host = settings.host("HOST") else "127.0.0.1"
  port = settings.port("PORT") else 8080
  http_config = http.Config { max_body: 65_536, logged_params: ["id"], staff_role: admin_role }

  // Check the settings first, since opening the data may upgrade it, and that can't be undone.
  http_config.validate(host)
  with saved_state.Store = database.open() {
    accounts.reset_admin_password()
    members.add_admin_from_env("ADMIN_NAME", "ADMIN_PASSWORD", database, admin_role)
    cores.each(config.core_count(port), _ => {
      http.serve(
        host,
        port,
        http_config,
        sign_in,
        errors.respond,
        add_routes,
        store: database.upkeep(),
      )
    })
  }
}
