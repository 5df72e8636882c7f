// Joining, logging in and out, and resetting an admin's password as the server starts. A new member
// can do nothing until an admin gives them a desk.
import error
import settings
import unicode
import server/http { Anyone, NoLimit, Request, Response, SignedIn }
import server/members
import server/rules
import server/verbs { Verbs }
import ./state { admin_role, database }

pub fn add_routes(edit router: http.Router<Text>) {
  router.write("POST /logout", log_out)

  // These hash a password, so they get a longer time limit.
  router.with(members.slow, group => {
    group.write("POST /join", join)
    group.write("POST /login", log_in)
  })
}

// server/members limits these two itself.
fn join(_: Anyone<NoLimit>, request: Request) -> Response {
  login = members.login_in(request, "name")
  members.sign_up_and_log_in(request, login, database, (_, member) => {
    // An admin can't find a member by an unconfirmed address, and this server confirms none.
    if member.unconfirmed {
      fail error.bad_request("Choose a name without an @.", code: "bad_name")
    }

    member.to_member().to_response()
  })
}

fn log_in(_: Anyone<NoLimit>, request: Request) -> Response {
  members.log_in_by_name(request, database)
}

fn log_out(caller: SignedIn<Text>, request: Request) -> Response {
  members.log_out(request, caller, database)
}

// If ADMIN_NAME names an admin, makes ADMIN_PASSWORD their password and ends their tokens. Call it
// before serving, so that nobody's role changes meanwhile.
pub fn reset_admin_password() {
  name = settings.text("ADMIN_NAME") else return
  secret = settings.secret("ADMIN_PASSWORD") else return
  admin = database.members().by_name(name) else return
  if admin.role < admin_role { return }

  // Joining refuses these two as well, but `hash_password` doesn't test for them.
  bytes = secret.expose().exact_bytes()
  password = bytes.utf8() else fail settings.invalid("ADMIN_PASSWORD", "the password isn't UTF-8")
  if unicode.name_key(password) == unicode.name_key(admin.name) {
    fail settings.invalid("ADMIN_PASSWORD", "the password can't be the admin's name")
  }

  hash = members.hash_password(password, database) catch error.Error { status: 400, reason, .. } {
    fail settings.invalid("ADMIN_PASSWORD", reason)
  }

  database.change(rules.no_caller(), (_, tx) => {
    members.set_password(edit tx, admin.id, hash, members.allowed_by_app(), database)
  })
}
