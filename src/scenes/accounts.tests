// Joining, logging in, and setting the admin's password.
import shlex
import server/scenarios { anonymous, as_user, kill, power_loss, start }
import ../main { with_server }
import ./helpers { add, admin, expect_refusal, feature, hire, join, log_in }

with scenarios

const to_sales = `{"desk":"sales"}`

// An empty setting counts as a missing one.
fn restart_with(name: Str, password: Str) {
  start(["ADMIN_NAME={name}", "ADMIN_PASSWORD={password}"])
}

test "a member can join and log in with a form, as well as with JSON" {
  with_server(() => {
    form = "name=ed&password=ed+password"
    for path in ["/join", "/login"] {
      ed = as_user("ed").with_login(anonymous().post(path, form, :form))
      expect ed.get("/booklet").text_at("error") == "no_desk"
    }
  })
}

test "logging out ends just that token" {
  with_server(() => {
    _ = hire("ed", "editorial")
    first = as_user("ed").with_login(log_in("ed"))
    second = as_user("ed").with_login(log_in("ed"))
    expect first.post("/logout", "").status() == 204
    expect first.get("/booklet").status() == 401
    expect second.get("/booklet").status() == 200
  })
}

test "an email address is refused as a name, since an admin couldn't give it a desk" {
  with_server(() => { expect_refusal(join("ed@example.com"), 400, "bad_name") })
}

test "whoever can join can be given a desk, and dismissed, by the name that they chose" {
  set_time_limit(120s)
  with_server(() => {
    boss = admin()
    letters = (List.filled_by(95, at => Char(u8(32 + at))) + "éßİ田＠\u{ff0f}📰".char_list())
    for at, letter in letters {
      for name in ["{letter}{at}a", "b{at}{letter}", "c{at}{letter}example.com"] {
        joined = join(name, "a long one")
        if joined.status() != 200 {
          expect joined.text_at("error") == "bad_name" and letter is '@' | '/' | ' '
          continue
        }

        (member, path) = (as_user(name).with_login(joined), "/staff/{name.percent_encode()}")
        expect boss.put(path, `{"desk":"sales"}`).status() == 204
        expect member.get("/booklet").status() == 200
        expect boss.delete(path).status() == 204
        expect member.get("/booklet").status() == 403
      }
    }
  })
}

test "a start with a new admin password replaces the old one, and ends its tokens" {
  with_server(() => {
    (boss, ed) = (admin(), hire("ed", "editorial"))
    _ = add(ed, feature("a"))
    before = ed.get("/booklet")

    restart_with("boss", "a brand new password")
    expect log_in("boss", "boss password").status() == 401
    expect boss.put("/staff/boss", to_sales).status() == 401
    renewed = as_user("boss").with_login(log_in("boss", "a brand new password"))
    expect renewed.put("/staff/boss", to_sales).status() == 204
    expect ed.get("/booklet").body == before.body

    restart_with("", "")
    expect log_in("boss", "a brand new password").status() == 200

    kill()
    expect scenarios.run_command("ADMIN_NAME=boss ADMIN_PASSWORD=short").exit_code == 2
    restart_with("", "")
    expect log_in("boss", "a brand new password").status() == 200

    restart_with("ed", "another password")
    expect log_in("ed", "another password").status() == 401
    expect as_user("ed").with_login(log_in("ed")).put("/staff/ed", to_sales).status() == 403
  })
}

// Joining is the judge of a password. NAME in one stands for the name of whoever it's for.
test "a start changes only the named admin's password, and only to one that joining accepts" {
  set_time_limit(120s)
  named = each("boss", "BOSS", "deputy-ëditor", "staff-editor", "")
  pattern = each("a new password", " a new one ", "short", "iloveyou", " NAME ", "")
  password = pattern.replace("NAME", named.upper_ascii())
  with_server(() => {
    restart_with("deputy-ëditor", "the deputy's password")
    _ = join("staff-editor")
    members = [
      ("boss", "boss password", true),
      ("deputy-ëditor", "the deputy's password", true),
      ("staff-editor", "staff-editor password", false),
    ]

    tokens = members.map(((name, was, _)) => as_user(name).with_login(log_in(name, was)))
    is_accepted = join("newcomer", pattern.replace("NAME", "NEWCOMER")).status() == 200
    is_asked = members.map(
      ((name, _, is_admin)) => is_admin and named.equals_no_case_ascii(name) and password != ""
    )

    if is_asked.has(true) and not is_accepted {
      kill()
      refusal =
        scenarios.run_command(shlex.join(["ADMIN_NAME={named}", "ADMIN_PASSWORD={password}"]))
      expect refusal.exit_code == 2 and refusal.stderr.contains("ADMIN_PASSWORD: ")
    } else {
      restart_with(named, password)
      power_loss()
    }

    restart_with("", "")
    for at, (name, was, is_admin) in members {
      is_changed = is_asked[at] and is_accepted
      expect log_in(name, was).status() == if is_changed { 401 } else { 200 }
      expect log_in(name, password).status() == if is_changed { 200 } else { 401 }
      expect tokens[at].delete("/staff/boss").status()
        == if is_changed { 401 } else if is_admin { 204 } else { 403 }
    }
  })
}

test "whatever fails, a server that starts with a new admin password has only that one" {
  with_server(() => {
    boss = admin()
    simulate(() => restart_with("boss", "a brand new password"))
    power_loss()
    restart_with("", "")
    expect boss.put("/staff/boss", to_sales).status() == 401
    expect log_in("boss", "boss password").status() == 401
    expect log_in("boss", "a brand new password").status() == 200
  })
}
