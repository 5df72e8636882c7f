// These tests run the real server on a simulated network, disk and clock.
import json
import server/access_test { Customer }
import server/request_search
import server/scenarios { TestClient, anonymous, as_user }

with scenarios

fn with_server(scenario: fn()) {
  scenarios.run(main, settings: ["ADMIN_NAME=boss", "ADMIN_PASSWORD=boss password"], scenario)
}

fn sign_up(name: Str) -> TestClient {
  as_user(name).with_login(anonymous().post("/join", "name={name}&password={name}+password", :form))
}

fn log_in(name: Str) -> TestClient {
  as_user(name)
    .with_login(anonymous().post("/login", "name={name}&password={name}+password", :form))
}

fn hire(name: Str, desk: Str) -> TestClient {
  client = sign_up(name)
  expect log_in("boss").put("/staff/{name}", json.object().put("desk", desk).finish()).status()
    == 204
  client
}

test "only the admin gives out desks" {
  with_server(() => {
    (boss, ed) = (log_in("boss"), hire("ed", "editorial"))
    expect ed.put("/staff/ed", `{"desk":"sales"}`).status() == 403
    expect anonymous().put("/staff/ed", `{"desk":"sales"}`).status() == 401
    expect boss.put("/staff/nobody", `{"desk":"sales"}`).status() == 404
    expect boss.put("/staff/ed", `{"desk":"kitchen"}`).status() == 400
  })
}

test "only those with a desk see the booklet" {
  with_server(() => {
    (boss, ed) = (log_in("boss"), hire("ed", "editorial").with_header("idempotency-key", "k"))
    expect anonymous().get("/booklet").status() == 401
    expect sign_up("stranger").get("/booklet").text_at("error") == "no_desk"
    expect ed.patch("/booklet", `{"page_count":8}`).status() == 200

    expect boss.delete("/staff/ed").status() == 204
    expect ed.get("/booklet").status() == 403
    expect ed.patch("/booklet", `{"page_count":8}`).text_at("error") == "already_done"
  })
}

test "an editor chooses the page count and the color sides" {
  with_server(() => {
    (ed, sal) = (hire("ed", "editorial"), hire("sal", "sales"))
    expect sal.get("/booklet").int_at("page_count") == 4
    for count in [-4, 0, 6, 516] {
      expect ed.patch("/booklet", json.object().put("page_count", count).finish()).status() == 400
    }

    expect ed.patch("/booklet", `{"page_count":8}`).int_at("sheets.size") == 2
    expect ed.put("/sheets/1/inside", `{"color":true}`).status() == 200
    for path in ["/sheets/0/inside", "/sheets/3/inside", "/sheets/1/edge"] {
      expect ed.put(path, `{"color":true}`).status() == 404
    }

    plan = sal.get("/booklet")
    expect plan.json_at("sheets.0.outside") == `{"left":8,"right":1,"color":false}`
    expect plan.json_at("sheets.0.inside") == `{"left":2,"right":7,"color":true}`
  })
}

// The next two tests find each route by themselves. Everyone works on the same booklet, so there
// are no customers to keep apart, only roles.
fn set_up_staff(name: Str) -> Customer {
  (editor, seller) = (hire("{name}-ed", "editorial"), hire("{name}-sal", "sales"))
  (boss, stranger) = (log_in("boss"), hire("{name}-temp", "sales"))
  _ = boss.delete("/staff/{name}-temp")
  _ = editor.patch("/booklet", `{"page_count":8}`)
  _ = editor.put("/sheets/1/inside", `{"color":true}`)
  Customer {
    people: [boss, editor, seller, stranger],
    refused: [
      (editor, "/staff/*"),
      (seller, "/staff/*"),
      (seller, "PATCH /booklet"),
      (seller, "/sheets/*"),
      (stranger, "/* except /join /login /logout /healthz"),
    ],
  }
}

test "each route refuses those who may not use it" {
  set_time_limit(5m)
  access_test.run(with_server, set_up_staff, [:shared("/*")])
}

test "no sequence of requests breaks a rule" (seed: request_search.Seed) {
  request_search.run(with_server, seed, set_up_staff)
}
