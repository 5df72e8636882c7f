// These tests run the real server on a simulated network, disk and clock.
import server/access_test { Customer }
import server/request_search
import server/scenarios { TestClient, anonymous, as_user }

with scenarios

fn with_server(scenario: fn()) {
  scenarios.run(main, settings: ["ADMIN_NAME=boss", "ADMIN_PASSWORD=boss password"], scenario)
}

fn sign_up(name: Str) -> TestClient {
  as_user(name).with_login(anonymous().post("/join", "name={name}&password={name}+password", :form))
}

fn log_in(name: Str) -> TestClient {
  as_user(name)
    .with_login(anonymous().post("/login", "name={name}&password={name}+password", :form))
}

fn hire(name: Str, desk: Str) -> TestClient {
  client = sign_up(name)
  expect log_in("boss").put("/staff/{name}", "\{\"desk\":\"{desk}\"}").status() == 204
  client
}

test "only the admin gives out desks" {
  with_server(() => {
    (boss, ed) = (log_in("boss"), hire("ed", "editorial"))
    expect ed.put("/staff/ed", `{"desk":"sales"}`).status() == 403
    expect anonymous().put("/staff/ed", `{"desk":"sales"}`).status() == 401
    expect boss.put("/staff/nobody", `{"desk":"sales"}`).status() == 404
    expect boss.put("/staff/ed", `{"desk":"kitchen"}`).status() == 400
  })
}

// The next two tests find each route by themselves. Everyone works on the same booklet, so there
// are no customers to keep apart, only roles.
fn set_up_staff(name: Str) -> Customer {
  (editor, seller) = (hire("{name}-ed", "editorial"), hire("{name}-sal", "sales"))
  Customer {
    people: [log_in("boss"), editor, seller],
    refused: [(editor, "/staff/*"), (seller, "/staff/*")],
  }
}

test "each route refuses those who may not use it" {
  set_time_limit(5m)
  access_test.run(with_server, set_up_staff, [:shared("/*")])
}

test "no sequence of requests breaks a rule" (seed: request_search.Seed) {
  request_search.run(with_server, seed, set_up_staff)
}
