// What the scenes share: how to get a server and its staff, and how to call it.
import json
import server/scenarios { Reply, TestClient, anonymous, as_user }

// Unless a test chooses a member's password, it's their name and then " password".
fn credentials(name: Str, password: Str?) -> Text {
  json.object().put("name", name).put("password", password else "{name} password").finish()
}

pub fn join(name: Str, password: Str? = none) -> Reply {
  anonymous().post("/join", credentials(name, password))
}

pub fn log_in(name: Str, password: Str? = none) -> Reply {
  anonymous().post("/login", credentials(name, password))
}

pub fn admin() -> TestClient { as_user("boss").with_login(log_in("boss")) }

pub fn hire(name: Str, desk: Str) -> TestClient {
  member = as_user(name).with_login(join(name))
  expect admin().put("/staff/{name}", json.object().put("desk", desk).finish()).status() == 204
  member
}
