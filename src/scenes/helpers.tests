// What the scenes share: how to get a server and its staff, and how to call it.
import json
import tasks
import server/scenarios { Call, Reply, TestClient, anonymous, as_user }
import ../main { with_server }
import ../plan { Plan }

// Unless a test chooses a member's password, it's their name and then " password".
fn credentials(name: Str, password: Str?) -> Text {
  json.object().put("name", name).put("password", password else "{name} password").finish()
}

pub fn join(name: Str, password: Str? = none) -> Reply {
  anonymous().post("/join", credentials(name, password))
}

pub fn log_in(name: Str, password: Str? = none) -> Reply {
  anonymous().post("/login", credentials(name, password))
}

pub fn admin() -> TestClient { as_user("boss").with_login(log_in("boss")) }

pub fn hire(name: Str, desk: Str) -> TestClient {
  member = as_user(name).with_login(join(name))
  expect admin().put("/staff/{name}", json.object().put("desk", desk).finish()).status() == 204
  member
}

// Runs a scene with an editor, Ed, and Sal, who's in sales.
pub fn with_staff(scene: fn(TestClient, TestClient)) {
  with_server(() => scene(hire("ed", "editorial"), hire("sal", "sales")))
}

// These begin an item's JSON. Give it its other fields with `put`.
fn new_item(kind: Str, title: Str) -> json.Writer {
  json.object().put("kind", kind).put("title", title)
}

pub fn feature(title: Str) -> json.Writer { new_item("feature", title) }

pub fn advertisement(title: Str) -> json.Writer { new_item("advertisement", title) }

pub fn post_item(client: TestClient, take item: json.Writer) -> Reply {
  client.post("/items", item.finish())
}

// Adds an item that has to be accepted, and returns its id.
pub fn add(client: TestClient, take item: json.Writer) -> Text {
  reply = post_item(client, item)
  expect reply.status() == 201
  reply.text_at("id")
}

pub fn move(client: TestClient, id: Str, before: Str) -> Reply {
  client.post("/items/{id}/move", json.object().put("before", before).finish())
}

// Draws each page's title, + for filler and . for an empty page, and then lists those that wait.
pub fn drawn(reply: Reply) -> Text {
  expect reply.status() == 200
  plan = json.decode<Plan>(reply.body)
  pages =
    plan.reading_order.map(page => page.title else if page.content is :filler { "+" } else { "." })
  pages.join("") + plan.waiting.map(each => " {each.title}:{each.reason.name}").join("")
}

// Returns these fields of an item in the plan, as JSON with spaces between them.
pub fn fields(plan: Reply, at: Int, names: [Str]) -> Text {
  names.map(name => plan.json_at("items.{at}.{name}")).join(" ")
}

pub fn expect_refusal(reply: Reply, status: Int, code: Str) {
  expect reply.status() == status and reply.text_at("error") == code
}

pub fn send_at_once(calls: [Call]) -> List<Reply> {
  tasks.map_index(calls.size, at => calls[at].send())
}

// The test is run many times, with the server's tasks in different orders, but with no faults.
pub fn race(calls: [Call]) -> List<Reply> { simulate(only: [], () => send_at_once(calls)) }
