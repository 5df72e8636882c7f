// Fills the built server with the largest booklet that it allows, tries each route on it, and kills
// the server to see that the booklet is on the disk. It's run in an empty folder, with the
// program's path in PROGRAM, a free port in PORT and its address in URL.
import exec
import json
import web
import ./built { Listed, Plan, Planned, log_in_as_editor, send, start, stop }

const page_count = 512
const item_count = 1_000

// Color spreads on black-and-white paper are slow to lay out, since each tries every page.
fn color_spread(title: Str) -> Text {
  json.object()
    .put("kind", "feature")
    .put("title", title)
    .put("pages", 2)
    .put("color", true)
    .finish()
}

fn is_full(api: web.Client) -> Bool {
  extra = web.Request { method: "POST", body: :bytes("application/json", color_spread("extra")) }
  api.send("/items", extra) is :response(reply)
    and reply.status == 409
    and reply.body.contains("too_many_items")
}

// Adds an item under an idempotency key, and returns its id. Every call has the same key.
fn add_once(api: web.Client) -> Text {
  reply = api.request("/items", web.Request {
    method: "POST",
    headers: [("idempotency-key", "last")],
    body: :bytes("application/json", color_spread("last")),
  })

  json.decode<Listed>(reply.body).id
}

// Makes the most filler that there can be, by pinning every other page in front of one spread. Then
// come enough one-page items for the back cover and all of the filler.
fn crowd_with_single_pages(api: web.Client, items: [Planned]) {
  send(api, "PATCH", "/items/{items[0].id}", `{"pin":null}`)
  for at, each in items[1..page_count - 1] {
    pin = 3 + 2 * at
    fields = json.object().put("pages", 1).put("color", false)
    body = if pin < page_count - 2 { fields.put("pin", pin) } else { fields }
    send(api, "PATCH", "/items/{each.id}", body.finish())
  }
}

fn main() {
  var server = start()
  api = log_in_as_editor()
  send(api, "PATCH", "/booklet", json.object().put("page_count", page_count).finish())
  for _ in 1..item_count { send(api, "POST", "/items", color_spread("📰".repeat(200))) }
  if add_once(api) != add_once(api) { panic("a retry got another id") }
  if not is_full(api) { panic("the booklet took too many items") }

  items = api.get_json<Plan>("/booklet").items
  send(api, "PUT", "/sheets/128/inside", `{"color":true}`)
  send(api, "PATCH", "/items/{items[0].id}", `{"color":false,"pin":2}`)
  send(api, "POST", "/items/{items[1].id}/move", `{"before":null}`)
  send(api, "DELETE", "/items/{items[2].id}", "")

  // The pinned spread and the center spread have pages, and the rest wait.
  plan = api.get_json<Plan>("/booklet")
  if plan.items.size != item_count - 1 or plan.waiting.size != item_count - 3 {
    panic("all but two of the spreads that are left should be waiting")
  }

  // Each even page in front of the spread is given out, from the lowest up, and the cover isn't.
  crowd_with_single_pages(api, plan.items)
  crowded = api.get_json<Plan>("/booklet")
  moved = crowded.items.filter(each => each.status == "moved_for_room")
  if moved.map(each => each.page) != List.filled_by(page_count / 2 - 2, at => some(2 + 2 * at)) {
    panic("the filler is given out wrongly")
  }

  _ = exec.stop(server, :kill, 0s)
  server = start()

  // The start has ended the admin's earlier token.
  if log_in_as_editor().get_json<Plan>("/booklet") != crowded { panic("the booklet is lost") }
  stop(server)
}
