// Changes to the booklet and the desks, against crashes and disk faults. A plain `simulate` runs
// its test many times, each with a different fault: a crash, a power loss, a full disk or a failed
// sync, at each write and sync in turn.
import tasks
import server/scenarios { Reply, TestClient, power_loss, start }
import ../main { with_server }
import ./helpers {
  add, admin, advertisement, drawn, feature, hire, post_item, send_at_once, with_staff,
}

with scenarios

fn add_once(client: TestClient, number: Int) -> Reply {
  post_item(client.with_header("idempotency-key", "key-{number}"), feature("f"))
}

test "whatever fails, an acknowledged item is kept and a retry doesn't add it twice" {
  with_server(() => {
    ed = hire("ed", "editorial")
    replies = simulate(() => tasks.map_index(3, number => add_once(ed, number)))

    saved = ed.get("/booklet")
    for reply in replies {
      if reply.end is not :status(201) { continue }
      id = reply.text_at("id")
      expect saved.contains(id) and reply.json_at("plan.items").contains(id)
    }

    retries = tasks.map_index(3, number => add_once(ed, number))
    expect retries.all(reply => reply.status() == 201)
    expect drawn(ed.get("/booklet")) == "fff."
  })
}

test "whatever fails, a change is made whole or not at all, and an acknowledged one is kept" {
  set_time_limit(120s)
  (method, route, body, changed) = each(
    ("PATCH", "/booklet", `{"page_count":4}`, "+FFg a:no_room"),
    ("PUT", "/sheets/1/outside", `{"color":true}`, "+FFg...a"),
    ("PATCH", "/items/:id", `{"title":"G","pin":6}`, "g....GG. a:no_color_pages"),
    ("POST", "/items/:id/move", `{"before":null}`, "gFF..... a:no_color_pages"),
    ("DELETE", "/items/:id", "", "g....... a:no_color_pages"),
  )

  with_staff((ed, sal) => {
    _ = ed.patch("/booklet", `{"page_count":8}`)
    path = route.replace(":id", add(ed, feature("F").put("pages", 2)))
    _ = add(ed, feature("g"))
    _ = add(sal, advertisement("a").put("color", true))
    before = sal.get("/booklet")
    expect drawn(before) == "+FFg.... a:no_color_pages"

    keyed = ed.with_header("idempotency-key", "k")
    reply = simulate(() => keyed.call(method, path, body))
    saved = sal.get("/booklet")
    if reply.end is :status(200) { expect saved.body == reply.body }

    retry = keyed.call(method, path, body)
    expect drawn(retry) == changed
    expect saved.body == before.body or saved.body == retry.body

    // After a failed sync, the server could take bytes for saved that aren't on the disk.
    power_loss()
    start([])
    expect sal.get("/booklet").body == retry.body
  })
}

test "whatever fails, colleagues' acknowledged changes to one item are both kept" {
  with_staff((ed, sal) => {
    id = add(sal, advertisement("a"))
    _ = add(ed, feature("f"))
    calls = [
      ed.new_request("POST", "/items/{id}/move", `{"before":null}`),
      sal.new_request("PATCH", "/items/{id}", `{"title":"b"}`),
    ]

    replies = simulate(() => send_at_once(calls))
    saved = drawn(ed.get("/booklet"))
    expect saved is "+af." | "+bf." | "fa.." | "fb.."
    if replies[0].end is :status(200) { expect saved.starts_with("f") }
    if replies[1].end is :status(200) { expect saved.contains("b") }
  })
}

test "whatever fails, an acknowledged dismissal is kept" {
  with_server(() => {
    (boss, ed) = (admin(), hire("ed", "editorial"))
    reply = simulate(() => boss.delete("/staff/ed"))
    if reply.end is :status(204) { expect ed.get("/booklet").status() == 403 }
  })
}

test "the whole plan outlasts a power loss" {
  with_server(() => {
    ed = hire("ed", "editorial")
    _ = ed.patch("/booklet", `{"page_count":8}`)
    _ = add(ed, feature("F").put("pages", 2).put("color", true).put("pin", 4))
    _ = add(ed, feature("g").put("color", true).put("pin", 1))
    acknowledged = ed.put("/sheets/2/inside", `{"color":true}`)
    expect drawn(acknowledged) == "...FF... g:pin_not_in_color"

    power_loss()
    start([])
    expect ed.get("/booklet").body == acknowledged.body
  })
}
