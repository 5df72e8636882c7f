// Requests that are sent again under the same idempotency key.
import server/scenarios { power_loss, start }
import ../main { with_server }
import ./helpers { add, admin, drawn, expect_refusal, feature, hire, post_item }

with scenarios

fn stored_size() -> Int {
  scenarios.stored_rows().sum(row => row.key.size + row.value.size)
}

test "a retry doesn't undo what a colleague has done since, even after a power loss" {
  with_server(() => {
    ed = hire("ed", "editorial").with_header("idempotency-key", "k")
    eve = hire("eve", "editorial")
    expect ed.patch("/booklet", `{"page_count":8}`).status() == 200
    latest = eve.patch("/booklet", `{"page_count":12}`)

    power_loss()
    start([])
    expect ed.patch("/booklet", `{"page_count":8}`).body == latest.body
    expect eve.get("/booklet").int_at("page_count") == 12
  })
}

test "a retry says that it's one, and a key can't be used for another request" {
  with_server(() => {
    ed = hire("ed", "editorial")
    (adder, resizer) =
      (ed.with_header("idempotency-key", "a"), ed.with_header("idempotency-key", "r"))
    story = feature("f")
    id = add(adder, story)
    expect not resizer.patch("/booklet", `{"page_count":8}`).contains("x-already-done")

    retry = post_item(adder, story)
    expect retry.status() == 201 and retry.text_at("id") == id and retry.contains("x-already-done")
    expect resizer.patch("/booklet", `{"page_count":8}`).contains("x-already-done")

    expect post_item(resizer, story).text_at("error") == "key_reused"
    expect adder.delete("/items/{id}").text_at("error") == "key_reused"
    expect drawn(ed.get("/booklet")) == "f......."
  })
}

test "a retry from before a dismissal gets no plan, even with the desk given back" {
  with_server(() => {
    (boss, ed) = (admin(), hire("ed", "editorial"))
    keyed = ed.with_header("idempotency-key", "k")
    _ = add(keyed, feature("a"))
    expect boss.delete("/staff/ed").status() == 204
    expect_refusal(post_item(keyed, feature("a")), 409, "already_done")

    expect boss.put("/staff/ed", `{"desk":"editorial"}`).status() == 204
    expect_refusal(post_item(keyed, feature("a")), 409, "already_done")
    expect drawn(ed.get("/booklet")) == "a..."
  })
}

test "what's kept for a retry is small, however large the booklet is" {
  (method, route, body) = each(
    ("PATCH", "/booklet", `{"page_count":512}`),
    ("PUT", "/sheets/1/outside", `{"color":true}`),
    ("POST", "/items", feature("g").finish()),
    ("PATCH", "/items/:id", `{"title":"F"}`),
    ("POST", "/items/:id/move", `{"before":null}`),
    ("DELETE", "/items/:id", ""),
  )

  with_server(() => {
    ed = hire("ed", "editorial")
    _ = ed.patch("/booklet", `{"page_count":512}`)
    path = route.replace(":id", add(ed, feature("f")))
    before = stored_size()
    expect ed.with_header("idempotency-key", "k").call(method, path, body).status() is 200 | 201
    expect stored_size() - before < 2_000
  })
}
