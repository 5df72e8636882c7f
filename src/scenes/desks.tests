// Who gives out desks, and what each desk may do.
import server/access_test { Customer }
import server/request_search
import server/scenarios { anonymous, as_user }
import ../main { with_server }
import ./helpers {
  add, admin, advertisement, drawn, expect_refusal, feature, hire, join, move, post_item,
  with_staff,
}

with scenarios

// This is for the two tests that find each route by themselves. Everyone works on the same booklet,
// so there are no customers to keep apart, only roles.
fn set_up_staff(name: Str) -> Customer {
  (editor, seller) = (hire("{name}-ed", "editorial"), hire("{name}-sal", "sales"))
  (boss, stranger) = (admin(), hire("{name}-temp", "sales"))
  _ = boss.delete("/staff/{name}-temp")
  _ = editor.patch("/booklet", `{"page_count":8}`)
  _ = editor.put("/sheets/1/inside", `{"color":true}`)
  feature_id = add(editor, feature(name))
  advertisement_id = add(seller, advertisement(name))
  _ = editor.patch("/items/{feature_id}", `{"pages":2}`)
  _ = seller.patch("/items/{advertisement_id}", `{"pin":3}`)
  _ = seller.patch("/items/{advertisement_id}", `{"pin":null}`)
  _ = seller.delete("/items/{add(seller, advertisement("a").put("pin", 5))}")
  _ = move(editor, advertisement_id, before: feature_id)
  Customer {
    people: [boss, editor, seller, stranger],
    refused: [
      (editor, "/staff/*"),
      (seller, "/staff/*"),
      (seller, "PATCH /booklet"),
      (seller, "/sheets/*"),
      (stranger, "/* except /join /login /logout /healthz"),
    ],
  }
}

test "only the admin gives out desks" {
  with_server(() => {
    (boss, ed) = (admin(), hire("ed", "editorial"))
    expect ed.put("/staff/ed", `{"desk":"sales"}`).status() == 403
    expect anonymous().put("/staff/ed", `{"desk":"sales"}`).status() == 401
    expect boss.put("/staff/nobody", `{"desk":"sales"}`).status() == 404
    expect boss.put("/staff/ed", `{"desk":"kitchen"}`).status() == 400
  })
}

test "only those with a desk see the booklet" {
  with_server(() => {
    (boss, ed) = (admin(), hire("ed", "editorial").with_header("idempotency-key", "k"))
    expect anonymous().get("/healthz").status() == 200
    expect anonymous().get("/booklet").status() == 401
    expect_refusal(boss.get("/booklet"), 403, "no_desk")
    expect as_user("stranger").with_login(join("stranger")).get("/booklet").text_at("error")
      == "no_desk"
    expect ed.patch("/booklet", `{"page_count":8}`).status() == 200

    expect boss.delete("/staff/ed").status() == 204
    expect ed.get("/booklet").status() == 403
    expect ed.patch("/booklet", `{"page_count":8}`).text_at("error") == "already_done"
  })
}

test "each desk changes only its own items, but an editor may move an advertisement" {
  with_staff((ed, sal) => {
    (story, soap) = (feature("f"), advertisement("a"))
    (feature_id, advertisement_id) = (add(ed, story), add(sal, soap))
    for (client, body, id) in [(sal, story, feature_id), (ed, soap, advertisement_id)] {
      expect post_item(client, body).text_at("error") == "wrong_desk"
      expect client.patch("/items/{id}", `{"title":"x"}`).text_at("error") == "wrong_desk"
      expect client.delete("/items/{id}").text_at("error") == "wrong_desk"
    }

    expect move(sal, feature_id, before: advertisement_id).text_at("error") == "wrong_desk"
    expect drawn(move(ed, advertisement_id, before: feature_id)) == "+af."
    expect drawn(sal.post("/items/{advertisement_id}/move", `{"before":null}`)) == "fa.."
  })
}

test "someone who is moved to the other desk has only that desk's rights" {
  with_server(() => {
    ed = hire("ed", "editorial")
    id = add(ed, feature("f"))
    expect admin().put("/staff/ed", `{"desk":"sales"}`).status() == 204
    expect ed.delete("/items/{id}").text_at("error") == "wrong_desk"
    _ = add(ed, advertisement("a"))
  })
}

test "each route refuses those who may not use it" {
  set_time_limit(5m)
  access_test.run(with_server, set_up_staff, [:shared("/*")])
}

test "no sequence of requests breaks a rule" (seed: request_search.Seed) {
  request_search.run(with_server, seed, set_up_staff)
}
