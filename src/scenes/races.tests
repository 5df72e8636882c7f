// Changes that arrive at the same time.
import json
import server/scenarios
import ../main { with_server }
import ./helpers { add, admin, advertisement, drawn, feature, hire, race, with_staff }

with scenarios

test "changes that colleagues make at the same time are all kept" {
  with_staff((ed, sal) => {
    eve = hire("eve", "editorial")
    first = add(ed, feature("f"))
    second = add(ed, feature("g"))
    sold = add(sal, advertisement("a"))
    calls = [
      ed.new_request("PATCH", "/booklet", `{"page_count":8}`),
      ed.new_request("PATCH", "/items/{first}", `{"pages":2}`),
      eve.new_request("PATCH", "/items/{first}", `{"title":"F"}`),
      eve.new_request("POST", "/items/{second}/move", json.object().put("before", first).finish()),
      eve.new_request("POST", "/items", feature("h").finish()),
      ed.new_request("PUT", "/sheets/1/inside", `{"color":true}`),
      sal.new_request("PATCH", "/items/{sold}", `{"pin":2}`),
      sal.new_request("PATCH", "/items/{sold}", `{"color":true}`),
    ]

    expect race(calls).all(reply => reply.status() is 200 | 201)
    expect drawn(ed.get("/booklet")) == "ga+FFh.."
    expect ed.get("/booklet").json_at("items.2.color") == "true"
  })
}

// This is shorter than the test above, so it gets through more orders.
test "a pin and a request for color that arrive together are both kept" {
  with_server(() => {
    sal = hire("sal", "sales")
    id = add(sal, advertisement("a"))
    bodies = [`{"pin":2}`, `{"color":true}`]
    _ = race(bodies.map(body => sal.new_request("PATCH", "/items/{id}", body)))
    expect drawn(sal.get("/booklet")) == ".... a:pin_not_in_color"
  })
}

test "when two people pin the same page at the same time, only one gets it" {
  with_server(() => {
    sellers = [hire("sal", "sales"), hire("sam", "sales")]
    body = advertisement("a").put("pin", 4)
    calls = sellers.map(seller => seller.new_request("POST", "/items", body.finish()))
    statuses = race(calls).map(reply => reply.status())
    expect statuses.has(201) and statuses.has(409)
    expect drawn(sellers[0].get("/booklet")) == "...a"
  })
}

test "when a feature grows onto a page just as it's pinned, only one of them gets it" {
  with_staff((ed, sal) => {
    id = add(ed, feature("L").put("pages", 3).put("pin", 1))
    calls = [
      ed.new_request("PATCH", "/items/{id}", `{"pages":4}`),
      sal.new_request("POST", "/items", advertisement("P").put("pin", 4).finish()),
    ]

    statuses = race(calls).map(reply => reply.status())
    pages = drawn(ed.get("/booklet"))
    expect (statuses[0], statuses[1], pages[..]) is (200, 409, "LLLL") | (409, 201, "LLLP")
  })
}

test "when a resize brings the back cover to a page just as it's pinned, only one gets it" {
  with_staff((ed, sal) => {
    _ = add(sal, advertisement("P").put("pin", "back_cover"))
    calls = [
      ed.new_request("PATCH", "/booklet", `{"page_count":8}`),
      sal.new_request("POST", "/items", advertisement("Q").put("pin", 8).finish()),
    ]

    statuses = race(calls).map(reply => reply.status())
    pages = drawn(ed.get("/booklet"))
    expect (statuses[0], statuses[1], pages[..]) is (200, 409, ".......P")
      | (409, 201, "...P Q:pin_past_end")
  })
}

test "a change that races with its author's dismissal leaves them no plan to fetch again" {
  with_server(() => {
    (boss, eve) = (admin(), hire("eve", "editorial"))
    ed = hire("ed", "editorial").with_header("idempotency-key", "k")
    calls = [
      ed.new_request("PATCH", "/booklet", `{"page_count":8}`),
      boss.new_request("DELETE", "/staff/ed", ""),
    ]
    replies = race(calls)

    // The dismissal may come before the change, between it and its reply, or after both.
    expect replies[1].status() == 204
    first = if replies[0].status() == 200 { "plan" } else { replies[0].text_at("error") }
    page_count = eve.get("/booklet").int_at("page_count")
    retry = ed.patch("/booklet", `{"page_count":8}`).text_at("error")
    expect (first[..], page_count, retry[..]) is ("no_desk", 4, "no_desk")
      | ("already_done", 8, "already_done")
      | ("plan", 8, "already_done")
    expect replies[0].contains("x-partly-done") == (first == "already_done")
  })
}
