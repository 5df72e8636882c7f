// Pins by number and by name, and the refusal when two would hold one page.
import json
import random
import server/scenarios { Reply, power_loss, start }
import ../main { with_server }
import ../plan { Plan }
import ./helpers {
  add, advertisement, drawn, expect_refusal, feature, fields, hire, post_item, with_staff,
}

with scenarios

const pin_fields: [Str] = ["pin", "status", "page", "on_pages"]

fn held_by(refusal: Reply) -> List<Text> {
  expect_refusal(refusal, 409, "page_pinned")
  json.decode<List<Text>>(refusal.json_at("held_by"))
}

// The pages that a pin holds, given its JSON, whether or not they're in the booklet.
fn pages_held(pin: Str, length: Int, page_count: Int) -> List<Int> {
  first = match pin {
    `"back_cover"` => page_count
    `"inside_back_cover"` => page_count - 1
    else => pin.to_int() else return []
  }

  List.filled_by(length, at => first + at)
}

// Returns the items other than `id` that would hold any of these pages, in running order.
fn holders(plan: Plan, id: Str, pages: [Int], page_count: Int) -> List<Text> {
  plan.items
    .filter(
      each => each.id != id
        and pages_held(json.encode(each.pin), each.pages, page_count).any(page => pages.has(page))
    )
    .map(each => copy each.id)
}

test "a pinned advertisement keeps its page, or waits for it" {
  with_staff((ed, sal) => {
    _ = add(ed, feature("f"))
    pinned = add(sal, advertisement("a").put("pin", 1))
    expect drawn(ed.post("/items/{pinned}/move", `{"before":null}`)) == "af.."
    expect post_item(ed, feature("g").put("pin", 1)).text_at("error") == "page_pinned"

    // A spread can't start on the right, whichever field would put it there.
    expect sal.patch("/items/{pinned}", `{"pages":2}`).status() == 400
    expect post_item(sal, advertisement("b").put("pages", 2).put("pin", 3)).status() == 400
    for body in [`{"pin":0}`, `{"pin":513}`] {
      expect sal.patch("/items/{pinned}", body).status() == 400
    }

    expect drawn(sal.patch("/items/{pinned}", `{"pin":7}`)) == "f... a:pin_past_end"
    expect drawn(ed.patch("/booklet", `{"page_count":8}`)) == "f.....a."
    expect drawn(sal.patch("/items/{pinned}", `{"pin":null}`)) == "fa......"
  })
}

test "a pinned long feature keeps other pins out, and opens facing only from an even page" {
  with_staff((ed, sal) => {
    _ = ed.patch("/booklet", `{"page_count":12}`)
    path = "/items/{add(ed, feature("L").put("pages", 4).put("pin", 5))}"
    expect fields(ed.get("/booklet"), 0, ["status", "on_pages"]) == `"pinned" [5,6,7,8]`

    overlap = post_item(sal, advertisement("P").put("pin", 8))
    expect_refusal(overlap, 409, "page_pinned")
    _ = add(sal, advertisement("P").put("pin", 9).put("opens_facing", true))

    before = ed.get("/booklet")
    grown = ed.patch(path, `{"pages":5}`)
    expect_refusal(grown, 409, "page_pinned")
    for body in [`{"pages":2}`, `{"opens_facing":true}`] {
      expect ed.patch(path, body).status() == 400
    }

    odd = feature("M").put("pages", 3).put("pin", 1).put("opens_facing", true)
    expect post_item(ed, odd).status() == 400
    expect ed.get("/booklet").body == before.body

    expect drawn(ed.patch(path, `{"color":true}`)) == "........P... L:pin_not_in_color"
    expect drawn(ed.patch("/booklet", `{"page_count":4}`)) == ".... L:pin_past_end P:pin_past_end"
  })
}

test "opening facing starts to matter when a pinned item becomes a long feature" {
  with_server(() => {
    ed = hire("ed", "editorial")
    _ = ed.patch("/booklet", `{"page_count":8}`)
    path = "/items/{add(ed, feature("a").put("opens_facing", true).put("pin", 3))}"
    expect drawn(ed.get("/booklet")) == "..a....."
    expect ed.patch(path, `{"pages":3}`).status() == 400
    expect drawn(ed.patch(path, `{"pages":3,"pin":null}`)) == "+aaa...."
  })
}

test "an item that's pinned to the back cover by name follows it" {
  with_staff((ed, sal) => {
    _ = ed.patch("/booklet", `{"page_count":8}`)
    _ = add(sal, advertisement("P").put("pin", "back_cover"))
    _ = add(ed, feature("a"))
    _ = add(ed, feature("b"))

    first = ed.get("/booklet")
    expect drawn(first) == "ab.....P"
    expect fields(first, 0, pin_fields) == `"back_cover" "pinned" 8 [8]`

    longer = ed.patch("/booklet", `{"page_count":12}`)
    expect drawn(longer) == "ab.........P"
    expect fields(longer, 0, pin_fields) == `"back_cover" "pinned" 12 [12]`

    shorter = ed.patch("/booklet", `{"page_count":4}`)
    expect drawn(shorter) == "ab.P"
    expect fields(shorter, 0, pin_fields) == `"back_cover" "pinned" 4 [4]`
  })
}

test "a long feature steps over the inside back cover, whose pin outlasts a restart" {
  with_staff((ed, sal) => {
    _ = ed.patch("/booklet", `{"page_count":8}`)
    _ = add(sal, advertisement("Q").put("pin", "inside_back_cover"))
    _ = add(ed, feature("a"))
    _ = add(ed, feature("L").put("pages", 6))
    expect drawn(ed.get("/booklet")) == "aLLLLLQL"

    longer = ed.patch("/booklet", `{"page_count":12}`)
    expect drawn(longer) == "aLLLLLL...Q."
    power_loss()
    start([])
    expect ed.get("/booklet").body == longer.body
    expect fields(ed.patch("/booklet", `{"page_count":512}`), 0, pin_fields)
      == `"inside_back_cover" "pinned" 511 [511]`
  })
}

test "a color item with a named pin waits until its cover is in color" {
  with_staff((ed, sal) => {
    _ = ed.patch("/booklet", `{"page_count":8}`)
    _ = add(sal, advertisement("P").put("color", true).put("pin", "back_cover"))
    _ = add(sal, advertisement("Q").put("color", true).put("pin", "inside_back_cover"))
    expect drawn(ed.get("/booklet")) == "........ P:pin_not_in_color Q:pin_not_in_color"
    expect drawn(ed.put("/sheets/1/outside", `{"color":true}`)) == ".......P Q:pin_not_in_color"
    _ = ed.patch("/booklet", `{"page_count":16}`)
    expect drawn(ed.put("/sheets/1/inside", `{"color":true}`)) == "..............QP"
  })
}

test "a numbered pin stays on its number, and can be changed to a name and back" {
  with_staff((ed, sal) => {
    _ = ed.patch("/booklet", `{"page_count":8}`)
    path = "/items/{add(sal, advertisement("P").put("pin", 8))}"
    expect fields(ed.patch("/booklet", `{"page_count":12}`), 0, pin_fields) == `8 "pinned" 8 [8]`
    for (body, expected) in [
      (`{"pin":"back_cover"}`, `"back_cover" "pinned" 12 [12]`),
      (`{"title":"R"}`, `"back_cover" "pinned" 12 [12]`),
      (`{"pin":"inside_back_cover"}`, `"inside_back_cover" "pinned" 11 [11]`),
      (`{"pin":null}`, `null "in_order" 2 [2]`),
      (`{"pin":"back_cover"}`, `"back_cover" "pinned" 12 [12]`),
      (`{"pin":12}`, `12 "pinned" 12 [12]`),
    ] {
      expect fields(sal.patch(path, body), 0, pin_fields) == expected
    }
  })
}

test "only a one-page item may have a named pin, and there are just the two names" {
  with_server(() => {
    ed = hire("ed", "editorial")
    _ = ed.patch("/booklet", `{"page_count":8}`)
    path = "/items/{add(ed, feature("a").put("pin", "back_cover"))}"
    before = ed.get("/booklet")
    for body in [
      `{"pages":2}`,
      `{"pages":3}`,
      `{"pin":"back"}`,
      `{"pin":"front_cover"}`,
      `{"pin":"8"}`,
    ] {
      expect ed.patch(path, body).status() == 400
    }

    spread = feature("S").put("pages", 2).put("pin", "inside_back_cover")
    expect post_item(ed, spread).status() == 400
    expect post_item(ed, feature("b").put("pin", "back")).status() == 400
    expect ed.get("/booklet").body == before.body

    expect drawn(ed.patch(path, `{"pages":2,"pin":4}`)) == "...aa..."
    expect ed.patch(path, `{"pin":"back_cover"}`).status() == 400
    expect drawn(ed.patch(path, `{"pages":1,"pin":"back_cover"}`)) == ".......a"
  })
}

test "a resize that would promise a cover to two items is refused, until one pin is changed" {
  with_staff((ed, sal) => {
    _ = ed.patch("/booklet", `{"page_count":12}`)
    _ = add(sal, advertisement("P").put("pin", "back_cover"))
    path = "/items/{add(sal, advertisement("Q").put("pin", 8))}"
    before = ed.get("/booklet")
    for refusal in [ed.patch("/booklet", `{"page_count":8}`), sal.patch(path, `{"pin":12}`)] {
      expect_refusal(refusal, 409, "page_pinned")
    }

    expect ed.get("/booklet").body == before.body
    _ = sal.patch(path, `{"pin":"inside_back_cover"}`)
    expect drawn(ed.patch("/booklet", `{"page_count":8}`)) == "......QP"
  })
}

test "page_pinned says which items hold the pages" {
  with_staff((ed, sal) => {
    _ = ed.patch("/booklet", `{"page_count":8}`)
    back = add(sal, advertisement("P").put("pin", "back_cover"))
    twelve = add(sal, advertisement("Q").put("pin", 12))
    six = add(sal, advertisement("R").put("pin", 6))
    feature_id = add(ed, feature("L").put("pages", 3).put("pin", 2))
    before = ed.get("/booklet")

    expect held_by(ed.patch("/booklet", `{"page_count":12}`)) == [back, twelve]
    expect held_by(ed.patch("/items/{feature_id}", `{"pages":7}`)) == [back, six]
    late = post_item(sal, advertisement("S").put("pin", 3))
    expect held_by(late) == [feature_id]
    expect late.text_at("message") == "Another item is pinned to that page."
    expect ed.get("/booklet").body == before.body
  })
}

test "a resize is refused even if both of the pins that would meet are waiting" {
  with_staff((ed, sal) => {
    _ = ed.patch("/booklet", `{"page_count":8}`)
    spread = add(sal, advertisement("Q").put("pages", 2).put("pin", 12))
    back = add(sal, advertisement("P").put("color", true).put("pin", "back_cover"))
    expect drawn(ed.get("/booklet")) == "........ Q:pin_past_end P:pin_not_in_color"

    refusal = ed.patch("/booklet", `{"page_count":12}`)
    expect held_by(refusal) == [spread, back]
    expect refusal.text_at("message")
      == "An item that's pinned to a cover would move to a page that another item is pinned to."
    expect drawn(ed.patch("/booklet", `{"page_count":16}`)) == "...........QQ... P:pin_not_in_color"
  })
}

test "every page_pinned lists just the items in the way, and no other reply has held_by" {
  var rng = random.new(each(0..20))
  with_server(() => {
    ed = hire("ed", "editorial")
    for _ in 0..40 {
      plan = json.decode<Plan>(ed.get("/booklet").body)
      pin = [`"back_cover"`, `"inside_back_cover"`, "null", "{1 + rng.below(16)}"][min(
        rng.below(8),
        3,
      )]
      length = if pin.contains("cover") { 1 } else { [1, 1, 3, 6][rng.below(4)] }
      wanted = pages_held(pin, length, plan.page_count)
      id = rng.choice(plan.items).map(each => copy each.id) else "missing"
      (reply, expected) = match rng.below(3) {
        0 => {
          before = ["null", json.quote(id)][rng.below(2)]
          new = feature("f").raw("before", before).raw("pin", pin).put("pages", length)
          (post_item(ed, new), holders(plan, "", wanted, plan.page_count))
        }
        1 => {
          change = json.object().raw("pin", pin).put("pages", length).finish()
          (ed.patch("/items/{id}", change), holders(plan, id, wanted, plan.page_count))
        }
        else => {
          count = 4 + 4 * rng.below(4)
          meeting = plan.items.filter(each => {
            own = pages_held(json.encode(each.pin), each.pages, count)
            not holders(plan, each.id, own, count).is_empty()
          })

          (ed.patch("/booklet", "\{\"page_count\":{count}}"), meeting.map(each => copy each.id))
        }
      }

      if expected.is_empty() {
        expect not reply.contains("held_by") and not reply.contains("page_pinned")
      } else {
        expect held_by(reply) == expected
      }
    }
  })
}
