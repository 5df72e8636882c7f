// The paper, and where the items land on it.
import json
import server/scenarios { power_loss, start }
import ../main { with_server }
import ../plan { Plan }
import ./helpers { add, advertisement, drawn, feature, fields, hire, move, with_staff }

with scenarios

test "an editor chooses the page count and the color sides" {
  with_staff((ed, sal) => {
    expect sal.get("/booklet").int_at("page_count") == 4
    for count in [-4, 0, 6, 516] {
      expect ed.patch("/booklet", json.object().put("page_count", count).finish()).status() == 400
    }

    expect ed.patch("/booklet", `{"page_count":8}`).int_at("sheets.size") == 2
    expect ed.put("/sheets/1/inside", `{"color":true}`).status() == 200
    for path in ["/sheets/0/inside", "/sheets/3/inside", "/sheets/1/edge"] {
      expect ed.put(path, `{"color":true}`).status() == 404
    }

    plan = sal.get("/booklet")
    expect plan.json_at("sheets.0.outside") == `{"left":8,"right":1,"color":false}`
    expect plan.json_at("sheets.0.inside") == `{"left":2,"right":7,"color":true}`
  })
}

test "coloring a side or resizing keeps the other sides' color" {
  with_server(() => {
    ed = hire("ed", "editorial")
    _ = ed.patch("/booklet", `{"page_count":8}`)
    for path in ["/sheets/2/outside", "/sheets/1/inside"] { _ = ed.put(path, `{"color":true}`) }
    plan = json.decode<Plan>(ed.patch("/booklet", `{"page_count":12}`).body)
    expect plan.reading_order.filter(each => each.color).map(each => Int(each.page))
      == [2, 3, 10, 11]
  })
}

test "a request for color waits until an editor prints that side in color" {
  with_staff((ed, sal) => {
    id = add(sal, advertisement("a").put("pin", 4))
    expect drawn(sal.patch("/items/{id}", `{"color":true}`)) == ".... a:pin_not_in_color"
    expect drawn(ed.put("/sheets/1/outside", `{"color":true}`)) == "...a"

    // Page 4 is now on the second sheet.
    expect drawn(ed.patch("/booklet", `{"page_count":8}`)) == "........ a:pin_not_in_color"
    _ = add(ed, feature("f").put("before", id))
    plan = sal.patch("/items/{id}", `{"pin":null}`)
    expect drawn(plan) == "f......a"
    expect plan.json_at("reading_order.7")
      == json.object()
        .put("page", 8)
        .put("color", true)
        .put("content", "item")
        .put("id", id)
        .put("title", "a")
        .put("part", 1)
        .finish()
    expect plan.text_at("items.1.status") == "moved_for_color" and plan.int_at("items.1.page") == 8
    expect drawn(ed.put("/sheets/1/outside", `{"color":false}`)) == "f....... a:no_color_pages"
  })
}

test "an advertisement has the front cover only if it's pinned there" {
  with_staff((ed, sal) => {
    _ = ed.patch("/booklet", `{"page_count":8}`)
    advertisement_id = add(sal, advertisement("P"))
    feature_id = add(ed, feature("a"))
    plan = ed.get("/booklet")
    expect drawn(plan) == "+Pa....." and plan.text_at("items.0.status") == "in_order"
    expect drawn(move(ed, feature_id, before: advertisement_id)) == "aP......"
    expect drawn(sal.patch("/items/{advertisement_id}", `{"pin":1}`)) == "Pa......"
  })
}

test "an advertisement that moves for color leaves the front cover to the items behind it" {
  with_staff((ed, sal) => {
    _ = ed.patch("/booklet", `{"page_count":8}`)
    _ = ed.put("/sheets/1/outside", `{"color":true}`)
    _ = add(sal, advertisement("P").put("color", true))
    _ = add(ed, feature("a"))
    plan = ed.get("/booklet")
    expect drawn(plan) == "a......P" and plan.text_at("items.0.status") == "moved_for_color"
  })
}

test "an advertisement waits if only the front cover is empty, and leaves it to a feature" {
  with_staff((ed, sal) => {
    for (title, pin) in [("a", 2), ("b", 3), ("c", 4)] {
      _ = add(ed, feature(title).put("pin", pin))
    }

    path = "/items/{add(sal, advertisement("P").put("pages", 2))}"
    expect drawn(ed.get("/booklet")) == ".abc P:no_facing_pages"
    expect drawn(sal.patch(path, `{"pages":1}`)) == ".abc P:no_room"
    _ = add(ed, feature("d"))
    expect drawn(ed.get("/booklet")) == "dabc P:no_room"
  })
}

test "an item that would wait is shown on a filler page, until there's room in its turn" {
  with_server(() => {
    ed = hire("ed", "editorial")
    _ = ed.patch("/booklet", `{"page_count":8}`)
    ids = ["a", "b", "S", "c", "d", "e", "f"].map(title => {
      pages = if title == "S" { 2 } else { 1 }
      add(ed, feature(title).put("pages", pages))
    })

    full = ed.get("/booklet")
    expect drawn(full) == "abfSScde" and full.text_at("items.6.id") == ids[6]
    expect full.text_at("items.6.status") == "moved_for_room" and full.int_at("items.6.page") == 3

    shorter = ed.delete("/items/{ids[3]}")
    expect drawn(shorter) == "ab+SSdef" and shorter.text_at("items.5.status") == "in_order"
  })
}

test "the waiting list says how many pages to cut from a feature that's too long" {
  with_server(() => {
    ed = hire("ed", "editorial")
    id = add(ed, feature("L").put("pages", 32))
    expect ed.get("/booklet").json_at("waiting.0")
      == json.object()
        .put("id", id)
        .put("title", "L")
        .put("reason", "too_long")
        .put("short_by", 28)
        .finish()
  })
}

test "a long feature stays together as it grows, and after a restart" {
  with_staff((ed, sal) => {
    _ = ed.patch("/booklet", `{"page_count":12}`)
    _ = add(sal, advertisement("P").put("pin", 7))
    _ = add(ed, feature("a"))
    _ = add(ed, feature("b"))
    path = "/items/{add(ed, feature("L").put("pages", 5))}"
    _ = add(ed, feature("c"))

    first = ed.get("/booklet")
    expect drawn(first) == "abLLLLPLc..."
    expect fields(first, 3, ["status", "page", "on_pages"]) == `"in_order" 3 [3,4,5,6,8]`
    expect List.filled_by(12, at => first.json_at("reading_order.{at}.part")).join(" ")
      == "1 1 1 2 3 4 1 5 1 null null null"

    facing = ed.patch(path, `{"opens_facing":true}`)
    expect drawn(facing) == "ab+LLLPLLc.."
    power_loss()
    start([])
    expect ed.get("/booklet").body == facing.body

    full = ed.patch(path, `{"pages":8}`)
    expect drawn(full) == "abcLLLPLLLLL" and full.text_at("items.4.status") == "moved_for_room"

    over = ed.patch(path, `{"pages":10}`)
    expect drawn(over) == "abc...P..... L:too_long" and over.int_at("waiting.0.short_by") == 2
    expect fields(over, 3, ["page", "on_pages"]) == "null []"
    expect over.text_at("items.4.status") == "in_order"
    expect drawn(ed.patch("/booklet", `{"page_count":16}`)) == "ab+LLLPLLLLLLLc."
  })
}

// The other tests read the plan with the server's own types, so they'd miss a renamed field.
test "the plan's JSON is as README.md describes it" {
  with_staff((ed, sal) => {
    _ = ed.put("/sheets/1/inside", `{"color":true}`)
    feature_id = add(ed, feature("F").put("pages", 2).put("color", true))
    advertisement_id = add(sal, advertisement("a").put("pin", 5))
    expected = """
      \{"page_count":4,"reading_order":[
      \{"page":1,"color":false,"content":"filler","id":null,"title":null,"part":null},
      \{"page":2,"color":true,"content":"item","id":"{feature_id}","title":"F","part":1},
      \{"page":3,"color":true,"content":"item","id":"{feature_id}","title":"F","part":2},
      \{"page":4,"color":false,"content":"empty","id":null,"title":null,"part":null}],
      "sheets":[\{"sheet":1,
      "outside":\{"left":4,"right":1,"color":false},"inside":\{"left":2,"right":3,"color":true}}],
      "waiting":[\{"id":"{advertisement_id}","title":"a","reason":"pin_past_end"}],
      "items":[\{"id":"{feature_id}","kind":"feature","title":"F",
      "pages":2,"color":true,"pin":null,"opens_facing":false,
      "status":"in_order","page":2,"on_pages":[2,3]},
      \{"id":"{advertisement_id}","kind":"advertisement","title":"a",
      "pages":1,"color":false,"pin":5,"opens_facing":false,
      "status":"waiting","page":null,"on_pages":[]}]}
      """
    expect sal.get("/booklet").body == expected.lines().join("")
  })
}
