// Adding, changing, moving and removing items, and the limits on their fields.
import json
import server/scenarios { Reply, as_user }
import ../main { with_server }
import ./helpers {
  add, advertisement, drawn, expect_refusal, feature, hire, join, move, post_item, with_staff,
}

with scenarios

test "an editor inserts, moves, lengthens and removes features" {
  with_server(() => {
    ed = hire("ed", "editorial")
    spread = add(ed, feature("S").put("pages", 2))
    expect drawn(ed.get("/booklet")) == "+SS."

    single = add(ed, feature("a").put("before", spread))
    expect drawn(ed.get("/booklet")) == "aSS."
    expect drawn(ed.post("/items/{single}/move", `{"before":null}`)) == "+SSa"
    expect drawn(ed.patch("/items/{single}", `{"pages":2}`)) == "+SS. a:no_facing_pages"
    expect drawn(move(ed, single, before: spread)) == "+aa. S:no_facing_pages"
    expect drawn(ed.patch("/booklet", `{"page_count":8}`)) == "+aaSS..."
    expect drawn(ed.delete("/items/{single}")) == "+SS....."

    expect ed.delete("/items/{single}").status() == 404
    expect move(ed, spread, before: single).text_at("error") == "no_such_anchor"
    expect ed.post("/items/{spread}/move", `{}`).status() == 400
    for body in [`{"pages":33}`, `{"pages":0}`, `{"title":""}`, `{"kind":"advertisement"}`] {
      expect ed.patch("/items/{spread}", body).status() == 400
    }
  })
}

test "a PATCH changes the fields that it has, and no others" {
  with_server(() => {
    sal = hire("sal", "sales")
    names = ["title", "pages", "color", "pin", "opens_facing"]
    (old_values, new_values) =
      ([`"a"`, "2", "true", "2", "true"], [`"b"`, "1", "false", "null", "false"])

    // Each bit says if one field is sent.
    for bits in 0..32 {
      id = add(
        sal,
        advertisement("a")
          .put("pages", 2)
          .put("color", true)
          .put("pin", 2)
          .put("opens_facing", true),
      )
      sent = [0, 1, 2, 3, 4].filter(at => ((bits >> at) & 1) == 1)
      fields = sent.map(at => "\"{names[at]}\":{new_values[at]}").join(",")
      plan = sal.patch("/items/{id}", "\{{fields}}")
      for at, name in names {
        expect plan.json_at("items.0.{name}")
          == if sent.has(at) { new_values[at] } else { old_values[at] }
      }

      expect sal.delete("/items/{id}").status() == 200
    }
  })
}

fn expect_bad_request(refusal: Reply, message: Str) {
  expect refusal.status() == 400 and refusal.text_at("message") == message
}

test "a feature has 1 to 32 pages" {
  with_server(() => {
    ed = hire("ed", "editorial")
    id = add(ed, feature("L").put("pages", each(1, 32)))
    before = ed.get("/booklet")
    for pages in [0, 33] {
      added = post_item(ed, feature("L").put("pages", pages))
      changed = ed.patch("/items/{id}", json.object().put("pages", pages).finish())
      for refusal in [added, changed] { expect_bad_request(refusal, "pages: must be 1 to 32") }
    }

    expect ed.get("/booklet").body == before.body
  })
}

// The other fields are ones that could be refused first. These bodies are written by hand, since
// the builder won't repeat a field.
test "every whole number but 1 or 2 gets an advertisement's limit, whatever is sent with it" {
  (length, pin) = each((1, "null"), (2, "null"), (1, `"inside_back_cover"`))
  others = each(
    "",
    `,"pin":"back_cover"`,
    `,"pin":3,"opens_facing":true`,
    `,"pin":3,"title":""`,
    `,"color":true,"color":true`,
  )
  with_server(() => {
    sal = hire("sal", "sales")
    path = "/items/{add(sal, advertisement("P").put("pages", length).raw("pin", pin))}"
    before = sal.get("/booklet")
    small = List.filled_by(40, at => "{at - 4}").filter(pages => pages != "1" and pages != "2")
    large = [18, 19, 400].map(digits => "9".repeat(digits))
    for pages in small + large + large.map(number => "-{number}") + ["3.0", "33.0", "1e2"] {
      fields = "\"pages\":{pages}{others}"
      title = if others.contains("title") { "" } else { `,"title":"Q"` }
      added = sal.post("/items", "\{{fields}{title},\"kind\":\"advertisement\"}")
      for refusal in [added, sal.patch(path, "\{{fields}}")] {
        expect_bad_request(refusal, "pages: must be 1 to 2")
      }
    }

    expect sal.get("/booklet").body == before.body
  })
}

test "a change's desk and item are checked before its pages, but a new item's pages come first" {
  with_staff((ed, sal) => {
    path = "/items/{add(sal, advertisement("P"))}"
    stranger = as_user("stranger").with_login(join("stranger"))
    expect_refusal(ed.patch(path, `{"pages":33}`), 403, "wrong_desk")
    expect_refusal(stranger.patch(path, `{"pages":33}`), 403, "no_desk")
    expect sal.patch("/items/missing", `{"pages":33}`).status() == 404

    expect_bad_request(post_item(ed, advertisement("Q").put("pages", 3)), "pages: must be 1 to 2")
    expect_refusal(post_item(ed, advertisement("Q").put("pages", 2)), 403, "wrong_desk")
  })
}

test "an advertisement's pages have to be a whole number, however that's written" {
  with_staff((_, sal) => {
    path = "/items/{add(sal, advertisement("P"))}"
    for pages in ["1.5", `"2"`] {
      added = post_item(sal, advertisement("Q").raw("pages", pages))
      changed = sal.patch(path, json.object().raw("pages", pages).finish())
      for refusal in [added, changed] {
        expect_bad_request(refusal, "pages: must be a whole number")
      }
    }

    _ = add(sal, advertisement("Q").raw("pages", "2.0"))
    expect drawn(sal.patch(path, `{"pages":2.0}`)) == "+PP. Q:no_facing_pages"
  })
}

test "a title has up to 200 characters, and may be all spaces" {
  with_server(() => {
    ed = hire("ed", "editorial")
    _ = add(ed, feature("é".repeat(200)))
    too_long = post_item(ed, feature("é".repeat(201)))
    expect_bad_request(too_long, "title: must have 1 to 200 characters")

    _ = add(ed, feature("   "))
    expect ed.get("/booklet").text_at("items.1.title") == "   "
  })
}
