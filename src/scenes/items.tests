// Adding, changing, moving and removing items, and the limits on their fields.
import json
import server/scenarios { TestClient }
import ../main { with_server }
import ./helpers { add, advertisement, drawn, feature, hire, move, new_item, post_item, with_staff }

with scenarios

test "an editor inserts, moves, lengthens and removes features" {
  with_server(() => {
    ed = hire("ed", "editorial")
    spread = add(ed, feature("S").put("pages", 2))
    expect drawn(ed.get("/booklet")) == "+SS."

    single = add(ed, feature("a").put("before", spread))
    expect drawn(ed.get("/booklet")) == "aSS."
    expect drawn(ed.post("/items/{single}/move", `{"before":null}`)) == "+SSa"
    expect drawn(ed.patch("/items/{single}", `{"pages":2}`)) == "+SS. a:no_facing_pages"
    expect drawn(move(ed, single, before: spread)) == "+aa. S:no_facing_pages"
    expect drawn(ed.patch("/booklet", `{"page_count":8}`)) == "+aaSS..."
    expect drawn(ed.delete("/items/{single}")) == "+SS....."

    expect ed.delete("/items/{single}").status() == 404
    expect move(ed, spread, before: single).text_at("error") == "no_such_anchor"
    expect ed.post("/items/{spread}/move", `{}`).status() == 400
    for body in [`{"pages":33}`, `{"pages":0}`, `{"title":""}`, `{"kind":"advertisement"}`] {
      expect ed.patch("/items/{spread}", body).status() == 400
    }
  })
}

test "a PATCH changes the fields that it has, and no others" {
  with_server(() => {
    sal = hire("sal", "sales")
    names = ["title", "pages", "color", "pin", "opens_facing"]
    (old_values, new_values) =
      ([`"a"`, "2", "true", "2", "true"], [`"b"`, "1", "false", "null", "false"])

    // Each bit says if one field is sent.
    for bits in 0..32 {
      id = add(
        sal,
        advertisement("a")
          .put("pages", 2)
          .put("color", true)
          .put("pin", 2)
          .put("opens_facing", true),
      )
      sent = [0, 1, 2, 3, 4].filter(at => ((bits >> at) & 1) == 1)
      fields = sent.map(at => "\"{names[at]}\":{new_values[at]}").join(",")
      plan = sal.patch("/items/{id}", "\{{fields}}")
      for at, name in names {
        expect plan.json_at("items.0.{name}")
          == if sent.has(at) { new_values[at] } else { old_values[at] }
      }

      expect sal.delete("/items/{id}").status() == 200
    }
  })
}

test "a feature has up to 32 pages, and an advertisement up to 2" {
  with_staff((ed, sal) => {
    feature_id = add(ed, feature("L").put("pages", 32))
    expect post_item(ed, feature("L").put("pages", 33)).status() == 400

    advertisement_id = add(sal, advertisement("L").put("pages", 2))
    before = ed.get("/booklet")
    for refusal in [
      post_item(sal, advertisement("L").put("pages", 3)),
      sal.patch("/items/{advertisement_id}", `{"pages":3}`),
    ] {
      expect refusal.status() == 400 and refusal.text_at("message") == "pages: must be 1 to 2"
    }

    expect ed.get("/booklet").body == before.body
    expect before.json_at("waiting.0")
      == json.object()
        .put("id", feature_id)
        .put("title", "L")
        .put("reason", "too_long")
        .put("short_by", 28)
        .finish()
  })
}

test "an advertisement is told its own limit on pages, and a feature its own" {
  with_staff((ed, sal) => {
    cases: List<(TestClient, Str, List<Int>, Str)> = [
      (sal, "advertisement", [-1, 0, 3, 33], "pages: must be 1 to 2"),
      (ed, "feature", [0, 33], "pages: must be 1 to 32"),
    ]

    for (client, kind, lengths, message) in cases {
      path = "/items/{add(client, new_item(kind, "L").put("pages", 1))}"
      for pages in lengths {
        for refusal in [
          post_item(client, new_item(kind, "L").put("pages", pages)),
          client.patch(path, json.object().put("pages", pages).finish()),
        ] {
          expect refusal.status() == 400 and refusal.text_at("message") == message
        }
      }
    }
  })
}

// The other fields are ones that could be refused first.
test "every whole number but 1 or 2 gets an advertisement's limit, whatever is sent with it" {
  others = each(
    "",
    `,"pin":"back_cover"`,
    `,"pin":3,"opens_facing":true`,
    `,"pin":3,"title":""`,
    `,"color":true,"color":true`,
  )
  with_server(() => {
    sal = hire("sal", "sales")
    path = "/items/{add(sal, advertisement("P").put("pin", "inside_back_cover"))}"
    before = sal.get("/booklet")
    small = List.filled_by(40, at => "{at - 4}").filter(pages => pages != "1" and pages != "2")
    large = [18, 19, 400].map(digits => "9".repeat(digits))
    for pages in small + large + large.map(number => "-{number}") + ["3.0", "33.0", "1e2"] {
      fields = "\"pages\":{pages}{others}"
      title = if others.contains("title") { "" } else { `,"title":"Q"` }
      added = sal.post("/items", "\{{fields}{title},\"kind\":\"advertisement\"}")
      for refusal in [added, sal.patch(path, "\{{fields}}")] {
        expect refusal.status() == 400 and refusal.text_at("message") == "pages: must be 1 to 2"
      }
    }

    expect sal.get("/booklet").body == before.body
  })
}
