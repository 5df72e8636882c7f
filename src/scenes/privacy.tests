// Compares two servers whose booklets differ, as they're seen by those without a desk.
import server/scenarios { anonymous, as_user }
import server/two_worlds
import ../main { with_server }
import ./helpers { add, admin, advertisement, feature, hire, join, move, post_item }

with scenarios

test "someone without a desk can't tell what's in the booklet, or that it has changed" {
  set_time_limit(120s)
  two_worlds.run(with_server, worlds => {
    (ed, sal, boss) = (hire("ed", "editorial"), hire("sal", "sales"), admin())
    dismissed = hire("leaver", "sales").with_header("idempotency-key", "k")
    leaflet = advertisement("leaflet")
    _ = add(dismissed, leaflet)
    expect boss.delete("/staff/leaver").status() == 204

    outsiders = [as_user("stranger").with_login(join("stranger")), dismissed, boss, anonymous()]
    _ = worlds.secretly(ed, outsiders, () => ed.patch("/booklet", `{"page_count":8}`))
    _ = worlds.secretly(ed, outsiders, () => ed.put("/sheets/2/inside", `{"color":true}`))
    scoop = feature("scoop").put("pages", 2).put("pin", 4)
    feature_id = worlds.secretly(ed, outsiders, () => post_item(ed, scoop)).text_at("id")
    launch = advertisement("launch").put("pin", 1)
    _ = worlds.secretly(sal, outsiders, () => post_item(sal, launch))

    // For someone with a desk, the secrets would change the answer to each of these.
    for outsider in outsiders {
      _ = outsider.put("/sheets/2/inside", `{"color":false}`)
      _ = post_item(outsider, launch)
      _ = outsider.patch("/items/{feature_id}", `{"pin":3}`)
      _ = move(outsider, feature_id, before: feature_id)
      _ = outsider.delete("/items/{feature_id}")
    }

    _ = post_item(dismissed, leaflet)
    _ = join("late")
  })
}
