// Resizes a booklet of 1,000 items to every page count on the built server, with both covers pinned
// by name.
import json
import ./built { Plan, log_in_as_editor, send, start, stop }

fn main() {
  server = start()
  api = log_in_as_editor()
  for _ in 0..998 {
    send(api, "POST", "/items", `{"kind":"feature","title":"f"}`)
  }

  send(api, "POST", "/items", `{"kind":"feature","title":"Q","pin":"inside_back_cover"}`)
  send(api, "POST", "/items", `{"kind":"feature","title":"P","pin":"back_cover"}`)

  for page_count in 4..=512 by 4 {
    send(api, "PATCH", "/booklet", json.object().put("page_count", page_count).finish())

    // The covers are last in the running order, and the others fill the pages in front of them.
    plan = api.get_json<Plan>("/booklet")
    if plan.items.filter_map(each => each.page) != List.filled_by(page_count, at => at + 1) {
      panic("in {page_count} pages, the items aren't one to a page with the covers last")
    }

    if plan.items[998..].any(each => each.status != "pinned") {
      panic("in {page_count} pages, a cover isn't shown as pinned")
    }
  }

  stop(server)
}
