// Fills the largest booklet on the built server with 1,000 color features of 32 pages each.
import json
import ./built { Plan, log_in_as_editor, send, start, stop }

fn main() {
  server = start()
  api = log_in_as_editor()
  send(api, "PATCH", "/booklet", `{"page_count":512}`)

  // The color never lasts for more than 31 pages, so each feature searches the whole booklet.
  for page in 1..=256 {
    side = if page % 2 == 1 { "outside" } else { "inside" }
    ink = json.object().put("color", page % 32 != 0)
    send(api, "PUT", "/sheets/{(page + 1) / 2}/{side}", ink.finish())
  }

  feature = `{"kind":"feature","title":"L","pages":32,"color":true}`
  for _ in 0..1_000 { send(api, "POST", "/items", feature) }
  if api.get_json<Plan>("/booklet").waiting.size != 1_000 { panic("a feature got pages") }

  // With color everywhere but on pages 256 and 257, each half of the booklet holds seven.
  for sheet in 16..128 by 16 { send(api, "PUT", "/sheets/{sheet}/inside", `{"color":true}`) }
  plan = api.get_json<Plan>("/booklet")
  starts = List.filled_by(14, at => if at < 7 { 1 + 32 * at } else { 258 + 32 * (at - 7) })
  if plan.items.filter_map(each => each.page) != starts {
    panic("each half of the booklet should hold seven features in a row")
  }

  stop(server)
}
