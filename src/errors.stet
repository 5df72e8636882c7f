// Words the booklet's refusals, and turns any failure into a response. Errors have the library's
// form, and `page_pinned` also has `held_by`.
import error
import json { Json }
import server/http { Request, Response }
import ./booklet { max_items, Refusal }

pub fn error_for(refusal: Refusal) -> error.Error {
  match refusal {
    :no_such_item => error.new(404, "There's no such item.")
    :no_such_anchor =>
      error.conflict("The item in `before` isn't in the booklet.", code: "no_such_anchor")
    :too_many_items =>
      error.conflict("A booklet has at most {max_items} items.", code: "too_many_items")
    :page_pinned(held_by) => page_pinned("Another item is pinned to that page.", held_by)
    :pins_would_meet(held_by) => page_pinned(
      "An item that's pinned to a cover would move to a page that another item is pinned to.",
      held_by,
    )
  }
}

data PagePinned is Json { error: Text, message: Text, held_by: List<Text> }

const own_body = "body"

// A route can only fail with an `error.Error`, which has no field for the ids. It can carry bytes,
// so the whole body is written here and attached, for `respond` to send.
fn page_pinned(take reason: error.Sentence, held_by: List<Text>) -> error.Error {
  conflict = error.conflict(reason, code: "page_pinned")
  body = PagePinned { error: conflict.code, message: conflict.public_message(), held_by }
  error.with_attachment(conflict, own_body, json.encode(body).into_bytes())
}

pub fn respond(request: Request, failure: error.Error) -> Response {
  (_, body) = failure.attachments().first_where(((name, _)) => name == own_body)
    else return http.coded_errors(request, failure)
  http.bytes(failure.status, "application/json", body)
}
