// Errors as they're sent. They have the library's form, and `page_pinned` also has `held_by`.
import error
import json { Json }
import server/http { Request, Response }

const held_by_name = "held_by"

data PagePinned is Json { error: Text, message: Text, held_by: List<Text> }

// `held_by` has the ids of the items whose pins are in the way.
pub fn page_pinned(take reason: error.Sentence, held_by: List<Text>) -> error.Error {
  conflict = error.conflict(reason, code: "page_pinned")
  error.with_attachment(conflict, held_by_name, json.encode(held_by).into_bytes())
}

pub fn respond(request: Request, failure: error.Error) -> Response {
  (_, attached) = failure.attachments().first_where(((name, _)) => name == held_by_name)
    else return http.coded_errors(request, failure)
  held_by = json.decode<List<Text>>(attached) catch _ {
    panic("`page_pinned` attaches a list of ids")
  }

  body = PagePinned { error: failure.code, message: failure.public_message(), held_by }
  http.json(failure.status, json.encode(body))
}
