// Reads a new item, or a change to one, from a request's body. `Details` only has a feature's limit
// on pages, so an advertisement is held to its own here.
import error
import format
import json { Json }
import server/http { Body, Later, Patch }
import ./item { Details, Item, Kind, max_advertisement_pages }

pub data NewItem is Json { kind: Kind, details: format.Flat<Details>, before: Text? = none }

pub fn read_new(fields: Later<NewItem>, body: Body) -> NewItem {
  new = fields.read() catch unfit { fail reworded(unfit, body) }
  if length_error(new.kind, new.details.value.pages) is some(refusal) { fail refusal }
  new
}

// A PATCH's body. It can't be read until the item that it changes has been found.
pub data Revision { patch: Patch<Details>, body: Body }

pub fn Revision.applied_to(self, current: Item) -> Details {
  details = @patch.applied_to(current.details) catch unfit {
    fail reworded(unfit, @body, current.kind)
  }

  if length_error(current.kind, details.pages) is some(refusal) { fail refusal }
  details
}

fn length_error(kind: Kind?, pages: Int) -> error.Error? {
  if kind != :advertisement or 1 <= pages <= max_advertisement_pages { return none }
  refusal = error.new_with_cause(400, "must be 1 to {max_advertisement_pages}", :invalid)
  error.with_log_tag(error.with_field(refusal, "pages"), "unfit")
}

// The two fields that `reworded` looks for. Any others may be wrong.
data KindAndPages is Json { kind: Kind? = none, pages: json.Number? = none }

// An advertisement of the wrong length is told its own limit, whatever else is wrong with the body.
// The library's error names a feature's limit or another field, and doesn't say what was sent, so a
// body that's been refused is read again.
fn reworded(take unfit: error.Error, body: Body, known_kind: Kind? = none) -> error.Error {
  sent = json.decode<KindAndPages>(body.bytes) catch _ { return unfit }
  pages = whole_number(sent.pages) else return unfit
  length_error(known_kind else sent.kind, pages) else unfit
}

// A number that's too large for an Int becomes one of its limits.
fn whole_number(sent: json.Number?) -> Int? {
  number = (try sent).float() else F64.infinity()
  if number != number.floor() { return none }
  number.to_int_clamped(Int.min_value(), Int.max_value())
}
