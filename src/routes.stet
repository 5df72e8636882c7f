// The routes that read and change the booklet. Each one reads its request, and hands it to a
// function in actions.stet.
//
// The response that a change returns is stored for a day, in case of a retry. So that's only a
// receipt, and the plan is read once the change is saved.
import error
import json { Json }
import server/http { Body, Created, Later, Patch, Reply, Request, Response, SignedIn }
import server/verbs { Verbs }
import ./actions
import ./item { Details, Item }
import ./item_body { NewItem, Revision }
import ./paper { PageCount, SheetSide, Side }
import ./plan { Plan }
import ./state { database, State }

pub fn add_routes(edit router: http.Router<Text>) {
  router.read("GET /booklet", show_plan)
  router.write("PATCH /booklet", resize)
  router.write("PUT /sheets/:sheet/:side", set_color)
  router.write("POST /items", add_item)
  router.write("PATCH /items/:id", revise_item)
  router.write("POST /items/:id/move", move_item)
  router.write("DELETE /items/:id", remove_item)
}

fn show_plan(caller: SignedIn<Text>, request: Request) -> Plan {
  database.read(request, state => actions.show_plan(state, caller.id))
}

// If they've been dismissed meanwhile, a 403 would suggest that their change wasn't made.
fn plan_after_change(caller: SignedIn<Text>, request: Request) -> Plan {
  show_plan(caller, request) catch error.Error { status: 403, .. } {
    fail error.conflict("That was done, but you no longer have a desk.", code: "already_done")
  }
}

// Saves a change that's made for the member with this id, and replies with the new plan.
fn save_and_show(
  caller: SignedIn<Text>,
  request: Request,
  change: fn(edit State, Str) fails error.Error,
) -> Response {
  receipt = database.write(request, caller, (state, tx) => {
    change(edit state, tx.user_id)
    http.empty(204)
  })

  in_place_of(receipt, http.json_of(200, plan_after_change(caller, request)))
}

// Keeps the header that tells a client that this was a retry.
fn in_place_of(receipt: Response, take reply: Response) -> Response {
  if receipt.is_repeat { reply.as_repeat() } else { reply }
}

data NewSize is Json { page_count: PageCount }

fn resize(caller: SignedIn<Text>, request: Request, size: NewSize) -> Response {
  save_and_show(caller, request, (state, member_id) => {
    actions.resize(edit state, member_id, size.page_count)
  })
}

data Ink is Json { color: Bool }

fn set_color(
  caller: SignedIn<Text>,
  request: Request,
  sheet: Int,
  side: Side,
  ink: Ink,
) -> Response {
  save_and_show(caller, request, (state, member_id) => {
    actions.set_color(edit state, member_id, SheetSide { sheet, side }, ink.color)
  })
}

data NewId is Json { id: Text }
data Added is Json { id: Text, plan: Plan }

fn add_item(
  caller: SignedIn<Text>,
  request: Request,
  body: Body,
  fields: Later<NewItem>,
) -> Response {
  new = item_body.read_new(fields, body)
  receipt = database.write(request, caller, (state, tx) => {
    id = tx.new_id()
    added = Item { id, kind: new.kind, details: new.details.value }
    actions.add_item(edit state, tx.user_id, added, new.before)
    Created(NewId { id }).respond()
  })

  added = Added { id: id_in(receipt), plan: plan_after_change(caller, request) }
  in_place_of(receipt, Created(added).respond())
}

// A retry doesn't make the change again, so its receipt is the only place that has the id.
fn id_in(receipt: Response) -> Text {
  saved = receipt.bytes() else panic("a receipt has a body")
  NewId { id } = json.decode<NewId>(saved) catch _ { panic("a receipt has the new id") }
  id
}

fn revise_item(
  caller: SignedIn<Text>,
  request: Request,
  id: Str,
  body: Body,
  patch: Patch<Details>,
) -> Response {
  revision = Revision { patch, body }
  save_and_show(caller, request, (state, member_id) => {
    actions.revise_item(edit state, member_id, id, revision)
  })
}

// `before` has to be sent, and null is the end of the running order.
data Destination is Json { before: Text?? }

fn move_item(caller: SignedIn<Text>, request: Request, id: Str, to: Destination) -> Response {
  anchor = error.check_field("before", to.before, "is needed")
  save_and_show(caller, request, (state, member_id) => {
    actions.move_item(edit state, member_id, id, anchor)
  })
}

fn remove_item(caller: SignedIn<Text>, request: Request, id: Str) -> Response {
  save_and_show(caller, request, (state, member_id) => {
    actions.remove_item(edit state, member_id, id)
  })
}
