// The routes that read and change the booklet. Each write says one thing to change, and is applied
// to the booklet as it is by then, so it keeps what colleagues have done meanwhile. It answers with
// the new plan.
import error
import format
import json { Json }
import server/http { Created, Patch, Reply, Request, Response, SignedIn }
import server/verbs { Verbs }
import ./access
import ./booklet { max_items, Refusal }
import ./item { Details, Item, Kind }
import ./paper { PageCount, SheetSide, Side }
import ./plan { Plan }
import ./state { database, State }

pub fn add_routes(edit router: http.Router<Text>) {
  router.read("GET /booklet", show_plan)
  router.write("PATCH /booklet", resize)
  router.write("PUT /sheets/:sheet/:side", set_color)
  router.write("POST /items", add_item)
  router.write("PATCH /items/:id", revise_item)
  router.write("POST /items/:id/move", move_item)
  router.write("DELETE /items/:id", remove_item)
}

fn show_plan(caller: SignedIn<Text>, request: Request) -> Plan {
  database.read(request, state => {
    access.permit(state, caller.id, :see_plan)
    Plan.of(state.booklet)
  })
}

data Length is Json { page_count: PageCount }

fn resize(caller: SignedIn<Text>, request: Request, length: Length) -> Response {
  database.write(request, caller, (state, tx) => {
    access.permit(state, tx.user_id, :change_paper)
    state.booklet.paper.resize(length.page_count)
    http.json_of(200, Plan.of(state.booklet))
  })
}

data Ink is Json { color: Bool }

fn set_color(
  caller: SignedIn<Text>,
  request: Request,
  sheet: Int,
  side: Side,
  ink: Ink,
) -> Response {
  database.write(request, caller, (state, tx) => {
    access.permit(state, tx.user_id, :change_paper)
    place = SheetSide { sheet, side }
    if not state.booklet.paper.has(place) { fail error.new(404, "There's no such sheet.") }
    state.booklet.paper.set_color(place, ink.color)
    http.json_of(200, Plan.of(state.booklet))
  })
}

data NewItem is Json { kind: Kind, details: format.Flat<Details>, before: Text? = none }
data Added is Json { id: Text, plan: Plan }

fn add_item(caller: SignedIn<Text>, request: Request, new: NewItem) -> Response {
  database.write(request, caller, (state, tx) => {
    access.permit(state, tx.user_id, :change(new.kind))
    id = tx.new_id()
    added = Item { id, kind: new.kind, details: new.details.value }

    // allow(slow-guard): Checking that the id is new costs far less than the layout that follows.
    state.booklet.add(added, new.before) catch refusal { fail error_for(refusal) }
    Created(Added { id, plan: Plan.of(state.booklet) }).respond()
  })
}

fn revise_item(
  caller: SignedIn<Text>,
  request: Request,
  id: Str,
  patch: Patch<Details>,
) -> Response {
  database.write(request, caller, (state, tx) => {
    current = visible_item(state, tx.user_id, id)
    access.permit(state, tx.user_id, :change(current.kind))
    details = patch.applied_to(current.details)
    state.booklet.revise(id, details) catch refusal { fail error_for(refusal) }
    http.json_of(200, Plan.of(state.booklet))
  })
}

// `before` has to be sent, and null is the end of the running order.
data Destination is Json { before: Text?? }

fn move_item(caller: SignedIn<Text>, request: Request, id: Str, to: Destination) -> Response {
  anchor = error.check_field("before", to.before, "is needed")
  database.write(request, caller, (state, tx) => {
    access.permit(state, tx.user_id, :move(visible_item(state, tx.user_id, id).kind))
    state.booklet.move(id, anchor) catch refusal { fail error_for(refusal) }
    http.json_of(200, Plan.of(state.booklet))
  })
}

fn remove_item(caller: SignedIn<Text>, request: Request, id: Str) -> Response {
  database.write(request, caller, (state, tx) => {
    access.permit(state, tx.user_id, :change(visible_item(state, tx.user_id, id).kind))
    state.booklet.remove(id) catch refusal { fail error_for(refusal) }
    http.json_of(200, Plan.of(state.booklet))
  })
}

fn visible_item(state: State, member_id: Str, id: Str) -> Item {
  access.permit(state, member_id, :see_plan)
  state.booklet.get(id) catch refusal { fail error_for(refusal) }
}

fn error_for(refusal: Refusal) -> error.Error {
  match refusal {
    :no_such_item => error.new(404, "There's no such item.")
    :no_such_anchor =>
      error.conflict("The item in `before` isn't in the booklet.", code: "{refusal}")
    :page_pinned => error.conflict("Another item is pinned to that page.", code: "{refusal}")
    :too_many_items => error.conflict("A booklet has at most {max_items} items.", code: "{refusal}")
  }
}
