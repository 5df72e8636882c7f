// The routes that read and change the booklet. Each one reads its request, and hands it to a
// function in actions.stet.
import error
import format
import json { Json }
import server/http { Created, Patch, Reply, Request, Response, SignedIn }
import server/verbs { Verbs }
import ./actions
import ./item { Details, Item, Kind }
import ./paper { PageCount, SheetSide, Side }
import ./plan { Plan }
import ./state { database }

pub fn add_routes(edit router: http.Router<Text>) {
  router.read("GET /booklet", show_plan)
  router.write("PATCH /booklet", resize)
  router.write("PUT /sheets/:sheet/:side", set_color)
  router.write("POST /items", add_item)
  router.write("PATCH /items/:id", revise_item)
  router.write("POST /items/:id/move", move_item)
  router.write("DELETE /items/:id", remove_item)
}

fn show_plan(caller: SignedIn<Text>, request: Request) -> Plan {
  database.read(request, state => actions.show_plan(state, caller.id))
}

data Length is Json { page_count: PageCount }

fn resize(caller: SignedIn<Text>, request: Request, length: Length) -> Response {
  database.write(request, caller, (state, tx) => {
    http.json_of(200, actions.resize(edit state, tx.user_id, length.page_count))
  })
}

data Ink is Json { color: Bool }

fn set_color(
  caller: SignedIn<Text>,
  request: Request,
  sheet: Int,
  side: Side,
  ink: Ink,
) -> Response {
  database.write(request, caller, (state, tx) => {
    place = SheetSide { sheet, side }
    http.json_of(200, actions.set_color(edit state, tx.user_id, place, ink.color))
  })
}

data NewItem is Json { kind: Kind, details: format.Flat<Details>, before: Text? = none }
data Added is Json { id: Text, plan: Plan }

fn add_item(caller: SignedIn<Text>, request: Request, new: NewItem) -> Response {
  database.write(request, caller, (state, tx) => {
    id = tx.new_id()
    added = Item { id, kind: new.kind, details: new.details.value }
    plan = actions.add_item(edit state, tx.user_id, added, new.before)
    Created(Added { id, plan }).respond()
  })
}

fn revise_item(
  caller: SignedIn<Text>,
  request: Request,
  id: Str,
  patch: Patch<Details>,
) -> Response {
  database.write(request, caller, (state, tx) => {
    http.json_of(200, actions.revise_item(edit state, tx.user_id, id, patch))
  })
}

// `before` has to be sent, and null is the end of the running order.
data Destination is Json { before: Text?? }

fn move_item(caller: SignedIn<Text>, request: Request, id: Str, to: Destination) -> Response {
  anchor = error.check_field("before", to.before, "is needed")
  database.write(request, caller, (state, tx) => {
    http.json_of(200, actions.move_item(edit state, tx.user_id, id, anchor))
  })
}

fn remove_item(caller: SignedIn<Text>, request: Request, id: Str) -> Response {
  database.write(request, caller, (state, tx) => {
    http.json_of(200, actions.remove_item(edit state, tx.user_id, id))
  })
}
