// The routes that read and change the booklet. Each write says one thing to change, and is applied
// to the booklet as it is by then, so it keeps what colleagues have done meanwhile. It answers with
// the new plan.
import error
import json { Json }
import server/http { Request, Response, SignedIn }
import server/verbs { Verbs }
import ./access
import ./paper { PageCount, SheetSide, Side }
import ./plan { Plan }
import ./state { database }

pub fn add_routes(edit router: http.Router<Text>) {
  router.read("GET /booklet", show_plan)
  router.write("PATCH /booklet", resize)
  router.write("PUT /sheets/:sheet/:side", set_color)
}

fn show_plan(caller: SignedIn<Text>, request: Request) -> Plan {
  database.read(request, state => {
    access.permit(state, caller.id, :see_plan)
    Plan.of(state.booklet)
  })
}

data Length is Json { page_count: PageCount }

fn resize(caller: SignedIn<Text>, request: Request, length: Length) -> Response {
  database.write(request, caller, (state, tx) => {
    access.permit(state, tx.user_id, :change_paper)
    state.booklet.paper.resize(length.page_count)
    http.json_of(200, Plan.of(state.booklet))
  })
}

data Ink is Json { color: Bool }

fn set_color(
  caller: SignedIn<Text>,
  request: Request,
  sheet: Int,
  side: Side,
  ink: Ink,
) -> Response {
  database.write(request, caller, (state, tx) => {
    access.permit(state, tx.user_id, :change_paper)
    place = SheetSide { sheet, side }
    if not state.booklet.paper.has(place) { fail error.new(404, "There's no such sheet.") }
    state.booklet.paper.set_color(place, ink.color)
    http.json_of(200, Plan.of(state.booklet))
  })
}
