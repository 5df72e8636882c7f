// The admin's routes, which say who works at which desk.
import error
import json { Json }
import server/http { Request, Response, Staff }
import server/verbs { Verbs }
import ./state { database, Desk }

pub fn add_routes(edit router: http.Router<Text>) {
  router.write("PUT /staff/:name", assign_desk)
  router.write("DELETE /staff/:name", dismiss)
}

data Assignment is Json { desk: Desk }

fn assign_desk(admin: Staff<Text>, request: Request, name: Str, given: Assignment) -> Response {
  database.write(request, admin, (state, tx) => {
    member = error.found(tx.members.by_name(name))
    state.desks.put(member.id, given.desk)
    http.empty(204)
  })
}

fn dismiss(admin: Staff<Text>, request: Request, name: Str) -> Response {
  database.write(request, admin, (state, tx) => {
    member = error.found(tx.members.by_name(name))
    state.desks.remove(member.id)

    // A retry of an earlier change then gets 409 `already_done`, even if they get a desk again.
    tx.withhold_stored_responses(member.id)
    http.empty(204)
  })
}
