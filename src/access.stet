// Who may do what. Handlers ask here, and don't test the caller themselves.
import error
import ./item { Kind }
import ./state { Desk, State }

pub type Action = see_plan | change_paper | change(Kind) | move(Kind)

table may(desk: Desk, action: Action) -> Bool {
  _          | :see_plan => true
  :editorial | :change_paper or :change(:feature) or :move(_) => true
  :sales     | :change(:advertisement) or :move(:advertisement) => true
  _          | _         => false
}

// Fails with 403 unless the member's desk may do this.
pub fn permit(state: State, member_id: Str, action: Action) {
  claim if succeeds { state.desks.row(member_id) is not none }

  desk = state.desks.get(member_id)
    else fail error.forbidden("Ask an admin to give you a desk.", code: "no_desk")
  if not may(desk, action) {
    fail error.forbidden("That's the other desk's job.", code: "wrong_desk")
  }
}
