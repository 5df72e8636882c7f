// Proves that someone without a desk learns nothing about the booklet. Nothing calls this code.
import error
import ./actions
import ./booklet { Booklet }
import ./item { Item }
import ./item_body { Revision }
import ./paper { PageCount, SheetSide }
import ./state { State }

// Every route in routes.stet, with its inputs. Add a case for each new one.
pub type Ask =
  | show_plan
  | resize(PageCount)
  | set_color(place: SheetSide, is_color: Bool)
  | add_item(new: Item, anchor: Text?)
  | revise_item(id: Text, revision: Revision)
  | move_item(id: Text, anchor: Text?)
  | remove_item(id: Text)

type Outcome = accepted | refused(error.Error)

fn carry_out(edit state: State, member_id: Str, ask: Ask) {
  match ask {
    :show_plan => _ = actions.show_plan(state, member_id)
    :resize(page_count) => actions.resize(edit state, member_id, page_count)
    :set_color(place, is_color) => actions.set_color(edit state, member_id, place, is_color)
    :add_item(new, anchor) => actions.add_item(edit state, member_id, new, anchor)
    :revise_item(id, revision) => actions.revise_item(edit state, member_id, id, revision)
    :move_item(id, anchor) => actions.move_item(edit state, member_id, id, anchor)
    :remove_item(id) => actions.remove_item(edit state, member_id, id)
  }
}

fn outcome_of(edit state: State, member_id: Str, ask: Ask) -> Outcome {
  carry_out(edit state, member_id, ask) catch refusal { return :refused(refusal) }
  :accepted
}

// Whatever they ask, they're refused, and in just the same way as if the booklet were any other.
pub fn booklet_is_hidden(
  edit state: State,
  member_id: Str,
  ask: Ask,
  other_booklet: Booklet,
) -> ProofOnly<Bool> fails nothing {
  claim result

  if state.desks.has(member_id) { return proof_only(true) }
  before = outcome_of(edit state, member_id, ask)
  state.booklet = other_booklet
  after = outcome_of(edit state, member_id, ask)
  proof_only(before is :refused(_) and identical(before, after))
}
