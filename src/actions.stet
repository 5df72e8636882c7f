// What each route does with the stored data, for the member who asks. A change says one thing to
// do, and is applied to the booklet as it is by then, so it keeps what colleagues have done
// meanwhile.
import error
import ./access
import ./booklet { is_just_before }
import ./errors { error_for }
import ./item { Item, Kind }
import ./item_body { Revision }
import ./paper { PageCount, SheetSide }
import ./plan { Plan }
import ./state { Desk, State }

spec fn works_at(state: State, member_id: Str, desk: Desk) -> Bool {
  state.desks.row(member_id) == desk
}

spec fn looks_after(state: State, member_id: Str, kind: Kind) -> Bool {
  works_at(state, member_id, if kind is :feature { :editorial } else { :sales })
}

pub fn show_plan(state: State, member_id: Str) -> Plan {
  claim succeeds == (state.desks.row(member_id) is not none)
  claim if succeeds { result == Plan.of(state.booklet) }

  access.permit(state, member_id, :see_plan)
  Plan.of(state.booklet)
}

pub fn resize(edit state: State, member_id: Str, page_count: PageCount) {
  claim succeeds
    == (works_at(old state, member_id, :editorial)
      and (old state).booklet.keeps_pins_apart(page_count))

  // Only a named pin can hold up an editor.
  claim if fails and works_at(old state, member_id, :editorial) {
    any each in old state.booklet.items { each.details.pin is some(:cover(_)) }
  }

  claim state.booklet.items == old state.booklet.items
  claim if succeeds {
    state.booklet.paper.page_count() == page_count
      and state.booklet.paper.keeps_colors_of(old state.booklet.paper)
  } else {
    state.booklet.paper == old state.booklet.paper
  }

  access.permit(state, member_id, :change_paper)
  state.booklet.resize(page_count) catch refusal { fail error_for(refusal) }
}

pub fn set_color(edit state: State, member_id: Str, place: SheetSide, is_color: Bool) {
  claim succeeds
    == (works_at(old state, member_id, :editorial)
      and 1 <= place.sheet <= (old state).booklet.paper.page_count() / 4)
  claim state.booklet.items == old state.booklet.items
  claim state.booklet.paper.differs_only_on(old state.booklet.paper, place)
  claim if succeeds { state.booklet.paper.is_color_side(place) == is_color }

  access.permit(state, member_id, :change_paper)
  if not state.booklet.paper.has(place) { fail error.new(404, "There's no such sheet.") }
  state.booklet.set_color(place, is_color)
}

pub fn add_item(edit state: State, member_id: Str, take new: Item, anchor: Str?) {
  claim succeeds
    == (looks_after(old state, member_id, new.kind) and (old state).booklet.can_take(new, anchor))
  claim state.booklet.differs_only_in(old state.booklet, new.id)
  claim if succeeds { is_just_before(state.booklet.items, new, anchor) }

  access.permit(state, member_id, :change(new.kind))

  // allow(slow-guard): Checking that the id is new costs far less than the layout that follows.
  state.booklet.add(new, anchor) catch refusal { fail error_for(refusal) }
}

pub fn revise_item(edit state: State, member_id: Str, id: Str, revision: Revision) {
  claim if (old state).booklet.get(id) returns was
      and revision.patch.applied_to(was.details) returns details {
    succeeds
        == (looks_after(old state, member_id, was.kind)
          and (was.kind is :feature or details.pages <= 2)
          and (old state).booklet.is_pin_free(id, details))
      and if succeeds { state.booklet.items.has(Item { ..was, details }) }
  } else {
    fails
  }

  claim state.booklet.differs_only_in(old state.booklet, id)
  claim every at, was in old state.booklet.items {
    state.booklet.items.get(at) is some(now) and now.id == was.id
  }

  current = visible_item(state, member_id, id)
  access.permit(state, member_id, :change(current.kind))
  details = revision.applied_to(current)
  state.booklet.revise(id, details) catch refusal { fail error_for(refusal) }
}

pub fn move_item(edit state: State, member_id: Str, id: Str, anchor: Str?) {
  claim succeeds
    == ((old state).booklet.get(id) returns moved
      and (works_at(old state, member_id, :editorial)
        or looks_after(old state, member_id, moved.kind))
      and (old state).booklet.has_anchor(anchor))
  claim state.booklet.differs_only_in(old state.booklet, id)
  claim every each: Item {
    state.booklet.items.has(each) == (old state.booklet.items).has(each)
  }

  claim if succeeds and anchor != id {
    is_just_before(state.booklet.items, (old state).booklet.get(id), anchor)
  } else {
    state.booklet.items == old state.booklet.items
  }

  access.permit(state, member_id, :move(visible_item(state, member_id, id).kind))
  state.booklet.move(id, anchor) catch refusal { fail error_for(refusal) }
}

pub fn remove_item(edit state: State, member_id: Str, id: Str) {
  claim succeeds
    == ((old state).booklet.get(id) returns removed
      and looks_after(old state, member_id, removed.kind))
  claim state.booklet.differs_only_in(old state.booklet, id)
  claim if succeeds { not state.booklet.has(id) }

  access.permit(state, member_id, :change(visible_item(state, member_id, id).kind))
  state.booklet.remove(id) catch refusal { fail error_for(refusal) }
}

fn visible_item(state: State, member_id: Str, id: Str) -> Item {
  access.permit(state, member_id, :see_plan)
  state.booklet.get(id) catch refusal { fail error_for(refusal) }
}
