// What the staff have asked for. Where each item lands is worked out from this, and isn't stored.
//
// Changes name items by id, and never by their position, so one that was chosen from an older plan
// still means the same after a colleague's.
import server/store
import ./item { Details, Item, Kind }
import ./paper { PageCount, Paper, SheetSide }

pub const max_items = 1_000

pub type Booklet {
  pub readonly paper: Paper = Paper(),
  pub readonly items: List<Item> = [],  // in running order
}
  claim @items.size <= max_items
  // allow(slow-guard): The claim above keeps the list short.
  claim every a in 0..@items.size {
    every b in 0..a {
      @items[a].id != @items[b].id
        and not @items[a].details.clashes_with(@items[b].details, @paper.page_count())
    }
  }

pub Booklet is store.Row

// An anchor is the item that another is to go in front of. `held_by` has ids, in running order.
pub type Refusal =
  | no_such_item
  | no_such_anchor
  | too_many_items
  | page_pinned(held_by: List<Text>)      // an item asks for a page that these others hold
  | pins_would_meet(held_by: List<Text>)  // after a resize, each of these would meet another

pub fn Booklet.new() -> Booklet { Booklet {} }

fn Booklet.position(self, id: Str) -> Size? { @items.find_where(each => each.id == id) }

pub fn Booklet.get(self, id: Str) -> Item {
  claim succeeds == @has(id)
  claim if succeeds { result.id == id and @items.has(result) }

  @items[@position(id) else fail Refusal.no_such_item]
}

// Returns the position in front of `anchor`, or the end if there's none.
fn Booklet.position_before(self, anchor: Str?) -> Size {
  id = anchor else return @items.size
  @position(id) else fail Refusal.no_such_anchor
}

// Returns the ids of the other items whose pins hold a page that this one asks for, in a booklet of
// this size. A pin holds its pages even while its item waits, so that none is promised twice.
fn Booklet.holders(self, id: Str, details: Details, page_count: PageCount) -> List<Text> {
  @items
    .filter(each => each.id != id and each.details.clashes_with(details, page_count))
    .map(each => copy each.id)
}

fn Booklet.check_pin(self, id: Str, details: Details) {
  held_by = @holders(id, details, @paper.page_count())
  if not held_by.is_empty() { fail Refusal.page_pinned(held_by) }
}

fn Booklet.meets_another_pin(self, one: Item, page_count: PageCount) -> Bool {
  not @holders(one.id, one.details, page_count).is_empty()
}

pub spec fn Booklet.has(self, id: Str) -> Bool { @items.any(each => each.id == id) }

pub spec fn Booklet.has_anchor(self, anchor: Str?) -> Bool {
  if anchor is some(id) { @has(id) } else { true }
}

pub spec fn Booklet.is_pin_free(self, id: Str, details: Details) -> Bool {
  every each in @items {
    each.id == id or not each.details.clashes_with(details, @paper.page_count())
  }
}

// Whether no page would be promised to two items if the booklet had this many.
pub spec fn Booklet.keeps_pins_apart(self, page_count: PageCount) -> Bool {
  every one in @items {
    every other in @items {
      one.id == other.id or not one.details.clashes_with(other.details, page_count)
    }
  }
}

pub spec fn Booklet.can_take(self, new: Item, anchor: Str?) -> Bool {
  @items.size < 1_000 and @has_anchor(anchor) and @is_pin_free(new.id, new.details)
}

spec fn others(items: [Item], id: Str) -> [Item] { items.filter(each => each.id != id) }

// Whether the paper, the other items and their order are as they were.
pub spec fn Booklet.differs_only_in(self, was: Booklet, id: Str) -> Bool {
  @paper == was.paper and others(@items, id) == others(was.items, id)
}

spec fn of_kind(items: [Item], kind: Kind) -> [Item] { items.filter(each => each.kind == kind) }

pub spec fn is_just_before(items: [Item], wanted: Item, anchor: Str?) -> Bool {
  any at in 0..items.size {
    items[at] == wanted and match anchor {
      some(id) => at + 1 < items.size and items[at + 1].id == id
      none => at + 1 == items.size
    }
  }
}

// A named pin follows its cover, so this fails if another pin holds the page that it would move to.
pub fn Booklet.resize(edit self, page_count: PageCount) {
  claim succeeds == (old self).keeps_pins_apart(page_count)
  claim @items == old @items
  claim if succeeds {
    @paper.page_count() == page_count and @paper.keeps_colors_of(old @paper)
  } else {
    @paper == old @paper
  }

  // Only a named pin moves, so any new clash has one in it, and there are at most two to test.
  // Comparing every pair of items is slow, and is only needed to list them all in a refusal.
  for each in @items {
    if each.details.pin is some(:cover(_)) and @meets_another_pin(each, page_count) {
      meeting = @items.filter(one => @meets_another_pin(one, page_count))
      fail Refusal.pins_would_meet(meeting.map(one => copy one.id))
    }
  }

  @paper.resize(page_count)
}

pub fn Booklet.set_color(edit self, place: SheetSide, is_color: Bool) {
  require @paper.has(place)

  @paper.set_color(place, is_color)
}

pub fn Booklet.add(edit self, take new: Item, anchor: Str?) {
  require @items.all(each => each.id != new.id)
  claim succeeds == (old self).can_take(new, anchor)
  claim @paper == old @paper and others(@items, new.id) == old @items
  claim if succeeds { is_just_before(@items, new, anchor) } else { @items == old @items }
  claim every kind: Kind {
    if kind != new.kind { of_kind(@items, kind) == of_kind(old @items, kind) }
  }

  if @items.size >= max_items { fail Refusal.too_many_items }
  @check_pin(new.id, new.details)
  @items.insert(@position_before(anchor), new)
}

pub fn Booklet.remove(edit self, id: Str) {
  claim succeeds == (old self).has(id)
  claim @paper == old @paper and @items == others(old @items, id)
  claim every kind: Kind {
    if succeeds and kind != (old self).get(id).kind {
      of_kind(@items, kind) == of_kind(old @items, kind)
    }
  }

  _ = @items.remove(@position(id) else fail Refusal.no_such_item)
}

pub fn Booklet.move(edit self, id: Str, anchor: Str?) {
  claim succeeds == ((old self).has(id) and (old self).has_anchor(anchor))
  claim @paper == old @paper and others(@items, id) == others(old @items, id)
  claim if succeeds and anchor != id {
    is_just_before(@items, (old self).get(id), anchor)
  } else {
    @items == old @items
  }

  claim every each: Item { @items.has(each) == (old @items).has(each) }
  claim every kind: Kind {
    if succeeds and kind != (old self).get(id).kind {
      of_kind(@items, kind) == of_kind(old @items, kind)
    }
  }

  from = @position(id) else fail Refusal.no_such_item
  to = @position_before(anchor)
  if to == from { return }
  moved = @items.remove(from)
  prove others(@items, id) == others(old @items, id)
  prove moved == (old self).get(id)
  prove every kind: Kind {
    if kind != moved.kind { of_kind(@items, kind) == of_kind(old @items, kind) }
  }

  @items.insert(if to > from { to - 1 } else { to }, moved)
}

pub fn Booklet.revise(edit self, id: Str, take details: Details) {
  claim succeeds == ((old self).has(id) and (old self).is_pin_free(id, details))
  claim @differs_only_in(old self, id) and @items.size == (old @items).size
  claim every at, was in old @items {
    @items[at] == if succeeds and was.id == id { Item { ..was, details } } else { was }
  }

  at = @position(id) else fail Refusal.no_such_item
  @check_pin(id, details)
  @items[at].details = details
}
