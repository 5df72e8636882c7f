// Decides which pages each item gets. Pinned items go first. Then, in running order, each of the
// others takes the first empty pages that suit it, and any empty pages that it passes over become
// filler, so that nothing behind it gets ahead.
//
// A color item whose turn falls on a black-and-white page is the exception. It moves on to the next
// color pages and leaves no filler, so that the items behind it flow around it as they do a pin.
//
// Once every item has had its turn, the filler is given out to those that would wait.
import json { Json }
import ./booklet { Booklet }
import ./item { Details, Length }
import ./paper { Page, Paper }

// Why an item is in the waiting list.
pub type Reason = no_room | no_facing_pages | no_color_pages | pin_past_end | pin_not_in_color
pub Reason is Json

// What became of an item. A spread's page is its left one.
pub type Spot =
  | pinned(Page)
  | in_order(Page)
  | moved_for_color(Page)
  | moved_for_room(Page)
  | waiting(Reason)

pub fn Spot.page(self) -> Page? {
  match self {
    :pinned(page) | :in_order(page) | :moved_for_color(page) | :moved_for_room(page) => page
    :waiting(_) => none
  }
}

// An item is given by its position in the running order.
pub type Content = item(Size) | filler | empty

pub data Layout {
  spots: List<Spot>,     // one for each item, in running order
  pages: List<Content>,  // in reading order, so page 1 is at 0
}

// Whether the item may start on this page: all of it is in the booklet, a spread starts on the
// left, and each page of a color item is in color.
spec fn is_printable(sheets: Paper, details: Details, start: Int) -> Bool {
  last = start + details.pages - 1
  1 <= start
    and last <= sheets.page_count()
    and (details.pages == 1 or start % 2 == 0)
    and (not details.color or (sheets.is_color_page(start) and sheets.is_color_page(last)))
}

// Whether the spot honors what was asked for. A pinned item waits only if its pin can't be printed.
spec fn honors(sheets: Paper, details: Details, spot: Spot) -> Bool {
  match spot {
    :pinned(start) => details.pin == start and is_printable(sheets, details, start)
    :in_order(start) => details.pin is none and is_printable(sheets, details, start)
    :moved_for_color(start) =>
      details.pin is none and details.color and is_printable(sheets, details, start)
    :moved_for_room(start) => details.pin is none
      and details.pages == 1
      and start != 1
      and is_printable(sheets, details, start)
    :waiting(reason) => if details.pin is some(pin) {
      is_past_end = pin + details.pages - 1 > sheets.page_count()
      not is_printable(sheets, details, pin)
        and reason == if is_past_end { :pin_past_end } else { :pin_not_in_color }
    } else {
      true
    }
  }
}

spec fn covers(details: Details, spot: Spot, page: Int) -> Bool {
  spot.page() is some(start) and start <= page < start + details.pages
}

spec fn could_go_at(sheets: Paper, pages: [Content], details: Details, start: Int) -> Bool {
  is_printable(sheets, details, start)
    and pages.get(start - 1) is some(:empty)
    and pages.get(start + details.pages - 2) is some(:empty)
}

spec fn pin_covers(sheets: Paper, details: Details, page: Int) -> Bool {
  details.pin is some(pin)
    and is_printable(sheets, details, pin)
    and pin <= page < pin + details.pages
}

// Says of each page whether it's still to be had once the first items of the running order have
// these spots: it isn't under a pin, none of them is on it, and it isn't in front of one that's in
// order.
spec fn open_pages(booklet: Booklet, spots: [Spot]) -> [Bool] {
  opaque
  range_list(1, booklet.paper.page_count() + 1).map(page => every at, each in booklet.items {
    not pin_covers(booklet.paper, each.details, page)
      and not (spots.get(at) is some(spot) and uses_up(each.details, spot, page))
  })
}

spec fn uses_up(details: Details, spot: Spot, page: Int) -> Bool {
  covers(details, spot, page) or (spot is :in_order(start) and page < start)
}

spec fn empty_pages(pages: [Content]) -> [Bool] { pages.map(content => content is :empty) }

// Whether the pages from `start` on are open, and face each other if there are two.
spec fn is_room(open: [Bool], length: Int, start: Int) -> Bool {
  (length == 1 or start % 2 == 0)
    and open.get(start - 1) is some(true)
    and open.get(start + length - 2) is some(true)
}

// Whether a movable item got the first open pages that suit it, or there are none and it waits for
// the right reason.
spec fn is_first_fit(sheets: Paper, open: [Bool], details: Details, spot: Spot) -> Bool {
  opaque
  end = spot.page() else open.size + 1
  passed_room = any start in 1..end { is_room(open, details.pages, start) }
  passed_fit = any start in 1..end {
    is_room(open, details.pages, start) and is_printable(sheets, details, start)
  }

  not passed_fit and match spot {
    :in_order(start) => is_room(open, details.pages, start) and not passed_room
    :moved_for_color(start) => is_room(open, details.pages, start) and passed_room
    :waiting(:no_room) => not open.has(true)
    :waiting(:no_facing_pages) => open.has(true) and not passed_room
    :waiting(:no_color_pages) => passed_room
    :pinned(_) | :moved_for_room(_) | :waiting(:pin_past_end) | :waiting(:pin_not_in_color) => false
  }
}

// Whether the page is empty, or has a movable item that's behind this position in the running
// order.
spec fn is_left_after(booklet: Booklet, pages: [Content], position: Int, page: Int) -> Bool {
  match pages.get(page - 1) {
    some(:item(at)) =>
      at > position and booklet.items.get(at) is some(later) and later.details.pin is none
    some(:empty) => true
    some(:filler) | none => false
  }
}

spec fn has_nowhere_to_go(
  booklet: Booklet,
  pages: [Content],
  position: Int,
  details: Details,
) -> Bool {
  every start in 1..pages.size + 1 {
    not (is_printable(booklet.paper, details, start)
      and is_left_after(booklet, pages, position, start)
      and is_left_after(booklet, pages, position, start + details.pages - 1))
  }
}

// Whether a spread would have nowhere to go even if it could have the filler too.
spec fn has_no_pair_with_filler(
  booklet: Booklet,
  pages: [Content],
  position: Int,
  details: Details,
) -> Bool {
  every start in 1..pages.size {
    not (is_printable(booklet.paper, details, start)
      and (pages[start - 1] is :filler or is_left_after(booklet, pages, position, start))
      and (pages[start] is :filler or is_left_after(booklet, pages, position, start + 1)))
  }
}

// Whether this item is a spread, and is the first one that's in order after the page.
pub spec fn is_next_spread(booklet: Booklet, spots: [Spot], at: Int, page: Int) -> Bool {
  booklet.items.get(at) is some(each)
    and each.details.pages == 2
    and spots.get(at) is some(:in_order(start))
    and page < start
    and every earlier in 0..at {
      if spots[earlier] is :in_order(first) { first < page }
    }
}

// Whether a spread had to pass over this page, because it faces an item or is on the cover.
spec fn is_needed_as_filler(booklet: Booklet, spots: [Spot], pages: [Content], page: Int) -> Bool {
  facing = if page % 2 == 0 { page + 1 } else { page - 1 }
  pages.get(facing - 1) is none | some(:item(_))
    and any at in 0..spots.size { is_next_spread(booklet, spots, at, page) }
}

// Whether the item may be given this page, if it would wait otherwise.
spec fn could_fill(sheets: Paper, pages: [Content], details: Details, page: Int) -> Bool {
  details.pin is none
    and details.pages == 1
    and page != 1
    and is_printable(sheets, details, page)
    and pages.get(page - 1) is some(:filler)
}

// Whether each filler page that the item could have had, in front of the one that it got if any,
// went to an item that's ahead of it in the running order.
spec fn has_lowest_filler_left(booklet: Booklet, turns: Layout, finished: Layout, at: Int) -> Bool {
  every page in 1..(finished.spots[at].page() else turns.pages.size + 1) {
    if could_fill(booklet.paper, turns.pages, booklet.items[at].details, page) {
      finished.pages[page - 1] is :item(other) and other < at
    }
  }
}

// Whether the only change is that items which waited now have pages that were filler.
spec fn only_gives_out_filler(turns: Layout, finished: Layout) -> Bool {
  finished.spots.size == turns.spots.size
    and finished.pages.size == turns.pages.size
    and (every at, was in turns.spots {
      if finished.spots[at] is :moved_for_room(page) {
        was is :waiting(_) and turns.pages.get(page - 1) is some(:filler)
      } else {
        finished.spots[at] == was
      }
    })
    and every index, was in turns.pages {
      finished.pages[index] == was
        or (was is :filler
          and finished.pages[index] is :item(at)
          and finished.spots.get(at) is some(:moved_for_room(page))
          and page == index + 1)
    }
}

pub fn lay_out(booklet: Booklet) -> Layout {
  claim result.spots.size == booklet.items.size and result.pages.size == booklet.paper.page_count()
  claim every at, each in booklet.items { honors(booklet.paper, each.details, result.spots[at]) }
  claim every at, each in booklet.items {
    every index, content in result.pages {
      (content == :item(at)) == covers(each.details, result.spots[at], index + 1)
    }
  }

  // Nothing that had pages moves, and those that waited take the lowest filler in running order.
  claim only_gives_out_filler(take_turns(booklet), result)
  claim every at, spot in take_turns(booklet).spots {
    if spot is :waiting(_) {
      has_lowest_filler_left(booklet, take_turns(booklet), result, at)
    }
  }

  // An item that still waits couldn't use the pages that were given to those behind it, either.
  claim every at, each in booklet.items {
    if each.details.pin is none and result.spots[at] is :waiting(_) {
      has_nowhere_to_go(booklet, result.pages, at, each.details)
    }
  }

  claim every index, content in result.pages {
    if content is :filler {
      is_needed_as_filler(booklet, result.spots, result.pages, index + 1)
    }
  }

  var layout = take_turns(booklet)
  spec turns = layout
  if not layout.pages.has(:filler) { return layout }
  for at, each in booklet.items {
    invariant only_gives_out_filler(turns, layout)
    invariant every left in at..booklet.items.size { layout.spots[left] == turns.spots[left] }
    invariant every other, placed in booklet.items {
      honors(booklet.paper, placed.details, layout.spots[other])
    }

    invariant every done in 0..at {
      if turns.spots[done] is :waiting(_) { has_lowest_filler_left(booklet, turns, layout, done) }
    }

    if layout.spots[at] is :waiting(_)
        and find_filler(booklet.paper, layout.pages, each.details) is some(page) {
      layout.pages[page - 1] = :item(at)
      layout.spots[at] = :moved_for_room(page)
    }
  }

  layout
}

// The layout before any filler is given out.
pub fn take_turns(booklet: Booklet) -> Layout {
  claim result.spots.size == booklet.items.size and result.pages.size == booklet.paper.page_count()
  claim every at, each in booklet.items { honors(booklet.paper, each.details, result.spots[at]) }

  // The reading order shows each item on its own pages and no others, so no two share a page.
  claim every at, each in booklet.items {
    every index, content in result.pages {
      (content == :item(at)) == covers(each.details, result.spots[at], index + 1)
    }
  }

  // A movable item waits only if it couldn't go on empty pages, even with those of the movable
  // items behind it.
  claim every at, each in booklet.items {
    if each.details.pin is none and result.spots[at] is :waiting(_) {
      has_nowhere_to_go(booklet, result.pages, at, each.details)
    }
  }

  // So that still holds of a spread once the filler has gone to items behind it.
  claim every at, each in booklet.items {
    if each.details.pin is none and each.details.pages == 2 and result.spots[at] is :waiting(_) {
      has_no_pair_with_filler(booklet, result.pages, at, each.details)
    }
  }

  // No movable item gets ahead of one that's in order.
  claim every later, spot in result.spots {
    every earlier in 0..later {
      if result.spots[earlier] is :in_order(first)
          and spot is :in_order(second) | :moved_for_color(second) {
        first < second
      }
    }
  }

  // Each movable item takes the first pages that it can, and only those that are left are empty.
  claim every at, each in booklet.items {
    if each.details.pin is none {
      open = open_pages(booklet, result.spots[..at])
      is_first_fit(booklet.paper, open, each.details, result.spots[at])
    }
  }

  claim every spot in result.spots { spot is not :moved_for_room(_) }
  claim empty_pages(result.pages) == open_pages(booklet, result.spots)

  claim every index, content in result.pages {
    if content is :filler {
      is_needed_as_filler(booklet, result.spots, result.pages, index + 1)
    }
  }

  var pages = place_pins(booklet), spots = List<Spot>()
  for at, each in booklet.items {
    invariant spots.size == at and pages.size == booklet.paper.page_count()

    invariant every done in 0..at {
      every index, content in pages {
        (content == :item(done)) == covers(booklet.items[done].details, spots[done], index + 1)
      }
    }

    // An item that's still to come has only the pages that it's pinned to.
    invariant every left in at..booklet.items.size {
      every index, content in pages {
        (content == :item(left))
          == pin_covers(booklet.paper, booklet.items[left].details, index + 1)
      }
    }

    // No page is left empty in front of an item that's in order, so no later item can get there.
    invariant every done in 0..at {
      if spots[done] is :in_order(first) {
        every index in 0..first { pages[index] is not :empty }
      }
    }

    // So `find_spot`, which looks for empty pages, finds the first fit among the open ones.
    invariant empty_pages(pages) == open_pages(booklet, spots)

    invariant every done in 0..at {
      details = booklet.items[done].details
      if details.pin is none and spots[done] is :waiting(_) {
        has_nowhere_to_go(booklet, pages, done, details)
          and (details.pages == 1 or has_no_pair_with_filler(booklet, pages, done, details))
      }
    }

    invariant every index, content in pages {
      if content is :filler { is_needed_as_filler(booklet, spots, pages, index + 1) }
    }

    spot = match each.details.pin {
      some(pin) => pinned_spot(booklet.paper, each.details, pin)
      none => find_spot(booklet.paper, pages, each.details)
    }

    match spot {
      :in_order(page) => {
        occupy(edit pages, page, each.details.pages, at)
        add_filler(edit pages, before: page)
      }
      :moved_for_color(page) => occupy(edit pages, page, each.details.pages, at)
      :pinned(_) | :moved_for_room(_) | :waiting(_) => {}
    }

    spots.push(spot)
  }

  Layout { spots, pages }
}

fn place_pins(booklet: Booklet) -> List<Content> {
  claim result.size == booklet.paper.page_count()
  claim every at, each in booklet.items {
    every index, content in result {
      (content == :item(at)) == pin_covers(booklet.paper, each.details, index + 1)
    }
  }

  claim every index, content in result {
    (content is :empty)
      == every each in booklet.items { not pin_covers(booklet.paper, each.details, index + 1) }
  }

  claim every content in result { content is not :filler }

  var pages = List.filled(booklet.paper.page_count(), Content.empty)
  for at, each in booklet.items {
    invariant every other in 0..booklet.items.size {
      every index, content in pages {
        (content == :item(other))
          == (other < at and pin_covers(booklet.paper, booklet.items[other].details, index + 1))
      }
    }

    if each.details.pin is some(pin)
        and pinned_spot(booklet.paper, each.details, pin) is :pinned(_) {
      occupy(edit pages, pin, each.details.pages, at)
    }
  }

  pages
}

fn pinned_spot(sheets: Paper, details: Details, pin: Page) -> Spot {
  require details.pin == pin
  claim honors(sheets, details, result)

  if pin + details.pages - 1 > sheets.page_count() { return :waiting(:pin_past_end) }
  if not has_ink(sheets, details, pin) { return :waiting(:pin_not_in_color) }
  :pinned(pin)
}

fn find_spot(sheets: Paper, pages: [Content], details: Details) -> Spot {
  require pages.size == sheets.page_count() and details.pin is none
  claim honors(sheets, details, result)
  claim is_first_fit(sheets, empty_pages(pages), details, result)
  claim if result.page() is some(start) {
    could_go_at(sheets, pages, details, start)
  } else {
    every start in 1..pages.size + 1 { not could_go_at(sheets, pages, details, start) }
  }

  page = first_page(pages.size, start => has_room(pages, start, details.pages))
    else return :waiting(if pages.has(:empty) { :no_facing_pages } else { :no_room })
  if has_ink(sheets, details, page) { return :in_order(page) }

  color_page = first_page(
    pages.size,
    start => has_room(pages, start, details.pages) and has_ink(sheets, details, start),
  ) else return :waiting(:no_color_pages)
  :moved_for_color(color_page)
}

// Page 1 is the front cover, so it's never given out.
fn find_filler(sheets: Paper, pages: [Content], details: Details) -> Page? {
  require pages.size == sheets.page_count()
  claim if result is some(page) { could_fill(sheets, pages, details, page) }
  claim every page in 1..(result else pages.size + 1) {
    not could_fill(sheets, pages, details, page)
  }

  if details.pages != 1 or details.pin is not none { return none }
  first_page(
    pages.size,
    page => page != 1 and pages[page - 1] is :filler and has_ink(sheets, details, page),
  )
}

// Only the center spread is on one sheet, so a spread's pages are tested one by one.
fn has_ink(sheets: Paper, details: Details, start: Page) -> Bool {
  if not details.color { return true }
  sheets.is_color_page(start) and (details.pages == 1 or sheets.is_color_page(start + 1))
}

fn first_page(page_count: Int, suits: fn(Page) -> Bool) -> Page? {
  for page in 1..page_count + 1 {
    if suits(page) { return page }
  }

  none
}

// Page 1 is on the right, so pages face each other only if the first is even.
fn has_room(pages: [Content], start: Page, length: Length) -> Bool {
  if length == 1 { return pages[start - 1] is :empty }
  start % 2 == 0 and start < pages.size and pages[start - 1] is :empty and pages[start] is :empty
}

fn occupy(edit pages: List<Content>, start: Page, length: Length, position: Size) {
  pages[start - 1] = :item(position)
  if length == 2 { pages[start] = :item(position) }
}

fn add_filler(edit pages: List<Content>, before: Page) {
  claim pages.size == (old pages).size
  claim every at, was in old pages {
    pages[at] == if at + 1 < before and was is :empty { :filler } else { was }
  }

  for at in 0..before - 1 {
    if pages[at] is :empty { pages[at] = :filler }
  }
}
