// Decides which pages each item gets. Pinned items go first. Then, in running order, each of the
// others takes the first empty pages that suit it, and any empty pages that it passes over become
// filler, so that nothing behind it gets ahead. A long feature steps over pages that other items
// have, but never over an empty one.
//
// A color item whose turn falls on a black-and-white page is the exception. It moves on to the next
// color pages and leaves no filler, so that the items behind it flow around it as they do a pin.
//
// The front cover has to be sold, so an advertisement gets page 1 only by a pin.
//
// Once every item has had its turn, the filler is given out to those that would wait.
part specs/flow, proofs/flow

import json { Json }
import ./booklet { Booklet }
import ./item { Details, Item, Length }
import ./paper { Page, Paper }

// Why an item is in the waiting list.
pub type Reason =
  | no_room
  | no_facing_pages
  | too_long
  | no_color_pages
  | pin_past_end
  | pin_not_in_color

pub Reason is Json

pub type Outcome = pinned | in_order | moved_for_color | moved_for_room | waiting(Reason)

// What became of an item. Its pages are in reading order, and it has none if it waits.
pub data Spot {
  outcome: Outcome,
  pages: List<Page> = [],
  short_by: Length? = none,  // the fewest pages to cut, if it's too long
}

// An item is given by its position in the running order.
pub type Content = item(Size) | filler | empty

pub data Layout {
  spots: List<Spot>,     // one for each item, in running order
  pages: List<Content>,  // in reading order, so page 1 is at 0
}

pub fn lay_out(booklet: Booklet) -> Layout {
  claim result.spots.size == booklet.items.size and result.pages.size == booklet.paper.page_count()
  claim every at, each in booklet.items { honors(booklet.paper, each.details, result.spots[at]) }
  claim keeps_advertisements_off_cover(booklet, result.spots)
  claim every at, spot in result.spots {
    every index, content in result.pages {
      (content == :item(at)) == includes(spot.pages, index + 1)
    }
  }

  claim every at in 0..booklet.items.size {
    is_kept_together(booklet, result.spots, result.pages, at)
  }

  claim keeps_running_order(result.spots)

  // Nothing that had pages moves, and those that waited take the lowest filler in running order.
  claim only_gives_out_filler(take_turns(booklet), result)
  claim every at, spot in take_turns(booklet).spots {
    if spot.outcome is :waiting(_) {
      has_lowest_filler_left(booklet, take_turns(booklet), result, at)
    }
  }

  // An item that still waits couldn't use the pages that were given to those behind it, either.
  claim every at, each in booklet.items {
    if each.details.pin is none and result.spots[at].outcome is :waiting(_) {
      has_nowhere_to_go(booklet, result.pages, at, each)
    }
  }

  claim every index, content in result.pages {
    if content is :filler {
      is_needed_as_filler(booklet, result.spots, result.pages, index + 1)
    }
  }

  var layout = take_turns(booklet)
  spec turns = layout
  if not layout.pages.has(:filler) { return layout }
  for at, each in booklet.items {
    invariant only_gives_out_filler(turns, layout)

    // Filler is only ever taken, so a page that was the lowest one left stays so.
    invariant every done in 0..at {
      if turns.spots[done].outcome is :waiting(_) {
        has_lowest_filler_left(booklet, turns, layout, done)
      }
    }

    if layout.spots[at].outcome is :waiting(_)
        and find_filler(booklet.paper, layout.pages, each.details) is some(page) {
      layout.pages[page - 1] = :item(at)
      layout.spots[at] = Spot { outcome: :moved_for_room, pages: [page] }
    }
  }

  layout
}

// The layout before any filler is given out.
pub fn take_turns(booklet: Booklet) -> Layout {
  claim result.spots.size == booklet.items.size and result.pages.size == booklet.paper.page_count()
  claim every at, each in booklet.items { honors(booklet.paper, each.details, result.spots[at]) }
  claim keeps_advertisements_off_cover(booklet, result.spots)

  // The reading order shows each item on its own pages and no others, so no two share a page.
  claim every at, spot in result.spots {
    every index, content in result.pages {
      (content == :item(at)) == includes(spot.pages, index + 1)
    }
  }

  claim every at in 0..booklet.items.size {
    is_kept_together(booklet, result.spots, result.pages, at)
  }

  // A movable item waits only if it couldn't go on empty pages, even with those of the movable
  // items behind it.
  claim every at, each in booklet.items {
    if each.details.pin is none and result.spots[at].outcome is :waiting(_) {
      has_nowhere_to_go(booklet, result.pages, at, each)
    }
  }

  // So that still holds of an item of several pages once the filler has gone to items behind it.
  claim every at, each in booklet.items {
    if each.details.pin is none
        and each.details.pages >= 2
        and result.spots[at].outcome is :waiting(_) {
      has_no_row_with_filler(booklet, result.pages, at, each)
    }
  }

  claim keeps_running_order(result.spots)

  // Each movable item takes the first pages that it can, and only those that are left are empty.
  claim every at, each in booklet.items {
    if each.details.pin is none {
      open = open_to(each, open_pages(booklet, result.spots[..at]))
      is_first_fit(booklet.paper, open, each.details, result.spots[at])
    }
  }

  claim every spot in result.spots { spot.outcome is not :moved_for_room }
  claim every index, content in result.pages {
    (content is :empty) == is_open(booklet, result.spots, index + 1)
  }

  claim every index, content in result.pages {
    if content is :filler {
      is_needed_as_filler(booklet, result.spots, result.pages, index + 1)
    }
  }

  var pages = place_pins(booklet), empty = empty_pages(pages), spots = List<Spot>()
  for at, each in booklet.items {
    invariant spots.size == at and pages.size == booklet.paper.page_count()

    invariant every done in 0..at {
      every index, content in pages {
        (content == :item(done)) == includes(spots[done].pages, index + 1)
      }
    }

    invariant every done in 0..at {
      honors(booklet.paper, booklet.items[done].details, spots[done])
    }

    invariant every done in 0..at { is_kept_together(booklet, spots, pages, done) }

    // An item that's still to come has only the pages that it's pinned to.
    invariant every left in at..booklet.items.size {
      every index, content in pages {
        (content == :item(left))
          == pin_covers(booklet.paper, booklet.items[left].details, index + 1)
      }
    }

    // No page is left empty in front of an item that's in order, so no later item can get there.
    invariant every done in 0..at {
      if spots[done].outcome is :in_order {
        every page in spots[done].pages {
          every index in 0..page { pages[index] is not :empty }
        }
      }
    }

    invariant only_fixed_items_are_behind_a_gap(booklet, spots, pages)

    invariant lists_empty_pages(empty, pages)

    // So `find_spot`, which looks for empty pages, finds the first fit among the open ones.
    invariant every index, content in pages {
      (content is :empty) == is_open(booklet, spots, index + 1)
    }

    // What was open in an item's turn depends only on those ahead of it, so it stays the first fit.
    invariant every done in 0..at {
      details = booklet.items[done].details
      if details.pin is none {
        open = open_to(booklet.items[done], open_pages(booklet, spots[..done]))
        is_first_fit(booklet.paper, open, details, spots[done])
      }
    }

    // Later items only take pages, so one that had nowhere to go still has nowhere.
    invariant every done in 0..at {
      details = booklet.items[done].details
      if details.pin is none and spots[done].outcome is :waiting(_) {
        has_nowhere_to_go(booklet, pages, done, booklet.items[done])
          and (details.pages == 1
            or has_no_row_with_filler(booklet, pages, done, booklet.items[done]))
      }
    }

    invariant every index, content in pages {
      if content is :filler { is_needed_as_filler(booklet, spots, pages, index + 1) }
    }

    proof empty_pages_are_the_open_ones(booklet, spots, pages, empty)
    spec was = pages
    spot = match each.details.pinned_page(booklet.paper.page_count()) {
      some(pin) => pinned_spot(booklet.paper, each.details, pin)
      none => find_spot(booklet.paper, offered_to(each, empty), each.details)
    }

    prove if each.details.pin is none and spot.outcome is :waiting(_) {
      has_nowhere_to_go(booklet, pages, at, each)
        and (each.details.pages == 1 or has_no_row_with_filler(booklet, pages, at, each))
    } by {
      filler_would_not_help(booklet, spots, pages, empty, each)
    }

    if each.details.pin is none { occupy(edit pages, spot.pages, at) }
    if spot.outcome is :in_order { add_filler(edit pages, before: spot.pages[0]) }
    if not spot.pages.is_empty() { empty.retain(page => pages[page - 1] is :empty) }
    spots.push(spot)
    prove is_kept_together(booklet, spots, pages, at)
    prove every done in 0..at {
      (if has_nowhere_to_go(booklet, was, done, booklet.items[done]) {
        has_nowhere_to_go(booklet, pages, done, booklet.items[done])
      })
        and if has_no_row_with_filler(booklet, was, done, booklet.items[done]) {
          has_no_row_with_filler(booklet, pages, done, booklet.items[done])
        }
    } by {
      taking_pages_makes_no_room(booklet, was, pages, done, booklet.items[done])
    }
  }

  Layout { spots, pages }
}

fn place_pins(booklet: Booklet) -> List<Content> {
  claim result.size == booklet.paper.page_count()
  claim every at, each in booklet.items {
    every index, content in result {
      (content == :item(at)) == pin_covers(booklet.paper, each.details, index + 1)
    }
  }

  claim every index, content in result {
    (content is :empty)
      == every each in booklet.items { not pin_covers(booklet.paper, each.details, index + 1) }
  }

  claim every content in result { content is not :filler }

  var pages = List.filled(booklet.paper.page_count(), Content.empty)
  for at, each in booklet.items {
    invariant every other in 0..booklet.items.size {
      every index, content in pages {
        (content == :item(other))
          == (other < at and pin_covers(booklet.paper, booklet.items[other].details, index + 1))
      }
    }

    if each.details.pinned_page(booklet.paper.page_count()) is some(pin) {
      occupy(edit pages, pinned_spot(booklet.paper, each.details, pin).pages, at)
    }
  }

  pages
}

fn pinned_spot(paper: Paper, details: Details, pin: Page) -> Spot {
  require details.pinned_page(paper.page_count()) == pin
  claim honors(paper, details, result)
  claim every page in 1..paper.page_count() + 1 {
    includes(result.pages, page) == pin_covers(paper, details, page)
  }

  if pin + details.pages - 1 > paper.page_count() { return waits(:pin_past_end) }
  run = List<Page>.filled_by(details.pages, at => pin + at)
  if not has_ink(paper, details, run) { return waits(:pin_not_in_color) }
  Spot { outcome: :pinned, pages: run }
}

fn waits(reason: Reason) -> Spot { Spot { outcome: :waiting(reason) } }

// Returns the empty pages that the item may have, which for an advertisement leaves out the front
// cover. A spread keeps it, since it can't open there anyway, and so waits with `no_facing_pages`
// and not `no_room` if that's the only empty page.
fn offered_to(movable: Item, empty: [Page]) -> [Page] {
  proved require is_ascending(empty)
  claim result == open_to(movable, empty) and is_ascending(result)
  claim every page in result { includes(empty, page) and page >= lowest_page_for(movable) }
  claim every page in empty { page < lowest_page_for(movable) or includes(result, page) }

  is_kept_off_cover = movable.kind is :advertisement and movable.details.pages == 1
  if is_kept_off_cover and empty.first() == 1 { empty[1..] } else { empty }
}

// `empty` lists the empty pages in order, so the ones that an item takes are next to each other in
// it. An opening is the index in that list of a page that the item could start on.
fn find_spot(paper: Paper, empty: [Page], details: Details) -> Spot {
  require details.pin is none
  proved require is_ascending(empty) and every page in empty { page <= paper.page_count() }
  claim honors(paper, details, result)
  claim is_first_fit(paper, empty, details, result)
  claim every page in result.pages { includes(empty, page) }

  // It steps over no empty page, and passes one in its turn only if that's not half of an empty
  // pair.
  claim every page in empty {
    if result.outcome is not :waiting(_)
        and result.pages[0] <= page <= result.pages[details.pages - 1] {
      includes(result.pages, page)
    }
  }

  claim every page in empty {
    if result.outcome is :in_order and page < result.pages[0] {
      details.needs_facing_pair() and not includes(empty, facing_page(page))
    }
  }

  claim if result.outcome is :waiting(_) {
    every start in 1..paper.page_count() + 1 { not could_go_at(paper, empty, details, start) }
  }

  proof a_row_is_a_fit(paper, empty, details)
  if empty.is_empty() { return waits(:no_room) }
  first_opening =
    first_in(0, empty.size, at => can_open(empty, details, at)) else return waits(:no_facing_pages)

  if first_opening + details.pages > empty.size {
    short_by =
      fewest_to_cut(paper, empty, details, first_opening) else return waits(:no_color_pages)
    return Spot { outcome: :waiting(:too_long), short_by }
  }

  opening = find_opening(paper, empty, details, first_opening) else return waits(:no_color_pages)
  Spot {
    outcome: if opening == first_opening { :in_order } else { :moved_for_color },
    pages: copy empty[opening..opening + details.pages],
  }
}

// Each length is tried, since a shorter one may not fit where a longer one does: a spread needs a
// facing pair.
fn fewest_to_cut(paper: Paper, empty: [Page], details: Details, first_opening: Size) -> Length? {
  require details.pin is none
  proved require is_first_opening(empty, details, first_opening)
  proved require every page in empty { page <= paper.page_count() }
  claim if result is some(cut) { fits_if_cut(paper, empty, details, cut) }
  claim every cut in 1..(result else details.pages) { not fits_if_cut(paper, empty, details, cut) }
  claim result is not none or details.color or details.pages == 1

  var shorter = copy details
  for cut in 1..details.pages {
    shorter.pages = details.pages - cut

    // A single page needs no facing pair, so it may go in front of the first one.
    first = if shorter.pages == 1 { 0 } else { first_opening }
    if find_opening(paper, empty, shorter, first) is not none { return cut }
  }

  none
}

// A color item can't get past a black-and-white page from any opening in front of it, so the search
// goes on from the last such page that the item would have had.
fn find_opening(paper: Paper, empty: [Page], details: Details, first: Size) -> Size? {
  proved require every at in 0..first { not is_opening(empty, details, at) }
  proved require every page in empty { page <= paper.page_count() }
  claim if result is some(at) { fits_from(paper, empty, details, at) }
  claim every at in 0..(result else empty.size) { not fits_from(paper, empty, details, at) }

  var at: Int = first
  while at + details.pages <= empty.size {
    if can_open(empty, details, at) {
      if not details.color { return at }
      run = empty[at..at + details.pages]
      at += run.find_last_where(page => not paper.is_color_page(page)) else return at
    }

    at += 1
  }

  none
}

fn empty_pages(pages: [Content]) -> List<Page> {
  claim lists_empty_pages(result, pages)

  var empty = List<Page>()
  for at, content in pages {
    if content is :empty { empty.push(at + 1) }
  }

  empty
}

// Page 1 is the front cover, so it's never given out.
fn find_filler(paper: Paper, pages: [Content], details: Details) -> Page? {
  require pages.size == paper.page_count()
  claim if result is some(page) { could_fill(paper, pages, details, page) }
  claim every page in 1..(result else pages.size + 1) {
    not could_fill(paper, pages, details, page)
  }

  if details.pages != 1 or details.pin is not none { return none }
  first_in(
    2,
    pages.size + 1,
    page => pages[page - 1] is :filler and has_ink(paper, details, [page]),
  )
}

// Only the center spread is on one sheet, so an item's pages are tested one by one.
fn has_ink(paper: Paper, details: Details, run: [Page]) -> Bool {
  not details.color or run.all(page => paper.is_color_page(page))
}

fn first_in(start: Int, end: Int, suits: fn(Int) -> Bool) -> Int? {
  for number in start..end {
    if suits(number) { return number }
  }

  none
}

// Page 1 is on the right, so pages face each other only if the first is even.
fn can_open(empty: [Page], details: Details, at: Int) -> Bool {
  if details.pages == 1 or (details.pages > 2 and not details.opens_facing) { return true }
  empty[at] % 2 == 0 and at + 1 < empty.size and empty[at + 1] == empty[at] + 1
}

fn occupy(edit pages: List<Content>, run: [Page], position: Size) {
  claim pages.size == (old pages).size
  claim every at, was in old pages {
    pages[at] == if includes(run, at + 1) { :item(position) } else { was }
  }

  for page in run { pages[page - 1] = :item(position) }
}

fn add_filler(edit pages: List<Content>, before: Page) {
  claim pages.size == (old pages).size
  claim every at, was in old pages {
    pages[at] == if at + 1 < before and was is :empty { :filler } else { was }
  }

  for at in 0..before - 1 {
    if pages[at] is :empty { pages[at] = :filler }
  }
}
