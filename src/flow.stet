// Decides which pages each item gets, in three steps.
//
// 1. `place_pins` puts the pinned items on their pages.
// 2. `take_turns` goes through the running order, and gives each of the others the first empty
//    pages that suit it. Any that it passes over become filler, so that nothing behind it gets
//    ahead. A long feature steps over pages that other items have, but never over an empty one.
// 3. `give_out_filler` gives the filler to the one-page items that would wait.
//
// A color item whose turn falls on a black-and-white page moves on to the next color pages. It
// leaves no filler, so that the items behind it flow around it as they do a pin. And the front
// cover has to be sold, so an advertisement gets page 1 only by a pin.
//
// The terms in the claims are in specs/flow.stet, and their proof is in proofs/flow.stet.
part specs/flow, proofs/flow

import json { Json }
import ./booklet { Booklet }
import ./item { Details, Item, Length }
import ./paper { Page, Paper }

// Why an item is in the waiting list.
pub type Reason =
  | no_room
  | no_facing_pages
  | too_long
  | no_color_pages
  | pin_past_end
  | pin_not_in_color

pub Reason is Json

pub type Outcome = pinned | in_order | moved_for_color | moved_for_room | waiting(Reason)

// What became of an item. Its pages are in reading order, and it has none if it waits.
pub data Spot {
  outcome: Outcome,
  pages: List<Page> = [],
  short_by: Length? = none,  // the fewest pages to cut, if it's too long
}

// An item is given by its position in the running order.
pub type Content = item(Size) | filler | empty

pub data Layout {
  spots: List<Spot>,     // one for each item, in running order
  pages: List<Content>,  // in reading order, so page 1 is at 0
}

pub fn lay_out(booklet: Booklet) -> Layout {
  claim result.spots.size == booklet.items.size and follows_the_rules(booklet, result)
  claim only_gives_out_filler(take_turns(booklet), result)
  claim gives_lowest_filler_first(booklet, take_turns(booklet), result)

  var layout = take_turns(booklet)
  give_out_filler(booklet, edit layout)
  layout
}

fn place_pins(booklet: Booklet) -> List<Content> {
  claim has_only_pins(booklet, result)

  var pages = List.filled(booklet.paper.page_count(), Content.empty)
  for at, each in booklet.items {
    if each.details.pinned_page(booklet.paper.page_count()) is some(pin) {
      occupy(edit pages, pinned_spot(booklet.paper, each.details, pin).pages, at)
    }
  }

  pages
}

// The layout once the pins are placed and every item has had its turn. A pinned item has its pages
// already, so its turn only records its spot.
pub fn take_turns(booklet: Booklet) -> Layout {
  claim result.spots.size == booklet.items.size and follows_the_rules(booklet, result)
  claim took_first_fits(booklet, result)

  var layout = Layout { spots: [], pages: place_pins(booklet) }, empty = empty_pages(layout.pages)
  for at, each in booklet.items {
    invariant layout.spots.size == at and is_between_turns(booklet, layout, empty)

    spec (was, was_empty) = (layout, empty)
    spot = match each.details.pinned_page(booklet.paper.page_count()) {
      some(pin) => pinned_spot(booklet.paper, each.details, pin)
      none => find_spot(booklet.paper, offered_to(each, empty), each.details)
    }

    if each.details.pin is none { occupy(edit layout.pages, spot.pages, at) }
    if spot.outcome is :in_order { add_filler(edit layout.pages, before: spot.pages[0]) }
    if not spot.pages.is_empty() { empty.retain(page => layout.pages[page - 1] is :empty) }
    layout.spots.push(spot)
    proof a_turn_keeps_the_rules(booklet, was, was_empty, layout, empty)
  }

  layout
}

// In running order, each item that waits takes the lowest filler page that it may have, if any.
fn give_out_filler(booklet: Booklet, edit layout: Layout) {
  proved require layout.spots.size == booklet.items.size and follows_the_rules(booklet, layout)
  proved require took_first_fits(booklet, layout)
  claim follows_the_rules(booklet, layout) and only_gives_out_filler(old layout, layout)
  claim gives_lowest_filler_first(booklet, old layout, layout)

  spec turns = layout
  if not layout.pages.has(:filler) { return }
  for at, each in booklet.items {
    if layout.spots[at].outcome is :waiting(_)
        and find_filler(booklet.paper, layout.pages, each.details) is some(page) {
      layout.pages[page - 1] = :item(at)
      layout.spots[at] = Spot { outcome: :moved_for_room, pages: [page] }
    }
  }

  proof filler_keeps_the_rules(booklet, turns, layout)
}

fn pinned_spot(paper: Paper, details: Details, pin: Page) -> Spot {
  require details.pinned_page(paper.page_count()) == pin
  claim honors(paper, details, result) and is_under_its_pin(paper, details, result)

  if pin + details.pages - 1 > paper.page_count() { return waits(:pin_past_end) }
  run = List<Page>.filled_by(details.pages, at => pin + at)
  if not has_ink(paper, details, run) { return waits(:pin_not_in_color) }
  Spot { outcome: :pinned, pages: run }
}

fn waits(reason: Reason) -> Spot { Spot { outcome: :waiting(reason) } }

// Returns the empty pages that the item may have, which for an advertisement leaves out the front
// cover. A spread keeps it, since it can't open there anyway, and so waits with `no_facing_pages`
// and not `no_room` if that's the only empty page.
fn offered_to(movable: Item, empty: [Page]) -> [Page] {
  proved require is_ascending(empty)
  claim result == open_to(movable, empty) and is_ascending(result)
  claim every page in result { includes(empty, page) and page >= lowest_page_for(movable) }
  claim every page in empty { page < lowest_page_for(movable) or includes(result, page) }

  is_kept_off_cover = movable.kind is :advertisement and movable.details.pages == 1
  if is_kept_off_cover and empty.first() == 1 { empty[1..] } else { empty }
}

// `empty` lists the empty pages in order, so the ones that an item takes are next to each other in
// it. An opening is the index in that list of a page that the item could start on.
fn find_spot(paper: Paper, empty: [Page], details: Details) -> Spot {
  require details.pin is none
  proved require is_ascending(empty) and every page in empty { page <= paper.page_count() }
  claim honors(paper, details, result) and is_found_among(paper, empty, details, result)

  proof a_row_is_a_fit(paper, empty, details)
  if empty.is_empty() { return waits(:no_room) }
  first_opening =
    first_in(0, empty.size, at => can_open(empty, details, at)) else return waits(:no_facing_pages)

  if first_opening + details.pages > empty.size {
    short_by =
      fewest_to_cut(paper, empty, details, first_opening) else return waits(:no_color_pages)
    return Spot { outcome: :waiting(:too_long), short_by }
  }

  opening = find_opening(paper, empty, details, first_opening) else return waits(:no_color_pages)
  Spot {
    outcome: if opening == first_opening { :in_order } else { :moved_for_color },
    pages: copy empty[opening..opening + details.pages],
  }
}

// Each length is tried, since a shorter one may not fit where a longer one does: a spread needs a
// facing pair.
fn fewest_to_cut(paper: Paper, empty: [Page], details: Details, first_opening: Size) -> Length? {
  require details.pin is none
  proved require is_first_opening(empty, details, first_opening)
  proved require every page in empty { page <= paper.page_count() }
  claim if result is some(cut) { fits_if_cut(paper, empty, details, cut) }
  claim every cut in 1..(result else details.pages) { not fits_if_cut(paper, empty, details, cut) }
  claim result is not none or details.color or details.pages == 1

  var shorter = copy details
  for cut in 1..details.pages {
    shorter.pages = details.pages - cut

    // A single page needs no facing pair, so it may go in front of the first one.
    first = if shorter.pages == 1 { 0 } else { first_opening }
    if find_opening(paper, empty, shorter, first) is not none { return cut }
  }

  none
}

// A color item can't get past a black-and-white page from any opening in front of it, so the search
// goes on from the last such page that the item would have had.
fn find_opening(paper: Paper, empty: [Page], details: Details, first: Size) -> Size? {
  proved require every at in 0..first { not is_opening(empty, details, at) }
  proved require every page in empty { page <= paper.page_count() }
  claim if result is some(at) { fits_from(paper, empty, details, at) }
  claim every at in 0..(result else empty.size) { not fits_from(paper, empty, details, at) }

  var at: Int = first
  while at + details.pages <= empty.size {
    if can_open(empty, details, at) {
      if not details.color { return at }
      run = empty[at..at + details.pages]
      at += run.find_last_where(page => not paper.is_color_page(page)) else return at
    }

    at += 1
  }

  none
}

fn empty_pages(pages: [Content]) -> List<Page> {
  claim lists_empty_pages(result, pages)

  var empty = List<Page>()
  for at, content in pages {
    if content is :empty { empty.push(at + 1) }
  }

  empty
}

// Page 1 is the front cover, so it's never given out.
fn find_filler(paper: Paper, pages: [Content], details: Details) -> Page? {
  require pages.size == paper.page_count()
  claim if result is some(page) { could_fill(paper, pages, details, page) }
  claim every page in 1..(result else pages.size + 1) {
    not could_fill(paper, pages, details, page)
  }

  if details.pages != 1 or details.pin is not none { return none }
  first_in(
    2,
    pages.size + 1,
    page => pages[page - 1] is :filler and has_ink(paper, details, [page]),
  )
}

// Pages that follow each other are on different sides of the paper, except at the center, so each
// is tested.
fn has_ink(paper: Paper, details: Details, run: [Page]) -> Bool {
  not details.color or run.all(page => paper.is_color_page(page))
}

fn first_in(start: Int, end: Int, suits: fn(Int) -> Bool) -> Int? {
  for number in start..end {
    if suits(number) { return number }
  }

  none
}

// Page 1 is on the right, so pages face each other only if the first is even.
fn can_open(empty: [Page], details: Details, at: Int) -> Bool {
  if details.pages == 1 or (details.pages > 2 and not details.opens_facing) { return true }
  empty[at] % 2 == 0 and at + 1 < empty.size and empty[at + 1] == empty[at] + 1
}

fn occupy(edit pages: List<Content>, run: [Page], position: Size) {
  claim pages.size == (old pages).size
  claim every at, was in old pages {
    pages[at] == if includes(run, at + 1) { :item(position) } else { was }
  }

  for page in run { pages[page - 1] = :item(position) }
}

fn add_filler(edit pages: List<Content>, before: Page) {
  claim pages.size == (old pages).size
  claim every at, was in old pages {
    pages[at] == if at + 1 < before and was is :empty { :filler } else { was }
  }

  for at in 0..before - 1 {
    if pages[at] is :empty { pages[at] = :filler }
  }
}
