// Decides which pages each item gets. Pinned items go first. Then, in running order, each of the
// others takes the first empty pages that suit it, and any empty pages that it passes over become
// filler, so that nothing behind it gets ahead.
//
// A color item whose turn falls on a black-and-white page is the exception. It moves on to the next
// color pages and leaves no filler, so that the items behind it flow around it as they do a pin.
import json { Json }
import ./booklet { Booklet }
import ./item { Details, Length }
import ./paper { Page, Paper }

// Why an item is in the waiting list.
pub type Reason = no_room | no_facing_pages | no_color_pages | pin_past_end | pin_not_in_color
pub Reason is Json

// What became of an item. A spread's page is its left one.
pub type Spot = pinned(Page) | in_order(Page) | moved_for_color(Page) | waiting(Reason)

pub fn Spot.page(self) -> Page? {
  match self {
    :pinned(page) | :in_order(page) | :moved_for_color(page) => page
    :waiting(_) => none
  }
}

// An item is given by its position in the running order.
pub type Content = item(Size) | filler | empty

pub data Layout {
  spots: List<Spot>,     // one for each item, in running order
  pages: List<Content>,  // in reading order, so page 1 is at 0
}

pub fn lay_out(booklet: Booklet) -> Layout {
  var pages = place_pins(booklet), spots = List<Spot>()
  for at, each in booklet.items {
    spot = match each.details.pin {
      some(pin) => pinned_spot(booklet.paper, each.details, pin)
      none => find_spot(booklet.paper, pages, each.details)
    }

    match spot {
      :in_order(page) => {
        occupy(edit pages, page, each.details.pages, at)
        add_filler(edit pages, before: page)
      }
      :moved_for_color(page) => occupy(edit pages, page, each.details.pages, at)
      :pinned(_) | :waiting(_) => {}
    }

    spots.push(spot)
  }

  Layout { spots, pages }
}

fn place_pins(booklet: Booklet) -> List<Content> {
  var pages = List.filled(booklet.paper.page_count(), Content.empty)
  for at, each in booklet.items {
    if each.details.pin is some(pin)
        and pinned_spot(booklet.paper, each.details, pin) is :pinned(_) {
      occupy(edit pages, pin, each.details.pages, at)
    }
  }

  pages
}

fn pinned_spot(sheets: Paper, details: Details, pin: Page) -> Spot {
  if pin + details.pages - 1 > sheets.page_count() { return :waiting(:pin_past_end) }
  if not has_ink(sheets, details, pin) { return :waiting(:pin_not_in_color) }
  :pinned(pin)
}

fn find_spot(sheets: Paper, pages: [Content], details: Details) -> Spot {
  page = first_page(pages.size, start => has_room(pages, start, details.pages))
    else return :waiting(if pages.has(:empty) { :no_facing_pages } else { :no_room })
  if has_ink(sheets, details, page) { return :in_order(page) }

  color_page = first_page(
    pages.size,
    start => has_room(pages, start, details.pages) and has_ink(sheets, details, start),
  ) else return :waiting(:no_color_pages)
  :moved_for_color(color_page)
}

// Only the center spread is on one sheet, so a spread's pages are tested one by one.
fn has_ink(sheets: Paper, details: Details, start: Page) -> Bool {
  if not details.color { return true }
  sheets.is_color_page(start) and (details.pages == 1 or sheets.is_color_page(start + 1))
}

fn first_page(page_count: Int, suits: fn(Page) -> Bool) -> Page? {
  for page in 1..page_count + 1 {
    if suits(page) { return page }
  }

  none
}

// Page 1 is on the right, so pages face each other only if the first is even.
fn has_room(pages: [Content], start: Page, length: Length) -> Bool {
  if length == 1 { return pages[start - 1] is :empty }
  start % 2 == 0 and start < pages.size and pages[start - 1] is :empty and pages[start] is :empty
}

fn occupy(edit pages: List<Content>, start: Page, length: Length, position: Size) {
  pages[start - 1] = :item(position)
  if length == 2 { pages[start] = :item(position) }
}

fn add_filler(edit pages: List<Content>, before: Page) {
  for at in 0..before - 1 {
    if pages[at] is :empty { pages[at] = :filler }
  }
}
