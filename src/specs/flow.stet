// The terms that the claims in flow.stet are written in. They check the code, so it doesn't share
// them.
part of flow

// What holds both after the turns and once the filler is given out. It's only about the items that
// have a spot, so it holds partway through the turns as well.
pub spec fn follows_the_rules(booklet: Booklet, layout: Layout) -> Bool {
  Layout { spots, pages } = layout
  spots.size <= booklet.items.size
    and pages.size == booklet.paper.page_count()
    and (every at, spot in spots { honors(booklet.paper, booklet.items[at].details, spot) })
    and keeps_advertisements_off_cover(booklet, spots)
    and shows_each_on_its_pages(layout)
    and (every at in 0..spots.size { is_kept_together(booklet, spots, pages, at) })
    and keeps_running_order(spots)
    and waits_only_without_room(booklet, layout)
    and has_only_needed_filler(booklet, layout)
}

// What holds only until the filler is given out.
spec fn took_first_fits(booklet: Booklet, layout: Layout) -> Bool {
  Layout { spots, pages } = layout
  spots.size <= booklet.items.size
    and (every spot in spots { spot.outcome is not :moved_for_room })
    and (every at in 0..spots.size { took_its_first_fit(booklet, spots, at) })
    and (every index, content in pages {
      (content is :empty) == is_open(booklet, spots, index + 1)
    })
    and no_row_waits_beside_filler(booklet, layout)
}

pub spec fn includes(run: [Int], page: Int) -> Bool {
  any each in run { each == page }
}

pub spec fn is_ascending(run: [Int]) -> Bool {
  every later in 0..run.size {
    every earlier in 0..later { run[earlier] < run[later] }
  }
}

// Whether the page is in the booklet, and in color if the item is.
spec fn can_print(paper: Paper, details: Details, page: Int) -> Bool {
  1 <= page <= paper.page_count() and (not details.color or paper.is_color_page(page))
}

// Whether the item may have the pages in a row from this one. A facing pair starts on the left.
pub spec fn is_printable(paper: Paper, details: Details, start: Int) -> Bool {
  (not details.needs_facing_pair() or start % 2 == 0)
    and every page in start..start + details.pages { can_print(paper, details, page) }
}

// Whether the item could open on the page at this index, and go on to the next one in the list.
spec fn is_opening(run: [Int], details: Details, at: Int) -> Bool {
  0 <= at < run.size
    and (not details.needs_facing_pair()
      or (run[at] % 2 == 0 and at + 1 < run.size and run[at + 1] == run[at] + 1))
}

// Whether these pages would print the whole item, in order.
spec fn prints_whole(paper: Paper, details: Details, run: [Int]) -> Bool {
  run.size == details.pages
    and is_ascending(run)
    and is_opening(run, details, 0)
    and every page in run { can_print(paper, details, page) }
}

// Whether the spot honors what was asked for. A pinned item waits only if its pin can't be printed.
spec fn honors(paper: Paper, details: Details, spot: Spot) -> Bool {
  (spot.outcome is :waiting(_) or prints_whole(paper, details, spot.pages))
    and (spot.short_by is not none) == (spot.outcome is :waiting(:too_long))
    and match spot.outcome {
      :pinned => details.pinned_page(paper.page_count()) is some(pin)
        and every at, page in spot.pages { page == pin + at }
      :in_order => details.pin is none
      :moved_for_color => details.pin is none and details.color
      :moved_for_room => details.pin is none and details.pages == 1 and spot.pages[0] != 1
      :waiting(reason) => spot.pages.is_empty()
        and if details.pinned_page(paper.page_count()) is some(pin) {
          is_past_end = pin + details.pages - 1 > paper.page_count()
          not is_printable(paper, details, pin)
            and reason == if is_past_end { :pin_past_end } else { :pin_not_in_color }
        } else {
          true
        }
    }
}

spec fn could_go_at(paper: Paper, empty: [Int], details: Details, start: Int) -> Bool {
  is_printable(paper, details, start)
    and every page in start..start + details.pages { includes(empty, page) }
}

spec fn pin_covers(paper: Paper, details: Details, page: Int) -> Bool {
  details.pinned_page(paper.page_count()) is some(pin)
    and is_printable(paper, details, pin)
    and pin <= page < pin + details.pages
}

spec fn is_under_its_pin(paper: Paper, details: Details, spot: Spot) -> Bool {
  every page in 1..paper.page_count() + 1 {
    includes(spot.pages, page) == pin_covers(paper, details, page)
  }
}

// Whether the pages have the pinned items that can be printed, and are otherwise empty.
spec fn has_only_pins(booklet: Booklet, pages: [Content]) -> Bool {
  pages.size == booklet.paper.page_count()
    and (every at, each in booklet.items {
      every index, content in pages {
        (content == :item(at)) == pin_covers(booklet.paper, each.details, index + 1)
      }
    })
    and every index, content in pages {
      content is not :filler
        and (content is :empty)
          == every each in booklet.items { not pin_covers(booklet.paper, each.details, index + 1) }
    }
}

// Whether the page is still to be had once the first items of the running order have these spots:
// it isn't under a pin, none of them is on it, and it isn't in front of one that's in order.
spec fn is_open(booklet: Booklet, spots: [Spot], page: Int) -> Bool {
  every at, each in booklet.items {
    not pin_covers(booklet.paper, each.details, page)
      and not (spots.get(at) is some(spot) and uses_up(spot, page))
  }
}

spec fn uses_up(spot: Spot, page: Int) -> Bool {
  includes(spot.pages, page)
    or (spot.outcome is :in_order and spot.pages.first() is some(start) and page < start)
}

spec fn open_pages(booklet: Booklet, spots: [Spot]) -> [Int] {
  opaque
  range_list(1, booklet.paper.page_count() + 1).filter(page => is_open(booklet, spots, page))
}

// The lowest page that counts as empty for an item without a pin.
spec fn lowest_page_for(movable: Item) -> Int {
  if movable.kind is :advertisement and movable.details.pages == 1 { 2 } else { 1 }
}

// The open pages that count as empty for this item. Only the first can be too low.
spec fn open_to(movable: Item, open: [Int]) -> [Int] {
  if open.first() is some(page) and page < lowest_page_for(movable) { open[1..] } else { open }
}

// Whether the list has just the empty pages, in order.
spec fn lists_empty_pages(empty: [Int], pages: [Content]) -> Bool {
  is_ascending(empty)
    and (every page in empty { pages.get(page - 1) is some(:empty) })
    and every index, content in pages {
      if content is :empty { includes(empty, index + 1) }
    }
}

spec fn facing_page(page: Int) -> Int {
  if page % 2 == 0 { page + 1 } else { page - 1 }
}

// Whether the item could have the open page at this index and the next ones, with none left out.
spec fn fits_from(paper: Paper, open: [Int], details: Details, at: Int) -> Bool {
  is_opening(open, details, at)
    and at + details.pages <= open.size
    and every index in at..at + details.pages { can_print(paper, details, open[index]) }
}

spec fn is_first_opening(open: [Int], details: Details, at: Int) -> Bool {
  is_opening(open, details, at)
    and every earlier in 0..at { not is_opening(open, details, earlier) }
}

// Whether too few open pages are left from the item's first opening on, whatever their color.
spec fn runs_out(open: [Int], details: Details) -> Bool {
  any at in 0..open.size {
    is_first_opening(open, details, at) and open.size - at < details.pages
  }
}

// Whether a movable item would get open pages if it were this many pages shorter.
spec fn fits_if_cut(paper: Paper, open: [Int], details: Details, cut: Int) -> Bool {
  details.pin is none and 1 <= cut < details.pages and any at in 0..open.size {
    fits_from(paper, open, Details { ..details, pages: details.pages - cut }, at)
  }
}

// Whether a movable item got the first open pages that suit it, or there are none and it waits for
// the right reason.
spec fn is_first_fit(paper: Paper, open: [Int], details: Details, spot: Spot) -> Bool {
  opaque
  if spot.outcome is :waiting(reason) {
    (every at in 0..open.size { not fits_from(paper, open, details, at) }) and match reason {
      :no_room => open.is_empty()
      :no_facing_pages => not open.is_empty()
        and every at in 0..open.size { not is_opening(open, details, at) }
      :too_long => runs_out(open, details)
        and spot.short_by is some(short_by)
        and fits_if_cut(paper, open, details, short_by)
        and every cut in 1..short_by { not fits_if_cut(paper, open, details, cut) }
      :no_color_pages => details.color
        and if runs_out(open, details) {
          every cut in 1..details.pages { not fits_if_cut(paper, open, details, cut) }
        } else {
          any at in 0..open.size {
            is_opening(open, details, at) and open.size - at >= details.pages
          }
        }
      :pin_past_end | :pin_not_in_color => false
    }
  } else {
    any at in 0..open.size {
      fits_from(paper, open, details, at)
        and (every earlier in 0..at { not fits_from(paper, open, details, earlier) })
        and spot.pages == open[at..at + details.pages]
        and spot.outcome
          == if is_first_opening(open, details, at) { :in_order } else { :moved_for_color }
    }
  }
}

// Whether the spot is the first fit among these empty pages. It steps over none of them, and passes
// one in its turn only if that's not half of an empty pair.
spec fn is_found_among(paper: Paper, empty: [Int], details: Details, spot: Spot) -> Bool {
  is_first_fit(paper, empty, details, spot)
    and (every page in spot.pages { includes(empty, page) })
    and if spot.outcome is :waiting(_) {
      every start in 1..paper.page_count() + 1 { not could_go_at(paper, empty, details, start) }
    } else {
      every page in empty {
        (if spot.pages[0] <= page <= spot.pages[details.pages - 1] { includes(spot.pages, page) })
          and if spot.outcome is :in_order and page < spot.pages[0] {
            details.needs_facing_pair() and not includes(empty, facing_page(page))
          }
      }
    }
}

// What was open in an item's turn depends only on the items ahead of it.
spec fn took_its_first_fit(booklet: Booklet, spots: [Spot], at: Int) -> Bool {
  each = booklet.items[at]
  open = open_to(each, open_pages(booklet, spots[..at]))
  each.details.pin is not none or is_first_fit(booklet.paper, open, each.details, spots[at])
}

// Whether the page is empty, or has a movable item that's behind this position in the running
// order.
pub spec fn is_left_after(booklet: Booklet, pages: [Content], position: Int, page: Int) -> Bool {
  match pages.get(page - 1) {
    some(:item(at)) =>
      at > position and booklet.items.get(at) is some(later) and later.details.pin is none
    some(:empty) => true
    some(:filler) | none => false
  }
}

// Whether no row of pages that suits the item is left, even with those of the movable items behind
// it.
spec fn has_nowhere_to_go(
  booklet: Booklet,
  pages: [Content],
  position: Int,
  movable: Item,
) -> Bool {
  every start in lowest_page_for(movable)..pages.size + 1 {
    not (is_printable(booklet.paper, movable.details, start)
      and every page in start..start + movable.details.pages {
        is_left_after(booklet, pages, position, page)
      })
  }
}

// Whether an item of several pages would have nowhere to go even if it could have the filler too.
spec fn has_no_row_with_filler(
  booklet: Booklet,
  pages: [Content],
  position: Int,
  movable: Item,
) -> Bool {
  every start in 1..pages.size {
    not (is_printable(booklet.paper, movable.details, start)
      and every page in start..start + movable.details.pages {
        pages.get(page - 1) is some(:filler) or is_left_after(booklet, pages, position, page)
      })
  }
}

spec fn waits_only_without_room(booklet: Booklet, layout: Layout) -> Bool {
  every at, spot in layout.spots {
    each = booklet.items[at]
    if each.details.pin is none and spot.outcome is :waiting(_) {
      has_nowhere_to_go(booklet, layout.pages, at, each)
    }
  }
}

// This is why such an item still has nowhere to go once the filler has gone to items behind it.
spec fn no_row_waits_beside_filler(booklet: Booklet, layout: Layout) -> Bool {
  every at, spot in layout.spots {
    each = booklet.items[at]
    if each.details.pin is none and each.details.pages >= 2 and spot.outcome is :waiting(_) {
      has_no_row_with_filler(booklet, layout.pages, at, each)
    }
  }
}

// Whether this item is the first one that's in order after the page, and either opens on a facing
// pair or may not have that page.
pub spec fn passes_over(booklet: Booklet, spots: [Spot], at: Int, page: Int) -> Bool {
  booklet.items.get(at) is some(each)
    and (each.details.needs_facing_pair() or page < lowest_page_for(each))
    and spots.get(at) is some(spot)
    and spot.outcome is :in_order
    and spot.pages.first() is some(start)
    and page < start
    and every earlier in 0..at {
      if spots[earlier].outcome is :in_order {
        every taken in spots[earlier].pages { taken < page }
      }
    }
}

// Whether an item had to pass over this page, because it faces an item or is on the cover.
spec fn is_needed_as_filler(booklet: Booklet, spots: [Spot], pages: [Content], page: Int) -> Bool {
  pages.get(facing_page(page) - 1) is none | some(:item(_))
    and any at in 0..spots.size { passes_over(booklet, spots, at, page) }
}

spec fn has_only_needed_filler(booklet: Booklet, layout: Layout) -> Bool {
  every index, content in layout.pages {
    if content is :filler {
      is_needed_as_filler(booklet, layout.spots, layout.pages, index + 1)
    }
  }
}

// Whether the reading order has each item on its own pages and no others, so no two share a page.
spec fn shows_each_on_its_pages(layout: Layout) -> Bool {
  every at, spot in layout.spots {
    every index, content in layout.pages {
      (content == :item(at)) == includes(spot.pages, index + 1)
    }
  }
}

// Whether no movable item gets ahead of one that's in order, except by being moved for room.
spec fn keeps_running_order(spots: [Spot]) -> Bool {
  every later, spot in spots {
    every earlier in 0..later {
      if spots[earlier].outcome is :in_order
          and spot.outcome is :in_order | :moved_for_color
          and spot.pages.first() is some(start) {
        every page in spots[earlier].pages { page < start }
      }
    }
  }
}

// Whether no advertisement without a pin is on page 1.
spec fn keeps_advertisements_off_cover(booklet: Booklet, spots: [Spot]) -> Bool {
  every at, spot in spots {
    if booklet.items.get(at) is some(each) and each.kind is :advertisement {
      each.details.pin is not none or not includes(spot.pages, 1)
    }
  }
}

// Whether the page has an item that's pinned or moved for color.
pub spec fn may_be_stepped_over(booklet: Booklet, spots: [Spot], content: Content) -> Bool {
  content is :item(at)
    and ((booklet.items.get(at) is some(each) and each.details.pin is not none)
      or (spots.get(at) is some(spot) and spot.outcome is :moved_for_color))
}

// Whether there's nothing else between the item's first page and its last.
spec fn is_kept_together(booklet: Booklet, spots: [Spot], pages: [Content], at: Int) -> Bool {
  run = spots[at].pages
  run.is_empty() or every index, content in pages {
    if run[0] <= index + 1 <= run[run.size - 1] {
      content == :item(at) or may_be_stepped_over(booklet, spots, content)
    }
  }
}

// Whether the item may be given this page, if it would wait otherwise.
spec fn could_fill(paper: Paper, pages: [Content], details: Details, page: Int) -> Bool {
  details.pin is none
    and details.pages == 1
    and page != 1
    and can_print(paper, details, page)
    and pages.get(page - 1) is some(:filler)
}

// Whether each filler page that the item could have had, in front of the one that it got if any,
// went to an item that's ahead of it in the running order.
spec fn has_lowest_filler_left(booklet: Booklet, turns: Layout, finished: Layout, at: Int) -> Bool {
  every page in 1..(finished.spots[at].pages.first() else turns.pages.size + 1) {
    if could_fill(booklet.paper, turns.pages, booklet.items[at].details, page) {
      finished.pages[page - 1] is :item(other) and other < at
    }
  }
}

// Whether the items that would wait took the lowest filler pages, in running order.
spec fn gives_lowest_filler_first(booklet: Booklet, turns: Layout, finished: Layout) -> Bool {
  every at, spot in turns.spots {
    if spot.outcome is :waiting(_) { has_lowest_filler_left(booklet, turns, finished, at) }
  }
}

// Whether the only change is that items which waited now have pages that were filler.
spec fn only_gives_out_filler(turns: Layout, finished: Layout) -> Bool {
  finished.spots.size == turns.spots.size
    and finished.pages.size == turns.pages.size
    and (every at, was in turns.spots {
      if finished.spots[at].outcome is :moved_for_room {
        was.outcome is :waiting(_)
          and every page in finished.spots[at].pages { turns.pages.get(page - 1) is some(:filler) }
      } else {
        finished.spots[at] == was
      }
    })
    and every index, was in turns.pages {
      finished.pages[index] == was
        or (was is :filler
          and finished.pages[index] is :item(at)
          and finished.spots.get(at) is some(spot)
          and spot.outcome is :moved_for_room
          and spot.pages.first() == index + 1)
    }
}
