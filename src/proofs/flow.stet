// The lemmas for the claims in flow.stet, and the terms that only they and its invariant use.
part of flow

// The invariant of `take_turns`, where the items that have had their turn are those with a spot.
spec fn is_between_turns(booklet: Booklet, layout: Layout, empty: [Int]) -> Bool {
  follows_the_rules(booklet, layout)
    and took_first_fits(booklet, layout)
    and lists_empty_pages(empty, layout.pages)
    and items_to_come_have_only_pins(booklet, layout)
    and has_no_gap_in_order(layout.spots, layout.pages)
    and only_fixed_items_are_behind_a_gap(booklet, layout.spots, layout.pages)
}

spec fn items_to_come_have_only_pins(booklet: Booklet, layout: Layout) -> Bool {
  every left in layout.spots.size..booklet.items.size {
    every index, content in layout.pages {
      (content == :item(left)) == pin_covers(booklet.paper, booklet.items[left].details, index + 1)
    }
  }
}

// Whether `pages` is `was` with the item on its spot, and filler in front of it if it's in order.
spec fn has_spot_added(was: [Content], pages: [Content], at: Int, spot: Spot) -> Bool {
  pages.size == was.size and every index, content in was {
    if includes(spot.pages, index + 1) {
      pages[index] == :item(at)
    } else if content is :empty and spot.outcome is :in_order and index + 1 < spot.pages[0] {
      pages[index] is :filler
    } else {
      pages[index] == content
    }
  }
}

// Whether `now` is `was` after one more item's turn, in which these pages were empty.
spec fn is_next_turn(booklet: Booklet, was: Layout, empty: [Int], now: Layout) -> Bool {
  at = was.spots.size
  is_between_turns(booklet, was, empty)
    and booklet.items.get(at) is some(each)
    and now.spots.get(at) is some(spot)
    and now.spots == was.spots + [spot]
    and has_spot_added(was.pages, now.pages, at, spot)
    and honors(booklet.paper, each.details, spot)
    and spot.outcome is not :moved_for_room
    and if each.details.pin is none {
      is_found_among(booklet.paper, open_to(each, empty), each.details, spot)
    } else {
      is_under_its_pin(booklet.paper, each.details, spot)
    }
}

proof fn a_turn_keeps_the_rules(
  booklet: Booklet,
  was: Layout,
  empty: [Int],
  now: Layout,
  still_empty: [Int],
) {
  require is_next_turn(booklet, was, empty, now) and lists_empty_pages(still_empty, now.pages)
  claim is_between_turns(booklet, now, still_empty)

  a_turn_takes_only_empty_pages(booklet, was, empty, now)
  a_turn_keeps_items_together(booklet, was, empty, now)
  a_turn_makes_only_needed_filler(booklet, was, empty, now)
  a_turn_makes_no_room(booklet, was, empty, now)
  empty_pages_are_the_open_ones(booklet, was.spots, was.pages, empty)
}

proof fn a_turn_takes_only_empty_pages(booklet: Booklet, was: Layout, empty: [Int], now: Layout) {
  require is_next_turn(booklet, was, empty, now)
  claim every index, content in was.pages { content is :empty or now.pages[index] == content }
}

proof fn a_turn_keeps_items_together(booklet: Booklet, was: Layout, empty: [Int], now: Layout) {
  require is_next_turn(booklet, was, empty, now)
  claim every at in 0..now.spots.size { is_kept_together(booklet, now.spots, now.pages, at) }

  spec at = was.spots.size
  spec run = now.spots[at].pages
  if booklet.items[at].details.pin is none and not run.is_empty() {
    // Its first page was empty, so whatever it steps over was behind a gap.
    prove was.pages[run[0] - 1] is :empty
  } else if not run.is_empty() {
    prove every page in run[0]..run[run.size - 1] + 1 {
      run[page - run[0]] == page and includes(run, page)
    }
  }
}

proof fn a_turn_makes_only_needed_filler(booklet: Booklet, was: Layout, empty: [Int], now: Layout) {
  require is_next_turn(booklet, was, empty, now)
  claim has_only_needed_filler(booklet, now)

  prove every index, content in was.pages {
    if content is :filler {
      is_needed_as_filler(booklet, now.spots, now.pages, index + 1)
    }
  }
}

proof fn a_turn_makes_no_room(booklet: Booklet, was: Layout, empty: [Int], now: Layout) {
  require is_next_turn(booklet, was, empty, now)
  claim waits_only_without_room(booklet, now) and no_row_waits_beside_filler(booklet, now)

  a_turn_takes_only_empty_pages(booklet, was, empty, now)
  spec each = booklet.items[was.spots.size]
  if each.details.pin is none and now.spots[was.spots.size].outcome is :waiting(_) {
    filler_would_not_help(booklet, was.spots, was.pages, empty, each)
  }

  // Later items only take pages, so one that had nowhere to go still has nowhere.
  prove every at in 0..now.spots.size {
    movable = booklet.items[at]
    (if has_nowhere_to_go(booklet, was.pages, at, movable) {
      has_nowhere_to_go(booklet, now.pages, at, movable)
    })
      and if has_no_row_with_filler(booklet, was.pages, at, movable) {
        has_no_row_with_filler(booklet, now.pages, at, movable)
      }
  }
}

// Whether each item that's been moved for room is on one page, which it could fill.
spec fn fills_with_what_suits(booklet: Booklet, turns: Layout, finished: Layout) -> Bool {
  every at, spot in finished.spots {
    if spot.outcome is :moved_for_room {
      spot.pages.size == 1
        and spot.short_by is none
        and could_fill(booklet.paper, turns.pages, booklet.items[at].details, spot.pages[0])
        and finished.pages[spot.pages[0] - 1] == :item(at)
    }
  }
}

proof fn filler_keeps_the_rules(booklet: Booklet, turns: Layout, finished: Layout) {
  require turns.spots.size == booklet.items.size and follows_the_rules(booklet, turns)
  require took_first_fits(booklet, turns)
  require only_gives_out_filler(turns, finished) and fills_with_what_suits(booklet, turns, finished)
  require gives_lowest_filler_first(booklet, turns, finished)
  claim follows_the_rules(booklet, finished)

  prove every at in 0..finished.spots.size {
    is_kept_together(booklet, finished.spots, finished.pages, at)
  }

  // What's left after an item was either left before, or was filler that it couldn't have alone.
  prove every at, spot in finished.spots {
    every page in 1..turns.pages.size + 1 {
      if spot.outcome is :waiting(_) and is_left_after(booklet, finished.pages, at, page) {
        is_left_after(booklet, turns.pages, at, page)
          or (turns.pages[page - 1] is :filler
            and page != 1
            and not could_fill(booklet.paper, turns.pages, booklet.items[at].details, page))
      }
    }
  }

  prove every at, each in booklet.items {
    if each.details.pin is none and finished.spots[at].outcome is :waiting(_) {
      has_nowhere_to_go(booklet, finished.pages, at, each)
    }
  }
}

// Pages that are in a row in the booklet are next to each other in an ascending list.
proof fn row_is_together(empty: [Int], at: Int, count: Int) {
  require is_ascending(empty), 0 <= at < empty.size, count >= 1
  require every page in empty[at]..empty[at] + count { includes(empty, page) }
  claim at + count <= empty.size
  claim every index in at..at + count { empty[index] == empty[at] + index - at }
  decreases count

  if count > 1 { row_is_together(empty, at, count - 1) }
}

proof fn a_row_is_a_fit(paper: Paper, empty: [Int], details: Details) {
  require is_ascending(empty)
  claim every at, start in empty {
    if could_go_at(paper, empty, details, start) { fits_from(paper, empty, details, at) }
  } by {
    row_is_together(empty, at, details.pages)
  }
}

proof fn empty_pages_are_the_open_ones(
  booklet: Booklet,
  spots: [Spot],
  pages: [Content],
  empty: [Int],
) {
  require pages.size == booklet.paper.page_count() and lists_empty_pages(empty, pages)
  require every index, content in pages {
    (content is :empty) == is_open(booklet, spots, index + 1)
  }

  claim empty == open_pages(booklet, spots)

  open = open_pages(booklet, spots)
  prove is_ascending(open)
  filter_is(range_list(1, pages.size + 1), page => is_open(booklet, spots, page))
  prove every page in empty {
    range_list(1, pages.size + 1)[page - 1] == page and is_open(booklet, spots, page)
  }

  same_members_sorted(empty, open, (a, b) => a < b)
}

// Whether filler and the items that are in order all come before the first empty page.
spec fn only_fixed_items_are_behind_a_gap(
  booklet: Booklet,
  spots: [Spot],
  pages: [Content],
) -> Bool {
  every index, content in pages {
    every earlier in 0..index {
      if pages[earlier] is :empty {
        content is :empty or may_be_stepped_over(booklet, spots, content)
      }
    }
  }
}

// Whether each item that's in order is on its pages, with no empty page in front of any of them.
spec fn has_no_gap_in_order(spots: [Spot], pages: [Content]) -> Bool {
  every spot in spots {
    if spot.outcome is :in_order {
      every page in spot.pages {
        pages.get(page - 1) is some(:item(_))
          and every index in 0..page { pages[index] is not :empty }
      }
    }
  }
}

proof fn filler_would_not_help(
  booklet: Booklet,
  spots: [Spot],
  pages: [Content],
  empty: [Int],
  movable: Item,
) {
  spec details = movable.details

  require pages.size == booklet.paper.page_count() and lists_empty_pages(empty, pages)
  require every start in lowest_page_for(movable)..pages.size + 1 {
    not could_go_at(booklet.paper, empty, details, start)
  }

  require every content in pages {
    if content is :item(at) and at > spots.size and at < booklet.items.size {
      booklet.items[at].details.pin is not none
    }
  }

  require every index, content in pages {
    if content is :filler { is_needed_as_filler(booklet, spots, pages, index + 1) }
  }

  require has_no_gap_in_order(spots, pages)

  claim has_nowhere_to_go(booklet, pages, spots.size, movable)
  claim details.pages == 1 or has_no_row_with_filler(booklet, pages, spots.size, movable)

  // Filler faces an item, and an item comes between it and the first empty page. So a row of
  // several pages with no item in it has no filler either.
  prove every start in 1..pages.size {
    if details.pages >= 2
        and is_printable(booklet.paper, details, start)
        and every page in start..start + details.pages {
          pages.get(page - 1) is some(:filler | :empty)
        } {
      could_go_at(booklet.paper, empty, details, start)
    }
  }
}
