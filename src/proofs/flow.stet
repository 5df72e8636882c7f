// Lemmas for the claims in flow.stet.
part of flow

// Pages that are in a row in the booklet are next to each other in an ascending list.
proof fn row_is_together(empty: [Int], at: Int, count: Int) {
  require is_ascending(empty), 0 <= at < empty.size, count >= 1
  require every page in empty[at]..empty[at] + count { includes(empty, page) }
  claim at + count <= empty.size
  claim every index in at..at + count { empty[index] == empty[at] + index - at }
  decreases count

  if count > 1 { row_is_together(empty, at, count - 1) }
}

proof fn a_row_is_a_fit(paper: Paper, empty: [Int], details: Details) {
  require is_ascending(empty)
  claim every at, start in empty {
    if could_go_at(paper, empty, details, start) { fits_from(paper, empty, details, at) }
  } by {
    row_is_together(empty, at, details.pages)
  }
}

proof fn empty_pages_are_the_open_ones(
  booklet: Booklet,
  spots: [Spot],
  pages: [Content],
  empty: [Int],
) {
  require pages.size == booklet.paper.page_count() and lists_empty_pages(empty, pages)
  require every index, content in pages {
    (content is :empty) == is_open(booklet, spots, index + 1)
  }

  claim empty == open_pages(booklet, spots)

  open = open_pages(booklet, spots)
  prove is_ascending(open)
  filter_is(range_list(1, pages.size + 1), page => is_open(booklet, spots, page))
  prove every page in empty {
    range_list(1, pages.size + 1)[page - 1] == page and is_open(booklet, spots, page)
  }

  same_members_sorted(empty, open, (a, b) => a < b)
}

// Whether filler and the items that are in order all come before the first empty page.
spec fn only_fixed_items_are_behind_a_gap(
  booklet: Booklet,
  spots: [Spot],
  pages: [Content],
) -> Bool {
  every index, content in pages {
    every earlier in 0..index {
      if pages[earlier] is :empty {
        content is :empty or may_be_stepped_over(booklet, spots, content)
      }
    }
  }
}

// Whether each item that's in order is on its pages, with no empty page in front of any of them.
spec fn has_no_gap_in_order(spots: [Spot], pages: [Content]) -> Bool {
  every spot in spots {
    if spot.outcome is :in_order {
      every page in spot.pages {
        pages.get(page - 1) is some(:item(_))
          and every index in 0..page { pages[index] is not :empty }
      }
    }
  }
}

proof fn filler_would_not_help(
  booklet: Booklet,
  spots: [Spot],
  pages: [Content],
  empty: [Int],
  movable: Item,
) {
  spec details = movable.details

  require pages.size == booklet.paper.page_count() and lists_empty_pages(empty, pages)
  require every start in lowest_page_for(movable)..pages.size + 1 {
    not could_go_at(booklet.paper, empty, details, start)
  }

  require every content in pages {
    if content is :item(at) and at > spots.size and at < booklet.items.size {
      booklet.items[at].details.pin is not none
    }
  }

  require every index, content in pages {
    if content is :filler { is_needed_as_filler(booklet, spots, pages, index + 1) }
  }

  require has_no_gap_in_order(spots, pages)

  claim has_nowhere_to_go(booklet, pages, spots.size, movable)
  claim details.pages == 1 or has_no_row_with_filler(booklet, pages, spots.size, movable)

  // Filler faces an item, and an item comes between it and the first empty page. So a row of
  // several pages with no item in it has no filler either.
  prove every start in 1..pages.size {
    if details.pages >= 2
        and is_printable(booklet.paper, details, start)
        and every page in start..start + details.pages {
          pages.get(page - 1) is some(:filler | :empty)
        } {
      could_go_at(booklet.paper, empty, details, start)
    }
  }
}

proof fn taking_pages_makes_no_room(
  booklet: Booklet,
  was: [Content],
  now: [Content],
  position: Int,
  movable: Item,
) {
  require now.size == was.size
  require every index, content in was { content is :empty or now[index] == content }
  claim if has_nowhere_to_go(booklet, was, position, movable) {
    has_nowhere_to_go(booklet, now, position, movable)
  }

  claim if has_no_row_with_filler(booklet, was, position, movable) {
    has_no_row_with_filler(booklet, now, position, movable)
  }
}
