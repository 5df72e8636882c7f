// The terms that the claims on `Plan.of` are written in, in the order of those claims. They check
// the code, so it doesn't share them.
part of plan

// Whether `items` is the running order, just as the staff asked for it.
spec fn Plan.lists_the_items_of(self, booklet: Booklet) -> Bool {
  @items.size == booklet.items.size
    and every at, each in @items { each.describes(booklet.items[at]) }
}

spec fn PlannedItem.describes(self, asked: Item) -> Bool {
  @id == asked.id
    and @kind == asked.kind
    and @title == asked.details.title
    and @pages == asked.details.pages
    and @color == asked.details.color
    and @pin == asked.details.pin
    and @opens_facing == asked.details.opens_facing
}

// Whether each item is shown on the pages that it says it has, and on no others.
spec fn Plan.shows_each_item_on_its_pages(self) -> Bool {
  every each in @items {
    every at, page in @reading_order { (page.id == each.id) == each.is_on(at + 1) }
  }
}

spec fn PlannedItem.is_on(self, page: Int) -> Bool { flow.includes(@on_pages, page) }

// Whether the reading order shows nothing but the booklet's items, by their titles.
spec fn Plan.shows_only_its_items(self) -> Bool {
  every page in @reading_order {
    if page.content is :item {
      @items.any(each => page.id == each.id and page.title == each.title)
    } else {
      page.id is none and page.title is none and page.part is none
    }
  }
}

// Whether each item's status agrees with its other fields.
spec fn Plan.has_statuses_that_fit(self) -> Bool {
  every each in @items {
    match each.status {
      :pinned => each.pin is some(pin)
        and each.page is some(page)
        and page == page_meant_by(pin, @page_count)
      :in_order => each.pin is none and each.page is not none
      :moved_for_color => each.pin is none and each.page is not none and each.color
      :moved_for_room =>
        each.pin is none and each.pages == 1 and each.page is some(page) and page != 1
      :waiting => each.page is none
    }
  }
}

// Whether the sheets, nested and folded, read from page 1 to the last. Each has two pages in the
// front half of the booklet, and the two that mirror them in the back.
spec fn Plan.is_folded_from(self, paper: Paper) -> Bool {
  @page_count == paper.page_count()
    and @page_count % 4 == 0
    and @page_count == 4 * @sheets.size
    and @page_count == @reading_order.size
    and (every at, page in @reading_order { page.page == at + 1 })
    and every at, sheet in @sheets {
      sheet.sheet == at + 1
        and sheet.outside.right == 2 * at + 1
        and sheet.inside.left == 2 * at + 2
        and sheet.inside.right == @page_count - 2 * at - 1
        and sheet.outside.left == @page_count - 2 * at
    }
}

// Whether the printer leaves out no page, and prints none twice.
spec fn Plan.prints_each_page_once(self) -> Bool {
  every page in 1..@page_count + 1 {
    any at, sheet in @sheets {
      sheet.times_printed(page) == 1
        and every index, other in @sheets { index == at or other.times_printed(page) == 0 }
    }
  }
}

spec fn PlannedSheet.times_printed(self, page: Int) -> Int {
  @outside.times_printed(page) + @inside.times_printed(page)
}

spec fn PlannedSide.times_printed(self, page: Int) -> Int {
  (if @left == page { 1 } else { 0 }) + (if @right == page { 1 } else { 0 })
}

// Whether each of the first two pages of an item that needs a facing pair faces that same item.
spec fn Plan.keeps_pairs_facing(self, booklet: Booklet) -> Bool {
  every each in booklet.items {
    every at, page in @reading_order {
      if page.id == each.id and each.details.needs_facing_pair() {
        page.part is some(part)
          and (part > 2
            or (@reading_order.get(facing_index(at)) is some(other) and other.id == each.id))
      }
    }
  }
}

// Page 1 is at index 0 and on the right, so it faces nothing, and pages 2 and 3 face each other.
spec fn facing_index(at: Int) -> Int {
  if at % 2 == 1 { at + 1 } else { at - 1 }
}

// Whether each side has the color that the editors chose, and the reading order shows it too.
spec fn Plan.has_the_colors_of(self, paper: Paper) -> Bool {
  @sheets.size == paper.sheet_count()
    and @reading_order.size == paper.page_count()
    and (every at, sheet in @sheets {
      sheet.outside.color == paper.is_color_side(SheetSide { sheet: at + 1, side: :outside })
        and sheet.inside.color == paper.is_color_side(SheetSide { sheet: at + 1, side: :inside })
        and sheet.outside.agrees_with(@reading_order)
        and sheet.inside.agrees_with(@reading_order)
    })
    and every at, page in @reading_order {
      page.color == paper.is_color_side(paper.side_with(at + 1))
    }
}

// Whether the reading order has both of the side's pages, in the side's color.
spec fn PlannedSide.agrees_with(self, pages: [PlannedPage]) -> Bool {
  pages.get(@left - 1) is some(left)
    and pages.get(@right - 1) is some(right)
    and left.color == @color
    and right.color == @color
}

spec fn Plan.keeps_color_items_on_color(self, booklet: Booklet) -> Bool {
  every each in booklet.items {
    every page in @reading_order {
      if page.id == each.id and each.details.color { page.color }
    }
  }
}

// Whether a pinned item's first part is shown only at its pin, and the rest in a row from there.
spec fn Plan.keeps_items_at_their_pins(self, booklet: Booklet) -> Bool {
  every each in booklet.items {
    every at, page in @reading_order {
      if page.id == each.id and each.details.pin is some(pin) {
        page.part is some(part) and at + 1 == page_meant_by(pin, @reading_order.size) + part - 1
      }
    }
  }
}

// The page that a pin stands for, in a booklet that ends with `last_page`.
spec fn page_meant_by(pin: Pin, last_page: Int) -> Int {
  match pin {
    :page(number) => number
    :cover(cover) => if cover is :back_cover { last_page } else { last_page - 1 }
  }
}

// Whether what was sold for a cover is printed nowhere but on the back half of the outermost sheet.
spec fn Plan.keeps_named_pins_on_their_covers(self, booklet: Booklet) -> Bool {
  every each in booklet.items {
    every page in @reading_order {
      if page.id == each.id and each.details.pin is some(:cover(cover)) {
        @sheets.first() is some(outermost)
          and page.page
            == if cover is :back_cover { outermost.outside.left } else { outermost.inside.right }
      }
    }
  }
}

// Whether a pinned item waits only if the pages at its pin don't suit it.
spec fn Plan.prints_every_pin_that_it_can(self) -> Bool {
  every each in @items {
    if each.page is none and each.pin is some(pin) {
      not each.suits(@reading_order, page_meant_by(pin, @page_count))
    }
  }
}

// Whether the reading order has all the pages that the item would need in a row from `start`,
// opening on a facing pair if it has to, and in color if it's in color.
spec fn PlannedItem.suits(self, pages: [PlannedPage], start: Int) -> Bool {
  (not @needs_facing_pair() or start % 2 == 0) and every page in start..start + @pages {
    pages.get(page - 1) is some(found) and (found.color or not @color)
  }
}

spec fn PlannedItem.needs_facing_pair(self) -> Bool {
  @pages == 2 or (@pages >= 3 and @opens_facing)
}

// Whether no item disappears, and none is both printed and waiting.
spec fn Plan.has_each_item_printed_or_waiting(self, booklet: Booklet) -> Bool {
  every each in booklet.items {
    @waiting.any(listed => listed.id == each.id) != @reading_order.any(page => page.id == each.id)
  }
}

// Whether the waiting list is just the items without a page, in running order.
spec fn Plan.lists_those_that_wait(self) -> Bool {
  @waiting.map(each => (each.id, each.title))
    == @items.filter(each => each.page is none).map(each => (each.id, each.title))
}

// Whether an item without a pin waits only if it couldn't go on empty pages, even with those of the
// movable items behind it. Page 1 counts only for a feature.
spec fn Plan.has_no_room_for_those_that_wait(self) -> Bool {
  every at, each in @items {
    if each.page is none and each.pin is none {
      every start in 1..@page_count + 1 {
        not (each.suits(@reading_order, start)
          and (each.kind is :feature or start != 1)
          and every page in start..start + each.pages { @is_left_after(at, page) })
      }
    }
  }
}

// Whether the page is empty, or has a movable item that's behind this position in the running
// order.
spec fn Plan.is_left_after(self, position: Int, page: Int) -> Bool {
  is_empty_page(@reading_order, page)
    or any at, each in @items { at > position and each.pin is none and each.is_on(page) }
}

spec fn is_empty_page(pages: [PlannedPage], page: Int) -> Bool {
  pages.get(page - 1) is some(found) and found.content is :empty
}

// Whether no one-page item without a pin waits beside filler that suits it, other than page 1.
spec fn Plan.has_no_filler_for_those_that_wait(self) -> Bool {
  every each in @items {
    if each.page is none and each.pin is none and each.pages == 1 {
      every page in @reading_order {
        if page.content is :filler and page.page != 1 { each.color and not page.color }
      }
    }
  }
}

// Whether giving out filler took nothing from an item that got pages in its turn, and changed no
// reason.
spec fn Plan.keeps_what_each_got_in(self, turns: Layout) -> Bool {
  every at, spot in turns.spots {
    @reports(at, spot)
      or (spot.outcome is :waiting(_)
        and @items.get(at) is some(each)
        and each.status is :moved_for_room)
  }
}

spec fn Plan.reports(self, at: Int, spot: Spot) -> Bool {
  @items.get(at) is some(shown) and shown.on_pages == spot.pages and match spot.outcome {
    :pinned => shown.status is :pinned
    :in_order => shown.status is :in_order
    :moved_for_color => shown.status is :moved_for_color
    :moved_for_room => shown.status is :moved_for_room
    :waiting(reason) => every listed in @waiting {
      if listed.id == shown.id { listed.reason == reason and listed.short_by == spot.short_by }
    }
  }
}

// Whether each item is printed whole or not at all, with its parts in reading order.
spec fn Plan.prints_items_whole(self) -> Bool {
  every each in @items {
    each.page == each.on_pages.first()
      and (each.on_pages.is_empty() or each.on_pages.size == each.pages)
      and flow.is_ascending(each.on_pages)
      and every at, page in each.on_pages {
        @reading_order.get(page - 1) is some(shown) and shown.part == at + 1
      }
  }
}

// Whether there are only items that are pinned or moved for color between an item's first page and
// its last.
spec fn Plan.keeps_items_together(self) -> Bool {
  every each in @items {
    if each.page is some(first) and each.on_pages.last() is some(last) {
      every page in first..last + 1 {
        each.is_on(page)
          or @items.any(other => other.status is :pinned | :moved_for_color and other.is_on(page))
      }
    }
  }
}

// Whether no advertisement gets the front cover unless that was sold to it.
spec fn Plan.keeps_front_cover_unless_sold(self, booklet: Booklet) -> Bool {
  @reading_order.first() is some(front) and every each in booklet.items {
    if each.kind is :advertisement and front.id == each.id { each.details.pin is some(:page(1)) }
  }
}

// Whether no movable item gets ahead of one that's in order, except onto filler when it would wait.
spec fn Plan.keeps_running_order(self) -> Bool {
  every at, later in @items {
    every index in 0..at {
      earlier = @items[index]
      if earlier.status is :in_order
          and later.pin is none
          and later.status is not :moved_for_room
          and later.page is some(start) {
        every page in earlier.on_pages { page < start }
      }
    }
  }
}

// Whether filler is only where the next item in order couldn't use the page. It's the front cover
// and that item is an advertisement, or the item opens on a facing pair and this page isn't half of
// one.
spec fn Plan.has_only_needed_filler(self) -> Bool {
  every index, page in @reading_order {
    if page.content is :filler {
      (index == 0
          or (@reading_order.get(facing_index(index)) is some(other) and other.content is :item))
        and any at in 0..@items.size { @passes_over(at, index + 1) }
    }
  }
}

// Whether this item is the first one that's in order after the page, and either opens on a facing
// pair or is an advertisement that's kept off the front cover.
spec fn Plan.passes_over(self, at: Int, page: Int) -> Bool {
  @items.get(at) is some(each)
    and (each.needs_facing_pair() or (each.kind is :advertisement and page == 1))
    and each.status is :in_order
    and each.page is some(start)
    and page < start
    and every index in 0..at {
      earlier = @items[index]
      if earlier.status is :in_order {
        every taken in earlier.on_pages { taken < page }
      }
    }
}

spec fn Plan.reports_layout(self, layout: Layout) -> Bool {
  (every at, spot in layout.spots { @reports(at, spot) }) and every at, content in layout.pages {
    is_empty_page(@reading_order, at + 1) == (content is :empty)
  }
}
