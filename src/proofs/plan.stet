// Lemmas for the claims in plan.stet. They carry what's claimed of the layout over to the plan.
part of plan

proof fn sheets_are_shown(booklet: Booklet, plan: Plan) {
  require plan.is_folded_from(booklet.paper)
  claim plan.prints_each_page_once()

  // The sheet that `side_with` names is the one that has the page.
  prove every page in 1..plan.page_count + 1 {
    own = booklet.paper.side_with(page).sheet - 1
    plan.sheets[own].times_printed(page) == 1
      and every at, other in plan.sheets { at == own or other.times_printed(page) == 0 }
  }
}

// Whether the plan's items and reading order are a copy of a layout that follows the rules.
spec fn Plan.is_drawn_from(self, booklet: Booklet, layout: Layout) -> Bool {
  layout.spots.size == booklet.items.size
    and flow.follows_the_rules(booklet, layout)
    and @page_count == layout.pages.size
    and @reading_order.size == layout.pages.size
    and @lists_the_items_of(booklet)
    and (every at, each in @items { each.has_spot(layout.spots[at]) })
    and every index, page in @reading_order {
      page.color == booklet.paper.is_color_page(index + 1)
        and page.has_content(booklet, layout, index)
    }
}

spec fn PlannedItem.has_spot(self, spot: Spot) -> Bool {
  @on_pages == spot.pages and @page == spot.pages.first() and match spot.outcome {
    :pinned => @status is :pinned
    :in_order => @status is :in_order
    :moved_for_color => @status is :moved_for_color
    :moved_for_room => @status is :moved_for_room
    :waiting(_) => @status is :waiting
  }
}

spec fn PlannedPage.has_content(self, booklet: Booklet, layout: Layout, index: Int) -> Bool {
  match layout.pages[index] {
    :item(at) => @content is :item
      and booklet.items.get(at) is some(shown)
      and @id == shown.id
      and @part is some(part)
      and layout.spots[at].pages.get(part - 1) == index + 1
    :filler => @content is :filler and @id is none
    :empty => @content is :empty and @id is none
  }
}

proof fn items_are_shown(booklet: Booklet, layout: Layout, plan: Plan) {
  require plan.is_drawn_from(booklet, layout)
  claim plan.shows_each_item_on_its_pages() and plan.prints_items_whole()
  claim every at, each in booklet.items {
    plan.reading_order.any(page => page.id == each.id) == (plan.items[at].page is not none)
  }

  // No two items have the same id, so a page's id says whose page it is.
  prove every at, each in booklet.items {
    every index, page in plan.reading_order {
      (page.id == each.id) == plan.items[at].is_on(index + 1)
    }
  }
}

proof fn items_are_well_placed(booklet: Booklet, layout: Layout, plan: Plan) {
  require plan.is_drawn_from(booklet, layout)
  claim plan.keeps_pairs_facing(booklet)
  claim plan.keeps_color_items_on_color(booklet)
  claim plan.keeps_items_at_their_pins(booklet)

  // A page's `part` says where it is in its item's list, which starts at the pin.
  prove every at, each in booklet.items {
    every index, page in plan.reading_order {
      if page.id == each.id {
        page.part is some(part)
          and 1 <= part <= each.details.pages
          and layout.spots[at].pages.get(part - 1) == index + 1
      }
    }
  }

  // A facing pair is the first two pages in that list.
  prove every at, each in booklet.items {
    if each.details.needs_facing_pair() and plan.items[at].page is some(start) {
      start % 2 == 0
        and layout.spots[at].pages.get(1) == start + 1
        and plan.reading_order[start - 1].id == each.id
        and plan.reading_order[start].id == each.id
    }
  }
}

proof fn only_those_without_room_wait(booklet: Booklet, layout: Layout, plan: Plan) {
  require plan.is_drawn_from(booklet, layout)
  claim plan.prints_every_pin_that_it_can() and plan.has_no_room_for_those_that_wait()

  // The plan and the layout agree on which pages an item could have had.
  prove every at in 0..plan.items.size {
    every page in 1..plan.page_count + 1 {
      if plan.is_left_after(at, page) { flow.is_left_after(booklet, layout.pages, at, page) }
    }
  }

  prove every at, each in plan.items {
    every start in 1..plan.page_count + 1 {
      if each.suits(plan.reading_order, start) {
        flow.is_printable(booklet.paper, booklet.items[at].details, start)
      }
    }
  }
}

proof fn items_are_in_order(booklet: Booklet, layout: Layout, plan: Plan) {
  require plan.is_drawn_from(booklet, layout)
  claim plan.keeps_items_together()
  claim plan.keeps_running_order()
  claim plan.has_only_needed_filler()

  // What the layout lets a long feature step over is shown as pinned or moved for color.
  prove every index, content in layout.pages {
    if content is :item(at) and flow.may_be_stepped_over(booklet, layout.spots, content) {
      plan.items[at].status is :pinned | :moved_for_color and plan.items[at].is_on(index + 1)
    }
  }

  // The item that needs a page of filler is the same one as in the layout.
  prove every page in 1..plan.page_count + 1 {
    every at in 0..plan.items.size {
      if flow.passes_over(booklet, layout.spots, at, page) { plan.passes_over(at, page) }
    }
  }
}
