// The page plan, as it's sent to clients. The terms in its claims are in specs/plan.stet, and their
// proof is in proofs/plan.stet.
part specs/plan, proofs/plan

import json { Json }
import ./booklet { Booklet }
import ./flow { Layout, Reason, Spot }
import ./item { Item, Kind, Length, Pin }
import ./paper { Page, PageCount, Paper, SheetSide }

pub data Plan {
  page_count: PageCount,
  reading_order: List<PlannedPage>,
  sheets: List<PlannedSheet>,
  waiting: List<WaitingItem>,
  items: List<PlannedItem>,  // in running order
}

pub data PlannedPage {
  page: Page,
  color: Bool,
  content: ContentKind,
  id: Text? = none,
  title: Text? = none,
  part: Int? = none,  // which page of its item this is, counting from 1
}

pub type ContentKind = item | filler | empty

pub data PlannedSheet { sheet: Int, outside: PlannedSide, inside: PlannedSide }
pub data PlannedSide { left: Page, right: Page, color: Bool }

// Only an item that's too long has `short_by`, and it's left out of the others' JSON.
pub data WaitingItem { id: Text, title: Text, reason: Reason, short_by: Length? }

pub data PlannedItem {
  id: Text,
  kind: Kind,
  title: Text,
  pages: Length,
  color: Bool,
  pin: Pin?,
  opens_facing: Bool,
  status: Status,
  page: Page?,
  on_pages: List<Page>,
}

pub type Status = pinned | in_order | moved_for_color | moved_for_room | waiting

pub Plan is Json
pub PlannedPage is Json { writes_null = true }
pub PlannedItem is Json { writes_null = true }

pub fn Plan.of(booklet: Booklet) -> Plan {
  // It shows the items that were asked for, and its lists agree on where each one is.
  claim result.lists_the_items_of(booklet)
  claim result.shows_each_item_on_its_pages()
  claim result.shows_only_its_items()
  claim result.has_statuses_that_fit()

  // Rule 1 in NOTES.md, on sheets.
  claim result.is_folded_from(booklet.paper)
  claim result.prints_each_page_once()

  // Rule 2, on facing pages.
  claim result.keeps_pairs_facing(booklet)

  // Rule 3, on color.
  claim result.has_the_colors_of(booklet.paper)
  claim result.keeps_color_items_on_color(booklet)

  // Rule 4, on pins. That no page is given to two items follows from the first group, and that none
  // is promised to two is claimed of Booklet.
  claim result.keeps_items_at_their_pins(booklet)
  claim result.keeps_named_pins_on_their_covers(booklet)
  claim result.prints_every_pin_that_it_can()

  // Rule 5, on waiting.
  claim result.has_each_item_printed_or_waiting(booklet)
  claim result.lists_those_that_wait()
  claim result.has_no_room_for_those_that_wait()
  claim result.has_no_filler_for_those_that_wait()
  claim result.keeps_what_each_got_in(flow.take_turns(booklet))

  // Rule 6, on long features.
  claim result.prints_items_whole()
  claim result.keeps_items_together()

  // Rule 7, on the front cover.
  claim result.keeps_front_cover_unless_sold(booklet)

  // The rules in README.md on the running order and on filler.
  claim result.keeps_running_order()
  claim result.has_only_needed_filler()

  // It reports the layout as it is, so the claims in flow.stet hold for it too. Those give each
  // `reason`, and rule 8, on cuts (see `is_first_fit`).
  claim result.reports_layout(flow.lay_out(booklet))

  layout = flow.lay_out(booklet)
  items =
    List.filled_by(booklet.items.size, at => planned_item(booklet.items[at], layout.spots[at]))
  plan = Plan {
    page_count: booklet.paper.page_count(),
    reading_order: List.filled_by(layout.pages.size, at => planned_page(booklet, layout, at + 1)),
    sheets: planned_sheets(booklet.paper),
    waiting: waiting_list(items, layout.spots),
    items,
  }

  proof {
    sheets_are_shown(booklet, plan)
    items_are_shown(booklet, layout, plan)
    items_are_well_placed(booklet, layout, plan)
    only_those_without_room_wait(booklet, layout, plan)
    items_are_in_order(booklet, layout, plan)
  }

  plan
}

fn planned_page(booklet: Booklet, layout: Layout, page: Page) -> PlannedPage {
  color = booklet.paper.is_color_page(page)
  match layout.pages[page - 1] {
    :item(at) => {
      shown = booklet.items[at]
      part = layout.spots[at].pages.find(page).map(index => index + 1)
      PlannedPage { page, color, content: :item, id: shown.id, title: shown.details.title, part }
    }
    :filler => PlannedPage { page, color, content: :filler }
    :empty => PlannedPage { page, color, content: :empty }
  }
}

fn waiting_list(items: [PlannedItem], spots: [Spot]) -> List<WaitingItem> {
  require spots.size == items.size
  proved require every at, each in items {
    (each.page is none) == (spots[at].outcome is :waiting(_))
  }

  claim result.map(each => (each.id, each.title))
    == items.filter(each => each.page is none).map(each => (each.id, each.title))

  claim every at, each in items {
    if spots[at].outcome is :waiting(_) { result.any(listed => listed.id == each.id) }
  }

  claim every listed in result {
    any at, each in items {
      spots[at].outcome == :waiting(listed.reason)
        and spots[at].short_by == listed.short_by
        and listed.id == each.id
    }
  }

  var waiting = List<WaitingItem>()
  for at, each in items {
    if spots[at].outcome is :waiting(reason) {
      waiting.push(WaitingItem {
        id: each.id,
        title: each.title,
        reason,
        short_by: spots[at].short_by,
      })
    }
  }

  waiting
}

fn planned_item(shown: Item, spot: Spot) -> PlannedItem {
  PlannedItem {
    id: shown.id,
    kind: shown.kind,
    title: shown.details.title,
    pages: shown.details.pages,
    color: shown.details.color,
    pin: shown.details.pin,
    opens_facing: shown.details.opens_facing,
    status: match spot.outcome {
      :pinned => :pinned
      :in_order => :in_order
      :moved_for_color => :moved_for_color
      :moved_for_room => :moved_for_room
      :waiting(_) => :waiting
    },
    page: spot.pages.first(),
    on_pages: spot.pages,
  }
}

fn planned_sheets(paper: Paper) -> List<PlannedSheet> {
  List.filled_by(paper.sheet_count(), at => PlannedSheet {
    sheet: at + 1,
    outside: planned_side(paper, SheetSide { sheet: at + 1, side: :outside }),
    inside: planned_side(paper, SheetSide { sheet: at + 1, side: :inside }),
  })
}

fn planned_side(paper: Paper, place: SheetSide) -> PlannedSide {
  (left, right) = paper.pages_on(place)
  PlannedSide { left, right, color: paper.is_color_side(place) }
}
