// The page plan, as it's sent to clients.
import json { Json }
import ./booklet { Booklet }
import ./flow { Layout, Reason, Spot }
import ./item { Item, Kind, Length, Pin }
import ./paper { Page, PageCount, Paper, SheetSide }

pub data Plan {
  page_count: PageCount,
  reading_order: List<PlannedPage>,
  sheets: List<PlannedSheet>,
  waiting: List<WaitingItem>,
  items: List<PlannedItem>,  // in running order
}

pub data PlannedPage {
  page: Page,
  color: Bool,
  content: ContentKind,
  id: Text? = none,
  title: Text? = none,
  part: Int? = none,  // which page of its item this is, counting from 1
}

pub type ContentKind = item | filler | empty

pub data PlannedSheet { sheet: Int, outside: PlannedSide, inside: PlannedSide }
pub data PlannedSide { left: Page, right: Page, color: Bool }

// Only an item that's too long has `short_by`, and it's left out of the others' JSON.
pub data WaitingItem { id: Text, title: Text, reason: Reason, short_by: Length? }

pub data PlannedItem {
  id: Text,
  kind: Kind,
  title: Text,
  pages: Length,
  color: Bool,
  pin: Pin?,
  opens_facing: Bool,
  status: Status,
  page: Page?,
  on_pages: List<Page>,
}

pub type Status = pinned | in_order | moved_for_color | moved_for_room | waiting

pub Plan is Json
pub PlannedPage is Json { writes_null = true }
pub PlannedItem is Json { writes_null = true }

// The page that a pin stands for, in a booklet that ends with `last_page`.
spec fn page_meant_by(pin: Pin, last_page: Int) -> Int {
  match pin {
    :page(number) => number
    :cover(cover) => if cover is :back_cover { last_page } else { last_page - 1 }
  }
}

spec fn is_well_placed(pages: [PlannedPage], at: Int, shown: Item) -> Bool {
  number = at + 1
  facing = if number % 2 == 0 { number + 1 } else { number - 1 }
  pages.get(at) is some(page)
    and page.part is some(part)
    and (page.color or not shown.details.color)
    and (if shown.details.pin is some(pin) { page_meant_by(pin, pages.size) == number - part + 1 })
    and (not shown.details.needs_facing_pair()
      or part > 2
      or (pages.get(facing - 1) is some(other) and other.id == shown.id))
}

spec fn PlannedItem.describes(self, asked: Item) -> Bool {
  @id == asked.id
    and @kind == asked.kind
    and @title == asked.details.title
    and @pages == asked.details.pages
    and @color == asked.details.color
    and @pin == asked.details.pin
    and @opens_facing == asked.details.opens_facing
}

spec fn PlannedItem.needs_facing_pair(self) -> Bool {
  @pages == 2 or (@pages >= 3 and @opens_facing)
}

spec fn PlannedItem.is_on(self, page: Int) -> Bool { flow.includes(@on_pages, page) }

// Whether the reading order has all the pages that the item would need in a row from `start`,
// opening on a facing pair if it has to, and in color if it's in color.
spec fn PlannedItem.suits(self, pages: [PlannedPage], start: Int) -> Bool {
  (not @needs_facing_pair() or start % 2 == 0) and every page in start..start + @pages {
    pages.get(page - 1) is some(found) and (found.color or not @color)
  }
}

spec fn is_empty_page(pages: [PlannedPage], page: Int) -> Bool {
  pages.get(page - 1) is some(found) and found.content is :empty
}

// Whether the page is empty, or has a movable item that's behind this position in the running
// order.
spec fn Plan.is_left_after(self, position: Int, page: Int) -> Bool {
  is_empty_page(@reading_order, page)
    or any at, each in @items { at > position and each.pin is none and each.is_on(page) }
}

// Whether this item is the first one that's in order after the page, and either opens on a facing
// pair or is an advertisement that's kept off the front cover.
spec fn Plan.passes_over(self, at: Int, page: Int) -> Bool {
  @items.get(at) is some(each)
    and (each.needs_facing_pair() or (each.kind is :advertisement and page == 1))
    and each.status is :in_order
    and each.page is some(start)
    and page < start
    and every index in 0..at {
      earlier = @items[index]
      if earlier.status is :in_order {
        every taken in earlier.on_pages { taken < page }
      }
    }
}

spec fn Plan.reports(self, at: Int, spot: Spot) -> Bool {
  @items.get(at) is some(shown) and shown.on_pages == spot.pages and match spot.outcome {
    :pinned => shown.status is :pinned
    :in_order => shown.status is :in_order
    :moved_for_color => shown.status is :moved_for_color
    :moved_for_room => shown.status is :moved_for_room
    :waiting(reason) => every listed in @waiting {
      if listed.id == shown.id { listed.reason == reason and listed.short_by == spot.short_by }
    }
  }
}

// Whether the reading order has both of the side's pages, in the side's color.
spec fn PlannedSide.agrees_with(self, pages: [PlannedPage]) -> Bool {
  pages.get(@left - 1) is some(left)
    and pages.get(@right - 1) is some(right)
    and left.color == @color
    and right.color == @color
}

spec fn PlannedSide.times_printed(self, page: Int) -> Int {
  (if @left == page { 1 } else { 0 }) + (if @right == page { 1 } else { 0 })
}

spec fn PlannedSheet.times_printed(self, page: Int) -> Int {
  @outside.times_printed(page) + @inside.times_printed(page)
}

pub fn Plan.of(booklet: Booklet) -> Plan {
  claim result.page_count % 4 == 0 and result.reading_order.size == result.page_count
  claim result.page_count == booklet.paper.page_count()
    and result.page_count == 4 * result.sheets.size

  // Nested and folded, the sheets read from page 1 to the last. Each has two pages in the front
  // half of the booklet, and the two that mirror them in the back.
  claim every at, sheet in result.sheets {
    sheet.sheet == at + 1
      and sheet.outside.right == 2 * at + 1
      and sheet.inside.left == 2 * at + 2
      and sheet.inside.right == result.page_count - 2 * at - 1
      and sheet.outside.left == result.page_count - 2 * at
  }

  // The printer leaves out no page, and prints none twice.
  claim every page in 1..result.page_count + 1 {
    any at, sheet in result.sheets {
      sheet.times_printed(page) == 1
        and every index, other in result.sheets { index == at or other.times_printed(page) == 0 }
    }
  }

  // Each side has the color that the editors chose, and that the reading order shows for its pages.
  claim every at, sheet in result.sheets {
    sheet.outside.color == booklet.paper.is_color_side(SheetSide { sheet: at + 1, side: :outside })
      and sheet.inside.color
        == booklet.paper.is_color_side(SheetSide { sheet: at + 1, side: :inside })
      and sheet.outside.agrees_with(result.reading_order)
      and sheet.inside.agrees_with(result.reading_order)
  }

  // No item disappears, and none is both printed and waiting.
  claim every each in booklet.items {
    result.waiting.any(listed => listed.id == each.id)
      != result.reading_order.any(page => page.id == each.id)
  }

  // Wherever the reading order shows an item, it has its color, its pin and its facing page.
  claim every each in booklet.items {
    every at, page in result.reading_order {
      if page.id == each.id { is_well_placed(result.reading_order, at, each) }
    }
  }

  // No advertisement gets the front cover unless that was sold to it.
  claim every each in booklet.items {
    if each.kind is :advertisement and result.reading_order[0].id == each.id {
      each.details.pin is some(:page(1))
    }
  }

  // What was sold for a cover is printed nowhere but on the back half of the outermost sheet.
  claim every each in booklet.items {
    every page in result.reading_order {
      if page.id == each.id and each.details.pin is some(:cover(cover)) {
        outermost = result.sheets[0]
        page.page
          == if cover is :back_cover { outermost.outside.left } else { outermost.inside.right }
      }
    }
  }

  claim every at, page in result.reading_order {
    page.page == at + 1
      and page.color == booklet.paper.is_color_side(booklet.paper.side_with(at + 1))
  }

  // `items` is the running order, just as the staff asked for it.
  claim result.items.size == booklet.items.size
  claim every at, each in result.items { each.describes(booklet.items[at]) }

  // An item is shown on the pages that it says it has, and on no others.
  claim every each in result.items {
    every at, page in result.reading_order { (page.id == each.id) == each.is_on(at + 1) }
  }

  claim every each in result.items {
    if each.page is some(start) and (each.pages <= 2 or each.pin is not none) {
      each.suits(result.reading_order, start)
    }
  }

  // It's printed whole or not at all, and its parts come in reading order.
  claim every each in result.items {
    each.page == each.on_pages.first()
      and (each.on_pages.is_empty() or each.on_pages.size == each.pages)
      and flow.is_ascending(each.on_pages)
      and every at, page in each.on_pages {
        result.reading_order.get(page - 1) is some(shown) and shown.part == at + 1
      }
  }

  // Between its first page and its last, there are only items that are pinned or moved for color.
  claim every each in result.items {
    if each.page is some(first) and each.on_pages.last() is some(last) {
      every page in first..last + 1 {
        each.is_on(page)
          or result.items.any(
            other => other.status is :pinned | :moved_for_color and other.is_on(page)
          )
      }
    }
  }

  // The reading order and the waiting list show nothing but the booklet's items, by their titles.
  claim every page in result.reading_order {
    if page.content is :item {
      result.items.any(each => page.id == each.id and page.title == each.title)
    } else {
      page.id is none and page.title is none and page.part is none
    }
  }

  claim result.waiting.map(each => (each.id, each.title))
    == result.items.filter(each => each.page is none).map(each => (each.id, each.title))

  claim every each in result.items {
    match each.status {
      :pinned => each.pin is some(pin)
        and each.page is some(page)
        and page == page_meant_by(pin, result.page_count)
      :in_order => each.pin is none and each.page is not none
      :moved_for_color => each.pin is none and each.page is not none and each.color
      :moved_for_room =>
        each.pin is none and each.pages == 1 and each.page is some(page) and page != 1
      :waiting => each.page is none
    }
  }

  // A pinned item waits only if its pin can't be printed. Any other waits only if it couldn't go on
  // empty pages, even with those of the movable items behind it. Page 1 counts only for a feature.
  claim every at, each in result.items {
    if each.page is none {
      match each.pin {
        some(pin) => not each.suits(result.reading_order, page_meant_by(pin, result.page_count))
        none => every start in 1..result.page_count + 1 {
          not (each.suits(result.reading_order, start)
            and (each.kind is :feature or start != 1)
            and every page in start..start + each.pages { result.is_left_after(at, page) })
        }
      }
    }
  }

  // No movable item gets ahead of one that's in order, except onto filler when it would wait.
  claim every at, later in result.items {
    every index in 0..at {
      earlier = result.items[index]
      if earlier.status is :in_order
          and later.pin is none
          and later.status is not :moved_for_room
          and later.page is some(start) {
        every page in earlier.on_pages { page < start }
      }
    }
  }

  // Filler is only where the next item in order couldn't use the page. It's the front cover and
  // that item is an advertisement, or the item opens on a facing pair and this page isn't half of
  // one.
  claim every index, page in result.reading_order {
    if page.content is :filler {
      facing = if index % 2 == 1 { index + 1 } else { index - 1 }
      (index == 0 or (result.reading_order.get(facing) is some(other) and other.content is :item))
        and any at in 0..result.items.size { result.passes_over(at, index + 1) }
    }
  }

  // No one-page item without a pin waits beside filler that suits it, other than the front cover.
  claim every each in result.items {
    if each.page is none and each.pin is none and each.pages == 1 {
      every page in result.reading_order {
        if page.content is :filler and page.page != 1 { each.color and not page.color }
      }
    }
  }

  // Giving out filler takes nothing from an item that got pages in its turn, and changes no reason.
  claim every at, spot in flow.take_turns(booklet).spots {
    result.reports(at, spot)
      or (spot.outcome is :waiting(_) and result.items[at].status is :moved_for_room)
  }

  // The plan reports the layout as it is, so the claims on `lay_out` hold for it too.
  claim every at, spot in flow.lay_out(booklet).spots { result.reports(at, spot) }
  claim every at, content in flow.lay_out(booklet).pages {
    is_empty_page(result.reading_order, at + 1) == (content is :empty)
  }

  layout = flow.lay_out(booklet)
  items =
    List.filled_by(booklet.items.size, at => planned_item(booklet.items[at], layout.spots[at]))
  plan = Plan {
    page_count: booklet.paper.page_count(),
    reading_order: List.filled_by(layout.pages.size, at => planned_page(booklet, layout, at + 1)),
    sheets: planned_sheets(booklet.paper),
    waiting: waiting_list(items, layout.spots),
    items,
  }

  // The sheet that `side_with` names is the one that has the page.
  prove every page in 1..plan.page_count + 1 {
    every at, sheet in plan.sheets {
      sheet.times_printed(page) == if at + 1 == booklet.paper.side_with(page).sheet { 1 } else { 0 }
    }
  }

  // An item that has a page is found there, and one that hasn't is found in the waiting list.
  prove every at, each in booklet.items {
    plan.waiting.any(listed => listed.id == each.id) == (plan.items[at].page is none)
  }

  // No two items have the same id, so a page's id says whose page it is.
  prove every at, each in booklet.items {
    every index, page in plan.reading_order {
      (page.id == each.id) == plan.items[at].is_on(index + 1)
    }
  }

  prove every at, each in booklet.items {
    if plan.items[at].page is some(start) { plan.reading_order[start - 1].id == each.id }
  }

  // A page's `part` says where it is in its item's list, which starts at the pin.
  prove every at, each in booklet.items {
    every index, page in plan.reading_order {
      if page.id == each.id {
        page.part is some(part)
          and 1 <= part <= each.details.pages
          and layout.spots[at].pages.get(part - 1) == index + 1
      }
    }
  }

  // A facing pair is the first two pages in that list.
  prove every at, each in booklet.items {
    if each.details.needs_facing_pair() and plan.items[at].page is some(start) {
      start % 2 == 0
        and layout.spots[at].pages.get(1) == start + 1
        and plan.reading_order[start].id == each.id
    }
  }

  // Only a long feature without a pin can have pages that aren't in a row.
  prove every each in plan.items {
    if each.page is some(start) and (each.pages <= 2 or each.pin is not none) {
      every page in start..start + each.pages { each.on_pages.get(page - start) == page }
    }
  }

  // What the layout lets a long feature step over is shown as pinned or moved for color.
  prove every index, content in layout.pages {
    if content is :item(at) and flow.may_be_stepped_over(booklet, layout.spots, content) {
      plan.items[at].status is :pinned | :moved_for_color and plan.items[at].is_on(index + 1)
    }
  }

  // The plan and the layout agree on which pages an item could have had.
  prove every at in 0..plan.items.size {
    every page in 1..plan.page_count + 1 {
      if plan.is_left_after(at, page) { flow.is_left_after(booklet, layout.pages, at, page) }
    }
  }

  prove every at, each in plan.items {
    every start in 1..plan.page_count + 1 {
      if each.suits(plan.reading_order, start) {
        flow.is_printable(booklet.paper, booklet.items[at].details, start)
      }
    }
  }

  // The item that needs a page of filler is the same one as in the layout.
  prove every page in 1..plan.page_count + 1 {
    every at in 0..plan.items.size {
      if flow.passes_over(booklet, layout.spots, at, page) { plan.passes_over(at, page) }
    }
  }

  plan
}

fn planned_page(booklet: Booklet, layout: Layout, page: Page) -> PlannedPage {
  color = booklet.paper.is_color_page(page)
  match layout.pages[page - 1] {
    :item(at) => {
      shown = booklet.items[at]
      part = layout.spots[at].pages.find(page).map(index => index + 1)
      PlannedPage { page, color, content: :item, id: shown.id, title: shown.details.title, part }
    }
    :filler => PlannedPage { page, color, content: :filler }
    :empty => PlannedPage { page, color, content: :empty }
  }
}

fn waiting_list(items: [PlannedItem], spots: [Spot]) -> List<WaitingItem> {
  require spots.size == items.size
  proved require every at, each in items {
    (each.page is none) == (spots[at].outcome is :waiting(_))
  }

  claim result.map(each => (each.id, each.title))
    == items.filter(each => each.page is none).map(each => (each.id, each.title))

  claim every at, each in items {
    if spots[at].outcome is :waiting(_) { result.any(listed => listed.id == each.id) }
  }

  claim every listed in result {
    any at, each in items {
      spots[at].outcome == :waiting(listed.reason)
        and spots[at].short_by == listed.short_by
        and listed.id == each.id
    }
  }

  var waiting = List<WaitingItem>()
  for at, each in items {
    if spots[at].outcome is :waiting(reason) {
      waiting.push(WaitingItem {
        id: each.id,
        title: each.title,
        reason,
        short_by: spots[at].short_by,
      })
    }
  }

  waiting
}

fn planned_item(shown: Item, spot: Spot) -> PlannedItem {
  PlannedItem {
    id: shown.id,
    kind: shown.kind,
    title: shown.details.title,
    pages: shown.details.pages,
    color: shown.details.color,
    pin: shown.details.pin,
    opens_facing: shown.details.opens_facing,
    status: match spot.outcome {
      :pinned => :pinned
      :in_order => :in_order
      :moved_for_color => :moved_for_color
      :moved_for_room => :moved_for_room
      :waiting(_) => :waiting
    },
    page: spot.pages.first(),
    on_pages: spot.pages,
  }
}

fn planned_sheets(paper: Paper) -> List<PlannedSheet> {
  List.filled_by(paper.sheet_count(), at => PlannedSheet {
    sheet: at + 1,
    outside: planned_side(paper, SheetSide { sheet: at + 1, side: :outside }),
    inside: planned_side(paper, SheetSide { sheet: at + 1, side: :inside }),
  })
}

fn planned_side(paper: Paper, place: SheetSide) -> PlannedSide {
  (left, right) = paper.pages_on(place)
  PlannedSide { left, right, color: paper.is_color_side(place) }
}
