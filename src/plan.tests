// Compares the plan that clients are sent with a plain model, which is written from README.md and
// calls none of the code that it checks.
import ./item { Details }
import ./paper { Side }

type SmallPage = Int where 1 <= it <= 18
type SheetCount = Int where 1 <= it <= 4

data Wish { is_spread: Bool, color: Bool, pin: SmallPage? }

// Stacks the sheets, folds them, and returns the side that each page is on, in reading order.
fn folded(sheet_count: Int) -> List<(Int, Side)> {
  var pages = List<(Int, Side)>()
  for sheet in reverse 1..=sheet_count {
    pages.insert(0, (sheet, :inside))
    pages.insert(0, (sheet, :outside))
    pages.push((sheet, :inside))
    pages.push((sheet, :outside))
  }

  pages
}

// `pages` has an item's id, "filler" or "empty" for each page. `next` is the page whose turn it is.
data Model { is_color: List<Bool>, pages: List<Text>, next: Int = 1 }

fn Model.is_free(self, details: Details, start: Int) -> Bool {
  if details.pages == 2 and start % 2 == 1 { return false }
  for page in start..start + details.pages {
    if page > @pages.size or @pages[page - 1] != "empty" { return false }
  }

  true
}

fn Model.is_inked(self, details: Details, start: Int) -> Bool {
  not details.color or not @is_color[start - 1..start - 1 + details.pages].has(false)
}

fn Model.put(edit self, placed: Item, start: Int) {
  for page in start..start + placed.details.pages { @pages[page - 1] = placed.id }
}

// These two return what became of the item: its status, or the reason that it waits.
fn Model.pin(edit self, pinned: Item, page: Int) -> Text {
  if page + pinned.details.pages > @pages.size + 1 { return "pin_past_end" }
  if not @is_inked(pinned.details, page) { return "pin_not_in_color" }
  @put(pinned, page)
  "pinned"
}

fn Model.flow(edit self, movable: Item) -> Text {
  var starts = List<Int>()
  for page in @next..=@pages.size {
    if @is_free(movable.details, page) { starts.push(page) }
  }

  if starts.is_empty() {
    return if @pages[@next - 1..].has("empty") { "no_facing_pages" } else { "no_room" }
  }

  start = starts.first_where(page => @is_inked(movable.details, page)) else return "no_color_pages"
  @put(movable, start)
  if start != starts[0] { return "moved_for_color" }
  @next = start + movable.details.pages
  "in_order"
}

fn booklet_of(sheet_count: SheetCount, colors: [(Int, Side)], wishes: [Wish]) -> Booklet {
  var booklet = Booklet()
  booklet.paper.resize(4 * sheet_count)
  for (sheet, side) in colors { booklet.paper.set_color(SheetSide { sheet, side }, true) }
  for at, wish in wishes {
    pin: Page? = wish.pin.map(page => if wish.is_spread { page.round_up(2) } else { page })
    pages = if wish.is_spread { 2 } else { 1 }
    details = Details { title: "Title {at}", pages, color: wish.color, pin }
    booklet.add(Item { id: "{at}", kind: :feature, details }, none) catch :page_pinned {}
  }

  booklet
}

test "the plan matches a plain model" (
  sheet_count: SheetCount,
  inks: [Bool; 8],
  wishes: List<Wish>,
) {
  sides = folded(sheet_count)
  colors = sides.filter(((sheet, side)) => inks[2 * sheet - if side is :outside { 2 } else { 1 }])
  booklet = booklet_of(sheet_count, colors, wishes)

  var model = Model {
    is_color: sides.map(side => colors.has(side)),
    pages: List.filled(sides.size, "empty"),
  }

  var outcomes = Map<Text, Text>()
  for each in booklet.items {
    if each.details.pin is some(page) { outcomes[each.id] = model.pin(each, page) }
  }

  for each in booklet.items {
    if each.details.pin is none { outcomes[each.id] = model.flow(each) }
  }

  plan = Plan.of(booklet)
  expect plan.page_count == sides.size and plan.reading_order.size == sides.size
  for at, page in plan.reading_order {
    is_passed_over = model.pages[at] == "empty" and at + 1 < model.next
    expect (page.id else page.content.name)
      == if is_passed_over { "filler" } else { model.pages[at] }
    expect page.title == page.id.map(id => "Title {id}")
    expect page.page == at + 1 and page.color == model.is_color[at]
  }

  expect plan.sheets.size == sheet_count
  for at, sheet in plan.sheets {
    for (side, printed) in [(Side.outside, sheet.outside), (Side.inside, sheet.inside)] {
      expect sheet.sheet == at + 1 and printed.left % 2 == 0 and printed.right % 2 == 1
      expect sides[printed.left - 1] == (at + 1, side)
        and sides[printed.right - 1] == (at + 1, side)
      expect printed.color == colors.has((at + 1, side))
    }
  }

  expect plan.items.map(each => copy each.id) == booklet.items.map(each => copy each.id)
  for each in plan.items {
    expect each.page == model.pages.find(each.id).map(at => at + 1)
    expect each.status.name == if each.page is none { "waiting" } else { outcomes[each.id] }
  }

  left_out = booklet.items.filter(each => not model.pages.has(each.id))
  expect plan.waiting.map(each => "{each.id} {each.title} {each.reason.name}")
    == left_out.map(each => "{each.id} Title {each.id} {outcomes[each.id]}")
}
