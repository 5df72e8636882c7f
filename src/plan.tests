// Compares the plan that clients are sent with a plain model, which is written from README.md and
// NOTES.md, and calls none of the code that it checks.
import random { Rng }
import ./item { Cover, Details }
import ./paper { Side }

type SmallPage = Int where 1 <= it <= 18
type FewPages = Int where 3 <= it <= 7
type FewSheets = Int where 1 <= it <= 4

data Wish { kind: Kind, pages: Length, color: Bool, pin: Pin?, opens_facing: Bool = false }
type SmallLength = single | spread | long(FewPages) | single_on(Cover)
data SmallWish { kind: Kind, length: SmallLength, color: Bool, pin: SmallPage?, opens_facing: Bool }

// Stacks the sheets, folds them, and returns the side that each page is on, in reading order.
fn folded(sheet_count: Int) -> List<(Int, Side)> {
  var pages = List<(Int, Side)>()
  for sheet in reverse 1..=sheet_count {
    pages.insert(0, (sheet, :inside))
    pages.insert(0, (sheet, :outside))
    pages.push((sheet, :inside))
    pages.push((sheet, :outside))
  }

  pages
}

// `pages` has an item's id or "empty" for each page. `next` is the page whose turn it is, so the
// empty ones in front of it are filler.
data Model { is_color: List<Bool>, pages: List<Text>, next: Int = 1 }

fn Model.is_empty(self, page: Int) -> Bool { page <= @pages.size and @pages[page - 1] == "empty" }

fn starts_on_left(pages: Int, opens_facing: Bool) -> Bool {
  match pages {
    1 => false
    2 => true
    else => opens_facing
  }
}

fn Model.can_open(self, details: Details, start: Int) -> Bool {
  if not starts_on_left(details.pages, details.opens_facing) { return @is_empty(start) }
  start % 2 == 0 and @is_empty(start) and @is_empty(start + 1)
}

// The next empty pages from `start` on. There are fewer than `count` if the booklet ends first.
fn Model.pages_from(self, start: Int, count: Int) -> List<Int> {
  var found = List<Int>()
  for page in start..=@pages.size {
    if found.size == count { break }
    if @is_empty(page) { found.push(page) }
  }

  found
}

fn Model.is_inked(self, details: Details, pages: [Int]) -> Bool {
  not details.color or pages.all(page => @is_color[page - 1])
}

fn Model.put(edit self, placed: Item, pages: [Int]) {
  for page in pages { @pages[page - 1] = placed.id }
}

// This and `flow` return what became of the item: its status, or the reason that it waits.
fn Model.pin(edit self, pinned: Item, pin: Pin) -> Text {
  page: Int = match pin {
    :page(number) => number
    :cover(:back_cover) => @pages.size
    :cover(:inside_back_cover) => @pages.size - 1
  }

  row = List.filled_by(pinned.details.pages, at => page + at)
  if row.any(each => each > @pages.size) { return "pin_past_end" }
  if not @is_inked(pinned.details, row) { return "pin_not_in_color" }
  @put(pinned, row)
  "pinned"
}

// The pages from `first` on where the item could open.
fn Model.starts(self, details: Details, first: Int) -> List<Int> {
  var starts = List<Int>()
  for page in first..=@pages.size {
    if @can_open(details, page) { starts.push(page) }
  }

  starts
}

fn Model.fits(self, details: Details, start: Int) -> Bool {
  pages = @pages_from(start, details.pages)
  pages.size == details.pages and @is_inked(details, pages)
}

fn Model.flow(edit self, movable: Item) -> Text {
  Item { kind, details, .. } = movable

  // For a one-page advertisement, page 1 never counts as empty.
  first = if kind is :advertisement and details.pages == 1 { max(@next, 2) } else { @next }
  starts = @starts(details, first)
  if starts.is_empty() {
    return if @pages[first - 1..].has("empty") { "no_facing_pages" } else { "no_room" }
  }

  if @pages[starts[0] - 1..].count(page => page == "empty") < details.pages {
    for cut in 1..details.pages {
      shorter = Details { ..details, pages: details.pages - cut }
      if @starts(shorter, first).any(start => @fits(shorter, start)) { return "too_long {cut}" }
    }
  }

  start = starts.first_where(start => @fits(details, start)) else return "no_color_pages"
  pages = @pages_from(start, details.pages)
  @put(movable, pages)
  if start != starts[0] { return "moved_for_color" }
  @next = pages[details.pages - 1] + 1
  "in_order"
}

// Gives a waiting item a page of filler, and returns whether there was one for it.
fn Model.squeeze_in(edit self, waiting: Item) -> Bool {
  if waiting.details.pages > 1 or waiting.details.pin is not none { return false }
  for page in 2..@next {
    if @is_empty(page) and @is_inked(waiting.details, [page]) {
      @put(waiting, [page])
      return true
    }
  }

  false
}

fn booklet_of(sheet_count: Int, colors: [(Int, Side)], wishes: [Wish]) -> Booklet {
  var booklet = Booklet()
  booklet.resize(4 * sheet_count)
  for (sheet, side) in colors { booklet.set_color(SheetSide { sheet, side }, true) }
  for at, wish in wishes {
    Wish { pages, color, opens_facing, .. } = wish
    is_left = starts_on_left(pages, opens_facing)
    pin: Pin? = if is_left and wish.pin is some(:page(page)) {
      :page(page.round_up(2))
    } else {
      wish.pin
    }

    kind: Kind = if pages > 2 { :feature } else { wish.kind }
    details = Details { title: "Title {at}", pages, color, pin, opens_facing }
    booklet.add(Item { id: "{at}", kind, details }, none) catch :page_pinned(_) {}
  }

  booklet
}

fn explained(listed: WaitingItem) -> Text {
  if listed.short_by is some(count) { "{listed.reason.name} {count}" } else { listed.reason.name }
}

// `inks` says if each sheet's outside and inside are in color, starting with the cover.
fn expect_plan_to_match_model(sheet_count: Int, inks: [Bool], wishes: [Wish]) {
  sides = folded(sheet_count)
  colors = sides.filter(((sheet, side)) => inks[2 * sheet - if side is :outside { 2 } else { 1 }])
  booklet = booklet_of(sheet_count, colors, wishes)

  var model = Model {
    is_color: sides.map(side => colors.has(side)),
    pages: List.filled(sides.size, "empty"),
  }

  var outcomes = Map<Text, Text>()
  for each in booklet.items {
    if each.details.pin is some(pin) { outcomes[each.id] = model.pin(each, pin) }
  }

  for each in booklet.items {
    if each.details.pin is none { outcomes[each.id] = model.flow(each) }
  }

  for each in booklet.items {
    if not model.pages.has(each.id) and model.squeeze_in(each) {
      outcomes[each.id] = "moved_for_room"
    }
  }

  plan = Plan.of(booklet)
  expect plan.page_count == sides.size and plan.reading_order.size == sides.size
  for at, page in plan.reading_order {
    is_passed_over = model.pages[at] == "empty" and at + 1 < model.next
    expect (page.id else page.content.name)
      == if is_passed_over { "filler" } else { model.pages[at] }
    expect (page.content is :item) == (page.id is not none)
    expect page.title == page.id.map(id => "Title {id}")
    expect page.part == page.id.map(id => model.pages[..at + 1].count(shown => shown == id))
    expect page.page == at + 1 and page.color == model.is_color[at]
  }

  expect plan.sheets.size == sheet_count
  for at, sheet in plan.sheets {
    for (side, printed) in [(Side.outside, sheet.outside), (Side.inside, sheet.inside)] {
      expect sheet.sheet == at + 1 and printed.left % 2 == 0 and printed.right % 2 == 1
      expect sides[printed.left - 1] == (at + 1, side)
        and sides[printed.right - 1] == (at + 1, side)
      expect printed.color == colors.has((at + 1, side))
    }
  }

  expect plan.items.map(each => copy each.id) == booklet.items.map(each => copy each.id)
  for at, each in plan.items {
    Item { kind, details, .. } = booklet.items[at]
    expect each.kind == kind and each.title == details.title and each.pages == details.pages
    expect each.color == details.color and each.pin == details.pin
    expect each.opens_facing == details.opens_facing
    expect each.page == model.pages.find(each.id).map(index => index + 1)
    expect each.on_pages
      == plan.reading_order.filter(page => page.id == each.id).map(page => page.page)
    expect each.status.name == if each.page is none { "waiting" } else { outcomes[each.id] }
  }

  left_out = booklet.items.filter(each => not model.pages.has(each.id))
  expect plan.waiting.map(each => "{each.id} {each.title} {explained(each)}")
    == left_out.map(each => "{each.id} Title {each.id} {outcomes[each.id]}")
}

// With few pages, pins and items often get in each other's way.
test "the plan matches a plain model" (
  sheet_count: FewSheets,
  inks: [Bool; 8],
  wishes: List<SmallWish>,
) {
  expect_plan_to_match_model(sheet_count, inks, wishes.map(wish => Wish {
    kind: wish.kind,
    pages: match wish.length {
      :single | :single_on(_) => 1
      :spread => 2
      :long(pages) => pages
    },
    color: wish.color,
    pin: if wish.length is :single_on(cover) {
      :cover(cover)
    } else {
      wish.pin.map(page => Pin.page(page))
    },
    opens_facing: wish.opens_facing,
  }))
}

// Tries one booklet of each size. `draw_wishes` is given its page count.
fn expect_match_at_every_page_count(
  draw_ink: fn(edit Rng) -> Bool,
  draw_wishes: fn(edit Rng, Int) -> List<Wish>,
) {
  sheet_count = each(1..=128)
  var rng = random.new(sheet_count)
  inks = List.filled_by(2 * sheet_count, _ => draw_ink(edit rng))
  expect_plan_to_match_model(sheet_count, inks, draw_wishes(edit rng, 4 * sheet_count))
}

// One item in five has a pin, which may be a little past the end.
fn draw_pin(edit rng: Rng, page_count: Int) -> Pin? {
  if rng.below(5) == 0 { :page(1 + rng.below(min(page_count + 4, 512))) } else { none }
}

// There are about as many items as fit, so some booklets have pages left and some overflow.
test "the plan matches the model at every page count" {
  expect_match_at_every_page_count(
    rng => rng.below(3) == 0,
    (rng, page_count) => {
      List.filled_by(page_count / 2 + rng.below(page_count / 2), _ => Wish {
        kind: Kind.all[rng.below(2)],
        pages: if rng.below(3) == 0 { 2 } else { 1 },
        color: rng.below(4) == 0,
        pin: draw_pin(edit rng, page_count),
      })
    },
  )
}

// Most sides are in color, or few long features in color would get any pages.
test "the plan matches the model with long features, at every page count" {
  expect_match_at_every_page_count(
    rng => rng.below(8) != 0,
    (rng, page_count) => {
      List.filled_by(4 + page_count / 8 + rng.below(page_count / 4), _ => Wish {
        kind: Kind.all[rng.below(2)],
        pages: 1 + rng.below([1, 2, 6, 32][rng.below(4)]),
        color: rng.below(3) == 0,
        opens_facing: rng.below(2) == 0,
        pin: draw_pin(edit rng, page_count),
      })
    },
  )
}

// The named pins come first, so that it's the numbered ones that are refused if they clash.
test "the plan matches the model with both covers pinned by name, at every page count" {
  expect_match_at_every_page_count(
    rng => rng.below(2) == 0,
    (rng, page_count) => {
      covers = Cover.all.map(cover => Wish {
        kind: Kind.all[rng.below(2)],
        pages: 1,
        color: rng.below(2) == 0,
        pin: :cover(cover),
      })

      covers + List.filled_by(page_count / 2, _ => Wish {
        kind: :feature,
        pages: 1 + rng.below([1, 2, 6][rng.below(3)]),
        color: rng.below(4) == 0,
        pin: if rng.below(8) == 0 { :page(page_count - rng.below(4)) } else { none },
      })
    },
  )
}

// Cuts the item by this many pages, as its editor would, and returns its status in the new plan.
fn status_once_cut(take booklet: Booklet, id: Str, cut: Int) -> Status {
  details = booklet.get(id).details
  booklet.revise(id, Details { ..details, pages: details.pages - cut })
  (Plan.of(booklet).items.first_where(each => each.id == id) else panic("it's gone")).status
}

// This needs no model, since it makes each cut and looks at the plan.
test "short_by is the smallest cut that gets a feature pages in its turn" {
  var rng = random.new(each(0..400))
  sheet_count = 1 + rng.below(6)
  colors = folded(sheet_count).filter(_ => rng.below(3) == 0)
  wishes = List.filled_by(2 + rng.below(4 * sheet_count), _ => if rng.below(3) == 0 {
    Wish {
      kind: :advertisement,
      pages: 1,
      color: false,
      pin: :page(1 + rng.below(4 * sheet_count)),
    }
  } else {
    Wish {
      kind: Kind.all[rng.below(2)],
      pages: 1 + rng.below([2, 8, 32][rng.below(3)]),
      color: rng.below(2) == 0,
      pin: none,
      opens_facing: rng.below(2) == 0,
    }
  })

  booklet = booklet_of(sheet_count, colors, wishes)
  for listed in Plan.of(booklet).waiting {
    short_by = listed.short_by else continue
    for cut in 1..=short_by {
      has_turn = status_once_cut(booklet, listed.id, cut) is :in_order | :moved_for_color
      expect has_turn == (cut == short_by)
    }
  }
}
