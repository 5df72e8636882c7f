// The sheets of a booklet, which are nested and folded once, and the pages that each one carries.
// Pages count from 1. So do sheets, starting with the cover.
import json { Json }
import server/store

pub const max_pages = 512

pub type Page = Int where 1 <= it <= max_pages

pub type PageCount = Int
  where 4 <= it <= max_pages and it % 4 == 0, "must be a multiple of 4, from 4 to 512"

// The outside of a sheet faces the cover, and the inside faces the middle of the booklet.
pub type Side = outside | inside
pub Side is Json

pub data SheetSide { sheet: Int, side: Side }

data Sheet { is_color_outside: Bool = false, is_color_inside: Bool = false }

pub type Paper { sheets: List<Sheet> = [Sheet {}] } where 1 <= sheets.size <= max_pages / 4
pub Paper is store.Row

// One sheet, in black and white.
pub fn Paper.new() -> Paper { Paper {} }

pub fn Paper.sheet_count(self) -> Size { @sheets.size }

pub fn Paper.page_count(self) -> PageCount {
  claim result % 4 == 0 and result == 4 * @sheet_count()

  4 * @sheets.size
}

pub fn Paper.has(self, place: SheetSide) -> Bool { 1 <= place.sheet <= @sheets.size }

// Returns the left and the right page of a side, as it lies flat.
pub fn Paper.pages_on(self, place: SheetSide) -> (Page, Page) {
  require @has(place)
  claim result.0 % 2 == 0 and result.0 + result.1 == @page_count() + 1

  front = 2 * place.sheet - 1
  back = @page_count() + 1 - front
  match place.side {
    :outside => (back, front)
    :inside => (front + 1, back - 1)
  }
}

pub fn Paper.side_with(self, page: Page) -> SheetSide {
  require page <= @page_count()
  claim @has(result) and (@pages_on(result).0 == page or @pages_on(result).1 == page)

  from_cover = min(page, @page_count() + 1 - page)
  SheetSide {
    sheet: (from_cover + 1) / 2,
    side: if from_cover % 2 == 1 { :outside } else { :inside },
  }
}

// Together with the claim on `side_with`, this says that a page is on exactly one side.
pub proof fn no_page_is_on_two_sides(paper: Paper, place: SheetSide) {
  require paper.has(place)
  claim paper.side_with(paper.pages_on(place).0) == place
  claim paper.side_with(paper.pages_on(place).1) == place
}

// Whoever turns a right-hand page sees the other side of the same sheet.
pub proof fn pages_are_back_to_back(paper: Paper, page: Page) {
  require page % 2 == 1 and page < paper.page_count()
  claim paper.side_with(page).sheet == paper.side_with(page + 1).sheet
  claim paper.side_with(page).side != paper.side_with(page + 1).side
}

pub fn Paper.is_color_side(self, place: SheetSide) -> Bool {
  require @has(place)

  sheet = @sheets[place.sheet - 1]
  match place.side {
    :outside => sheet.is_color_outside
    :inside => sheet.is_color_inside
  }
}

pub fn Paper.is_color_page(self, page: Page) -> Bool {
  require page <= @page_count()

  @is_color_side(@side_with(page))
}

// Whether the sheets, and the color of every other side, are as they were.
pub spec fn Paper.differs_only_on(self, was: Paper, place: SheetSide) -> Bool {
  @sheet_count() == was.sheet_count() and every other: SheetSide {
    if @has(other) and other != place { @is_color_side(other) == was.is_color_side(other) }
  }
}

// Whether each side has the color that it had, and any new one is black and white.
pub spec fn Paper.keeps_colors_of(self, was: Paper) -> Bool {
  every place: SheetSide {
    if @has(place) {
      @is_color_side(place) == (was.has(place) and was.is_color_side(place))
    }
  }
}

pub fn Paper.set_color(edit self, place: SheetSide, is_color: Bool) {
  require @has(place)
  claim @differs_only_on(old self, place) and @is_color_side(place) == is_color

  edit sheet = @sheets[place.sheet - 1]
  match place.side {
    :outside => sheet.is_color_outside = is_color
    :inside => sheet.is_color_inside = is_color
  }
}

// Adds black-and-white sheets in the middle of the booklet, or takes sheets out there.
pub fn Paper.resize(edit self, page_count: PageCount) {
  claim @page_count() == page_count and @keeps_colors_of(old self)

  @sheets = List.filled_by(page_count / 4, at => @sheets.get(at) else Sheet {})
}
