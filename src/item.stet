// A feature or an advertisement.
import json { Json }
import server/store
import ./paper { Page, PageCount }

pub type Kind = feature | advertisement
pub Kind is Json

pub type Title = Text where 1 <= it.char_count() <= 200

// An item of two pages is a spread, and one of more is a long feature.
pub type Length = Int where 1 <= it <= 32

pub const max_advertisement_pages = 2

pub type Cover = back_cover | inside_back_cover

// Where an item has to start. In JSON it's a page's number or a cover's name.
pub type Pin = page(Page) | cover(Cover)
pub Pin is Json { tag = :untagged }

pub fn Pin.page_in(self, page_count: PageCount) -> Page {
  match self {
    :page(page) => page
    :cover(:back_cover) => page_count
    :cover(:inside_back_cover) => page_count - 1
  }
}

// The parts of an item that its desk can change.
pub data Details {
  title: Title,
  pages: Length = 1,
  color: Bool = false,
  pin: Pin? = none,
  opens_facing: Bool = false,  // kept on any item, but it matters only for a long feature
}
  where not (pages == 2 and pin is some(:page(page)) and page % 2 == 1),
    "must pin a spread to an even page, which is on the left",
    not (pages > 2 and opens_facing and pin is some(:page(page)) and page % 2 == 1),
    "must pin a feature that opens facing to an even page, which is on the left",
    not (pages > 1 and pin is some(:cover(_))), "must have one page to be pinned to a cover by name"

pub Details is Json

pub Details is store.Row {
  version = 2

  fn upgrade(take old: DetailsV1) -> Details {
    claim result.title == old.title and result.pages == old.pages and result.color == old.color
    claim result.opens_facing == old.opens_facing
    claim match result.pin {
      some(pin) => pin is :page(page) and old.pin == page
      none => old.pin is none
    }

    Details {
      title: old.title,
      pages: old.pages,
      color: old.color,
      pin: old.pin.map(page => Pin.page(page)),
      opens_facing: old.opens_facing,
    }
  }
}

// Details as they were saved when a pin could only be a number.
data DetailsV1 {
  title: Title,
  pages: Length = 1,
  color: Bool = false,
  pin: Page? = none,
  opens_facing: Bool = false,
}
  where not (pages == 2 and pin is some(page) and page % 2 == 1),
    "must pin a spread to an even page, which is on the left",
    not (pages > 2 and opens_facing and pin is some(page) and page % 2 == 1),
    "must pin a feature that opens facing to an even page, which is on the left"

pub DetailsV1 is store.Row

pub data Item { id: Text, kind: Kind, details: Details }
  where kind is :feature or details.pages <= max_advertisement_pages

// Whether its first two pages have to face each other.
pub spec fn Details.needs_facing_pair(self) -> Bool {
  @pages == 2 or (@pages >= 3 and @opens_facing)
}

// Returns the page that it has to start on in a booklet of this size, if it's pinned.
pub fn Details.pinned_page(self, page_count: PageCount) -> Page? { (try @pin).page_in(page_count) }

spec fn Details.is_pinned_to(self, page: Int, page_count: PageCount) -> Bool {
  @pinned_page(page_count) is some(pin) and pin <= page < pin + @pages
}

// Returns whether both are pinned, and want the same page in a booklet of this size.
pub fn Details.clashes_with(self, other: Details, page_count: PageCount) -> Bool {
  claim result
    == (@pinned_page(page_count) is some(pin)
      and any page in pin..pin + @pages { other.is_pinned_to(page, page_count) })

  // If they overlap, they both want the later of the two pins.
  prove if @pinned_page(page_count) is some(mine)
      and other.pinned_page(page_count) is some(theirs)
      and mine < theirs + other.pages
      and theirs < mine + @pages {
    other.is_pinned_to(max(mine, theirs), page_count)
  }

  @pinned_page(page_count) is some(mine)
    and other.pinned_page(page_count) is some(theirs)
    and mine < theirs + other.pages
    and theirs < mine + @pages
}
