// A feature or an advertisement.
import json { Json }
import ./paper { Page }

pub type Kind = feature | advertisement
pub Kind is Json

pub type Title = Text where 1 <= it.char_count() <= 200

// An item of two pages is a spread, and one of more is a long feature.
pub type Length = Int where 1 <= it <= 32
pub type AdvertisementLength = Int where 1 <= it <= 2

// The parts of an item that its desk can change. `pin` is the page that it has to start on.
pub data Details {
  title: Title,
  pages: Length = 1,
  color: Bool = false,
  pin: Page? = none,
  opens_facing: Bool = false,  // kept on any item, but it matters only for a long feature
}
  where not (pages == 2 and pin is some(page) and page % 2 == 1),
    "must pin a spread to an even page, which is on the left",
    not (pages > 2 and opens_facing and pin is some(page) and page % 2 == 1),
    "must pin a feature that opens facing to an even page, which is on the left"

pub Details is Json

pub data Item { id: Text, kind: Kind, details: Details }
  where kind is :feature or details.pages <= 2

// Whether its first two pages have to face each other.
pub spec fn Details.needs_facing_pair(self) -> Bool {
  @pages == 2 or (@pages >= 3 and @opens_facing)
}

spec fn Details.is_pinned_to(self, page: Int) -> Bool {
  @pin is some(pin) and pin <= page < pin + @pages
}

// Returns whether both are pinned, and want the same page.
pub fn Details.clashes_with(self, other: Details) -> Bool {
  claim result == (@pin is some(pin) and any page in pin..pin + @pages { other.is_pinned_to(page) })

  // If they overlap, they both want the later of the two pins.
  prove if @pin is some(mine)
      and other.pin is some(theirs)
      and mine < theirs + other.pages
      and theirs < mine + @pages {
    other.is_pinned_to(max(mine, theirs))
  }

  @pin is some(mine)
    and other.pin is some(theirs)
    and mine < theirs + other.pages
    and theirs < mine + @pages
}
