// A feature or an advertisement.
import json { Json }

pub type Kind = feature | advertisement
pub Kind is Json

pub type Title = Text where 1 <= it.char_count() <= 200

// An item of two pages is a spread.
pub type Length = Int where 1 <= it <= 2

// The parts of an item that its desk can change.
pub data Details { title: Title, pages: Length = 1 }
pub Details is Json

pub data Item { id: Text, kind: Kind, details: Details }
