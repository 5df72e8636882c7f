// What the staff have asked for. Where each item lands is worked out from this, and isn't stored.
import server/store
import ./paper { Paper }

pub type Booklet { pub paper: Paper = Paper() }
pub Booklet is store.Row

pub fn Booklet.new() -> Booklet { Booklet {} }
