// What the rows of a member's files say. The parser makes these, and gather.stet reads them.

must only panic explicitly

import ./income { Source }
import ./item { Item }
import ./problem { Place }

pub type WholeSource = Source where it.basis is :whole_source

pub type Row = whole(WholeSource) | item(Item)

// A member's rows, by file name and then line.
pub type Rows = Map<Place, Row>
