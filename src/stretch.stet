// The part of a pipeline that a request asks about, and how much of it goes in one reply.
import error
import server/http
import ./survey { Chainage, max_chainage }

// Both ends are included. One that's left out is that end of the pipeline.
pub data Stretch is http.Query { from_m: Chainage = -max_chainage, to_m: Chainage = max_chainage }

pub spec fn Stretch.contains(self, chainage: Chainage) -> Bool { @from_m <= chainage <= @to_m }

// A backward stretch is refused, since its empty list would read as "nothing to dig".
pub fn Stretch.check_direction(self) { error.check(@from_m <= @to_m, "from_m can't be past to_m") }

pub const max_page_size = 100_000

pub type LongPageSize = Int where 1 <= it <= max_page_size
pub data LongPaging is http.Query { cursor: Text = "", limit: LongPageSize = max_page_size }
