// What routes of several kinds take and give.
import json { Json }
import sql { Row }
import server/owned

// A request's body may have this many bytes, unless its route takes a batch.
pub const usual_body = 64 << 10
pub const largest_body = 1 << 20

// An account's, a court's or an area's.
pub type Name = Text where 1 <= it.char_count() <= 100

// Reads a list's `after` and `limit` from the query string.
pub type Paging = owned.Wanted<500>

// The reply to adding an account or a court.
pub data Added { id: Int }
pub Added is Json
pub Added is Row
