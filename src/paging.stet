// What the lists have in common.
import server/http
import ./layers { Name }

pub type PageSize = Int where 1 <= it <= 200
pub data Wanted is http.Query { from: Text = "", limit: PageSize = 50 }

// For a list of records that can be narrowed to one host.
pub data OfHost is http.Query { host: Name?, from: Text = "", limit: PageSize = 50 }
