// What a caller sends for one page of a list that's in order of time.
import server/http
import ./terms { Time }

pub type PageSize = Int where 1 <= it <= 200
pub data Wanted is http.Query { from: Time?, cursor: Text = "", limit: PageSize = 50 }
