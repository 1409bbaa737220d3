// The query that asks for one page of a list. `from` is the `next` of the page before.
import server/http

pub type PageSize = Int where 1 <= it <= 200
pub data Wanted is http.Query { from: Text = "", limit: PageSize = 50 }
