// The query of a manager's list. `from` is the `next` of the reply before.
import server/http

pub type PageSize = Int where 1 <= it <= 200
pub data Paging is http.Query { from: Text = "", limit: PageSize = 50 }
