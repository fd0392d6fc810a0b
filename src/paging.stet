// The query that every list takes. `from` is the `next` of the page before.
import server/http

type PageSize = Int where 1 <= it <= 200

pub data PageQuery { from: Text = "", limit: PageSize = 50 }
pub PageQuery is http.Query
