// What several routes read and send in the same way.
import server/http

pub type PageSize = Int where 1 <= it <= 200

pub data PageWanted is http.Query { cursor: Text = "", limit: PageSize = 50 }
