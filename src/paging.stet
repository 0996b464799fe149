// The query of a list that's sent in pages.
import server/http

pub type PageSize = Int where 1 <= it <= 200

// `cursor` is the `next` of the page before.
pub data PageQuery { cursor: Text = "", limit: PageSize = 50 }
pub PageQuery is http.Query
