// What a request for a long list may ask for.
import server/http

pub type PageSize = Int where 1 <= it <= 200

// `cursor` is the previous page's `next`.
pub data Paging is http.Query { cursor: Text = "", limit: PageSize = 50 }
