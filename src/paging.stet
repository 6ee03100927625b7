// How a long list is asked for and sent, a page at a time.
import server/http

pub type PageSize = Int where 1 <= it <= 500

// `from` is the `next` of the page before.
pub data Wanted is http.Query { from: Text = "", limit: PageSize = 100 }
