// How a long list is asked for and sent, a page at a time.
import server/http

pub type PageSize = Int where 1 <= it <= 500

// `from` is the `next` of the page before.
pub data Wanted is http.Query { from: Text = "", limit: PageSize = 100 }

// The rest is for a list of ids that's drawn from two tables, and so can't use either one's cursor.

const cursor_prefix = "after."

// The page has only ids that come after this one.
pub fn Wanted.last_id(self) -> Str { @from.strip_prefix(cursor_prefix) else "" }

// Returns the page and its `next`. `ids` are those after `last_id`, in order. It needs one more
// than the page has room for, if there are that many.
pub fn Wanted.page_of(self, take ids: List<Text>) -> (List<Text>, Text?) {
  if ids.size <= @limit { return (ids, none) }
  ids.truncate(@limit)
  next = "{cursor_prefix}{ids[@limit - 1]}"
  (ids, next)
}
