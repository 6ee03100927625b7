// How a long list is asked for and sent, a page at a time. A page's `next` is a cursor, which names
// the last entry shown.
import error
import url
import server/http
import ./ids { Name }

pub type PageSize = Int where 1 <= it <= 500

// `from` is the `next` of the page before, or none for the first page.
pub data Wanted<Cursor> { from: Cursor? = none, limit: PageSize = 100 }
pub Wanted<Cursor: FromText + http.Query> is http.Query

// How many entries to look for. The one that doesn't fit shows that there's another page.
pub fn Wanted.count_to_find(self) -> Size { @limit + 1 }

// Returns the page and its `next`. `found` has the entries after `from`, in order, and at least
// `count_to_find` of them if there are that many.
pub fn Wanted.page_of<Cursor: Shown, Entry: Owned>(
  self,
  take found: List<Entry>,
  cursor_of: fn(Entry) -> Cursor,
) -> (List<Entry>, Text?) {
  if found.size <= @limit { return (found, none) }
  found.truncate(@limit)
  next = "{cursor_of(found[@limit - 1])}"
  (found, next)
}

// `filters` are the list's own parameters. The server would ignore any other, so a misspelt one
// would seem to have worked.
pub fn refuse_other_parameters(request: http.Request, filters: [Str]) {
  (_, query) = request.target().cut('?')
  for parameter in url.parse_query(query else "") {
    if parameter.name is not "from" | "limit" and not filters.has(parameter.name) {
      fail error.with_field(error.bad_request("this list has no such parameter"), parameter.name)
    }
  }
}

// The cursor for a list that's in order of id.
pub data After { id: Text }

pub After is Shown {
  fn text(self) -> Text { "after.{@id}" }
}

pub After is FromText {
  misfit = "must be the `next` of the page before"
  fn read(text: Str) -> After? { After { id: try Name.of(try text.strip_prefix("after.")) } }
}

pub type WantedIds = Wanted<After>

// The page has only ids that come after this one.
pub fn last_id(wanted: WantedIds) -> Text { wanted.from?.id else "" }
