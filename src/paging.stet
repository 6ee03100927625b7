// How a long list is asked for and sent, a page at a time.
import error
import url
import server/http
import ./ids { Name }

pub type PageSize = Int where 1 <= it <= 500

// `from` is the `next` of the page before, or none for the first page.
pub data Wanted<Cursor> { from: Cursor? = none, limit: PageSize = 100 }
pub Wanted<Cursor: FromText + http.Query> is http.Query

// `filters` are the list's own parameters. The server would ignore any other, so a misspelt one
// would seem to have worked.
pub fn refuse_other_parameters(request: http.Request, filters: [Str]) {
  (_, query) = request.target().cut('?')
  for parameter in url.parse_query(query else "") {
    if parameter.name is not "from" | "limit" and not filters.has(parameter.name) {
      fail error.with_field(error.bad_request("this list has no such parameter"), parameter.name)
    }
  }
}

// The rest is for a list of ids that's drawn from two tables, and so can't use either one's cursor.

pub data After { id: Text }

pub After is Shown {
  fn text(self) -> Text { "after.{@id}" }
}

pub After is FromText {
  misfit = "must be the `next` of the page before"
  fn read(text: Str) -> After? { After { id: try Name.of(try text.strip_prefix("after.")) } }
}

pub type WantedIds = Wanted<After>

// The page has only ids that come after this one.
pub fn last_id(wanted: WantedIds) -> Text { wanted.from?.id else "" }

// Returns the page and its `next`. `ids` are those after `last_id`, in order. It needs one more
// than the page has room for, if there are that many.
pub fn Wanted.page_of(self, take ids: List<Text>) -> (List<Text>, Text?) {
  if ids.size <= @limit { return (ids, none) }
  ids.truncate(@limit)
  next = After { id: ids[@limit - 1] }.text()
  (ids, next)
}
