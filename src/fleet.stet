// The operator's list of stations, which shows those that hold up withdrawals.
import json { Json }
import server/http { Request }
import server/verbs { Verbs }
import ./access { AsOperator }
import ./paging
import ./state { database, State }

pub fn add_routes(edit router: http.Router<Text>) { router.read("GET /stations", list) }

data Filter { behind_since: Moment? }
Filter is http.Query { null_is_none = false }

data Entry {
  id: Text,
  must_wipe: Bool,
  retired_at: Moment?,
  blocked_cards: Int,
  blocked_since: Moment?,
}

Entry is Json { writes_null = true }

data Page { stations: List<Entry>, next: Text? }
Page is Json { writes_null = true }

fn list(_: AsOperator, request: Request, filter: Filter, wanted: paging.WantedIds) -> Page {
  paging.refuse_other_parameters(request, filters: ["behind_since"])
  database.read(request, state => page(state, filter.behind_since, wanted))
}

fn page(state: State, behind_since: Moment?, wanted: paging.WantedIds) -> Page {
  last = paging.last_id(wanted)
  count = wanted.count_to_find()
  found = match behind_since {
    none => state.lists.all().after(last).limit(count).keys()
    some(time) => first_behind(state, time, last, count)
  }

  (ids, next) = wanted.page_of(found, id => paging.After { id })
  Page { stations: ids.map(id => entry(state, id)), next }
}

// Returns the first `count` stations after `last` that are marked, or might hold a card that was
// blocked by `time`. It starts from those cards, so that it needn't read every station's list.
fn first_behind(state: State, time: Moment, last: Str, count: Size) -> List<Text> {
  var found = Set.of(state.marks.all().after(last).limit(count).keys())
  for card in state.cards.all_by(it => it.blocked_at).through(time) {
    holders = state.lists.all_with_key(it => it.might_hold, card.key())
    found.extend(holders.after(last).limit(count).keys())
  }

  found.keys().sorted().first_items(count)
}

fn entry(state: State, id: Str) -> Entry {
  blocks = state.list_of(id).might_hold.keys().filter_map(card => state.cards.get(card)?.blocked_at)
  Entry {
    id,
    must_wipe: state.marks.has(id),
    retired_at: state.retired.get(id)?.at,
    blocked_cards: blocks.size,
    blocked_since: blocks.min(),
  }
}
