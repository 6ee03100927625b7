// What the operator sees of the stations: one in full, or a list that shows which of them hold up
// withdrawals.
import error
import json { Json }
import server/http { Request }
import server/verbs { Verbs }
import ./access { AsOperator }
import ./local_list { Batch, Capacity }
import ./paging
import ./state { database, State }

pub fn add_routes(edit router: http.Router<Text>) {
  router.read("GET /stations/:id", show)
  router.read("GET /stations", list_stations)
}

pub data StationView {
  id: Text,
  capacity: Int,
  pending_capacity: Capacity??,  // left out if there's none
  batch_limit: Int,
  confirmed_version: Int,
  holds: List<Text>,
  in_doubt: List<Text>,
  unconfirmed: Batch?,
  must_wipe: Bool,
  retired_at: Moment?,
  replaced_by: Text?,
}

StationView is Json { writes_null = true }

fn show(_: AsOperator, request: Request, id: Str) -> StationView {
  database.read(request, state => view(state, id))
}

pub fn view(state: State, id: Str) -> StationView {
  (list, must_wipe) = (error.found(state.lists.get(id)), state.marks.has(id))
  retirement = state.retired.get(id)
  sure = if must_wipe { Set<Text>() } else { list.surely_holds }
  StationView {
    id,
    capacity: list.capacity,
    pending_capacity: list.pending_capacity.map(pending => some(pending)),
    batch_limit: list.batch_limit,
    confirmed_version: list.confirmed_version,
    holds: sure.keys().sorted(),
    in_doubt: list.might_hold.difference(sure).keys().sorted(),
    unconfirmed: if must_wipe { none } else { list.unconfirmed },
    must_wipe,
    retired_at: retirement?.at,
    replaced_by: retirement?.replaced_by,
  }
}

data Filter { behind_since: Moment? }
Filter is http.Query { null_is_none = false }

data Entry {
  id: Text,
  must_wipe: Bool,
  retired_at: Moment?,
  blocked_cards: Int,
  blocked_since: Moment?,
}

Entry is Json { writes_null = true }

data Page { stations: List<Entry>, next: Text? }
Page is Json { writes_null = true }

fn list_stations(
  _: AsOperator,
  request: Request,
  filter: Filter,
  wanted: paging.WantedIds,
) -> Page {
  paging.refuse_other_parameters(request, filters: ["behind_since"])
  database.read(request, state => page(state, filter.behind_since, wanted))
}

fn page(state: State, behind_since: Moment?, wanted: paging.WantedIds) -> Page {
  last = paging.last_id(wanted)
  count = wanted.count_to_find()
  found = match behind_since {
    none => state.lists.all().after(last).limit(count).keys()
    some(time) => first_behind(state, time, last, count)
  }

  (ids, next) = wanted.page_of(found, id => paging.After { id })
  Page { stations: ids.map(id => entry(state, id)), next }
}

// Returns the first `count` stations after `last` that are marked, or might hold a card that was
// blocked by `time`. It starts from those cards, so that it needn't read every station's list.
fn first_behind(state: State, time: Moment, last: Str, count: Size) -> List<Text> {
  var found = Set.of(state.marks.all().after(last).limit(count).keys())
  for card in state.cards.all_by(it => it.blocked_at).through(time) {
    holders = state.lists.all_with_key(it => it.might_hold, card.key())
    found.extend(holders.after(last).limit(count).keys())
  }

  found.keys().sorted().first_items(count)
}

fn entry(state: State, id: Str) -> Entry {
  blocks = state.list_of(id).might_hold.keys().filter_map(card => state.cards.get(card)?.blocked_at)
  Entry {
    id,
    must_wipe: state.marks.has(id),
    retired_at: state.retired.get(id)?.at,
    blocked_cards: blocks.size,
    blocked_since: blocks.min(),
  }
}
