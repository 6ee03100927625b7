import server/scenarios { Reply, wait }
import ./local_list { LocalList }
import ./scene {
  block_time, call_block, issuer_with_cards, new_station, operator, station_holding,
  stations_behind, sync_from, visit, with_server,
}
import ./state { Card }

test "a station is behind until it has confirmed a blocked card's removal" with scenarios {
  with_server(() => {
    issuer = issuer_with_cards("i", ["A", "B"])
    (u, _, _) = (new_station("u"), station_holding("s", ["A", "B"]), new_station("t"))
    _ = visit(u, ["A"])
    _ = sync_from(u, 0)
    at = block_time(call_block(issuer, "A"))
    wait(1s)
    _ = call_block(issuer, "B")

    all = operator().get("/stations")
    entries = json.decode<Page>(all.body).stations
    expect entries.map(it => (it.id, it.blocked_cards, it.blocked_since))
      == [("s", 2, some(at)), ("t", 0, none), ("u", 1, some(at))]
    expect all.json_at("next") == "null"
    expect all.json_at("stations.1")
      == `{"id":"t","must_wipe":false,"retired_at":null,"blocked_cards":0,"blocked_since":null}`

    first = operator().get("/stations?behind_since={at}&limit=1")
    expect json.decode<Page>(first.body).stations == [entries[0]]
    second = operator().get("/stations?behind_since={at}&limit=1&from={first.text_at("next")}")
    expect json.decode<Page>(second.body) == Page { stations: [entries[2]], next: none }
    expect stations_behind(at - 1s).is_empty()

    expect sync_from(u, 1).json_at("changes") == `[{"remove":"A"}]`
    expect stations_behind(at) == ["s", "u"]
    _ = sync_from(u, 2)
    expect stations_behind(at) == ["s"]
  })
}

test "a time, a limit or a cursor that can't be read gets 400" with scenarios {
  with_server(() => {
    _ = new_station("s")
    for query in ["behind_since=x", "behind_since=", "limit=0", "limit=501", "from=unreadable"] {
      expect operator().get("/stations?{query}").status() == 400
    }

    for time in ["0000-01-01T00:00:00%2B23:59", "9999-12-31T23:59:59-23:59"] {
      expect operator().get("/stations?behind_since={time}").body == `{"stations":[],"next":null}`
    }
  })
}

// The cards 0 and 1 are blocked at the same time, 2 a second earlier, 3 a second later, and 4
// never.
const block_seconds: List<Int?> = [2, 2, 1, 3, none]

type CardNumber = Int where 0 <= it <= 4
data Unit { cards: List<CardNumber>, is_marked: Bool }
type Units = List<Unit> where it.size <= 12

test "the pages are full, and add up to the stations that are behind" (units: Units) {
  var state = State {}, entries = List<Entry>()
  blocks = block_seconds.map(seconds => seconds.map(it => Moment.from_seconds(it)))
  for number, blocked_at in blocks {
    card = Card { issuer: "i", original: "{number}", added_at: Moment.epoch(), blocked_at }
    state.cards.insert("{number}", card)
  }

  for number, unit in units {
    (id, cards) = ("s".repeat(number + 1), Set.of(unit.cards).keys())
    var local = LocalList(5, 5)
    _ = local.next_batch(cards.map(card => "{card}"), Set())
    state.lists.insert(id, local)
    if unit.is_marked { state.marks.insert(id, "code") }
    times = cards.filter_map(card => blocks[card]).sorted()
    entries.push(Entry {
      id,
      must_wipe: unit.is_marked,
      retired_at: none,
      blocked_cards: times.size,
      blocked_since: times.first(),
    })
  }

  for limit in [1, 2, 3, 500] {
    expect every_page(state, none, limit) == entries
    for seconds in 0..=4 {
      time = Moment.from_seconds(seconds)
      expect every_page(state, time, limit)
        == entries.filter(it => it.must_wipe or (it.blocked_since is some(since) and since <= time))
    }
  }
}

fn every_page(state: State, behind_since: Moment?, limit: paging.PageSize) -> List<Entry> {
  var listed = List<Entry>(), from = ""
  loop {
    Page { stations, next } =
      page(state, behind_since, paging.Wanted { from: paging.After.read(from), limit })
    expect stations.size <= limit and (from == "" or stations.size > 0)
    listed.extend(stations)
    from = next else return listed
    expect stations.size == limit
  }
}
