import runtime
import tasks
import server/scenarios { count_writes_containing, day, kill, start, wait }
import ./scene {
  call_block, call_replace_card, issuer_with_cards, new_station, operator, station_holding,
  sync_from, sync_wiped, visit, with_server,
}

with scenarios

test "a station gets its best visitors in batches, each against the version that it confirmed" {
  with_server(() => {
    _ = issuer_with_cards("laadpas", ["A", "B", "C"])
    delft = new_station("delft", capacity: 2, batch_limit: 1)
    _ = visit(delft, ["A", "B", "C", "C"])
    expect sync_from(delft, 0).body == `{"base_version":0,"version":1,"changes":[{"add":"C"}]}`
    expect sync_from(delft, 1).body == `{"base_version":1,"version":2,"changes":[{"add":"A"}]}`

    kill()
    start([])
    shown = operator().get("/stations/delft")
    expect shown.json_at("holds") == `["C"]` and shown.json_at("in_doubt") == `["A"]`
    expect sync_from(delft, 1).body == `{"base_version":1,"version":2,"changes":[{"add":"A"}]}`
    expect sync_from(delft, 2).body == `{"base_version":2,"version":2,"changes":[]}`
    expect sync_from(delft, 1).text_at("error") == "unknown_version"
    expect sync_from(delft, 0).body == `{"base_version":0,"version":3,"changes":[{"add":"C"}]}`
  })
}

test "a replaced card makes room for its replacement" {
  with_server(() => {
    issuer = issuer_with_cards("laadpas", ["A", "B"])
    delft = station_holding("delft", ["A", "B"])
    _ = call_replace_card(issuer, "B", "C")
    expect sync_from(delft, 1).json_at("changes") == `[{"remove":"B"},{"add":"C"}]`
  })
}

test "a replacement keeps the original card's place in a tie" {
  with_server(() => {
    (issuer, s) = (issuer_with_cards("i", ["A", "B", "C"]), new_station("s"))
    at = Clock.now() - 1h
    for card in ["A", "B"] { _ = visit(s, [card], at) }
    _ = call_replace_card(issuer, "A", "Z")
    expect sync_from(s, 0).json_at("changes") == `[{"add":"Z"},{"add":"B"}]`
  })
}

test "a station that isn't marked may send any text as a wipe code, but nothing else" {
  with_server(() => {
    s = new_station("s")
    expect sync_wiped(s, "7").status() == 200
    expect s.post("/sync", `{"version":0,"wiped":7}`).status() == 400
  })
}

test "a retry never gets a batch from before a block, even with the same idempotency key" {
  with_server(() => {
    issuer = issuer_with_cards("laadpas", ["A", "B"])
    delft = station_holding("delft", ["A"])
    _ = visit(delft, ["B", "B"])
    retrying = delft.with_header("idempotency-key", "key")
    expect sync_from(retrying, 1).json_at("changes") == `[{"remove":"A"},{"add":"B"}]`
    _ = call_block(issuer, "B")
    expect sync_from(retrying, 1).json_at("changes") == `[{"remove":"B"},{"add":"A"}]`
  })
}

test "a card leaves the list after 90 days away" {
  with_server(() => {
    _ = issuer_with_cards("laadpas", ["A"])
    delft = station_holding("delft", ["A"])
    wait(day * 89)
    expect sync_from(delft, 1).json_at("changes") == "[]"
    wait(day)
    expect sync_from(delft, 1).json_at("changes") == `[{"remove":"A"}]`
  })
}

test "a confirmation that races a late request and a block withdraws only what was removed" {
  with_server(() => {
    issuer = issuer_with_cards("laadpas", ["A", "B"])
    delft = station_holding("delft", ["A", "B"])
    _ = call_block(issuer, "A")
    expect sync_from(delft, 1).body == `{"base_version":1,"version":2,"changes":[{"remove":"A"}]}`

    late = each(0, 1, 2)
    replies = simulate(only: [], () => tasks.map_index(3, i => match i {
      0 => sync_from(delft, 2)
      1 => sync_from(delft, late)
      else => call_block(issuer, "B")
    }))

    expect replies[0].status() == 200 and replies[2].text_at("status") == "blocked"
    expect replies[1].status() == 200 or (late == 1 and replies[1].status() == 409)
    expect issuer.get("/cards/B").text_at("status") == "blocked"

    last = sync_from(delft, 2)
    expect last.json_at("changes").contains(`{"remove":"B"}`) and not last.contains("add")
    expect sync_from(delft, last.int_at("version")).json_at("changes") == "[]"
    for card in ["A", "B"] {
      expect issuer.get("/cards/{card}").text_at("status") == "withdrawn"
    }
  })
}

test "a sync with no news doesn't write the list again" {
  with_server(() => {
    _ = issuer_with_cards("laadpas", ["REGULAR"])
    delft = station_holding("delft", ["REGULAR"])
    writes = count_writes_containing("REGULAR")
    expect sync_from(delft, 1).json_at("changes") == "[]"
    expect writes > 0 and count_writes_containing("REGULAR") == writes
  })
}

test "whatever fails as a sync is sent twice at once, neither gets the batch until it's saved" {
  with_server(() => {
    issuer = issuer_with_cards("laadpas", ["A", "B"])
    delft = station_holding("delft", ["A"])
    _ = visit(delft, ["B", "B"])
    replies = simulate(() => tasks.map_index(2, _ => sync_from(delft, 1)))
    if replies.any(reply => reply.end is :status(200)) {
      expect issuer.get("/cards/B/stations").json_at("stations") == `["delft"]`
    }
  })
}

test "a blocked card comes off a list though the store has no room for the new visitors" {
  with_server(() => {
    newcomers = List.filled_by(19, i => i.zero_pad(36))
    issuer = issuer_with_cards("laadpas", ["A"])
    _ = issuer_with_cards("rival", newcomers.map(id => id[..]))
    delft = new_station("delft", capacity: 300)
    _ = visit(delft, ["A"])
    expect sync_from(delft, 0).json_at("changes") == `[{"add":"A"}]`
    _ = visit(delft, newcomers.map(id => id[..]))

    runtime.simulate_memory_shortage(true)
    expect issuer.post("/cards", `{"id":"B"}`).status() == 507
    expect call_block(issuer, "A").text_at("status") == "blocked"
    expect sync_from(delft, 1).body == `{"base_version":1,"version":2,"changes":[{"remove":"A"}]}`
    expect sync_from(delft, 2).json_at("changes") == "[]"
    expect issuer.get("/cards/A").text_at("status") == "withdrawn"
    expect sync_from(delft, 2).status() == 507

    runtime.simulate_memory_shortage(false)
    expect sync_from(delft, 2).int_at("changes.size") == 19
  })
}
