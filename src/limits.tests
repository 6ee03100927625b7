import tasks
import server/scenarios { Reply, TestClient, count_writes_containing, kill, start }
import ./scene {
  back_up, call_block, call_limits, call_restored, call_retire, code_of, issuer_with_cards,
  new_station, operator, sync_from, sync_wiped, visit, wipe, with_server,
}

with scenarios

// Returns the issuer i, and the station s, whose best cards are A, B, C and D in that order.
fn set_up(capacity: Int = 2, batch_limit: Int = 20) -> (TestClient, TestClient) {
  (issuer, s) =
    (issuer_with_cards("i", ["A", "B", "C", "D"]), new_station("s", capacity, batch_limit))
  _ = visit(s, ["A", "A", "A", "A", "B", "B", "B", "C", "C", "D"])
  (issuer, s)
}

// The same, once s has confirmed a full list as version 1.
fn set_up_full(capacity: Int = 2) -> (TestClient, TestClient) {
  (issuer, s) = set_up(capacity)
  expect sync_from(s, 0).int_at("changes.size") == capacity
  expect sync_from(s, 1).json_at("changes") == "[]"
  (issuer, s)
}

fn show() -> Reply { operator().get("/stations/s") }

data Numbers is Json { capacity: Int, batch_limit: Int, pending_capacity: Int? }

fn shows(reply: Reply, capacity: Int, batch_limit: Int, pending_capacity: Int? = none) -> Bool {
  reply.status() == 200
    and json.decode<Numbers>(reply.body) == Numbers { capacity, batch_limit, pending_capacity }
}

// The version and the changes that a sync gets.
fn batch_from(station: TestClient, version: Int) -> Text {
  reply = sync_from(station, version)
  "{reply.int_at("version")} {reply.json_at("changes")}"
}

test "a higher capacity outlasts a restart, and sending it again changes nothing" {
  with_server(() => {
    (_, s) = set_up_full()
    raised = call_limits("s", `{"capacity":3}`)
    expect shows(raised, 3, 20) and raised.body == show().body and not raised.contains("pending")
    expect raised.int_at("confirmed_version") == 1 and raised.json_at("holds") == `["A","B"]`
    writes = count_writes_containing("B")
    expect call_limits("s", `{"capacity":3}`).body == raised.body
    expect writes > 0 and count_writes_containing("B") == writes

    kill()
    start([])
    expect batch_from(s, 1) == `2 [{"add":"C"}]`
  })
}

test "a new batch limit is used from the next sync" {
  with_server(() => {
    (_, s) = set_up(capacity: 4, batch_limit: 1)
    expect batch_from(s, 0) == `1 [{"add":"A"}]`
    expect shows(call_limits("s", `{"batch_limit":2}`), 4, 2)
    expect batch_from(s, 1) == `2 [{"add":"B"},{"add":"C"}]`
    expect batch_from(s, 2) == `3 [{"add":"D"}]`
  })
}

test "a batch that was sent before the batch limit fell can still be confirmed" {
  with_server(() => {
    (_, s) = (issuer_with_cards("i", ["A", "B", "C"]), new_station("s"))
    at = Clock.now()
    for card in ["A", "B", "C"] { _ = visit(s, [card], at) }
    expect batch_from(s, 0) == `1 [{"add":"A"},{"add":"B"},{"add":"C"}]`
    expect shows(call_limits("s", `{"batch_limit":1}`), 3, 1)
    expect batch_from(s, 1) == "1 []"
    expect show().json_at("holds") == `["A","B","C"]` and show().json_at("in_doubt") == "[]"
  })
}

test "a lower capacity that the list fits is in force at once" {
  with_server(() => {
    (_, s) = set_up(capacity: 2_000)
    expect shows(call_limits("s", `{"capacity":2,"batch_limit":1}`), 2, 1)
    expect batch_from(s, 0) == `1 [{"add":"A"}]`
    expect batch_from(s, 1) == `2 [{"add":"B"}]`
    expect batch_from(s, 2) == "2 []"

    expect shows(call_limits("s", `{"capacity":2000,"batch_limit":2000}`), 2_000, 2_000)
    expect shows(call_limits("s", `{"capacity":2}`), 2, 2_000)
  })
}

test "a blocked card still waits for its station, and goes first" {
  with_server(() => {
    (issuer, s) = set_up_full()
    _ = call_block(issuer, "A")
    expect shows(call_limits("s", `{"capacity":3}`), 3, 20)
    expect issuer.get("/cards/A").text_at("status") == "blocked"
    expect issuer.get("/cards/A/stations").json_at("stations") == `["s"]`
    expect batch_from(s, 1) == `2 [{"remove":"A"},{"add":"C"},{"add":"D"}]`
    _ = sync_from(s, 2)
    expect issuer.get("/cards/A").text_at("status") == "withdrawn"
  })
}

test "a marked station stays marked, with the same code" {
  with_server(() => {
    (_, s) = set_up_full()
    _ = call_restored()
    code = code_of(s, version: 1)
    raised = call_limits("s", `{"capacity":3}`)
    expect shows(raised, 3, 20) and raised.json_at("must_wipe") == "true"
    expect sync_wiped(s, code).json_at("changes") == `[{"add":"A"},{"add":"B"},{"add":"C"}]`
  })
}

test "a refused call changes neither number" {
  with_server(() => {
    (issuer, s) = set_up()
    bad_bodies = [
      `{}`,
      `{"capacity":0}`,
      `{"capacity":2001}`,
      `{"capacity":3,"batch_limit":0}`,
      `{"batch_limit":2001}`,
      `{"capacity":3,"batch_limit":null}`,
      `{"capacity":"3"}`,
      `{"capacity":null,"batch_limit":3}`,
      `{"capacity":3,"batch":3}`,
    ]

    for id in ["s", "i", "nobody", "s".repeat(4_000)] {
      for body in bad_bodies { expect call_limits(id, body).status() == 400 }
      if id != "s" { expect call_limits(id, `{"capacity":3}`).status() == 404 }
    }

    for caller in [issuer, s] {
      expect caller.post("/stations/s/limits", `{"capacity":3}`).status() == 403
    }

    expect shows(show(), 2, 20)

    _ = call_retire("s")
    refusal = call_limits("s", `{"capacity":3}`)
    expect refusal.status() == 410 and refusal.text_at("error") == "station_retired"
    expect call_limits("s", `{}`).status() == 400 and shows(show(), 2, 20)
  })
}

test "a capacity below what the station holds is pending until it has confirmed the removals" {
  with_server(() => {
    (issuer, s) = set_up_full(capacity: 4)
    _ = call_block(issuer, "D")
    lowered = call_limits("s", `{"capacity":2}`)
    expect shows(lowered, 4, 20, pending_capacity: 2) and lowered.int_at("holds.size") == 4
    expect call_limits("s", `{"capacity":2}`).body == lowered.body
    expect shows(call_limits("s", `{"batch_limit":1}`), 4, 1, pending_capacity: 2)

    kill()
    start([])
    expect batch_from(s, 1) == `2 [{"remove":"D"}]`
    expect batch_from(s, 2) == `3 [{"remove":"C"}]`
    expect shows(show(), 4, 1, pending_capacity: 2)
    expect batch_from(s, 3) == "3 []"
    expect shows(show(), 2, 1) and show().json_at("holds") == `["A","B"]`
  })
}

test "cards in doubt keep a capacity pending, and a later one takes its place" {
  with_server(() => {
    (_, s) = set_up(capacity: 3)
    _ = sync_from(s, 0)
    expect shows(call_limits("s", `{"capacity":1}`), 3, 20, pending_capacity: 1)
    expect shows(call_limits("s", `{"capacity":2}`), 3, 20, pending_capacity: 2)
    expect shows(call_limits("s", `{"capacity":3}`), 3, 20)
    expect batch_from(s, 1) == "1 []"
  })
}

test "after a restore, a lower capacity waits for the wipe, though the saved list fits it" {
  with_server(() => {
    (_, s) = set_up()
    backup = back_up()
    _ = call_limits("s", `{"capacity":4}`)
    expect sync_from(s, 0).int_at("changes.size") == 4
    _ = call_limits("s", `{"capacity":1}`)

    backup.restore()
    _ = call_restored()
    _ = call_limits("s", `{"capacity":4}`)
    expect shows(call_limits("s", `{"capacity":1}`), 4, 20, pending_capacity: 1)
    code = code_of(s, version: 1)
    expect shows(show(), 4, 20, pending_capacity: 1)
    expect sync_wiped(s, code).json_at("changes") == `[{"add":"A"}]` and shows(show(), 1, 20)
  })
}

test "a repeated idempotency key doesn't undo a later call, and gets 410 after a retirement" {
  with_server(() => {
    _ = set_up_full()
    retrying = operator().with_header("idempotency-key", "key")
    first = retrying.post("/stations/s/limits", `{"capacity":3}`)
    _ = call_limits("s", `{"capacity":1}`)
    expect retrying.post("/stations/s/limits", `{"capacity":3}`).body == first.body
    expect shows(call_retire("s"), 3, 20, pending_capacity: 1)
    expect retrying.post("/stations/s/limits", `{"capacity":3}`).status() == 410
  })
}

test "whatever fails as two calls race a sync, neither number is lost, and the list fits" {
  with_server(() => {
    (_, s) = set_up(capacity: 4)
    replies = simulate(() => tasks.map_index(3, i => match i {
      0 => call_limits("s", `{"capacity":1}`)
      1 => call_limits("s", `{"batch_limit":3}`)
      else => sync_from(s, 0)
    }))

    saved = json.decode<Numbers>(show().body)
    if replies[0].end is :status(200) { expect (saved.pending_capacity else saved.capacity) == 1 }
    if replies[1].end is :status(200) { expect saved.batch_limit == 3 }
    if replies[2].end is :status(200) { expect replies[2].int_at("changes.size") <= saved.capacity }
  })
}
