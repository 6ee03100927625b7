import runtime
import server/scenarios { TestClient, move_clock }
import ./scene { charge, issuer_with_cards, new_station, sync_from, visit, with_server }
import ./state { Card }

const now = Moment.from_seconds(1_800_000_000)

// A is active. OLD was blocked a day ago, and NEW took its place.
fn with_cards() -> State {
  var state = State {}
  card = Card { issuer: "laadpas", original: "OLD", added_at: Moment.epoch() }
  state.cards.insert("A", Card { ..card, original: "A" })
  state.cards.insert("OLD", Card { ..card, blocked_at: now - 24h, replaced_by: "NEW" })
  state.cards.insert("NEW", card)
  state
}

fn ago(card: Text, age: Duration) -> ReportedVisit { ReportedVisit { card, at: now - age } }

test "a visit counts once, and only at its own station" {
  var state = with_cards()
  expect record(edit state, "delft", [ago("A", 1h), ago("A", 1h)], now)
    == Receipt { recorded: 1, repeated: 1 }
  expect ranking_at(state, "delft", now) == ["A"]
  expect ranking_at(state, "del", now).is_empty()
}

test "a replacement gets the visits from before the block" {
  var state = with_cards()
  _ = record(edit state, "delft", [ago("A", 1h), ago("OLD", 48h), ago("NEW", 2h)], now)
  expect ranking_at(state, "delft", now) == ["NEW", "A"]
}

test "a visit is ignored if it's stale, in the future, or by a card that's unknown or was blocked" {
  var state = with_cards()
  odd = each(ago("A", 24h * 90), ago("A", -6m), ago("UNKNOWN", 1h), ago("OLD", 24h))
  expect record(edit state, "delft", [odd, ago("A", -5m)], now)
    == Receipt { recorded: 1, ignored: 1 }
}

test "a station at its quota gets room again as its own visits expire" {
  var state = with_cards()
  _ = record(edit state, "breda", [ago("A", 1h)], now)
  _ = record(edit state, "delft", List.filled_by(20_000, i => ago("A", 1h + 1s * i)), now)
  expect record(edit state, "delft", [ago("A", 1m + 1s)], now).recorded == 1
  expect state.visits.count_under("delft") == 20_000

  later = now + 24h * 90 - 1m
  while not delete_some_expired(edit state, "delft", later) {}
  expect record(edit state, "delft", [ago("A", 0s)], later).recorded == 1
  expect state.visits.count_under("delft") == 1 and state.visits.count_under("breda") == 1
}

test "a report is counted before any visit is dropped, and at equal times the lower id goes first" {
  var state = with_cards()
  _ = record(edit state, "delft", List.filled_by(19_999, i => ago("A", 1s * i)), now)

  // NEW and OLD share their credit, so it's their own ids that decide.
  tied = [ago("OLD", 48h), ago("A", 48h), ago("NEW", 48h), ago("A", 48h)]
  expect record(edit state, "delft", tied, now) == Receipt { recorded: 3, repeated: 1 }
  expect state.visits.keys_in(:before(("delft", now - 24h))) == [("delft", now - 48h, "OLD")]
}

test "a new visitor at a busy station takes the place of the oldest" with scenarios {
  with_server(() => {
    _ = issuer_with_cards("laadpas", ["A", "B", "C"])
    delft = new_station("delft", capacity: 3)
    began = Clock.now()
    _ = visit(delft, ["C"], began - 48h)
    for i, cards in List.filled<Str>(19_999, "A").chunks(500).list() {
      expect visit(delft, cards, began - 24h - 500s * i).int_at("recorded") == cards.size
    }

    expect sync_from(delft, 0).json_at("changes") == `[{"add":"A"},{"add":"C"}]`
    expect sync_from(delft, 1).json_at("changes") == "[]"

    expect visit(delft, ["B"]).body == `{"recorded":1,"repeated":0,"ignored":0}`
    expect sync_from(delft, 1).json_at("changes") == `[{"remove":"C"},{"add":"B"}]`
    expect sync_from(delft, 2).json_at("changes") == "[]"
    expect visit(delft, ["C"], began - 48h).int_at("recorded") == 1
    expect sync_from(delft, 2).json_at("changes") == "[]"
  })
}

test "a successor gets every kept visit, with its credit, and no other station's" {
  var state = with_cards(), expected = with_cards()
  kept = [ago("A", 24h * 89), ago("OLD", 48h), ago("NEW", 48h)]
  successor = each("a", "delft2")
  _ = record(edit state, "delft", kept, now)
  _ = record(edit expected, successor, kept, now)
  for neighbor in ["del", "delft-zuid"] {
    _ = record(edit state, neighbor, [ago("A", 1h)], now)
    _ = record(edit expected, neighbor, [ago("A", 1h)], now)
  }

  hand_over(edit state, "delft", successor)
  expect state.visits.size() == 5
    and state.visits.all().to_list() == expected.visits.all().to_list()
}

test "a report deletes a visit only once it has expired" {
  var state = with_cards()
  _ = record(edit state, "delft", [ago("A", 24h * 90 - 1s)], now)
  expect delete_some_expired(edit state, "delft", now + 1s - 1us)
  expect ranking_at(state, "delft", now + 1s - 1us) == ["A"]
  expect delete_some_expired(edit state, "delft", now + 1s + each(0us, 1us))
  expect state.visits.count_under("delft") == 0
}

// Reports `count` visits by A, a second apart and going back from `latest`. Returns how many of
// them the service already had.
fn count_repeated(station: TestClient, count: Size, latest: Moment) -> Int {
  var repeated = 0
  for i, cards in List.filled<Str>(count, "A").chunks(500).list() {
    repeated += visit(station, cards, latest - 500s * i).int_at("repeated")
  }

  repeated
}

type Key = no_key | new_key | repeated_key | reused_key

test "any report deletes just its station's expired visits, whatever the reply is" with scenarios {
  set_time_limit(120s)
  with_server(() => {
    (expired, reported) = (each<Size>(1, 1_001), each<Size>(0, 500))
    (key, is_full) = (each(Key.all), each(false, true))
    _ = issuer_with_cards("laadpas", ["A"])
    (delft, neighbor) = (new_station("delft"), new_station("delft-zuid"))
    began = Clock.now()
    (stale, aging) = (began - 24h * 90 + 1h, began - 24h * 89)
    _ = (count_repeated(delft, expired, stale), count_repeated(delft, 1, aging))
    _ = count_repeated(neighbor, 1, stale)

    sender = if key is :no_key { delft } else { delft.with_header("idempotency-key", "key") }
    cards = List.filled<Str>(reported, "A")
    if key is :repeated_key { _ = visit(sender, cards, began) }
    if key is :reused_key { _ = visit(sender, ["OTHER"], began) }

    move_clock(2h)
    runtime.simulate_memory_shortage(is_full)
    status = visit(sender, cards, began).status()
    expect status == match key {
      :reused_key => 409
      :repeated_key => 200
      :no_key | :new_key => if is_full and reported > 0 { 507 } else { 200 }
    }

    // With the clock put back, a visit that wasn't deleted would count as repeated.
    runtime.simulate_memory_shortage(false)
    move_clock(-2h)
    expect count_repeated(delft, expired, stale) == 0
    expect count_repeated(delft, 1, aging) == 1 and count_repeated(neighbor, 1, stale) == 1
    expect count_repeated(delft, reported, began) == if status == 200 { reported } else { 0 }
  })
}

test "a charge isn't a visit" with scenarios {
  with_server(() => {
    (_, s) = (issuer_with_cards("i", ["A", "B", "C"]), new_station("s"))
    began = Clock.now()
    expect charge(s, "1", "A", began).status() == 201
    expect sync_from(s, 0).body == `{"base_version":0,"version":0,"changes":[]}`
    expect visit(s, ["A"], began).int_at("recorded") == 1
    expect sync_from(s, 0).body == `{"base_version":0,"version":1,"changes":[{"add":"A"}]}`
  })
}

test "a report has up to 500 visits" with scenarios {
  with_server(() => {
    _ = issuer_with_cards("laadpas", ["A"])
    delft = new_station("delft")
    expect visit(delft, List.filled(501, "A")).status() == 400
    expect visit(delft, List.filled(500, "A")).int_at("recorded") == 500
  })
}

test "only stations report visits" with scenarios {
  with_server(() => {
    issuer = issuer_with_cards("laadpas", ["A"])
    expect visit(new_station("delft"), ["A", "B"]).body == `{"recorded":1,"repeated":0,"ignored":1}`
    expect visit(issuer, ["A"]).status() == 403
  })
}

// Each card and time is given as JSON.
fn report_body(visits: [(Str, Str)]) -> Text {
  items = visits.map(((card, at)) => "\{\"card\":{card},\"at\":{at}}").join(",")
  "\{\"visits\":[{items}]}"
}

test "a misread card is ignored, and anything else that's malformed refuses the report"
    with scenarios {
  with_server(() => {
    issuer = issuer_with_cards("laadpas", ["A", "B"])
    delft = new_station("delft")
    at = json.quote("{Clock.now()}")
    expect delft.post("/visits", report_body([(`"A"`, at), (`"04a1ff"`, at), (`""`, at)])).body
      == `{"recorded":1,"repeated":0,"ignored":2}`

    malformed: List<(Str, Str)> = [
      ("7", at),
      ("null", at),
      (`"A"`, `"yesterday"`),
      (`"04a1ff"`, `"yesterday"`),
    ]
    for other in malformed {
      expect delft.post("/visits", report_body([(`"B"`, at), other])).status() == 400
    }

    expect sync_from(delft, 0).json_at("changes") == `[{"add":"A"}]`
    expect issuer.post("/cards", `{"id":"04a1ff"}`).status() == 400
    expect charge(delft, "1", "04a1ff", Clock.now()).status() == 400
  })
}

test "whatever text a reader gives for a card, the other visits count" (reading: Text)
    with scenarios {
  with_server(() => {
    _ = issuer_with_cards("laadpas", ["A"])

    // The last is too long to be one of the store's keys.
    cards: List<Text> = ["A", reading, "A{Char(u8(0))}{reading}", reading + "A".repeat(10_000)]
    receipt = visit(new_station("delft"), cards.map(card => card[..]))
    expect receipt.status() == 200
    known = cards.count(card => card == "A")
    expect json.decode<Receipt>(receipt.body)
      == Receipt { recorded: known, ignored: cards.size - known }
  })
}
