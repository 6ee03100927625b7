// Steps for the tests that run the real server on a simulated network, disk and clock.
import json
import server/scenarios { BodyType, Reply, TestClient, as_user, kill, main_host, start, wait }
import ./main

const operator_token = "the-operators-test-token"

pub fn with_server(scene: fn()) {
  scenarios.run(main.main, settings: ["OPERATOR_TOKEN={operator_token}"], scene)
}

pub fn operator() -> TestClient {
  as_user("operator").with_header("authorization", "Bearer {operator_token}")
}

pub fn new_issuer(id: Str) -> TestClient {
  as_user(id).with_login(operator().post("/issuers", json.object().put("id", id).finish()))
}

pub fn new_station(id: Str, capacity: Int = 3, batch_limit: Int = 20) -> TestClient {
  body = json.object().put("id", id).put("capacity", capacity).put("batch_limit", batch_limit)
  as_user(id).with_login(operator().post("/stations", body.finish()))
}

pub fn issuer_with_cards(id: Str, cards: [Str]) -> TestClient {
  issuer = new_issuer(id)
  for card in cards {
    expect issuer.post("/cards", json.object().put("id", card).finish()).status() == 201
  }

  issuer
}

pub fn call_block(
  issuer: TestClient,
  card: Str,
  body: Str = "",
  body_type: BodyType = :json,
) -> Reply {
  issuer.post("/cards/{card}/block", body, body_type)
}

pub fn call_replace_card(issuer: TestClient, card: Str, new_id: Str) -> Reply {
  issuer.post("/cards/{card}/replace", json.object().put("id", new_id).finish())
}

pub fn call_limits(id: Str, body: Str) -> Reply { operator().post("/stations/{id}/limits", body) }

pub fn call_retire(id: Str) -> Reply { operator().post("/stations/{id}/retire", "") }

pub fn call_replace_station(id: Str, new_id: Str, capacity: Int = 3) -> Reply {
  body = json.object().put("id", new_id).put("capacity", capacity)
  operator().post("/stations/{id}/replace", body.finish())
}

pub fn call_restored() -> Reply {
  reply = operator().post("/restored", "")
  expect reply.status() == 200
  reply
}

data Visit is json.Json { card: Text, at: Moment }

// Reports a visit by each of these cards. They're a second apart, and the first is the most recent.
pub fn visit(station: TestClient, cards: [Str], latest: Moment? = none) -> Reply {
  at = latest else Clock.now()
  visits = List.filled_by(cards.size, i => Visit { card: cards[i], at: at - 1s * i })
  station.post("/visits", json.object().put("visits", visits).finish())
}

pub fn sync_from(station: TestClient, version: Int) -> Reply {
  station.post("/sync", json.object().put("version", version).finish())
}

pub fn sync_wiped(station: TestClient, code: Str, version: Int = 0) -> Reply {
  station.post("/sync", json.object().put("version", version).put("wiped", code).finish())
}

// The code that a marked station is told when it syncs from this version.
pub fn code_of(station: TestClient, version: Int = 0) -> Text {
  sync_from(station, version).text_at("wipe")
}

// Has a marked station that's at this version learn its code and send it.
pub fn wipe(station: TestClient, version: Int = 0) -> Reply {
  sync_wiped(station, code_of(station, version))
}

// Returns a full station that has confirmed these cards, as version 1.
pub fn station_holding(id: Str, cards: [Str]) -> TestClient {
  station = new_station(id, capacity: cards.size)
  _ = visit(station, cards)
  expect sync_from(station, 0).int_at("changes.size") == cards.size
  expect sync_from(station, 1).int_at("changes.size") == 0
  station
}

pub fn block_time(card: Reply) -> Moment { json.decode<Moment>(card.json_at("blocked_at")) }

// The body of a block that's resent after a restore.
pub fn dated(blocked_at: Moment) -> Text { json.object().put("blocked_at", blocked_at).finish() }

data Listed { id: Text }
data Listing is json.Json { stations: List<Listed> }

pub fn stations_behind(since: Moment) -> List<Text> {
  reply = operator().get("/stations?behind_since={since}")
  json.decode<Listing>(reply.body).stations.map(station => station.id)
}

data Charge is json.Json { id: Text, card: Text, started_at: Moment, cents: Int }

pub fn charge(
  station: TestClient,
  id: Str,
  card: Str,
  started_at: Moment,
  cents: Int = 1250,
) -> Reply {
  station.post("/charges", json.encode(Charge { id, card, started_at, cents }))
}

pub data Backup { files: Map<Text, List<u8>> }

pub fn back_up() -> Backup {
  kill()
  files = main_host().edit_disk(disk => copy disk.files)
  start([])
  Backup { files }
}

// This only puts the files back. It's for the caller to tell the server.
pub fn Backup.restore(self) {
  kill()
  wait(1s)
  for path in main_host().edit_disk(disk => disk.files.keys()) { scenarios.remove_file(path) }
  for path, contents in @files { scenarios.write_file(path, contents) }
  start([])
}
