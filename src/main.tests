// Tests of the whole server, with several issuers and stations.
import json { Json }
import tasks
import server/access_test { Customer }
import server/request_search
import server/scenarios { TestClient, count_writes_containing, day, kill, start, wait }
import ./scene {
  back_up, charge, issuer_with_cards, new_station, operator, station_holding, sync_from, sync_wiped,
  visit, with_server,
}

with scenarios

// A customer is an issuer, and a station that its cards visit.
fn set_up_customer(name: Str) -> Customer {
  (card, lost) = ("CARD-OF-{name.upper_ascii()}", "LOST-BY-{name.upper_ascii()}")
  issuer = issuer_with_cards("{name}-issuer", [card, lost])
  station = station_holding("{name}-station", [card, lost])
  _ = charge(station, "{name}-charge", card, Clock.now())
  _ = issuer.post("/cards/{lost}/replace", json.object().put("id", "NEW-{card}").finish())
  Customer {
    people: [issuer, station],
    staff: [operator()],
    staff_only: ["/issuers", "/stations/*", "/accounts/*"],
    refused: [
      (issuer, "POST /sync /visits /charges"),
      (station, "/cards/*"),
      (station, "GET /charges"),
    ],
  }
}

test "each route keeps customers apart" {
  set_time_limit(5m)

  // Any issuer's card may charge at any station.
  access_test.run(with_server, set_up_customer, [:shared_input("POST /charges", "card")])
}

test "no sequence of requests breaks a rule" (seed: request_search.Seed) {
  request_search.run(with_server, seed, set_up_customer)
}

test "whatever fails as a block races two syncs, the withdrawal waits for whoever got the card" {
  with_server(() => {
    issuer = issuer_with_cards("laadpas", ["A"])
    stations = [new_station("delft"), new_station("gouda")]
    for station in stations { _ = visit(station, ["A"]) }

    replies = simulate(() => tasks.map_index(3, i => {
      if i < 2 { sync_from(stations[i], 0) } else { issuer.post("/cards/A/block", "") }
    }))

    if replies[2].end is :status(200) {
      expect issuer.get("/cards/A").text_at("status") != "active"
    }

    for i, station in stations {
      if replies[i].end is :status(200) and replies[i].int_at("changes.size") > 0 {
        expect not replies[2].body.contains("withdrawn")
        expect issuer.get("/cards/A/stations").contains(station.name)
      }
    }
  })
}

test "after a restore, no card is withdrawn until its station has wiped" {
  with_server(() => {
    issuer = issuer_with_cards("laadpas", ["A", "B"])
    delft = station_holding("delft", ["A"])
    backup = back_up()
    _ = issuer.post("/cards/A/block", "")
    _ = visit(delft, ["B"])
    expect sync_from(delft, 1).json_at("changes") == `[{"remove":"A"},{"add":"B"}]`
    expect sync_from(delft, 2).json_at("changes") == "[]"

    backup.restore()
    restored = operator().post("/restored", "")
    for card in ["A", "B"] {
      expect issuer.post("/cards/{card}/block", "").text_at("status") == "blocked"
      expect issuer.get("/cards/{card}/stations").json_at("stations") == `["delft"]`
    }

    expect restored.status() == 200 and restored.body == `{"stations":1}`
    shown = operator().get("/stations/delft")
    expect shown.json_at("must_wipe") == "true"
    expect shown.json_at("holds") == "[]" and shown.json_at("in_doubt") == `["A"]`

    code = sync_from(delft, 2).text_at("wipe")
    for _ in 0..2 {
      refusals = [2, 1, 0].map(version => sync_from(delft, version))
        + [sync_wiped(delft, "wrong"), sync_wiped(delft, code, version: 1)]
      for refusal in refusals {
        expect refusal.status() == 409 and refusal.text_at("error") == "unknown_version"
        expect refusal.text_at("wipe") == code
      }

      kill()
      start([])
    }

    expect sync_wiped(delft, code).body == `{"base_version":0,"version":0,"changes":[]}`
    expect operator().get("/stations/delft").json_at("must_wipe") == "false"
    for card in ["A", "B"] {
      expect issuer.get("/cards/{card}").text_at("status") == "withdrawn"
    }
  })
}

// The rest is a model of the stations and the cards, which knows the server only by its API.

type Change = remove(Text) | add(Text)
data Batch is Json { base_version: Int, version: Int, changes: List<Change> }

data Station {
  client: TestClient,
  capacity: Int,
  batch_limit: Int,
  held: Set<Text> = Set(),
  version: Int = 0,
  requests: List<Int> = [],
  visits: List<(Driver, Moment)> = [],
}

type Driver = ann | bo | cas | daan
type Town = delft | gouda
type Connection = good | reply_lost | cut_after_one_change

type Event =
  | visits(Driver, Town)
  | loses_card(Driver)
  | gets_new_card(Driver)
  | syncs(Town, Connection)
  | asks_twice(Town)
  | old_request_arrives(Town, u8)
  | is_wiped(Town)
  | month_passes
  | server_crashes

type Events = List<Event> where it.size <= 30

fn Station.sync(edit self, connection: Connection, blocked: Set<Text>) {
  @requests.push(@version)
  batch = json.decode<Batch>(sync_from(@client, @version).body)
  expect batch.base_version == @version and batch.changes.size <= @batch_limit
  if connection is :reply_lost { return }
  for change in batch.changes {
    match change {
      :remove(card) => @held.swap_remove(card)
      :add(card) => {
        @held.add(card)
        expect not @held.has_any(blocked)
      }
    }

    expect @held.size <= @capacity
    if connection is :cut_after_one_change { return }
  }

  @version = batch.version
}

// Except from version 0, asking again gets the same reply, and saves nothing.
fn Station.ask_twice(edit self) {
  @requests.push(@version)
  first = sync_from(@client, @version)
  writes = count_writes_containing(@client.name)
  again = sync_from(@client, @version)
  if @version != 0 {
    expect again.body == first.body and count_writes_containing(@client.name) == writes
  }
}

// It's refused just if the station has reported a later version since, and it isn't version 0.
fn Station.repeat_request(self, pick: u8) {
  version = @requests[pick % @requests.size]
  is_stale = version != 0 and @requests.any(other => other > version)
  expect sync_from(@client, version).status() == if is_stale { 409 } else { 200 }
}

fn Station.welcome(edit self, driver: Driver, card: Str, blocked: Set<Text>) {
  wait(1m)
  if not blocked.has(card) { @visits.push((driver, Clock.now())) }
  expect visit(@client, [card]).status() == 200
}

fn Station.score(self, driver: Driver, now: Moment) -> Int {
  @visits.sum(((visitor, at)) => if visitor == driver {
    max((day * 90 - (now - at)).seconds(), 0)
  } else {
    0
  })
}

// The list has only active cards that visited, and leaves one out only for better ones.
fn Station.expect_best(self, cards: [Text], blocked: Set<Text>) {
  now = Clock.now()
  deserving =
    Driver.all.filter(driver => not blocked.has(cards[Int(driver)]) and @score(driver, now) > 0)
  listed = deserving.filter(driver => @held.has(cards[Int(driver)]))
  expect @held.size == listed.size and listed.size == min(@capacity, deserving.size)
  for driver in deserving {
    expect listed.has(driver) or listed.all(other => @score(other, now) >= @score(driver, now))
  }
}

test "stations on bad connections keep the rules, and end up with the best cards" (events: Events) {
  set_time_limit(120s)
  with_server(() => {
    issuer = issuer_with_cards("laadpas", ["A", "B", "C", "D"])
    var cards: List<Text> = ["A", "B", "C", "D"], blocked = Set<Text>(), withdrawn = Set<Text>()
    var stations = [
      Station { client: new_station("delft", 2, 1), capacity: 2, batch_limit: 1 },
      Station { client: new_station("gouda", 3, 3), capacity: 3, batch_limit: 3 },
    ]

    for edit station in stations {
      for driver in Driver.all { station.welcome(driver, cards[Int(driver)], blocked) }
      station.sync(:good, blocked)
    }

    for event in events {
      match event {
        :visits(driver, town) => stations[Int(town)].welcome(driver, cards[Int(driver)], blocked)
        :loses_card(driver) => {
          expect issuer.post("/cards/{cards[Int(driver)]}/block", "").status() == 200
          blocked.add(cards[Int(driver)])
        }
        :gets_new_card(driver) => {
          edit card = cards[Int(driver)]
          body = json.object().put("id", "{card}1").finish()
          expect issuer.post("/cards/{card}/replace", body).status() == 201
          blocked.add(card)
          card.add("1")
        }
        :syncs(town, connection) => stations[Int(town)].sync(connection, blocked)
        :asks_twice(town) => stations[Int(town)].ask_twice()
        :old_request_arrives(town, pick) => stations[Int(town)].repeat_request(pick)
        :is_wiped(town) => {
          stations[Int(town)].held.clear()
          stations[Int(town)].version = 0
        }
        :month_passes => wait(day * 31)
        :server_crashes => {
          kill()
          start([])
        }
      }

      for card in blocked {
        status = issuer.get("/cards/{card}").text_at("status")
        if stations.any(station => station.held.has(card)) { expect status == "blocked" }
        if withdrawn.has(card) { expect status == "withdrawn" }
        if status == "withdrawn" { withdrawn.add(card) }
      }
    }

    for edit station in stations {
      for _ in 0..6 { station.sync(:good, blocked) }
      station.expect_best(cards, blocked)
    }

    for card in blocked {
      expect issuer.get("/cards/{card}").text_at("status") == "withdrawn"
    }
  })
}
