// Tests of the whole server, with several issuers and stations.
import tasks
import server/access_test { Customer }
import server/request_search
import server/scenarios { anonymous, kill, start }
import ./scene {
  back_up, call_block, call_limits, call_replace_card, call_replace_station, call_restored,
  call_retire, charge, code_of, issuer_with_cards, new_station, operator, station_holding,
  sync_from, sync_wiped, visit, with_server,
}

with scenarios

// A customer is an issuer, and a station that its cards visit.
fn set_up_customer(name: Str) -> Customer {
  (card, lost) = ("CARD-OF-{name.upper_ascii()}", "LOST-BY-{name.upper_ascii()}")
  issuer = issuer_with_cards("{name}-issuer", [card, lost])
  station = station_holding("{name}-station", [card, lost])
  _ = call_limits("{name}-station", `{"capacity":3,"batch_limit":10}`)
  _ = charge(station, "{name}-charge", card, Clock.now())
  _ = call_replace_card(issuer, lost, "NEW-{card}")
  _ = new_station("{name}-broken")
  _ = call_retire("{name}-broken")
  _ = call_replace_station("{name}-broken", "{name}-spare", capacity: 1)
  _ = issuer.get("/charges?from=0.{name}-station.{name}-charge")
  _ = operator().get("/stations?from=after.{name}-spare")

  // An active card's list would rightly show any other customer's station that it went on to visit.
  _ = issuer.get("/cards/{lost}/stations?from=after.{name}-spare")
  Customer {
    people: [issuer, station],
    staff: [operator()],
    staff_only: ["/issuers", "/stations/*", "/accounts/*", "/restored"],
    refused: [
      (issuer, "POST /sync /visits /charges"),
      (station, "/cards/*"),
      (station, "GET /charges"),
    ],
  }
}

test "each route keeps customers apart" {
  set_time_limit(5m)

  // Any issuer's card may charge at any station.
  access_test.run(with_server, set_up_customer, [:shared_input("POST /charges", "card")])
}

test "no sequence of requests breaks a rule" (seed: request_search.Seed) {
  request_search.run(with_server, seed, set_up_customer)
}

test "the health check needs no token, unlike the list of stations" {
  with_server(() => {
    expect anonymous().get("/healthz").status() == 200
    expect anonymous().get("/stations").status() == 401
  })
}

test "whatever fails as a block races two syncs, the withdrawal waits for whoever got the card" {
  with_server(() => {
    issuer = issuer_with_cards("laadpas", ["A"])
    stations = [new_station("delft"), new_station("gouda")]
    for station in stations { _ = visit(station, ["A"]) }

    replies = simulate(() => tasks.map_index(3, i => {
      if i < 2 { sync_from(stations[i], 0) } else { call_block(issuer, "A") }
    }))

    if replies[2].end is :status(200) {
      expect issuer.get("/cards/A").text_at("status") != "active"
    }

    for i, station in stations {
      if replies[i].end is :status(200) and replies[i].int_at("changes.size") > 0 {
        expect not replies[2].body.contains("withdrawn")
        expect issuer.get("/cards/A/stations").contains(station.name)
      }
    }
  })
}

test "after a restore, no card is withdrawn until its station has wiped" {
  with_server(() => {
    issuer = issuer_with_cards("laadpas", ["A", "B"])
    delft = station_holding("delft", ["A"])
    backup = back_up()
    _ = call_block(issuer, "A")
    _ = visit(delft, ["B"])
    expect sync_from(delft, 1).json_at("changes") == `[{"remove":"A"},{"add":"B"}]`
    expect sync_from(delft, 2).json_at("changes") == "[]"

    backup.restore()
    restored = call_restored()
    for card in ["A", "B"] {
      expect call_block(issuer, card).text_at("status") == "blocked"
      expect issuer.get("/cards/{card}/stations").json_at("stations") == `["delft"]`
    }

    expect restored.status() == 200 and restored.body == `{"stations":1}`
    shown = operator().get("/stations/delft")
    expect shown.json_at("must_wipe") == "true"
    expect shown.json_at("holds") == "[]" and shown.json_at("in_doubt") == `["A"]`

    code = code_of(delft, version: 2)
    for _ in 0..2 {
      refusals = [2, 1, 0].map(version => sync_from(delft, version))
        + [sync_wiped(delft, "wrong"), sync_wiped(delft, code, version: 1)]
      for refusal in refusals {
        expect refusal.status() == 409 and refusal.text_at("error") == "unknown_version"
        expect refusal.text_at("wipe") == code
      }

      kill()
      start([])
    }

    expect sync_wiped(delft, code).body == `{"base_version":0,"version":0,"changes":[]}`
    expect operator().get("/stations/delft").json_at("must_wipe") == "false"
    for card in ["A", "B"] {
      expect issuer.get("/cards/{card}").text_at("status") == "withdrawn"
    }
  })
}
