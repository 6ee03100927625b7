import runtime
import tasks
import server/scenarios { Reply, TestClient, anonymous, as_user, kill, start, wait }
import ./scene {
  back_up, call_block, call_replace_card, call_replace_station, call_restored, call_retire, charge,
  code_of, issuer_with_cards, new_station, operator, station_holding, stations_behind, sync_from,
  sync_wiped, visit, wipe, with_server,
}

with scenarios

fn successor_of(id: Str, new_id: Str) -> TestClient {
  as_user(new_id).with_login(call_replace_station(id, new_id))
}

fn is_turned_away(reply: Reply) -> Bool {
  reply.status() == 410 and reply.text_at("error") == "station_retired"
}

// A card's status, and the stations that it lists.
fn standing(card: Str) -> Text {
  holders = operator().get("/cards/{card}/stations").json_at("stations")
  "{operator().get("/cards/{card}").text_at("status")} {holders}"
}

test "retiring a station withdraws the cards that waited only for it" {
  with_server(() => {
    issuer = issuer_with_cards("i", ["A", "B"])
    (_, t) = (station_holding("s", ["A", "B"]), station_holding("t", ["A"]))
    for card in ["A", "B"] { _ = call_block(issuer, card) }
    expect operator().get("/stations/s").json_at("retired_at") == "null"

    retired = call_retire("s")
    expect retired.status() == 200 and retired.is_time_near("retired_at", 0s)
    expect retired.json_at("replaced_by") == "null"
    expect retired.json_at("holds") == "[]" and retired.json_at("in_doubt") == "[]"
    expect retired.int_at("capacity") == 2 and retired.int_at("confirmed_version") == 1
    expect standing("B") == "withdrawn []" and standing("A") == `blocked ["t"]`

    wait(1m)
    expect call_retire("s").body == retired.body
    kill()
    start([])
    expect operator().get("/stations/s").body == retired.body
    expect call_retire("s").body == retired.body

    all = operator().get("/stations")
    expect all.text_at("stations.0.id") == "s" and all.int_at("stations.0.blocked_cards") == 0
    expect all.json_at("stations.0.retired_at") == retired.json_at("retired_at")
    expect stations_behind(Clock.now()) == ["t"]
    _ = sync_from(t, sync_from(t, 1).int_at("version"))
    expect standing("A") == "withdrawn []"
  })
}

test "a retired station can only send charges, and keeps its id" {
  with_server(() => {
    (issuer, s) = (issuer_with_cards("i", ["A"]), new_station("s"))
    _ = visit(s, ["A"])
    expect sync_from(s, 0).int_at("version") == 1
    retired = call_retire("s")
    expect retired.json_at("in_doubt") == "[]" and retired.json_at("unconfirmed") == "null"

    for version in [1, 0, 99] { expect is_turned_away(sync_from(s, version)) }
    expect is_turned_away(visit(s, ["A"])) and is_turned_away(visit(s, []))
    expect standing("A") == "active []" and operator().get("/stations/s").body == retired.body

    began = Clock.now()
    first = charge(s, "1", "A", began)
    expect first.status() == 201 and first.text_at("payer") == "issuer"
    expect charge(s, "1", "A", began).status() == 200
    expect call_block(issuer, "A").text_at("status") == "withdrawn"
    wait(1s)
    late = charge(s, "2", "A", Clock.now())
    expect late.text_at("payer") == "network" and late.text_at("reason") == "after_block"

    taken = operator().post("/stations", `{"id":"s","capacity":3}`)
    expect taken.status() == 409 and taken.text_at("error") == "id_taken"
    renewed = anonymous().with_login(operator().post("/accounts/s/token", ""))
    expect charge(renewed, "3", "A", began).status() == 201
    expect is_turned_away(sync_from(renewed, 0))
  })
}

test "only the operator may list, retire or replace stations, and an id has to be a station's" {
  with_server(() => {
    (issuer, s) = (issuer_with_cards("i", []), new_station("s"))
    for caller in [issuer, s] {
      expect caller.get("/stations").status() == 403
      expect caller.post("/stations/s/retire", "").status() == 403
      expect caller.post("/stations/s/replace", `{"id":"s2","capacity":3}`).status() == 403
    }

    for id in ["i", "nobody", "s".repeat(4_000)] {
      expect call_retire(id).status() == 404 and call_replace_station(id, "nobody").status() == 404
    }

    expect call_retire("s".repeat(10_000)).status() == 414  // the server's limit on any address
    expect sync_from(s, 0).status() == 200
  })
}

test "retiring a marked station ends its mark, and its cards wait for the others" {
  with_server(() => {
    issuer = issuer_with_cards("i", ["A", "B"])
    (s, _, _) = (station_holding("s", ["A"]), new_station("t"), new_station("u"))
    _ = call_retire("u")
    _ = call_block(issuer, "A")
    expect call_restored().body == `{"stations":2}`
    expect operator().get("/stations/u").json_at("must_wipe") == "false"
    code = code_of(s, version: 1)
    _ = call_block(issuer, "B")
    expect stations_behind(Moment.from_seconds(946_684_800)) == ["s", "t"]  // the year 2000

    expect call_retire("s").json_at("must_wipe") == "false"
    expect is_turned_away(sync_wiped(s, code))
    for card in ["A", "B"] { expect standing(card) == `blocked ["t"]` }

    if each(true, false) {
      _ = call_retire("t")
    } else {
      _ = call_replace_station("t", "t2")
      expect operator().get("/stations/t2").json_at("must_wipe") == "false"
    }

    for card in ["A", "B"] { expect standing(card) == "withdrawn []" }
  })
}

test "a request that was on its way gets 410, and so does a repeat of one that was taken" {
  with_server(() => {
    (_, s) = (issuer_with_cards("i", ["A"]), new_station("s"))
    (retrying, at) = (s.with_header("idempotency-key", "key"), Clock.now())
    expect visit(retrying, ["A"], at).int_at("recorded") == 1

    slow = s.with_slow_body(200ms)
    replies = tasks.map_index(3, i => {
      if i == 0 { return sync_from(slow, 0) }
      if i == 1 { return visit(slow, ["A"]) }
      wait(100ms)
      call_retire("s")
    })

    expect is_turned_away(replies[0]) and is_turned_away(replies[1])
    expect is_turned_away(visit(retrying, ["A"], at))
  })
}

test "a station is retired, and told so, though the store is full" {
  with_server(() => {
    issuer = issuer_with_cards("i", ["A"])
    s = station_holding("s", ["A"])
    _ = call_block(issuer, "A")
    runtime.simulate_memory_shortage(true)
    expect call_retire("s").status() == 200 and standing("A") == "withdrawn []"
    expect is_turned_away(sync_from(s, 1)) and is_turned_away(visit(s, ["A"]))
    runtime.simulate_memory_shortage(false)
  })
}

test "a new station takes over the old one's visits, but not its list or its charges" {
  with_server(() => {
    (issuer, s) = (issuer_with_cards("i", ["A", "B", "C"]), new_station("s"))
    at = Clock.now() - 1m
    _ = visit(s, ["B", "C", "A", "A", "A", "B"], at)
    expect sync_from(s, 0).int_at("changes.size") == 3 and sync_from(s, 1).status() == 200
    _ = charge(s, "1", "B", at)
    _ = call_replace_card(issuer, "A", "A2")

    created = call_replace_station("s", "s2", capacity: 2)
    expect created.status() == 201 and created.text_at("id") == "s2"
    expect standing("A") == "withdrawn []"
    expect operator().get("/stations/s").text_at("replaced_by") == "s2"

    s2 = as_user("s2").with_login(created)
    expect sync_from(s2, 0).body
      == `{"base_version":0,"version":1,"changes":[{"add":"A2"},{"add":"B"}]}`
    expect visit(s2, ["B"], at).body == `{"recorded":0,"repeated":1,"ignored":0}`
    expect charge(s2, "1", "B", at).status() == 201
    listed = operator().get("/charges")
    expect listed.int_at("charges.size") == 2
    expect listed.text_at("charges.0.station") == "s"
      and listed.text_at("charges.1.station") == "s2"
  })
}

test "a station is replaced once, even after it's retired, and a refusal retires nothing" {
  with_server(() => {
    (_, s) = (issuer_with_cards("i", ["A"]), new_station("s"))
    _ = visit(s, ["A"])
    for taken in ["i", "s"] {
      refusal = call_replace_station("s", taken)
      expect refusal.status() == 409 and refusal.text_at("error") == "id_taken"
    }

    expect call_replace_station("s", "s2", capacity: 0).status() == 400
    expect sync_from(s, 0).json_at("changes") == `[{"add":"A"}]`

    retired_at = call_retire("s").text_at("retired_at")
    wait(1h)
    expect call_replace_station("s", "s2").status() == 201
    again = call_retire("s")
    expect again.text_at("retired_at") == retired_at and again.text_at("replaced_by") == "s2"
    for other in ["s3", "s2"] {
      refusal = call_replace_station("s", other)
      expect refusal.status() == 409 and refusal.text_at("error") == "already_replaced"
    }

    expect sync_from(successor_of("s2", "s3"), 0).json_at("changes") == `[{"add":"A"}]`
  })
}

test "a replacement gets 400 for a bad body ahead of an unknown station's 404" {
  with_server(() => {
    expect call_replace_station("nobody", "n", capacity: 3).status() == 404
    expect call_replace_station("nobody", "n", capacity: 0).status() == 400
  })
}

test "a replacement that a restore lost is repeated, and the new station then has to wipe" {
  with_server(() => {
    issuer = issuer_with_cards("i", ["A"])
    _ = visit(new_station("s"), ["A"])
    backup = back_up()
    lost = successor_of("s", "s2")
    _ = sync_from(lost, sync_from(lost, 0).int_at("version"))
    expect operator().get("/stations/s2").json_at("holds") == `["A"]`

    backup.restore()
    s2 = successor_of("s", "s2")
    expect call_restored().body == `{"stations":1}`
    _ = call_block(issuer, "A")
    expect standing("A") == `blocked ["s2"]`
    _ = wipe(s2, version: 1)
    expect standing("A") == "withdrawn []"
  })
}

test "whatever fails as two replacements race a station's requests, one happens whole or none does" {
  with_server(() => {
    (_, s) = (issuer_with_cards("i", ["A", "B"]), new_station("s"))
    at = Clock.now()
    _ = visit(s, ["A"], at)
    replies = simulate(() => tasks.map_index(4, i => match i {
      0 | 1 => call_replace_station("s", "s{i}")
      2 => visit(s, ["B"], at)
      else => sync_from(s, 0)
    }))

    shown = operator().get("/stations/s")
    count = operator().get("/stations").int_at("stations.size")
    for i in 0..2 {
      if replies[i].end is :status(201) { expect shown.text_at("replaced_by") == "s{i}" }
    }

    var heir = s
    if shown.json_at("replaced_by") == "null" {
      expect count == 1 and shown.json_at("retired_at") == "null"
    } else {
      expect count == 2 and standing("A") == "active []" and is_turned_away(sync_from(s, 0))
      path = "/accounts/{shown.text_at("replaced_by")}/token"
      heir = anonymous().with_login(operator().post(path, ""))
    }

    expect visit(heir, ["A"], at).int_at("repeated") == 1
    if replies[2].end is :status(200) { expect visit(heir, ["B"], at).int_at("repeated") == 1 }
    if replies[2].end is :status(410) { expect visit(heir, ["B"], at).int_at("recorded") == 1 }
  })
}
