import tasks
import server/scenarios { Reply, TestClient, kill, move_clock, start, wait }
import ./cards
import ./scene {
  back_up, block_time, call_block, call_replace_card, call_restored, call_retire, charge, code_of,
  dated, issuer_with_cards, new_issuer, new_station, operator, station_holding, sync_from,
  sync_wiped, visit, wipe, with_server,
}

with scenarios

test "a request from before a wipe confirms nothing after it, whatever the clock does" {
  with_server(() => {
    issuer = issuer_with_cards("laadpas", ["A"])
    delft = station_holding("delft", ["A"])
    var backup = back_up()
    _ = call_block(issuer, "A")
    var versions: List<Int> = [1, sync_from(delft, 1).int_at("version")]

    // Each backup is restored twice. The second is from a time when the clock was wrong.
    error = each(0s, 24h, -24h, 24h * 365 * 230)  // The last is past 2^53 microseconds.
    for step in [error, -error] {
      move_clock(step)
      for _ in 0..2 {
        backup.restore()
        _ = call_restored()
        _ = visit(delft, ["A"])  // By a wrong clock, its last one may have expired.
        first = wipe(delft)
        expect first.json_at("changes") == `[{"add":"A"}]` and first.int_at("version") < 1 << 53
        for late in versions { expect sync_from(delft, late).status() == 409 }
        shown = operator().get("/stations/delft")
        expect shown.json_at("holds") == "[]" and shown.json_at("in_doubt") == `["A"]`
        versions.push(first.int_at("version"))
      }

      backup = back_up()
    }
  })
}

test "a marked station might hold any card, except one that was already withdrawn" {
  with_server(() => {
    issuer = issuer_with_cards("laadpas", ["W"])
    (delft, gouda) = (new_station("delft"), new_station("gouda"))
    _ = call_block(issuer, "W")
    expect call_restored().int_at("stations") == 2
    expect call_block(issuer, "W").text_at("status") == "withdrawn"
    expect call_replace_card(issuer, "W", "W2").status() == 201
    expect issuer.get("/cards/W").text_at("status") == "withdrawn"
    expect issuer.get("/cards/W/stations").json_at("stations") == "[]"

    _ = new_station("breda")
    expect operator().get("/stations/breda").json_at("must_wipe") == "false"
    _ = issuer.post("/cards", `{"id":"N"}`)
    expect call_block(issuer, "N").text_at("status") == "blocked"
    expect issuer.get("/cards/N/stations").json_at("stations") == `["delft","gouda"]`
    _ = wipe(delft)
    expect issuer.get("/cards/N/stations").json_at("stations") == `["gouda"]`
    _ = wipe(gouda)
    expect issuer.get("/cards/N").text_at("status") == "withdrawn"

    expect call_restored().int_at("stations") == 3
    expect issuer.get("/cards/N").text_at("status") == "withdrawn"
  })
}

test "a card that was blocked but not withdrawn waits for every station, through a second call" {
  with_server(() => {
    issuer = issuer_with_cards("laadpas", ["A"])
    (delft, gouda) = (station_holding("delft", ["A"]), new_station("gouda"))
    _ = call_block(issuer, "A")
    _ = sync_from(delft, 1)
    for _ in 0..2 {
      _ = call_restored()
      expect operator().get("/stations/delft").json_at("unconfirmed") == "null"
      expect wipe(delft).json_at("changes") == "[]"
      expect issuer.get("/cards/A").text_at("status") == "blocked"
      expect issuer.get("/cards/A/stations").json_at("stations") == `["gouda"]`
    }

    _ = wipe(gouda)
    expect issuer.get("/cards/A").text_at("status") == "withdrawn"
  })
}

test "a code that arrives again is no sign of another wipe" {
  with_server(() => {
    issuer = issuer_with_cards("laadpas", ["C"])
    delft = new_station("delft")
    _ = visit(delft, ["C"])
    _ = call_restored()
    code = code_of(delft)
    first = sync_wiped(delft, code)
    expect first.json_at("changes") == `[{"add":"C"}]`
    expect sync_from(delft, first.int_at("version")).json_at("changes") == "[]"
    _ = call_block(issuer, "C")
    expect sync_wiped(delft, code).json_at("changes") == `[{"remove":"C"}]`
    expect issuer.get("/cards/C").text_at("status") == "blocked"
  })
}

test "each call has a new code, even from the same backup and with the same idempotency key" {
  with_server(() => {
    (issuer, delft) = (issuer_with_cards("laadpas", []), new_station("delft"))
    scripted = operator().with_header("idempotency-key", "restore")
    _ = scripted.post("/restored", "")
    var codes: List<Text> = [code_of(delft)]
    backup = back_up()
    for _ in 0..2 {
      backup.restore()
      _ = scripted.post("/restored", "")
      for code in codes {
        refusal = sync_wiped(delft, code)
        expect refusal.status() == 409 and refusal.text_at("wipe") != code
      }

      codes.push(code_of(delft))
    }

    for caller in [issuer, delft] { expect caller.post("/restored", "").status() == 403 }
  })
}

test "a marked station's visits and charges are taken" {
  with_server(() => {
    _ = issuer_with_cards("laadpas", ["A"])
    delft = new_station("delft")
    _ = call_restored()
    expect visit(delft, ["A"]).int_at("recorded") == 1
    expect charge(delft, "1", "A", Clock.now()).text_at("payer") == "issuer"
    expect wipe(delft).json_at("changes") == `[{"add":"A"}]`
  })
}

test "a card's pages have its holders and the marked stations, once each and in order" {
  with_server(() => {
    issuer = issuer_with_cards("laadpas", ["A"])
    _ = (new_station("a"), station_holding("c", ["A"]), new_station("e"))
    unmarked = [station_holding("ab", ["A"]), new_station("d"), station_holding("f", ["A"])]
    _ = call_restored()
    for station in unmarked { _ = wipe(station) }

    for limit in 1..=6 {
      var listed = List<Text>(), from = ""
      loop {
        page = json.decode<cards.Stations>(
          issuer.get("/cards/A/stations?limit={limit}&from={from}").body
        )
        expect page.stations.size == min(limit, 5 - listed.size) and page.stations.size > 0
        listed.extend(page.stations)
        from = page.next else break
      }

      expect listed == ["a", "ab", "c", "e", "f"]
    }
  })
}

test "whatever fails as a wipe races its repeat and a block, the withdrawal waits for the card" {
  with_server(() => {
    issuer = issuer_with_cards("laadpas", ["A"])
    delft = station_holding("delft", ["A"])
    _ = call_restored()
    code = code_of(delft)
    replies = simulate(() => tasks.map_index(3, i => {
      if i < 2 { sync_wiped(delft, code) } else { call_block(issuer, "A") }
    }))

    if replies.any(reply => reply.body.contains(`{"add":"A"}`)) {
      expect not replies[2].body.contains("withdrawn")
      expect issuer.get("/cards/A/stations").json_at("stations") == `["delft"]`
      expect operator().get("/stations/delft").json_at("must_wipe") == "false"
    }
  })
}

test "after a restore, a resent block keeps its time, and resent charges their payers" {
  with_server(() => {
    issuer = issuer_with_cards("i", ["A", "B"])
    s = new_station("s")
    _ = visit(s, ["A", "A", "B"])
    _ = (sync_from(s, 0), sync_from(s, 1))
    backup = back_up()
    wait(1s)
    began = Clock.now()
    expect charge(s, "1", "A", began).text_at("payer") == "issuer"
    wait(1s)
    blocked_at = block_time(call_block(issuer, "A"))
    expect charge(s, "2", "A", blocked_at).text_at("payer") == "network"

    backup.restore()
    _ = call_restored()
    kill()
    start([])
    resent = call_block(issuer, "A", dated(blocked_at))
    expect resent.status() == 200 and resent.text_at("status") == "blocked"
    expect call_replace_card(issuer, "A", "A2").status() == 201
    expect wipe(s).json_at("changes") == `[{"add":"A2"},{"add":"B"}]`

    (first, second) = (charge(s, "1", "A", began), charge(s, "2", "A", blocked_at))
    expect first.text_at("payer") == "issuer" and first.text_at("reason") == "before_block"
    expect second.text_at("payer") == "network" and second.text_at("reason") == "after_block"
    expect block_time(resent) == blocked_at and block_time(issuer.get("/cards/A")) == blocked_at
  })
}

fn blocks_at_time_of_call(issuer: TestClient, card: Str, body: Str) -> Bool {
  called = Clock.now()
  reply = call_block(issuer, card, body)
  reply.status() == 200 and called - 1ms < block_time(reply) <= Clock.now()
}

test "a block is backdated only to a time that it could have had, and only until the first wipe" {
  with_server(() => {
    began = Clock.now()
    issuer = issuer_with_cards("i", ["A", "B", "C", "D", "E", "F", "G"])
    (s, _) = (new_station("s"), new_station("t"))
    past = Clock.now()
    wait(1s)
    expect blocks_at_time_of_call(issuer, "A", dated(past))
    first = block_time(issuer.get("/cards/A"))

    _ = call_restored()
    expect block_time(call_block(issuer, "A", dated(past))) == first
    expect blocks_at_time_of_call(issuer, "B", dated(Clock.now() + 1h))
    expect blocks_at_time_of_call(issuer, "C", dated(began - 1h))
    expect blocks_at_time_of_call(issuer, "D", `{"blocked_at":"x"}`)
    expect blocks_at_time_of_call(issuer, "E", "oops")
    code = code_of(s)
    expect block_time(call_block(issuer, "F", dated(past))) == past
    _ = sync_wiped(s, code)
    expect operator().get("/stations/t").json_at("must_wipe") == "true"
    expect blocks_at_time_of_call(issuer, "G", dated(past))
  })
}

test "a block's time may have an offset, and come as plain text among other fields" {
  with_server(() => {
    (issuer, _) = (issuer_with_cards("i", ["A", "B", "C"]), new_station("s"))
    past = Clock.now()
    wait(1s)
    _ = call_restored()
    local_time = "{past + 1h}".replace("Z", "+01:00")
    body = json.object().put("blocked_at", local_time).put("reason", "stolen")
    reply = call_block(issuer, "A", body.finish(), :text)
    expect reply.status() == 200 and reply.json_at("blocked_at") == json.encode(past)
  })
}

test "after a restore, another issuer can take a lost card's id" {
  with_server(() => {
    (i, j, _) = (issuer_with_cards("i", ["A", "B", "C"]), new_issuer("j"), new_station("s"))
    backup = back_up()
    expect i.post("/cards", `{"id":"L"}`).status() == 201

    backup.restore()
    _ = call_restored()
    expect j.post("/cards", `{"id":"L"}`).status() == 201
    refusal = i.post("/cards", `{"id":"L"}`)
    expect refusal.status() == 409 and refusal.text_at("error") == "id_taken"
    expect call_block(i, "L").status() == 404
  })
}

type Town = delft | gouda
type Event = is_restored | wipes(Town) | repeats_old_code(Town) | is_retired(Town) | server_restarts
type Events = List<Event> where it.size <= 10

test "in any history, blocks are backdated just while stations are marked and none has wiped" (
  events: Events,
) {
  with_server(() => {
    issuer = issuer_with_cards("laadpas", [])
    stations = Town.all.map(town => new_station(town.name))
    var in_service = Set.of(Town.all), is_open = false, codes: List<Text> = ["old", "old"]
    for number, event in events {
      match event {
        :is_restored => is_open = call_restored().int_at("stations") > 0
        :wipes(town) => if sync_from(stations[Int(town)], 0).status() == 409 {
          codes[Int(town)] = code_of(stations[Int(town)])
          expect wipe(stations[Int(town)]).status() == 200
          is_open = false
        }
        :repeats_old_code(town) => _ = sync_wiped(stations[Int(town)], codes[Int(town)])
        :is_retired(town) => {
          _ = call_retire(town.name)
          in_service.swap_remove(town)
          if in_service.is_empty() { is_open = false }
        }
        :server_restarts => {
          kill()
          start([])
        }
      }

      _ = issuer.post("/cards", json.object().put("id", "{number}").finish())
      past = Clock.now()
      wait(1s)
      expect (block_time(call_block(issuer, "{number}", dated(past))) == past) == is_open
    }
  })
}

test "if every station is retired, a resent block keeps its time only with a spare one marked" {
  with_server(() => {
    (issuer, delft) = (issuer_with_cards("laadpas", ["A"]), new_station("delft"))
    _ = call_retire("delft")
    backup = back_up()
    blocked_at = block_time(call_block(issuer, "A"))

    backup.restore()
    has_spare = each(true, false)
    if has_spare { _ = new_station("spare") }
    _ = call_restored()
    _ = call_block(issuer, "A", dated(blocked_at))
    expect (charge(delft, "1", "A", blocked_at).text_at("payer") == "network") == has_spare
  })
}

test "a backdated block leaves a saved charge's payer as it was" {
  with_server(() => {
    (issuer, delft) = (issuer_with_cards("laadpas", ["A"]), new_station("delft"))
    _ = call_restored()
    past = Clock.now()
    wait(1s)
    saved = charge(delft, "1", "A", past)
    expect block_time(call_block(issuer, "A", dated(past))) == past
    expect saved.text_at("payer") == "issuer" and charge(delft, "1", "A", past).body == saved.body
  })
}

test "a dated block that races the first wipe is backdated just if it kept the card off the list" {
  with_server(() => {
    issuer = issuer_with_cards("laadpas", ["A"])
    delft = station_holding("delft", ["A"])
    past = Clock.now()
    wait(1s)
    _ = call_restored()
    code = code_of(delft)
    replies = simulate(only: [], () => tasks.map_index(2, i => {
      if i == 0 { call_block(issuer, "A", dated(past)) } else { sync_wiped(delft, code) }
    }))

    expect (block_time(replies[0]) == past) == (replies[1].json_at("changes") == "[]")
  })
}
