import json
import tasks
import server/scenarios { count_writes_containing, set_disk_fault, wait }
import ./scene {
  call_block, call_replace_card, issuer_with_cards, new_station, operator, station_holding,
  sync_from, visit, with_server,
}

with scenarios

test "a block is final, and blocking again doesn't move its time" {
  with_server(() => {
    issuer = issuer_with_cards("laadpas", ["A"])
    expect issuer.get("/cards/A").text_at("status") == "active"
    blocked_at = call_block(issuer, "A").text_at("blocked_at")
    wait(1h)
    writes = count_writes_containing("laadpas")
    expect call_block(issuer, "A").text_at("blocked_at") == blocked_at
    expect count_writes_containing("laadpas") == writes
    expect call_replace_card(issuer, "A", "B").status() == 201
    expect issuer.get("/cards/A").text_at("blocked_at") == blocked_at
    expect issuer.post("/cards", `{"id":"A"}`).status() == 409
    expect issuer.post("/cards", `{"id":"a"}`).status() == 400
  })
}

test "a block is never refused for what its body holds" (
  text: Text,
  body_type: scenarios.BodyType,
) {
  with_server(() => {
    issuer = issuer_with_cards("laadpas", ["0", "1", "2"])
    bodies: List<Text> = [
      text,
      "\{\"blocked_at\":{text}}",
      json.object().put("blocked_at", text).finish(),
    ]
    for card, body in bodies {
      expect call_block(issuer, "{card}", body, body_type).text_at("status") == "withdrawn"
    }
  })
}

test "a block's body may have up to 128 KiB" {
  with_server(() => {
    issuer = issuer_with_cards("i", ["A", "B", "C"])
    taken = call_block(issuer, "A", "x".repeat(131_072))
    expect taken.status() == 200 and taken.text_at("status") == "withdrawn"
    expect call_block(issuer, "B", "x".repeat(131_073)).status() == 413
    expect issuer.get("/cards/B").text_at("status") == "active"
  })
}

test "a card is replaced once, by a new one, and that blocks it" {
  with_server(() => {
    issuer = issuer_with_cards("laadpas", ["A", "B"])
    expect call_replace_card(issuer, "A", "A").text_at("error") == "id_taken"
    expect call_replace_card(issuer, "A", "B").text_at("error") == "id_taken"
    expect issuer.get("/cards/A").text_at("status") == "active"

    expect call_replace_card(issuer, "A", "C").text_at("status") == "active"
    expect issuer.get("/cards/A").text_at("replaced_by") == "C"
    expect issuer.get("/cards/A").json_at("blocked_at") != "null"
    expect call_replace_card(issuer, "A", "D").text_at("error") == "already_replaced"
  })
}

test "only its issuer changes a card, and only the operator sees it too" {
  with_server(() => {
    _ = issuer_with_cards("laadpas", ["A"])
    rival = issuer_with_cards("rival", ["B"])
    expect rival.get("/cards/A").status() == 404
    expect call_block(rival, "A").status() == 404
    expect call_replace_card(rival, "A", "C").status() == 404
    expect rival.post("/cards", `{"id":"A"}`).status() == 409
    expect new_station("delft").get("/cards/A").status() == 403
    expect new_station("gouda").post("/cards", `{"id":"Z"}`).status() == 403
    expect call_block(operator(), "A").status() == 403
    expect operator().get("/cards/A").text_at("status") == "active"
  })
}

test "a card that no station was sent is withdrawn as soon as it's blocked" {
  with_server(() => {
    issuer = issuer_with_cards("laadpas", ["A", "AB"])
    _ = station_holding("delft", ["AB"])
    expect call_block(issuer, "A").text_at("status") == "withdrawn"
  })
}

test "a withdrawal waits for every station, even one that never confirmed getting the card" {
  with_server(() => {
    issuer = issuer_with_cards("laadpas", ["A"])
    (delft, gouda) = (station_holding("delft", ["A"]), new_station("gouda"))
    _ = visit(gouda, ["A"])
    expect sync_from(gouda, 0).json_at("changes") == `[{"add":"A"}]`
    expect call_block(issuer, "A").text_at("status") == "blocked"

    // Sending the removals isn't enough.
    expect sync_from(delft, 1).json_at("changes") == `[{"remove":"A"}]`
    expect sync_from(gouda, 0).json_at("changes") == `[{"remove":"A"}]`
    first = issuer.get("/cards/A/stations?limit=1")
    expect first.json_at("stations") == `["delft"]`
    expect issuer.get("/cards/A/stations?from={first.text_at("next")}").json_at("stations")
      == `["gouda"]`

    _ = sync_from(delft, 2)
    expect issuer.get("/cards/A").text_at("status") == "blocked"
    _ = sync_from(gouda, 2)
    expect issuer.get("/cards/A").text_at("status") == "withdrawn"
  })
}

test "of two replacements at once, just one is made" {
  with_server(() => {
    issuer = issuer_with_cards("laadpas", ["A"])
    ids = ["B", "C"]
    replies =
      simulate(only: [], () => tasks.map_index(2, i => { call_replace_card(issuer, "A", ids[i]) }))

    expect replies.map(reply => reply.status()).sorted() == [201, 409]
    for i, id in ids {
      is_made = replies[i].status() == 201
      expect issuer.get("/cards/{id}").status() == if is_made { 200 } else { 404 }
      expect (issuer.get("/cards/A").text_at("replaced_by") == id) == is_made
    }
  })
}

test "a card's id has 1 to 36 characters" {
  with_server(() => {
    issuer = issuer_with_cards("laadpas", ["A", "AZ09-".pad_end(36, 'A')])
    body = json.object().put("id", each("", "A".repeat(37), "A_")).finish()
    expect issuer.post("/cards", body).status() == 400
  })
}

test "a confirmation that can't be saved is refused, and withdraws nothing" {
  with_server(() => {
    issuer = issuer_with_cards("laadpas", ["A"])
    delft = station_holding("delft", ["A"])
    _ = call_block(issuer, "A")
    expect sync_from(delft, 1).json_at("changes") == `[{"remove":"A"}]`

    set_disk_fault(:full)  // This fails every write, even into the store's reserve.
    expect sync_from(delft, 2).status() == 507
    expect issuer.get("/cards/A").text_at("status") == "blocked"

    set_disk_fault(:ok)
    wait(1m)
    expect sync_from(delft, 2).status() == 200
    expect issuer.get("/cards/A").text_at("status") == "withdrawn"
  })
}

test "whatever fails as a block is sent twice at once, neither succeeds until it's saved" {
  with_server(() => {
    issuer = issuer_with_cards("laadpas", ["A"])
    replies = simulate(() => tasks.map_index(2, _ => call_block(issuer, "A")))
    if replies.any(reply => reply.end is :status(200)) {
      expect issuer.get("/cards/A").text_at("status") == "withdrawn"
    }
  })
}
