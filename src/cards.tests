import server/scenarios { wait }
import ./scene { issuer_with_cards, new_station, operator, with_server }

with scenarios

test "a block is final, and blocking again doesn't move its time" {
  with_server(() => {
    issuer = issuer_with_cards("laadpas", ["A"])
    expect issuer.get("/cards/A").text_at("status") == "active"
    blocked_at = issuer.post("/cards/A/block", "").text_at("blocked_at")
    wait(1h)
    expect issuer.post("/cards/A/block", "").text_at("blocked_at") == blocked_at
    expect issuer.post("/cards/A/replace", `{"id":"B"}`).status() == 201
    expect issuer.get("/cards/A").text_at("blocked_at") == blocked_at
    expect issuer.post("/cards", `{"id":"A"}`).status() == 409
    expect issuer.post("/cards", `{"id":"a"}`).status() == 400
  })
}

test "a card is replaced once, by a new one, and that blocks it" {
  with_server(() => {
    issuer = issuer_with_cards("laadpas", ["A", "B"])
    expect issuer.post("/cards/A/replace", `{"id":"A"}`).text_at("error") == "id_taken"
    expect issuer.post("/cards/A/replace", `{"id":"B"}`).text_at("error") == "id_taken"
    expect issuer.get("/cards/A").text_at("status") == "active"

    expect issuer.post("/cards/A/replace", `{"id":"C"}`).text_at("status") == "active"
    expect issuer.get("/cards/A").text_at("replaced_by") == "C"
    expect issuer.get("/cards/A").json_at("blocked_at") != "null"
    expect issuer.post("/cards/A/replace", `{"id":"D"}`).text_at("error") == "already_replaced"
  })
}

test "only its issuer changes a card, and only the operator sees it too" {
  with_server(() => {
    _ = issuer_with_cards("laadpas", ["A"])
    rival = issuer_with_cards("rival", ["B"])
    expect rival.get("/cards/A").status() == 404
    expect rival.post("/cards/A/block", "").status() == 404
    expect rival.post("/cards/A/replace", `{"id":"C"}`).status() == 404
    expect rival.post("/cards", `{"id":"A"}`).status() == 409
    expect new_station("delft").get("/cards/A").status() == 403
    expect operator().post("/cards/A/block", "").status() == 403
    expect operator().get("/cards/A").text_at("status") == "active"
  })
}
