import json
import tasks
import server/scenarios { anonymous, kill, start, wait }
import ./scene { new_issuer, new_station, operator, with_server }

with scenarios

test "only the operator adds issuers, and their tokens outlast a crash" {
  with_server(() => {
    issuer = new_issuer("laadpas")
    kill()
    start([])
    expect issuer.post("/issuers", `{"id":"other"}`).status() == 403
    expect anonymous().post("/issuers", `{"id":"other"}`).status() == 401
    expect operator().post("/issuers", `{"id":"laadpas"}`).text_at("error") == "id_taken"
    expect operator().post("/issuers", `{"id":"the operator"}`).status() == 400
  })
}

test "a station needs an id of its own, and room for a card" {
  with_server(() => {
    _ = new_issuer("laadpas")
    expect operator().post("/stations", `{"id":"laadpas","capacity":300}`).status() == 409
    expect operator().post("/stations", `{"id":"delft","capacity":0}`).status() == 400
    expect operator().post("/stations", `{"id":"delft","capacity":1,"batch_limit":0}`).status()
      == 400
    expect operator().post("/stations", `{"id":"delft","capacity":300}`).status() == 201
  })
}

test "a replaced token stops working" {
  with_server(() => {
    stolen = new_station("delft")
    renewed = anonymous().with_login(operator().post("/accounts/delft/token", ""))
    expect stolen.post("/accounts/delft/token", "").status() == 401
    expect renewed.post("/accounts/delft/token", "").status() == 403
    expect operator().post("/accounts/nobody/token", "").status() == 404
  })
}

test "a request that began before its token was replaced saves nothing" {
  with_server(() => {
    // After a body that takes much longer, the library refuses first, and `check_caller` is
    // untried.
    stolen = new_issuer("laadpas").with_slow_body(200ms)
    replies = tasks.map_index(2, i => {
      if i == 0 { return stolen.post("/cards", `{"id":"A"}`) }
      wait(100ms)
      operator().post("/accounts/laadpas/token", "")
    })

    expect replies[0].status() == 401 and replies[0].text_at("error") == "token_replaced"
    expect operator().get("/cards/A").status() == 404
  })
}

test "a station's id and sizes are taken up to their limits, and no further" {
  with_server(() => {
    cases = [
      ("a".repeat(48), 2_000, 2_000, 201),
      ("aZ09-_", 1, 1, 201),
      ("a".repeat(49), 1, 1, 400),
      ("", 1, 1, 400),
      ("a.b", 1, 1, 400),
      ("big", 2_001, 1, 400),
      ("fast", 1, 2_001, 400),
    ]

    for (id, capacity, batch_limit, status) in cases {
      body = json.object().put("id", id).put("capacity", capacity).put("batch_limit", batch_limit)
      expect operator().post("/stations", body.finish()).status() == status
    }

    _ = operator().post("/stations", `{"id":"delft","capacity":300}`)
    shown = operator().get("/stations/delft")
    expect shown.int_at("capacity") == 300 and shown.int_at("batch_limit") == 20
  })
}
