// These run the whole server with and without a secret of laadpas's, and compare all that its rival
// is sent. So they also cover the handlers, sign-in and the store's indexes, which the proofs
// trust.
import server/scenarios { TestClient, anonymous }
import server/two_worlds
import ./scene {
  call_block, call_replace_card, charge, issuer_with_cards, station_holding, with_server,
}

with scenarios

data Rivals { laadpas: TestClient, rival: TestClient, delft: TestClient }

// Delft has room for all of their cards, since cards that compete for a place do affect each other.
fn rivals() -> Rivals {
  (laadpas, rival) = (issuer_with_cards("laadpas", ["A"]), issuer_with_cards("rival", ["B"]))
  Rivals { laadpas, rival, delft: station_holding("delft", ["A", "B"]) }
}

test "an issuer can't tell that another has a card, unless it asks for that id" {
  set_time_limit(120s)
  two_worlds.run(
    with_server,
    worlds => {
      Rivals { laadpas, rival, .. } = rivals()
      _ = worlds.secretly(laadpas, [rival, anonymous()], () => laadpas.post("/cards", `{"id":"C"}`))
      _ = call_replace_card(rival, "C", "D")
    },
    except: ["POST /cards", "POST /cards/:id/replace"],
  )
}

test "an issuer can't tell that another blocked a card" {
  set_time_limit(120s)
  two_worlds.run(with_server, worlds => {
    Rivals { laadpas, rival, .. } = rivals()
    _ = worlds.secretly(laadpas, [rival, anonymous()], () => call_block(laadpas, "A"))
  })
}

test "an issuer can't tell that another's card charged, from its list or its next" {
  set_time_limit(120s)
  two_worlds.run(with_server, worlds => {
    Rivals { laadpas, rival, delft } = rivals()
    began = Clock.now()
    _ = charge(delft, "1", "B", began)
    _ = worlds.secretly(laadpas, [rival, anonymous()], () => charge(delft, "2", "A", began))
    _ = rival.get("/charges?limit=1")
    _ = charge(delft, "3", "B", began)
    _ = rival.get("/charges?from={rival.get("/charges?limit=1").text_at("next")}")
  })
}
