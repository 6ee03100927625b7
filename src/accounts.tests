import server/scenarios { anonymous, kill, start }
import ./scene { new_issuer, operator, with_server }

with scenarios

test "only the operator adds issuers, and their tokens outlast a crash" {
  with_server(() => {
    issuer = new_issuer("laadpas")
    kill()
    start([])
    expect issuer.post("/issuers", `{"id":"other"}`).status() == 403
    expect anonymous().post("/issuers", `{"id":"other"}`).status() == 401
    expect operator().post("/issuers", `{"id":"laadpas"}`).text_at("error") == "id_taken"
    expect operator().post("/issuers", `{"id":"the operator"}`).status() == 400
  })
}
