// The routes by which the operator lets issuers and stations in.
import codec
import error
import json { Json }
import server/auth
import server/http { Request, Response }
import server/verbs { Verbs }
import ./access { AsOperator }
import ./ids { Name }
import ./local_list { BatchLimit, Capacity, LocalList }
import ./state { database, Account, Role, State }

pub fn add_routes(edit router: http.Router<Text>) {
  router.write("POST /issuers", add_issuer)
  router.write("POST /stations", add_station)
  router.write("POST /accounts/:id/token", replace_token)
}

data NewIssuer is Json { id: Name }

fn add_issuer(caller: AsOperator, request: Request, new: NewIssuer) -> Response {
  database.write(request, caller.user, (state, _) => open_account(edit state, new.id, :issuer))
}

pub data NewStation is Json { id: Name, capacity: Capacity, batch_limit: BatchLimit = 20 }

fn add_station(caller: AsOperator, request: Request, new: NewStation) -> Response {
  database.write(request, caller.user, (state, _) => open_station(edit state, new))
}

pub fn open_station(edit state: State, new: NewStation) -> Response {
  response = open_account(edit state, new.id, :station)
  state.lists.insert(new.id, LocalList(new.capacity, new.batch_limit))
  response
}

// The response has the account's token, which is never shown again.
fn open_account(edit state: State, id: Str, role: Role) -> Response {
  if state.accounts.has(id) {
    fail error.conflict("An issuer or a station has that id.", code: "id_taken")
  }

  token = auth.new_token()
  state.accounts.insert(id, Account { role, token_hash: codec.hex(token.hash) })
  http.json(201, json.object().put("id", id).finish()).with_token("token", token)
}

fn replace_token(caller: AsOperator, request: Request, id: Str) -> Response {
  database.write(request, caller.user, (state, _) => {
    var account = error.found(state.accounts.get(id))
    token = auth.new_token()
    account.token_hash = codec.hex(token.hash)
    state.accounts.put(id, account)
    http.json(200, json.object().put("id", id).finish()).with_token("token", token)
  })
}
