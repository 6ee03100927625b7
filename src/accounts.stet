// The routes by which the operator lets issuers and stations in.
import codec
import error
import json { Json }
import server/auth
import server/http { Request, Response }
import server/verbs { Verbs }
import ./access { AsOperator }
import ./ids { Name }
import ./state { database, Account, Role, State }

pub fn add_routes(edit router: http.Router<Text>) { router.write("POST /issuers", add_issuer) }

data NewIssuer is Json { id: Name }

fn add_issuer(caller: AsOperator, request: Request, new: NewIssuer) -> Response {
  database.write(request, caller.user, (state, _) => open_account(edit state, new.id, :issuer))
}

// The response has the account's token, which is never shown again.
fn open_account(edit state: State, id: Str, role: Role) -> Response {
  if state.accounts.has(id) {
    fail error.conflict("An issuer or a station has that id.", code: "id_taken")
  }

  token = auth.new_token()
  state.accounts.insert(id, Account { role, token_hash: codec.hex(token.hash) })
  http.json(201, json.object().put("id", id).finish()).with_token("token", token)
}
