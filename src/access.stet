// Who is calling, and what they may do. A handler's first parameter is one of the callers below.
import codec
import error
import server/auth
import server/config
import server/http { SignedIn }
import server/verbs { NoDatabase }
import ./state { database, Card, Role, State }

// The operator's id has a space in it, so that no issuer or station can have the same one.
pub fn read_operator_token() -> config.Tokens {
  config.token_from_env("OPERATOR_TOKEN", "the operator")
}

pub fn sign_in(operator_token: config.Tokens, request: http.SignInRequest) -> auth.SignIn<Text> {
  if auth.verify_token(request.bearer(), operator_token) is some(proof) {
    return auth.by_proof(proof, Role.operator.rank)
  }

  auth.by_hash(request.bearer(), hash => {
    found = database.state().accounts.find(it => it.token_hash, codec.hex(hash))
    (id, account) = found else return :unknown
    :found(id, account.role.rank)
  })
}

fn require_role(caller: SignedIn<Text>, allowed: [Role]) {
  if not allowed.any(role => role.rank == caller.role) { fail error.forbidden() }
}

pub check AsOperator { pub readonly user: SignedIn<Text> }

pub AsOperator is verbs.Caller<Text> {
  checks = ["operator"]
  fn admit(take by: SignedIn<Text>, _given: (), edit _tx: NoDatabase) -> AsOperator {
    require_role(by, [:operator])
    AsOperator { user: by }
  }
}

pub check AsIssuer { pub readonly user: SignedIn<Text> }

pub AsIssuer is verbs.Caller<Text> {
  checks = ["issuer"]
  fn admit(take by: SignedIn<Text>, _given: (), edit _tx: NoDatabase) -> AsIssuer {
    require_role(by, [:issuer])
    AsIssuer { user: by }
  }
}

pub check AsStation { pub readonly user: SignedIn<Text> }

pub AsStation is verbs.Caller<Text> {
  checks = ["station"]
  fn admit(take by: SignedIn<Text>, _given: (), edit _tx: NoDatabase) -> AsStation {
    require_role(by, [:station])
    AsStation { user: by }
  }
}

// A retired station may only report charges. Call this inside the change, since the station may
// have been retired after its request was let in.
pub fn require_in_service(state: State, station: Str) {
  claim fails == (state.retired.row(station) is not none)

  if state.retired.has(station) {
    fail error.new(410, "Wipe the list, and send only charges.", code: "station_retired")
  }
}

// An issuer, who sees what concerns its own cards, or the operator, who sees everything.
pub check AsBackOffice { pub readonly user: SignedIn<Text> }

pub AsBackOffice is verbs.Caller<Text> {
  checks = ["issuer_or_operator"]
  fn admit(take by: SignedIn<Text>, _given: (), edit _tx: NoDatabase) -> AsBackOffice {
    require_role(by, [:issuer, :operator])
    AsBackOffice { user: by }
  }
}

// The issuer whose rows this caller is limited to, or none for the operator.
pub fn AsBackOffice.only_issuer(self) -> Text? {
  if @user.role == Role.operator.rank { none } else { @user.id }
}

// Another issuer's card gets 404, as if it didn't exist. `only_issuer` is none for the operator.
pub fn card(state: State, only_issuer: Text?, id: Str) -> Card {
  found = error.found(state.cards.get(id))
  if only_issuer is some(issuer) and found.issuer != issuer { fail error.not_found() }
  found
}
