// The routes by which issuers add, block and replace their cards.
import error
import json { Json }
import server/http { Request, Response }
import server/verbs { Verbs }
import ./access { AsBackOffice, AsIssuer }
import ./ids { CardId }
import ./state { database, Card, State }

pub fn add_routes(edit router: http.Router<Text>) {
  router.write("POST /cards", add)
  router.write("POST /cards/:id/block", block)
  router.write("POST /cards/:id/replace", replace_card)
  router.read("GET /cards/:id", show)
}

type Status = active | blocked

data CardView { id: Text, issuer: Text, status: Status, blocked_at: Moment?, replaced_by: Text? }

CardView is Json { writes_null = true }

fn view(id: Str, card: Card) -> CardView {
  CardView {
    id,
    issuer: card.issuer,
    status: if card.blocked_at is none { :active } else { :blocked },
    blocked_at: card.blocked_at,
    replaced_by: card.replaced_by,
  }
}

fn show(caller: AsBackOffice, request: Request, id: Str) -> CardView {
  database.read(request, state => view(id, access.card(state, caller.user, id)))
}

fn insert_card(edit state: State, id: Str, card: Card) {
  if state.cards.has(id) {
    fail error.conflict("A card already has that id.", code: "id_taken")
  }

  state.cards.insert(id, card)
}

data NewCard is Json { id: CardId }

fn add(caller: AsIssuer, request: Request, new: NewCard) -> Response {
  database.write(request, caller.user, (state, tx) => {
    card = Card { issuer: tx.user_id, original: new.id, added_at: tx.now }
    insert_card(edit state, new.id, card)
    http.json_of(201, view(new.id, card))
  })
}

fn block(caller: AsIssuer, request: Request, id: Str) -> Response {
  database.write(request, caller.user, (state, tx) => {
    tx.allow_when_full()
    var card = access.card(state, caller.user, id)
    card.block(tx.now)
    state.cards.put(id, card)
    http.json_of(200, view(id, card))
  })
}

// Blocks the card if it isn't blocked yet, and responds with the one that takes its place.
fn replace_card(caller: AsIssuer, request: Request, id: Str, new: NewCard) -> Response {
  database.write(request, caller.user, (state, tx) => {
    var card = access.card(state, caller.user, id)
    if card.replaced_by is not none {
      fail error.conflict("That card has already been replaced.", code: "already_replaced")
    }

    card.block(tx.now)
    card.replaced_by = new.id
    state.cards.put(id, card)

    replacement = Card { issuer: card.issuer, original: card.original, added_at: tx.now }
    insert_card(edit state, new.id, replacement)
    http.json_of(201, view(new.id, replacement))
  })
}
