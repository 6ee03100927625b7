// The routes by which issuers add, block and replace their cards. Each handler only passes its
// inputs to a function that privacy.stet's proofs cover, so put any new logic there.
import error
import json { Json }
import server/http { Request, Response }
import server/saved_state
import server/verbs { Verbs }
import ./access { AsBackOffice, AsIssuer }
import ./ids { CardId }
import ./paging
import ./state { database, Card, State }

pub fn add_routes(edit router: http.Router<Text>) {
  router.write("POST /cards", add)
  router.write("POST /cards/:id/block", block)
  router.write("POST /cards/:id/replace", replace_by_new)
  router.read("GET /cards/:id", show)
  router.read("GET /cards/:id/stations", list_stations)
}

// A blocked card becomes withdrawn once no station might hold it.
pub type Status = active | blocked | withdrawn

fn status(state: State, id: Str) -> Status {
  claim (result == :active) == (state.cards.row(id)?.blocked_at is none)
  claim (result == :withdrawn) == state.is_withdrawn(id)

  if not state.is_blocked(id) { return :active }
  if state.is_held_up(id) { return :blocked }
  if state.lists.count_by(it => it.might_hold, id) == 0 { :withdrawn } else { :blocked }
}

pub data CardView {
  id: Text,
  issuer: Text,
  status: Status,
  blocked_at: Moment?,
  replaced_by: Text?,
}

CardView is Json { writes_null = true }

fn view(state: State, id: Str, card: Card) -> CardView {
  CardView {
    id,
    issuer: card.issuer,
    status: status(state, id),
    blocked_at: card.blocked_at,
    replaced_by: card.replaced_by,
  }
}

fn show(caller: AsBackOffice, request: Request, id: Str) -> CardView {
  database.read(request, state => show_card(state, caller.only_issuer(), id))
}

pub fn show_card(state: State, only_issuer: Text?, id: Str) -> CardView {
  claim succeeds
    == (state.cards.row(id) is some(card)
      and (only_issuer is none or only_issuer == some(card.issuer)))
  claim if succeeds { (result.status == :withdrawn) == state.is_withdrawn(id) }

  view(state, id, access.card(state, only_issuer, id))
}

pub data Stations { stations: List<Text>, next: Text? }
Stations is Json { writes_null = true }

fn list_stations(
  caller: AsBackOffice,
  request: Request,
  id: Str,
  wanted: paging.WantedIds,
) -> Stations {
  paging.refuse_other_parameters(request, filters: [])
  database.read(request, state => holders(state, caller.only_issuer(), id, wanted))
}

// Lists the stations that might hold the card. If it's blocked, those have yet to confirm.
pub fn holders(state: State, only_issuer: Text?, id: Str, wanted: paging.WantedIds) -> Stations {
  _ = access.card(state, only_issuer, id)

  last = paging.last_id(wanted)
  count = wanted.count_to_find()
  var stations = state.lists.all_with_key(it => it.might_hold, id).after(last).limit(count).keys()
  if status(state, id) != :withdrawn {
    stations.append(state.marks.all().after(last).limit(count).keys())
    stations.sort()
    stations.dedup()
  }

  (page, next) = wanted.page_of(stations, station => paging.After { id: station })
  Stations { stations: page, next }
}

fn insert_card(edit state: State, id: Str, card: Card) {
  if state.cards.has(id) {
    fail error.conflict("A card already has that id.", code: "id_taken")
  }

  state.cards.insert(id, card)
}

data NewCard is Json { id: CardId }

fn add(caller: AsIssuer, request: Request, new: NewCard) -> Response {
  database.write(request, caller.user, (state, tx) => {
    http.json_of(201, add_card(edit state, tx.user_id, new.id, tx.now))
  })
}

pub fn add_card(edit state: State, issuer: Str, id: Str, now: Moment) -> CardView {
  claim fails == ((old state).cards.row(id) is not none)
  claim if succeeds { is_active(state, issuer, id) and result.status == :active }
  claim state.cards.differs_only_at((old state).cards, id)

  card = Card { issuer, original: id, added_at: now }
  insert_card(edit state, id, card)
  view(state, id, card)
}

// A block that a restore lost, as its issuer resends it.
data LostBlock is Json { blocked_at: Moment }

// A block is never refused for its body, so the route leaves that to be read here.
fn time_in(body: http.Body) -> Moment? fails nothing {
  json.try_decode<LostBlock>(try body.bytes.utf8())?.blocked_at
}

fn block(caller: AsIssuer, id: Str, body: http.Body) -> CardView {
  // `write` refuses a caller that has used its day's idempotency keys. A block is safe to repeat
  // without one.
  claim never uses saved_state.Database.write

  stated_time = time_in(body)
  database.change(caller.user, (state, tx) => {
    tx.allow_when_full()
    block_card(edit state, tx.user_id, id, stated_time, tx.now)
  })
}

// `stated_time` is when the issuer says that it first blocked the card.
pub fn block_card(
  edit state: State,
  issuer: Str,
  id: Str,
  stated_time: Moment?,
  now: Moment,
) -> CardView {
  claim succeeds == ((old state).cards.row(id) is some(known) and known.issuer == issuer)
  claim if succeeds {
    state.cards.row(id)?.blocked_at is not none and result.status != :active
  }

  claim if succeeds { (result.status == :withdrawn) == state.is_withdrawn(id) }
  claim state.cards.differs_only_at((old state).cards, id)

  // The issuer's time is taken just when a restore may have lost a block at that time.
  claim if succeeds and (old state).cards.row(id) is some(known) and known.blocked_at is none {
    may_backdate = (old state).marks.contents().size() > 0 and (old state).awaits_first_wipe
    result.blocked_at == state.cards.row(id)?.blocked_at
      and result.blocked_at
        == if may_backdate and stated_time is some(at) and known.added_at <= at <= now {
          stated_time
        } else {
          some(now)
        }
  }

  var card = access.card(state, issuer, id)
  blocked_at = time_of_block(state, card, stated_time, now)
  ensure_blocked(edit state, id, edit card, blocked_at)
  view(state, id, card)
}

// The issuer's time is taken only while blocks may be backdated, and only if the card existed then.
fn time_of_block(state: State, card: Card, stated_time: Moment?, now: Moment) -> Moment {
  match stated_time {
    some(at) if state.may_backdate() and card.added_at <= at <= now => at
    else => now
  }
}

// Blocks the card and saves it. If it's blocked already, that time stands, since it decides who
// pays.
fn ensure_blocked(edit state: State, id: Str, edit card: Card, at: Moment) {
  if card.blocked_at is not none { return }
  card.blocked_at = at
  state.cards.put(id, card)
  state.hold_up(id)
}

fn replace_by_new(caller: AsIssuer, request: Request, id: Str, new: NewCard) -> Response {
  database.write(request, caller.user, (state, tx) => {
    http.json_of(201, replace_card(edit state, tx.user_id, id, new.id, tx.now))
  })
}

// Blocks the card if it isn't blocked yet, and returns the one that takes its place.
pub fn replace_card(edit state: State, issuer: Str, id: Str, new_id: Str, now: Moment) -> CardView {
  claim succeeds
    == ((old state).cards.row(id) is some(known)
      and known.issuer == issuer
      and known.replaced_by is none
      and (old state).cards.row(new_id) is none)
  claim if succeeds {
    state.cards.row(id)?.blocked_at is not none
      and is_active(state, issuer, new_id)
      and state.cards.row(new_id)?.original == state.cards.row(id)?.original
  }

  var card = access.card(state, issuer, id)
  if card.replaced_by is not none {
    fail error.conflict("That card has already been replaced.", code: "already_replaced")
  }

  ensure_blocked(edit state, id, edit card, now)
  card.replaced_by = new_id
  state.cards.put(id, card)

  replacement = Card { issuer: card.issuer, original: card.original, added_at: now }
  insert_card(edit state, new_id, replacement)
  view(state, new_id, replacement)
}

spec fn is_active(state: State, issuer: Str, id: Str) -> Bool {
  state.cards.row(id) is some(card) and card.issuer == issuer and card.blocked_at is none
}
