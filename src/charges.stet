// The charges that stations allowed while they were offline, each with who pays for it.
import error
import json { Json }
import server/http { Request, Response }
import server/store
import server/verbs { Verbs }
import ./access { AsBackOffice, AsStation }
import ./ids { CardId, ChargeId, Name }
import ./liability { CardHistory, Payer, Reason }
import ./paging
import ./state { database, Cents, Charge, State }

pub fn add_routes(edit router: http.Router<Text>) {
  router.write("POST /charges", report)
  router.read("GET /charges", list)
}

data ChargeView {
  station: Text,
  id: Text,
  card: Text,
  issuer: Text?,
  started_at: Moment,
  received_at: Moment,
  cents: Int,
  payer: Payer,
  reason: Reason,
}

ChargeView is Json { writes_null = true }

fn view(station: Str, id: Str, charge: Charge) -> ChargeView {
  Charge { card, issuer, started_at, received_at, cents, reason } = charge
  ChargeView {
    station,
    id,
    card,
    issuer,
    started_at,
    received_at,
    cents,
    payer: reason.payer,
    reason,
  }
}

spec fn ChargeView.shows(self, station: Str, id: Str, charge: Charge) -> Bool {
  @station == station
    and @id == id
    and @card == charge.card
    and @issuer == charge.issuer
    and @started_at == charge.started_at
    and @received_at == charge.received_at
    and @cents == charge.cents
    and @payer == charge.reason.payer
    and @reason == charge.reason
}

// An offset can put a time outside RFC 3339's years, and an issuer then couldn't read its list.
type StartTime = Moment
  where -62_167_219_200_000_000 <= it.micros() < 253_402_300_800_000_000,
    "must be in the years 0 to 9999"

data NewCharge is Json { id: ChargeId, card: CardId, started_at: StartTime, cents: Cents }

fn report(caller: AsStation, request: Request, new: NewCharge) -> Response {
  database.write(request, caller.user, (state, tx) => {
    (status, shown) = record(edit state, tx.user_id, new, tx.now)
    http.json_of(status, shown)
  })
}

// Returns the reply's status and body.
fn record(edit state: State, station: Str, new: NewCharge, now: Moment) -> (u16, ChargeView) {
  // A charge is refused only if its id was used for another, and it's counted only the first time.
  claim match (old state).charges.row((station, new.id)) {
    none => succeeds and result.0 == 201
    some(first) => identical(state, old state)
      and if is_same(first, new) { succeeds and result.0 == 200 } else { fails }
  }

  // What's saved is what the station sent, and the reply shows what's saved.
  claim if succeeds {
    state.charges.row((station, new.id)) is some(saved)
      and is_same(saved, new)
      and result.1.shows(station, new.id, saved)
  }

  claim state.charges.differs_only_at((old state).charges, (station, new.id))

  if state.charges.get((station, new.id)) is some(first) {
    if (first.card, first.started_at, first.cents) != (new.card, new.started_at, new.cents) {
      fail error.conflict("This station used that id for another charge.", code: "id_taken")
    }

    return (200, view(station, new.id, first))
  }

  charge = settle(state, new, now)
  state.charges.insert((station, new.id), charge)
  (201, view(station, new.id, charge))
}

spec fn is_same(saved: Charge, sent: NewCharge) -> Bool {
  saved.card == sent.card and saved.started_at == sent.started_at and saved.cents == sent.cents
}

fn settle(state: State, new: NewCharge, now: Moment) -> Charge {
  // An issuer never pays for a card that isn't its own, or for a charge that arrives after its
  // block and is dated at or after it.
  claim if result.reason.payer == :issuer {
    state.cards.row(result.card) is some(used)
      and result.issuer == some(used.issuer)
      and not (used.blocked_at is some(blocked_at) and blocked_at <= result.started_at)
  }

  // The network never pays for a card that's in good standing, or was when the charge began.
  claim if state.cards.row(new.card) is some(used)
      and (used.blocked_at is none
        or (used.blocked_at is some(end) and used.added_at <= new.started_at < end)) {
    result.reason.payer == :issuer
  }

  claim result.card == new.card
    and result.started_at == new.started_at
    and result.cents == new.cents

  card = state.cards.get(new.card)
  history =
    card.map(known => CardHistory { added_at: known.added_at, blocked_at: known.blocked_at })
  Charge {
    card: new.card,
    issuer: card?.issuer,
    started_at: new.started_at,
    received_at: state.arrival_time(now),
    cents: new.cents,
    reason: liability.decide(history, new.started_at),
  }
}

data Charges { charges: List<ChargeView>, next: Text? }
Charges is Json { writes_null = true }

data Received is http.Query { since: Moment = Moment.epoch() }

// Lists charges in the order that they arrived.
fn list(
  caller: AsBackOffice,
  request: Request,
  received: Received,
  wanted: paging.Wanted<Position>,
) -> Charges {
  paging.refuse_other_parameters(request, filters: ["since"])
  database.read(request, state => page(state, caller.only_issuer(), received.since, wanted))
}

// `only_issuer` is none for the operator.
fn page(state: State, only_issuer: Text?, since: Moment, wanted: paging.Wanted<Position>) -> Charges
    fails nothing {
  claim if only_issuer is some(issuer) {
    every shown in result.charges { is_own(state, issuer, shown) }
  }

  claim result.charges.size <= wanted.limit

  // `next` only names the last charge shown, and is there only if more were found for this reader.
  claim if result.next is some(next) {
    result.charges.last() is some(last) and next == last.position().text()
  }

  claim any find_charges(_, reader, _, _) returned found {
    reader == only_issuer and (result.next is not none) == (found.size > wanted.limit)
  }

  found = find_charges(state, only_issuer, since, wanted)
  (charges, next) = wanted.page_of(found, shown => shown.position())
  Charges { charges, next }
}

fn find_charges(
  state: State,
  only_issuer: Text?,
  since: Moment,
  wanted: paging.Wanted<Position>,
) -> List<ChargeView> {
  claim if only_issuer is some(issuer) {
    every shown in result { is_own(state, issuer, shown) }
  }

  earliest = max(since, wanted.from?.received_at else since)
  match only_issuer {
    none => collect(state.charges.all_by(it => it.received_at).from(earliest), only_issuer, wanted)
    some(issuer) => {
      own = state.charges.all_by(it => it.issuer_and_received_at).under(issuer)
      collect(own.from((issuer, earliest)), only_issuer, wanted)
    }
  }
}

// Returns as many as the page needs of these rows that come after its `from`.
fn collect<IndexKey: store.SavedKey>(
  take rows: store.Iter<(Text, Text), Charge, store.OnDisk, store.ByIndex<IndexKey>>,
  only_issuer: Text?,
  wanted: paging.Wanted<Position>,
) -> List<ChargeView> {
  var found = List<ChargeView>()
  for row in take rows {
    if found.size == wanted.count_to_find() { break }
    ((station, id), charge) = (row.key(), row.value())
    if only_issuer is not none and charge.issuer != only_issuer {
      panic("the index has a charge under another issuer")
    }

    shown = view(station, id, charge)
    if shown.comes_after(wanted.from) { found.push(shown) }
  }

  found
}

spec fn is_own(state: State, issuer: Str, shown: ChargeView) -> Bool {
  state.charges.row((shown.station, shown.id)) is some(charge)
    and charge.issuer == some(issuer)
    and shown.shows(shown.station, shown.id, charge)
}

// A charge's place in a list, which is that list's cursor.
data Position { received_at: Moment, station: Text, id: Text }

Position is Shown {
  fn text(self) -> Text { "{@received_at.micros()}.{@station}.{@id}" }
}

Position is FromText {
  misfit = "must be the `next` of the page before"
  fn read(text: Str) -> Position? {
    [micros, station, id] = text.split('.').list() else return none
    received_at = try Moment.checked_from_micros(try Int.of(try micros.to_u64()))
    Position { received_at, station: try Name.of(station), id: try ChargeId.of(id) }
  }
}

fn ChargeView.position(self) -> Position {
  Position { received_at: @received_at, station: @station, id: @id }
}

fn ChargeView.comes_after(self, start: Position?) -> Bool {
  last = start else return true
  (@received_at, @station, @id) > (last.received_at, last.station, last.id)
}
