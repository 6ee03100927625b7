// These tests break each rule in `State.rules` on purpose. The routes never do, so nothing else
// would notice if a rule were weakened or removed.

const start = Moment.epoch()

const charge = Charge {
  card: "STOLEN",
  issuer: "laadpas",
  started_at: start,
  received_at: start,
  cents: 1250,
  reason: :after_block,
}

fn card_of(issuer: Str, id: Str) -> Card { Card { issuer, original: id, added_at: start - 24h } }

fn stolen() -> Card {
  Card { ..card_of("laadpas", "STOLEN"), blocked_at: start, replaced_by: "A" }
}

// Laadpas has the cards A and STOLEN, which is blocked. Delft holds STOLEN, and let it charge.
fn example() -> State {
  var state = State {}, list = LocalList(2, 2)
  state.accounts.insert("delft", Account { role: :station, token_hash: "01" })
  state.cards.insert("A", card_of("laadpas", "A"))
  state.cards.insert("STOLEN", stolen())
  _ = list.next_batch(["STOLEN"], Set())
  list.report_version(1)
  state.lists.insert("delft", list)
  state.charges.insert(("delft", "1"), charge)
  state
}

// Returns the first rule that this change to the example breaks.
fn broken_rule(user_id: Str, role: Role, make_edit: fn(edit State)) -> Text? {
  before = example()
  var after = copy before, tx = saved_state.fake_tx(user_id, start, role.rank)
  make_edit(edit after)
  saved_state.run_rules(before, after, edit tx)
  tx.broken_rule.map(broken => copy Str(broken.text()))
}

fn is_allowed(user_id: Str, role: Role, make_edit: fn(edit State)) -> Bool {
  broken_rule(user_id, role, make_edit) is none
}

test "only the operator changes accounts" {
  role = each(Role.all)
  account = Account { role: :issuer, token_hash: "00" }
  expect is_allowed("someone", role, state => state.accounts.insert("new", account))
    == (role == :operator)
}

test "an account stays, and keeps its role" {
  role = each(Role.issuer, Role.station)
  account = Account { role, token_hash: "02" }
  expect is_allowed("someone", :operator, state => state.accounts.put("delft", account))
    == (role == :station)
  expect not is_allowed("someone", :operator, state => state.accounts.remove("delft"))
}

test "only a station changes its list" {
  station = each("delft", "gouda")
  expect is_allowed(station, :station, state => {
    _ = state.lists.update("delft", list => { _ = list.next_batch([], Set()) })
  }) == (station == "delft")
}

test "only its issuer changes a card" {
  issuer = each("laadpas", "rival")
  new = Card { ..card_of("laadpas", "B"), added_at: start }
  expect is_allowed(issuer, :issuer, state => state.cards.insert("B", new)) == (issuer == "laadpas")
  expect not is_allowed(issuer, :issuer, state => state.cards.put("A", card_of("rival", "A")))
}

test "a block is final" {
  expect not is_allowed("laadpas", :issuer, state => state.cards.remove("STOLEN"))
  changed = Card { ..stolen(), blocked_at: each(none, some(start + 1s)) }
  expect broken_rule("laadpas", :issuer, state => state.cards.put("STOLEN", changed))
    == "a block is final"
}

test "a card stays, and its history is true" {
  card = card_of("laadpas", "A")
  replaced = Card { ..card, blocked_at: start, replaced_by: "B" }
  expect is_allowed("laadpas", :issuer, state => state.cards.put("A", replaced))
  expect not is_allowed("laadpas", :issuer, state => state.cards.remove("A"))

  (id, changed) = each(
    ("A", Card { ..card, blocked_at: start - 1s }),
    ("A", Card { ..card, blocked_at: start + 1s }),
    ("A", Card { ..card, added_at: start }),
    ("A", Card { ..card, original: "B" }),
    ("A", Card { ..card, replaced_by: "B" }),
    ("B", card_of("laadpas", "B")),
    ("STOLEN", Card { ..stolen(), replaced_by: "B" }),
  )

  expect broken_rule("laadpas", :issuer, state => state.cards.put(id, changed))
    == "a card stays, and its history is true"
}

test "a new batch never adds a blocked card" {
  card = each("A", "STOLEN")
  var list = LocalList(2, 2)
  _ = list.next_batch([card], Set())
  expect is_allowed("gouda", :station, state => state.lists.insert("gouda", list)) == (card == "A")
}

test "a charge never changes" {
  changed = each(Charge { ..charge, reason: :before_block }, Charge { ..charge, cents: 1 })
  expect is_allowed("delft", :station, state => state.charges.put(("delft", "2"), charge))
  expect broken_rule("delft", :station, state => state.charges.put(("delft", "1"), changed))
    == "a charge never changes"
  expect not is_allowed("delft", :station, state => state.charges.remove(("delft", "1")))
}

test "a charge is saved for its station, as it arrives" {
  (station, received_at) = each(("gouda", start), ("delft", start - 1s))
  new = Charge { ..charge, received_at }
  expect broken_rule("delft", :station, state => state.charges.put((station, "2"), new))
    == "a charge is saved for its station, as it arrives"
}

test "a charge's payer follows from its card" {
  (card, started_at, right_issuer, right_reason) = each<(Text, Moment, Text?, Reason)>(
    ("A", start + 1h, "laadpas", :card_not_blocked),
    ("STOLEN", start - 1h, "laadpas", :before_block),
    ("STOLEN", start, "laadpas", :after_block),
    ("STOLEN", start - 25h, "laadpas", :implausible_time),
    ("UNKNOWN", start, none, :unknown_card),
  )

  (issuer, reason) = (each<Text?>("laadpas", "rival", none), each(Reason.all))
  new = Charge { ..charge, card, started_at, issuer, reason }
  expect is_allowed("delft", :station, state => state.charges.put(("delft", "2"), new))
    == (issuer == right_issuer and reason == right_reason)
}
