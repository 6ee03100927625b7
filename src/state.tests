// These tests break each rule in `State.rules` on purpose. The routes never do, so nothing else
// would notice if a rule were weakened or removed.
import ./local_list { BatchLimit, Capacity }

const start = Moment.epoch()

const charge = Charge {
  card: "STOLEN",
  issuer: "laadpas",
  started_at: start,
  received_at: start,
  cents: 1250,
  reason: :after_block,
}

fn card_of(issuer: Str, id: Str) -> Card { Card { issuer, original: id, added_at: start - 24h } }

fn stolen() -> Card {
  Card { ..card_of("laadpas", "STOLEN"), blocked_at: start, replaced_by: "A" }
}

// A list whose station has confirmed this card, as version 1.
fn confirmed(card: Text, capacity: Capacity, batch_limit: BatchLimit) -> LocalList {
  var list = LocalList(capacity, batch_limit)
  _ = list.next_batch([card], Set())
  list.report_version(1)
  list
}

// Laadpas has the card A, and the blocked cards STOLEN and WITHDRAWN. Delft holds STOLEN, and let
// it charge.
fn example() -> State {
  var state = State {}
  state.accounts.insert("delft", Account { role: :station, token_hash: "01" })
  state.cards.insert("A", card_of("laadpas", "A"))
  state.cards.insert("STOLEN", stolen())
  state.cards.insert("WITHDRAWN", Card { ..card_of("laadpas", "WITHDRAWN"), blocked_at: start })
  state.lists.insert("delft", confirmed("STOLEN", 2, 2))
  state.charges.insert(("delft", "1"), Charge { ..charge, received_at: start - 1h })
  state
}

// Returns the first rule that this change to the example breaks.
fn broken_rule(user_id: Str, role: Role, make_edit: fn(edit State)) -> Text? {
  broken_from(example(), user_id, role, make_edit)
}

fn broken_from(before: State, user_id: Str, role: Role, make_edit: fn(edit State)) -> Text? {
  var after = copy before, tx = saved_state.fake_tx(user_id, start, role.rank)
  make_edit(edit after)
  saved_state.run_rules(before, after, edit tx)
  tx.broken_rule.map(broken => copy Str(broken.text()))
}

fn is_allowed(user_id: Str, role: Role, make_edit: fn(edit State)) -> Bool {
  broken_rule(user_id, role, make_edit) is none
}

test "only the operator changes accounts" {
  role = each(Role.all)
  account = Account { role: :issuer, token_hash: "00" }
  expect is_allowed("someone", role, state => state.accounts.insert("new", account))
    == (role == :operator)
}

test "an account stays, and keeps its role" {
  role = each(Role.issuer, Role.station)
  account = Account { role, token_hash: "02" }
  expect is_allowed("someone", :operator, state => state.accounts.put("delft", account))
    == (role == :station)
  expect not is_allowed("someone", :operator, state => state.accounts.remove("delft"))
}

test "only a station changes its list" {
  station = each("delft", "gouda")
  expect is_allowed(station, :station, state => {
    _ = state.lists.update("delft", list => { _ = list.next_batch([], Set()) })
  }) == (station == "delft")
}

test "only its issuer changes a card" {
  issuer = each("laadpas", "rival")
  new = Card { ..card_of("laadpas", "B"), added_at: start }
  expect is_allowed(issuer, :issuer, state => state.cards.insert("B", new)) == (issuer == "laadpas")
  expect not is_allowed(issuer, :issuer, state => state.cards.put("A", card_of("rival", "A")))
}

test "a block is final" {
  expect not is_allowed("laadpas", :issuer, state => state.cards.remove("STOLEN"))
  changed = Card { ..stolen(), blocked_at: each(none, some(start + 1s)) }
  expect broken_rule("laadpas", :issuer, state => state.cards.put("STOLEN", changed))
    == "a block is final"
}

test "a card stays, and its history is true" {
  card = card_of("laadpas", "A")
  replaced = Card { ..card, blocked_at: start, replaced_by: "B" }
  expect is_allowed("laadpas", :issuer, state => state.cards.put("A", replaced))
  expect not is_allowed("laadpas", :issuer, state => state.cards.remove("A"))

  (id, changed) = each(
    ("A", Card { ..card, blocked_at: start - 1s }),
    ("A", Card { ..card, blocked_at: start + 1s }),
    ("A", Card { ..card, added_at: start }),
    ("A", Card { ..card, original: "B" }),
    ("A", Card { ..card, replaced_by: "B" }),
    ("B", card_of("laadpas", "B")),
    ("STOLEN", Card { ..stolen(), replaced_by: "B" }),
  )

  expect broken_rule("laadpas", :issuer, state => state.cards.put(id, changed))
    == "a card stays, and its history is true"
}

test "a block is backdated only before the first wipe, and within its card's life" {
  (is_marked, awaits_first_wipe) = (each(true, false), each(true, false))
  (age, is_possible) = each((-1us, false), (1us, true), (24h, true), (24h + 1us, false))
  var before = State { ..example(), awaits_first_wipe }
  if is_marked { before.marks.insert("delft", "code") }
  blocked = Card { ..card_of("laadpas", "A"), blocked_at: start - age }
  broken = broken_from(before, "laadpas", :issuer, state => state.cards.put("A", blocked))
  expect (broken is none) == (is_marked and awaits_first_wipe and is_possible)
}

test "a wipe ends the backdating of blocks" {
  var marked = State { ..example(), awaits_first_wipe: true }
  marked.marks.insert("delft", "code")
  goes_on = each(true, false)
  broken = broken_from(marked, "delft", :station, state => {
    state.marks.remove("delft")
    state.lists.put("delft", state.list_of("delft").emptied(2))
    state.awaits_first_wipe = goes_on
  })

  expect broken == if goes_on { some("a wipe ends the backdating of blocks") } else { none }
}

// Returns the first rule that delft breaks by changing its list in this way.
fn broken_by_delft(make_edit: fn(edit LocalList)) -> Text? {
  broken_rule("delft", :station, state => {
    _ = state.lists.update("delft", list => make_edit(edit list))
  })
}

test "a new batch never adds a blocked card" {
  card = each("A", "STOLEN")
  broken = broken_by_delft(list => {
    list.report_version(0) catch _ { panic("version 0 is always known") }
    _ = list.next_batch([card], Set())
  })

  expect broken == if card == "A" { none } else { some("a new batch never adds a blocked card") }
}

test "a blocked card never comes onto a list" {
  card = each("A", "WITHDRAWN")
  broken = broken_by_delft(list => {
    _ = list.next_batch([card], Set())
    list.report_version(0) catch _ { panic("version 0 is always known") }
  })

  expect broken == if card == "A" { none } else { some("a blocked card never comes onto a list") }
}

test "a list starts empty with its station, and stays" {
  (role, has_list, is_empty) =
    (each(Role.issuer, Role.station), each(true, false), each(true, false))
  var list = LocalList(2, 2)
  if not is_empty { _ = list.next_batch(["A"], Set()) }
  expect is_allowed("someone", :operator, state => {
    state.accounts.insert("gouda", Account { role, token_hash: "02" })
    if has_list { state.lists.insert("gouda", list) }
  }) == if role == :station { has_list and is_empty } else { not has_list }
}

test "nobody drops a list, or makes one without its station" {
  (id, role) = each(("delft", Role.station), ("gouda", Role.station), ("someone", Role.operator))
  expect not is_allowed(id, role, state => state.lists.remove("delft"))
  expect not is_allowed(id, role, state => state.lists.insert("gouda", LocalList(2, 2)))
}

test "a list follows from its station's confirmations" {
  rule = "a list follows from its station's confirmations"
  expect broken_by_delft(list => list = LocalList(2, 2)) == rule

  // Each of these has delft's versions, but forgets its card.
  other = each(confirmed("A", 2, 2), confirmed("A", 3, 2))
  expect broken_by_delft(list => list = other) == rule

  // The station can't have confirmed a batch that hasn't been saved and sent yet.
  expect broken_by_delft(list => {
    _ = list.next_batch([], Set())
    list.report_version(2) catch _ { panic("version 2 was just planned") }
  }) == rule
}

test "only the operator sets a station's limits, and it changes nothing else" {
  (id, role) = (each("delft", "someone"), each(Role.all))
  (capacity, batch_limit) = each<(Capacity, BatchLimit)>((3, 2), (2, 3), (1, 2))
  broken = broken_rule(id, role, state => {
    _ = state.lists.update("delft", list => list.set_limits(capacity, batch_limit))
  })

  rule = "only the operator sets a station's limits"
  expect broken == if role == :operator { none } else { some(rule) }

  other = confirmed("A", capacity, batch_limit)
  expect not is_allowed(id, role, state => state.lists.put("delft", other))
}

test "a capacity falls only once the list fits it" {
  (is_marked, has_second_card) = (each(true, false), each(true, false))
  var before = example(), roomy = confirmed("STOLEN", 2, 2), small = confirmed("STOLEN", 1, 2)
  if has_second_card {
    _ = (roomy.next_batch(["A"], Set()), small.next_batch(["A"], Set()))
  }

  if is_marked { before.marks.insert("delft", "code") }
  before.lists.put("delft", roomy)

  rule = "a capacity falls only once the list fits it"
  expect broken_from(before, "someone", :operator, state => state.lists.put("delft", small))
    == if is_marked or has_second_card { some(rule) } else { none }
}

test "only the operator marks a station" {
  role = each(Role.all)
  expect is_allowed("delft", role, state => state.marks.put("delft", "code")) == (role == :operator)
}

test "a marked station's list changes only by starting afresh, as its mark is lifted" {
  var marked = example()
  marked.marks.insert("delft", "code")
  (lifts, version) = (each(true, false), each<Int?>(none, 1, 2))
  broken = broken_from(marked, "delft", :station, state => {
    if lifts { state.marks.remove("delft") }
    if version is some(first) {
      state.lists.put("delft", state.list_of("delft").emptied(first))
    }
  })

  expect (broken is none) == if lifts { version == some(2) } else { version is none }
}

fn retire_delft(edit state: State, at: Moment = start) {
  state.lists.put("delft", state.list_of("delft").emptied(1))
  state.retired.put("delft", Retirement { at })
}

test "only the operator retires a station" {
  role = each(Role.all)
  expect is_allowed("delft", role, state => retire_delft(edit state)) == (role == :operator)
}

test "a retirement is final, and its time true" {
  rule = "a retirement is final, and its time true"
  expect broken_rule("someone", :operator, state => retire_delft(edit state, start - 1s)) == rule

  var retired = example()
  retire_delft(edit retired, start - 1s)
  expect broken_from(retired, "someone", :operator, state => retire_delft(edit state)) == rule
  expect broken_from(retired, "someone", :operator, state => state.retired.remove("delft")) == rule
}

test "a station is replaced once, by a new one" {
  (was, now) = (each<Text?>(none, "breda"), each<Text?>(none, "delft", "gouda", "nobody"))
  var retired = example()
  retire_delft(edit retired)
  retired.retired.put("delft", Retirement { at: start, replaced_by: was })
  broken = broken_from(retired, "someone", :operator, state => {
    state.accounts.insert("gouda", Account { role: :station, token_hash: "02" })
    state.lists.insert("gouda", LocalList(2, 2))
    state.retired.put("delft", Retirement { at: start, replaced_by: now })
  })

  expect (broken is none) == (was is none and (now is none or now == "gouda"))
}

test "a retired station holds nothing" {
  rule = "a retired station holds nothing"
  expect broken_rule("someone", :operator, state => {
    state.retired.put("delft", Retirement { at: start })
  }) == rule

  var marked = example(), retired = example()
  marked.marks.insert("delft", "code")
  expect broken_from(marked, "someone", :operator, state => retire_delft(edit state)) == rule

  retire_delft(edit retired)
  expect broken_from(retired, "someone", :operator, state => state.marks.put("delft", "x")) == rule
  expect broken_from(retired, "delft", :station, state => {
    _ = state.lists.update("delft", list => { _ = list.next_batch(["A"], Set()) })
  }) == rule
}

test "a charge never changes" {
  changed = each(Charge { ..charge, reason: :before_block }, Charge { ..charge, cents: 1 })
  expect is_allowed("delft", :station, state => state.charges.put(("delft", "2"), charge))
  expect broken_rule("delft", :station, state => state.charges.put(("delft", "1"), changed))
    == "a charge never changes"
  expect not is_allowed("delft", :station, state => state.charges.remove(("delft", "1")))
}

test "a charge is saved for its station, as it arrives" {
  (station, received_at) = each(("gouda", start), ("delft", start - 1s))
  new = Charge { ..charge, received_at }
  expect broken_rule("delft", :station, state => state.charges.put((station, "2"), new))
    == "a charge is saved for its station, as it arrives"
}

test "a charge's payer follows from its card" {
  (card, started_at, right_issuer, right_reason) = each<(Text, Moment, Text?, Reason)>(
    ("A", start + 1h, "laadpas", :card_not_blocked),
    ("STOLEN", start - 1h, "laadpas", :before_block),
    ("STOLEN", start, "laadpas", :after_block),
    ("STOLEN", start - 25h, "laadpas", :implausible_time),
    ("UNKNOWN", start, none, :unknown_card),
  )

  (issuer, reason) = (each<Text?>("laadpas", "rival", none), each(Reason.all))
  new = Charge { ..charge, card, started_at, issuer, reason }
  expect is_allowed("delft", :station, state => state.charges.put(("delft", "2"), new))
    == (issuer == right_issuer and reason == right_reason)
}

test "a version never stands for two batches" {
  var was = confirmed("A", 2, 2), same = copy was, other = copy was
  _ = was.next_batch(["A", "B"], Set())
  _ = same.next_batch(["A", "B"], Set())
  _ = other.next_batch(["B", "C"], Set())
  expect is_next_list(was, same) and not is_next_list(was, other)
}

test "a card is sure only once its addition is confirmed" {
  sure = confirmed("A", 2, 2)
  var wiped = copy sure
  wiped.report_version(0)
  expect is_next_list(sure, wiped) and not is_next_list(wiped, sure)
}
