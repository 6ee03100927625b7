// The longer tests that `State.rules` makes of a changed row. They don't call the routes' helpers,
// since a mistake in one would then be in the rule too.
part of state

// A card's times decide who pays, so each is that of the change which set it. The exception is
// a block that a restore lost.
fn is_true_history(was: Card?, card: Card, now: Moment, may_backdate: Bool) -> Bool {
  if card.blocked_at != was?.blocked_at {
    at = card.blocked_at else return false
    if at != now and not (may_backdate and card.added_at <= at <= now) { return false }
  }

  if card.replaced_by is not none and card.blocked_at is none { return false }
  earlier = was else return card.added_at == now
  card.added_at == earlier.added_at
    and card.original == earlier.original
    and (earlier.replaced_by is none or card.replaced_by == earlier.replaced_by)
}

// This is `follows`, in a form that's quick to run.
fn is_next_list(was: LocalList, list: LocalList) -> Bool {
  claim result == list.follows(was)

  confirms = list.confirmed_version != was.confirmed_version
  var confirmed = Set<Change>()
  if was.unconfirmed is some(sent) and confirms and sent.version == list.confirmed_version {
    confirmed = Set.of(sent.changes)
  }

  has_same_limits(was, list)
    and was.last_sent_version <= list.last_sent_version
    and (not confirms or was.confirmed_version < list.confirmed_version <= was.last_sent_version)
    and was.might_hold.all(card => list.might_hold.has(card) or confirmed.has(:remove(card)))
    and list.surely_holds.all(card => was.surely_holds.has(card) or confirmed.has(:add(card)))
    and match list.unconfirmed {
      none => true
      some(batch) => (list.unconfirmed == was.unconfirmed and not confirms)
        or was.last_sent_version < batch.version <= list.last_sent_version
    }
}

// A pending capacity may have come into force, if the list fits it.
fn has_same_limits(was: LocalList, list: LocalList) -> Bool {
  if list.batch_limit != was.batch_limit { return false }
  if list.capacity == was.capacity { return list.pending_capacity == was.pending_capacity }
  was.pending_capacity == some(list.capacity)
    and list.pending_capacity is none
    and list.might_hold.size <= list.capacity
}

fn differs_only_in_limits(was: LocalList, list: LocalList) -> Bool {
  claim result == list.has_same_contents(was)

  list.confirmed_version == was.confirmed_version
    and list.last_sent_version == was.last_sent_version
    and list.unconfirmed == was.unconfirmed
    and list.surely_holds == was.surely_holds
    and list.might_hold == was.might_hold
}

// Nothing is confirmed, and every version that the old list sent is now too old.
fn starts_afresh(was: LocalList, list: LocalList) -> Bool {
  list.confirmed_version > was.last_sent_version
    and is_next_list(was.emptied(list.confirmed_version), list)
}

// The station has no mark, no card and no batch.
fn State.holds_nothing(self, station: Str) -> Bool {
  list = @lists.get(station) else return false
  not @marks.has(station)
    and list.might_hold.is_empty()
    and list.surely_holds.is_empty()
    and list.unconfirmed is none
}

// `card` is the charge's card as it was when the charge arrived, or none if it was unknown.
fn is_fairly_settled(charge: Charge, card: Card?) -> Bool {
  known = card
    else return charge.issuer is none
      and charge.reason == :unknown_card
      and charge.reason.payer == :network

  began = charge.started_at
  (reason, payer) = match known.blocked_at {
    none => (Reason.card_not_blocked, Payer.issuer)
    some(_) if began < known.added_at => (Reason.implausible_time, Payer.network)
    some(blocked_at) if began < blocked_at => (Reason.before_block, Payer.issuer)
    some(_) => (Reason.after_block, Payer.network)
  }

  charge.issuer == some(known.issuer) and charge.reason == reason and charge.reason.payer == payer
}

// What every change keeps true, for the proofs about withdrawn cards. No card waits for a recovery
// that has yet to begin. During one, any blocked card on an unmarked station's list is held up.
pub spec fn State.is_valid(self) -> Bool {
  @retired_hold_nothing() and every card: Text {
    (if @held_up.row(card) is some(recovery) { recovery <= @recovery }) and every station: Text {
      if @is_recovering()
          and @marks.row(station) is none
          and @lists.row(station) is some(list)
          and list.might_hold.has(card)
          and @cards.row(card)?.blocked_at is not none {
        @is_held_up(card)
      }
    }
  }
}

// No retired station is marked or might hold a card, so none holds up a withdrawal.
spec fn State.retired_hold_nothing(self) -> Bool {
  every station: Text {
    if @retired.row(station) is not none { @holds_nothing(station) }
  }
}

// This covers a new store, and one from before there were marks.
pub proof fn is_valid_until_restored(state: State) {
  require not state.is_recovering() and every card: Text { state.held_up.row(card) is none }
  require every station: Text { state.retired.row(station) is none }
  claim state.is_valid()
}
