// The rules that every change has to pass, by subject. They work out for themselves what a route
// should have decided, since a mistake in its helper would otherwise be in the rule too.
part of state

pub State is saved_state.Stored {
  // A request whose token was replaced while it ran saves nothing.
  fn check_caller(self, user: saved_state.AppUser, _now: Moment) {
    hash = user.key_hash else return
    if @accounts.find(it => it.token_hash, hash) is none {
      fail error.new(401, code: "token_replaced")
    }
  }

  fn rules(before: State, after: State, edit tx: Tx) {
    // A new table won't compile until it's listed here.
    State {
      accounts: _,
      cards: _,
      lists: _,
      visits: _,
      charges: _,
      marks: _,
      recovery: _,
      held_up: _,
      retired: _,
      awaits_first_wipe: _,
    } = after

    account_rules(before, after, edit tx)
    card_rules(before, after, edit tx)
    list_rules(before, after, edit tx)
    limit_rules(before, after, edit tx)
    retirement_rules(before, after, edit tx)
    mark_rules(before, after, edit tx)
    charge_rules(before, after, edit tx)
    withdrawal_rules(before, after, edit tx)

    // Keep this here. `rules` passes those functions' `proved require` lines on to the routes only
    // if it has one of its own.
    if not tx.skips_proof {
      proved require if before.is_valid() { after.is_valid() }
    }
  }
}

fn account_rules(before: State, after: State, edit tx: Tx) {
  State { accounts, .. } = after

  by_operator = accounts.all_changes(before.accounts, (_, _, _) => tx.role == Role.operator.rank)
  tx.guard_rule("only the operator changes accounts", by_operator)

  // Otherwise an id could pass to someone else, along with its cards or its list.
  roles_stand = accounts.all_changes(before.accounts, (_, was, account) => {
    was is none or account?.role == was?.role
  })

  kept_roles_stand = tx.keeps_rule("an account stays, and keeps its role", roles_stand)
  proved require kept_roles_stand
}

fn card_rules(before: State, after: State, edit tx: Tx) {
  State { cards, .. } = after

  by_own_issuer = cards.all_old_rows(before.cards, card => card.issuer == tx.user_id)
    and cards.all_new_values(before.cards, card => card.issuer, issuer => issuer == tx.user_id)
  kept_by_own_issuer = tx.keeps_rule("only its issuer changes a card", by_own_issuer)
  proved require kept_by_own_issuer

  blocks_stand = cards.all_changes(before.cards, (_, was, card) => {
    was?.blocked_at is none or card?.blocked_at == was?.blocked_at
  })

  kept_blocks_stand = tx.keeps_rule("a block is final", blocks_stand)
  proved require kept_blocks_stand

  may_backdate = before.marks.size() > 0 and before.awaits_first_wipe
  histories_are_true = cards.all_changes(before.cards, (_, was, card) => {
    card is some(saved) and is_true_history(was, saved, tx.now, may_backdate)
  })

  kept_histories_are_true =
    tx.keeps_rule("a card stays, and its history is true", histories_are_true)
  proved require kept_histories_are_true
}

// A card's times decide who pays, so each is that of the change which set it. The exception is
// a block that a restore lost.
fn is_true_history(was: Card?, card: Card, now: Moment, may_backdate: Bool) -> Bool {
  if card.blocked_at != was?.blocked_at {
    at = card.blocked_at else return false
    if at != now and not (may_backdate and card.added_at <= at <= now) { return false }
  }

  if card.replaced_by is not none and card.blocked_at is none { return false }
  earlier = was else return card.added_at == now
  card.added_at == earlier.added_at
    and card.original == earlier.original
    and (earlier.replaced_by is none or card.replaced_by == earlier.replaced_by)
}

// A retired station's list is left to `retirement_rules`, and a wiped one to `mark_rules`.
fn list_rules(before: State, after: State, edit tx: Tx) {
  State { accounts, lists, marks, retired, .. } = after

  // A list that was dropped, or made again, would forget the cards that its station holds.
  one_list_each = lists.all_changes(before.lists, (station, was, saved) => {
    list = saved else return false
    was is not none
      or (list == LocalList(list.capacity, list.batch_limit)
        and not before.accounts.has(station)
        and accounts.get(station)?.role == some(Role.station))
  })
    and accounts.all_changes(before.accounts, (id, was, account) => {
      was is not none or account?.role != some(Role.station) or lists.has(id)
    })

  kept_one_list_each =
    tx.keeps_rule("a list starts empty with its station, and stays", one_list_each)
  proved require kept_one_list_each

  by_own_station = lists.all_changes(before.lists, (station, was, saved) => {
    (some(earlier), some(list)) = (was, saved) else return true
    station == tx.user_id or retired.has(station) or differs_only_in_limits(earlier, list)
  })

  kept_by_own_station = tx.keeps_rule("only a station changes its list", by_own_station)
  proved require kept_by_own_station

  follow_confirmations = lists.all_changes(before.lists, (station, was, saved) => {
    (some(earlier), some(list)) = (was, saved) else return true
    if retired.has(station) or differs_only_in_limits(earlier, list) { return true }
    if before.marks.has(station) { not marks.has(station) } else { is_next_list(earlier, list) }
  })

  kept_follow_confirmations =
    tx.keeps_rule("a list follows from its station's confirmations", follow_confirmations)
  proved require kept_follow_confirmations
}

// This is `follows`, in a form that's quick to run.
fn is_next_list(was: LocalList, list: LocalList) -> Bool {
  claim result == list.follows(was)

  confirms = list.confirmed_version != was.confirmed_version
  var confirmed = Set<Change>()
  if was.unconfirmed is some(sent) and confirms and sent.version == list.confirmed_version {
    confirmed = Set.of(sent.changes)
  }

  has_same_limits(was, list)
    and was.last_sent_version <= list.last_sent_version
    and (not confirms or was.confirmed_version < list.confirmed_version <= was.last_sent_version)
    and was.might_hold.all(card => list.might_hold.has(card) or confirmed.has(:remove(card)))
    and list.surely_holds.all(card => was.surely_holds.has(card) or confirmed.has(:add(card)))
    and match list.unconfirmed {
      none => true
      some(batch) => (list.unconfirmed == was.unconfirmed and not confirms)
        or was.last_sent_version < batch.version <= list.last_sent_version
    }
}

fn differs_only_in_limits(was: LocalList, list: LocalList) -> Bool {
  claim result == list.has_same_contents(was)

  list.confirmed_version == was.confirmed_version
    and list.last_sent_version == was.last_sent_version
    and list.unconfirmed == was.unconfirmed
    and list.surely_holds == was.surely_holds
    and list.might_hold == was.might_hold
}

fn limit_rules(before: State, after: State, edit tx: Tx) {
  State { lists, marks, .. } = after

  by_operator = lists.all_changes(before.lists, (station, was, saved) => {
    (some(earlier), some(list)) = (was, saved) else return true
    tx.role == Role.operator.rank or (station == tx.user_id and has_same_limits(earlier, list))
  })

  tx.guard_rule("only the operator sets a station's limits", by_operator)

  lists_still_fit = lists.all_changes(before.lists, (station, was, saved) => {
    (some(earlier), some(list)) = (was, saved) else return true
    list.capacity >= earlier.capacity
      or (not marks.has(station) and list.might_hold.size <= list.capacity)
  })

  kept_lists_still_fit =
    tx.keeps_rule("a capacity falls only once the list fits it", lists_still_fit)
  proved require kept_lists_still_fit
}

// A pending capacity may have come into force, if the list fits it.
fn has_same_limits(was: LocalList, list: LocalList) -> Bool {
  if list.batch_limit != was.batch_limit { return false }
  if list.capacity == was.capacity { return list.pending_capacity == was.pending_capacity }
  was.pending_capacity == some(list.capacity)
    and list.pending_capacity is none
    and list.might_hold.size <= list.capacity
}

fn retirement_rules(before: State, after: State, edit tx: Tx) {
  State { lists, marks, retired, .. } = after

  by_operator = retired.all_changes(before.retired, (_, _, _) => tx.role == Role.operator.rank)
  tx.guard_rule("only the operator retires a station", by_operator)

  times_are_true = retired.all_changes(before.retired, (_, was, saved) => {
    saved is some(retirement) and retirement.at == (was?.at else tx.now)
  })

  kept_times_are_true = tx.keeps_rule("a retirement is final, and its time true", times_are_true)
  proved require kept_times_are_true

  replaced_once = retired.all_changes(before.retired, (_, was, saved) => {
    saved?.replaced_by == was?.replaced_by
      or (was?.replaced_by is none
        and saved?.replaced_by is some(new)
        and lists.has(new)
        and not before.lists.has(new))
  })

  kept_replaced_once = tx.keeps_rule("a station is replaced once, by a new one", replaced_once)
  proved require kept_replaced_once

  hold_nothing = retired.all_changes(
    before.retired,
    (id, was, _) => was is not none or after.holds_nothing(id),
  )
    and lists.all_changes(before.lists, (id, was, _) => was is none or not before.retired.has(id))
    and marks.all_changes(before.marks, (id, _, _) => not before.retired.has(id))
  kept_hold_nothing = tx.keeps_rule("a retired station holds nothing", hold_nothing)
  proved require kept_hold_nothing
}

// The station has no mark, no card and no batch.
fn State.holds_nothing(self, station: Str) -> Bool {
  list = @lists.get(station) else return false
  not @marks.has(station)
    and list.might_hold.is_empty()
    and list.surely_holds.is_empty()
    and list.unconfirmed is none
}

// A retired station's mark is left to `retirement_rules`.
fn mark_rules(before: State, after: State, edit tx: Tx) {
  State { lists, marks, retired, awaits_first_wipe, .. } = after

  by_operator = marks.all_changes(before.marks, (_, _, code) => {
    code is none or tx.role == Role.operator.rank
  })

  tx.guard_rule("only the operator marks a station", by_operator)

  lists_start_afresh = marks.all_changes(before.marks, (station, _, code) => {
    code is not none
      or retired.has(station)
      or (before.lists.get(station) is some(earlier)
        and lists.get(station) is some(list)
        and starts_afresh(earlier, list))
  })

  kept_lists_start_afresh =
    tx.keeps_rule("a mark is lifted only as its list starts afresh", lists_start_afresh)
  proved require kept_lists_start_afresh

  wipes_end_backdating = marks.all_changes(before.marks, (station, _, code) => {
    code is not none or retired.has(station) or not awaits_first_wipe
  })

  kept_wipes_end_backdating =
    tx.keeps_rule("a wipe ends the backdating of blocks", wipes_end_backdating)
  proved require kept_wipes_end_backdating

  // Backdating begins only as every station in service is marked. That's about every station, so
  // it isn't tested at run time.
  if not tx.skips_proof {
    proved require every station: Text {
      if awaits_first_wipe and not before.awaits_first_wipe and lists.row(station) is not none {
        marks.row(station) is not none or retired.row(station) is not none
      }
    }
  }
}

// Nothing is confirmed, and every version that the old list sent is now too old.
fn starts_afresh(was: LocalList, list: LocalList) -> Bool {
  list.confirmed_version > was.last_sent_version
    and is_next_list(was.emptied(list.confirmed_version), list)
}

fn charge_rules(before: State, after: State, edit tx: Tx) {
  State { charges, .. } = after

  charges_stand = charges.all_old_rows(before.charges, _ => false)
  kept_charges_stand = tx.keeps_rule("a charge never changes", charges_stand)
  proved require kept_charges_stand

  saved_on_arrival = charges.all_changes(before.charges, ((station, _), _, charge) => {
    station == tx.user_id and charge?.received_at == some(before.arrival_time(tx.now))
  })

  kept_saved_on_arrival =
    tx.keeps_rule("a charge is saved for its station, as it arrives", saved_on_arrival)
  proved require kept_saved_on_arrival

  fairly_settled = charges.all_changes(before.charges, (_, _, saved) => {
    charge = saved else return true
    is_fairly_settled(charge, before.cards.get(charge.card))
  })

  kept_fairly_settled = tx.keeps_rule("a charge's payer follows from its card", fairly_settled)
  proved require kept_fairly_settled
}

// `card` is the charge's card as it was when the charge arrived, or none if it was unknown.
fn is_fairly_settled(charge: Charge, card: Card?) -> Bool {
  known = card
    else return charge.issuer is none
      and charge.reason == :unknown_card
      and charge.reason.payer == :network

  began = charge.started_at
  (reason, payer) = match known.blocked_at {
    none => (Reason.card_not_blocked, Payer.issuer)
    some(_) if began < known.added_at => (Reason.implausible_time, Payer.network)
    some(blocked_at) if began < blocked_at => (Reason.before_block, Payer.issuer)
    some(_) => (Reason.after_block, Payer.network)
  }

  charge.issuer == some(known.issuer) and charge.reason == reason and charge.reason.payer == payer
}

fn withdrawal_rules(before: State, after: State, edit tx: Tx) {
  State { lists, marks, .. } = after

  no_blocked_card_gained = lists.all_changes(before.lists, (_, was, saved) => {
    list = saved else return true
    list.might_hold.all(card => {
      (was is some(earlier) and earlier.might_hold.has(card)) or not after.is_blocked(card)
    })
  })

  kept_no_blocked_card_gained =
    tx.keeps_rule("a blocked card never comes onto a list", no_blocked_card_gained)
  proved require kept_no_blocked_card_gained

  no_blocked_card_sent = lists.all_new_values(
    before.lists,
    list => list.unconfirmed,
    sent => {
      batch = sent else return true
      not batch.changes.any(change => change is :add(card) and after.is_blocked(card))
    },
  )
  kept_no_blocked_card_sent =
    tx.keeps_rule("a new batch never adds a blocked card", no_blocked_card_sent)
  proved require kept_no_blocked_card_sent

  // These are about every card or station, so they aren't tested at run time.
  if not tx.skips_proof {
    // A withdrawn card stays withdrawn.
    proved require every card: Text {
      if before.is_valid() and before.is_withdrawn(card) { after.is_withdrawn(card) }
    }

    // No card becomes withdrawn while any station is marked.
    proved require every card: Text {
      every station: Text {
        if before.is_valid() and marks.row(station) is not none and after.is_withdrawn(card) {
          before.is_withdrawn(card)
        }
      }
    }
  }
}

// What every change keeps true, for the proofs about withdrawn cards. No card waits for a recovery
// that has yet to begin. During one, any blocked card on an unmarked station's list is held up.
pub spec fn State.is_valid(self) -> Bool {
  @retired_hold_nothing() and every card: Text {
    (if @held_up.row(card) is some(recovery) { recovery <= @recovery }) and every station: Text {
      if @is_recovering()
          and @marks.row(station) is none
          and @lists.row(station) is some(list)
          and list.might_hold.has(card)
          and @cards.row(card)?.blocked_at is not none {
        @is_held_up(card)
      }
    }
  }
}

// No retired station is marked or might hold a card, so none holds up a withdrawal.
spec fn State.retired_hold_nothing(self) -> Bool {
  every station: Text {
    if @retired.row(station) is not none { @holds_nothing(station) }
  }
}

// This covers a new store, and one from before there were marks.
pub proof fn is_valid_until_restored(state: State) {
  require not state.is_recovering() and every card: Text { state.held_up.row(card) is none }
  require every station: Text { state.retired.row(station) is none }
  claim state.is_valid()
}
