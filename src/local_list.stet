// What the service knows of the list inside one station, and the batches that change it.
//
// A station applies a batch one change at a time, and may lose its connection or its power at any
// point. So a card that's named in a batch is in doubt from when that is sent until it's confirmed.
// Each batch is right for every list that the station might have, which lets a new one take the
// place of an unconfirmed one as soon as a card is blocked.
part local_list_spec, local_list_history

import server/store

pub type Capacity = Int where 1 <= it <= 2_000
pub type BatchLimit = Int where 1 <= it <= 2_000

pub type Change = remove(Text) | add(Text)
pub data Batch { version: Int, changes: List<Change> }

// A station reports this version if it's new or has wiped its list, until it completes a batch.
pub const blank_version = 0

// How much a sync may do. `next_withdrawal` only works on getting blocked cards off, one at a time,
// so that the saved list hardly grows.
pub type Scope = everything | next_withdrawal

pub type LocalList {
  pub readonly capacity: Capacity,
  pub readonly batch_limit: BatchLimit,
  pub readonly surely_holds: Set<Text> = Set(),
  pub readonly might_hold: Set<Text> = Set(),  // those, and the cards that are in doubt
  pub readonly confirmed_version: Int = blank_version,
  pub readonly last_sent_version: Int = blank_version,
  pub readonly unconfirmed: Batch? = none,

  // A lower capacity that the operator has set, and that the list isn't yet known to fit.
  pub readonly pending_capacity: Capacity? = none,
}
  claim if @pending_capacity is some(pending) { pending < @capacity }
  claim every method { @last_sent_version >= old @last_sent_version }
  claim every method except [set_limits] { @keeps_limits(old self) }
  claim every method except [set_limits, settle_capacity] { @capacity == old @capacity }

  claim every method except [report_version] { @confirmed_version == old @confirmed_version }

pub LocalList is store.Row

pub fn LocalList.new(capacity: Capacity, batch_limit: BatchLimit) -> LocalList {
  claim result.is_new()
    and result.allows(SpecSet<Text>())
    and result.capacity == capacity
    and result.pending_capacity is none
    and result.batch_limit == batch_limit

  LocalList { capacity, batch_limit }
}

// The list of a station that's known to have wiped it. No earlier version is taken from then on.
pub fn LocalList.emptied(self, version: Int) -> LocalList {
  claim result.is_empty_at(version)
    and result.capacity == @capacity
    and result.pending_capacity == @pending_capacity
    and result.batch_limit == @batch_limit

  LocalList {
    capacity: @capacity,
    pending_capacity: @pending_capacity,
    batch_limit: @batch_limit,
    confirmed_version: version,
    last_sent_version: version,
  }
}

// The capacity that was last set, which batches work towards.
pub fn LocalList.target_capacity(self) -> Capacity { @pending_capacity else @capacity }

// A higher capacity is in force at once. A lower one is pending until `settle_capacity`.
pub fn LocalList.set_limits(edit self, capacity: Capacity, batch_limit: BatchLimit) {
  @pending_capacity = if capacity < @capacity { capacity } else { none }
  @capacity = max(@capacity, capacity)
  @batch_limit = batch_limit
}

// Puts a pending capacity in force, if all the cards that the station might hold fit it. This isn't
// for a marked station, which might hold others.
pub fn LocalList.settle_capacity(edit self) {
  // Whatever the station really holds, it still fits.
  claim every held: SpecSet<Text> { @allows(held) == (old self).allows(held) }

  proof holds_no_more_than_counted(self)
  if @pending_capacity is some(pending) and @might_hold.size <= pending {
    @capacity = pending
    @pending_capacity = none
  }
}

// Returns the batch to send next, or none if the list is up to date. `ranking` has the cards that
// deserve a place, best first. `blocked` has to have every blocked card that the station might
// hold.
pub fn LocalList.next_batch(
  edit self,
  ranking: [Text],
  blocked: Set<Text>,
  scope: Scope = :everything,
) -> Batch? {
  claim @follows(old self) and @confirmed_version == old @confirmed_version
  claim @might_hold.has_all(old @might_hold) and (old @surely_holds).has_all(@surely_holds)
  claim every card in @might_hold { (old @might_hold).has(card) or ranking.has(card) }
  claim match result {
    none => not @might_hold.has_any(blocked) and identical(self, old self)
    some(batch) => batch.changes.size <= @batch_limit
      and blocked_go_first(batch.changes, old @might_hold, blocked)
      and every change in batch.changes {
        if change is :add(card) { not blocked.has(card) and @might_hold.has(card) }
      }
  }

  claim if result is some(batch) {
    batch.changes.size > 0 and @is_safe_to_send(batch.changes) and @doubts_removed(batch.changes)
  }

  claim if result is none
      and scope is :everything
      and every card in ranking { not blocked.has(card) } {
    @has_just(ranking.first_items(@target_capacity()))
  }

  // Two different batches never have the same version.
  claim if result is some(batch) {
    @unconfirmed == result
      and (result == old @unconfirmed
        or old @last_sent_version < batch.version <= @last_sent_version)
  }

  var wanted = ranking.filter(card => not blocked.has(card))
  wanted.truncate(@target_capacity())
  changes = @plan(wanted, blocked, scope)
  if changes.is_empty() { return none }
  for change in changes {
    match change {
      :remove(card) => @surely_holds.swap_remove(card)
      :add(card) => @might_hold.add(card)
    }
  }

  prove makes_room_first(changes, @might_hold, wanted)
  prove every held: SpecSet<Text> {
    every done in 0..=changes.size {
      if @allows(held) { applied(held, changes[..done]).size() <= @capacity }
    }
  } by {
    if @allows(held) { fits_partway(self, held, changes, wanted, done) }
  }

  if @unconfirmed is some(sent) and sent.changes == changes { return sent }
  @last_sent_version += 1
  @unconfirmed = Batch { version: @last_sent_version, changes }
  @unconfirmed
}

// Additions come last. By then only wanted cards are left, and those fit.
fn LocalList.plan(self, wanted: [Text], blocked: Set<Text>, scope: Scope) -> List<Change> {
  claim result.size <= @batch_limit
  claim blocked_go_first(result, @might_hold, blocked)
  claim makes_room_first(result, @might_hold, wanted)
  claim every change in result {
    if change is :remove(card) { blocked.has(card) or not wanted.has(card) }
  }

  claim if result.is_empty() and scope is :everything { @has_just(wanted) }

  held = @might_hold.keys()
  urgent = held.filter(card => blocked.has(card)).map(card => Change.remove(card))
  if scope is :next_withdrawal { return urgent.first_items(1) }

  unwanted = held
    .filter(card => not blocked.has(card) and not wanted.has(card))
    .map(card => Change.remove(card))
  missing = wanted.filter(card => not @surely_holds.has(card)).map(card => Change.add(card))

  prove every card in @might_hold { wanted.has(card) or (urgent + unwanted).has(:remove(card)) }

  var changes = urgent + unwanted + missing
  changes.truncate(@batch_limit)
  changes
}

// The station's version was never sent, or is older than one that it has confirmed.
pub data UnknownVersion {}

// Takes the station's word for the last batch that it applied in full.
pub fn LocalList.report_version(edit self, version: Int, scope: Scope = :everything) {
  // A card stops counting as held only when the station confirms a batch that removes it.
  claim every card in old @might_hold {
    @might_hold.has(card)
      or (old @unconfirmed is some(sent)
        and sent.version == version
        and sent.changes.has(:remove(card)))
  }

  claim @follows(old self) and @last_sent_version == old @last_sent_version
  claim (old @might_hold).has_all(@might_hold)
  claim succeeds == (old self).knows(version)
  claim if version == blank_version {
    @confirmed_version == old @confirmed_version
      and @unconfirmed is none
      and @surely_holds.is_empty()
  } else if succeeds {
    @confirmed_version == version
  }

  claim if (old self).is_confirmed_by(version) and old @unconfirmed is some(sent) {
    every card in @might_hold { not sent.changes.has(:remove(card)) }
  }

  if version == blank_version {
    // This report may have been delayed, so it's no evidence that any card has gone.
    @surely_holds.clear()
    @unconfirmed = none
    return
  }

  if not @confirmed_version <= version <= @last_sent_version { fail UnknownVersion {} }
  if version == @confirmed_version { return }

  // If the station applied a batch that has since been replaced, its cards stay in doubt, and the
  // next batch names them again.
  if @unconfirmed is some(batch) and batch.version == version {
    for change in batch.changes {
      match change {
        :remove(card) => @might_hold.swap_remove(card)
        // A sure card is saved in both sets, and a full store may have no room for that. Leaving it
        // in doubt is safe, since a later sync adds it again.
        :add(card) => if scope is :everything { @surely_holds.add(card) }
      }
    }
  }

  @confirmed_version = version
  @unconfirmed = none
}
