// The words that local_list's claims use: what a station does with a batch, and what must be true
// of its real list, which the service never sees.
part of local_list

// The list of a station that held these cards, and then made these changes in order.
spec fn applied(held: SpecSet<Text>, changes: [Change]) -> SpecSet<Text> {
  claim every card: Text {
    if result.has(card) {
      changes.has(:add(card)) or (held.has(card) and not changes.has(:remove(card)))
    }
  }

  claim every card: Text {
    if (held.has(card) or changes.has(:add(card))) and not changes.has(:remove(card)) {
      result.has(card)
    }
  }

  last = changes.last() else return held
  before = applied(held, changes[..changes.size - 1])
  match last {
    :remove(card) => before.without(card)
    :add(card) => before.with_key(card)
  }
}

// The station's real list fits, and has no card that the service doesn't count it as holding.
spec fn LocalList.allows(self, held: SpecSet<Text>) -> Bool {
  held.size() <= @capacity and every card: Text {
    if held.has(card) { @might_hold.has(card) }
  }
}

// This is why a capacity may fall to the size of `might_hold`.
proof fn holds_no_more_than_counted(list: LocalList) {
  claim every held: SpecSet<Text> {
    if held.keys().all(card => list.might_hold.has(card)) { held.size() <= list.might_hold.size }
  } by {
    if held.keys().all(card => list.might_hold.has(card)) {
      pigeonhole(held.keys(), card => card, list.might_hold.keys())
    }
  }
}

pub spec fn LocalList.is_new(self) -> Bool {
  @confirmed_version == blank_version
    and @last_sent_version == blank_version
    and @unconfirmed is none
}

pub spec fn LocalList.is_empty_at(self, version: Int) -> Bool {
  @might_hold.is_empty()
    and @surely_holds.is_empty()
    and @confirmed_version == version
    and @last_sent_version == version
    and @unconfirmed is none
}

// The limits are the same, except that a pending capacity may have come into force if the list
// fits.
pub spec fn LocalList.keeps_limits(self, was: LocalList) -> Bool {
  @batch_limit == was.batch_limit
    and if @capacity == was.capacity {
      @pending_capacity == was.pending_capacity
    } else {
      was.pending_capacity == some(@capacity)
        and @pending_capacity is none
        and @might_hold.size <= @capacity
    }
}

// Its cards, its versions and its batch are the same, whatever its limits are.
pub spec fn LocalList.has_same_contents(self, was: LocalList) -> Bool {
  @surely_holds == was.surely_holds
    and @might_hold == was.might_hold
    and @confirmed_version == was.confirmed_version
    and @last_sent_version == was.last_sent_version
    and @unconfirmed == was.unconfirmed
}

// How any one change, except new limits or a wipe after a restore, may alter what the service knows
// of a list. A card stops counting as held only as the batch that removes it is confirmed, and
// becomes sure only as the one that adds it is. A version never stands for two batches.
pub spec fn LocalList.follows(self, was: LocalList) -> Bool {
  confirms = @confirmed_version != was.confirmed_version
  @keeps_limits(was)
    and was.last_sent_version <= @last_sent_version
    and (not confirms or was.confirmed_version < @confirmed_version <= was.last_sent_version)
    and (every card in was.might_hold {
      @might_hold.has(card)
        or (was.unconfirmed is some(sent)
          and confirms
          and sent.version == @confirmed_version
          and sent.changes.has(:remove(card)))
    })
    and (every card in @surely_holds {
      was.surely_holds.has(card)
        or (was.unconfirmed is some(sent)
          and confirms
          and sent.version == @confirmed_version
          and sent.changes.has(:add(card)))
    })
    and match @unconfirmed {
      none => true
      some(batch) => (@unconfirmed == was.unconfirmed and not confirms)
        or was.last_sent_version < batch.version <= @last_sent_version
    }
}

// A station may report this version.
pub spec fn LocalList.knows(self, version: Int) -> Bool {
  version == blank_version or @confirmed_version <= version <= @last_sent_version
}

pub spec fn LocalList.is_confirmed_by(self, version: Int) -> Bool {
  @unconfirmed is some(sent)
    and sent.version == version
    and version != blank_version
    and @confirmed_version < version <= @last_sent_version
}

// Whatever the station really holds, its list fits at every step of these changes. At the end, the
// cards that a confirmation would stop counting have really gone.
pub spec fn LocalList.is_safe_to_send(self, changes: [Change]) -> Bool {
  every held: SpecSet<Text> {
    if @allows(held) {
      (every done in 0..=changes.size { @allows(applied(held, changes[..done])) })
        and every card: Text {
          if changes.has(:remove(card)) { not applied(held, changes).has(card) }
        }
    }
  }
}

// No card that these changes remove counts as sure, or would once they were confirmed.
pub spec fn LocalList.doubts_removed(self, changes: [Change]) -> Bool {
  every card: Text {
    if changes.has(:remove(card)) { not @surely_holds.has(card) and not changes.has(:add(card)) }
  }
}

// How a sync's request, its reply and the list that it saves go together.
pub spec fn LocalList.answers(self, was: LocalList, version: Int, reply: Batch) -> Bool {
  is_blank = version == blank_version
  @follows(was)
    and @confirmed_version == (if is_blank { was.confirmed_version } else { version })
    and (not is_blank or @surely_holds.is_empty())
    and if reply.changes.is_empty() {
      reply.version == version and (not is_blank or @unconfirmed is none)
    } else {
      @unconfirmed == some(reply)
        and (not is_blank or reply.version > was.last_sent_version)
        and reply.changes.size <= @batch_limit
        and @is_safe_to_send(reply.changes)
        and @doubts_removed(reply.changes)
    }
}

// The station has confirmed each of these cards, and can't be holding any other.
pub spec fn LocalList.has_just(self, cards: [Text]) -> Bool {
  (every card in cards { @surely_holds.has(card) })
    and every card in @might_hold { cards.has(card) }
}

// Each addition is of a wanted card, and follows the removal of all these cards that aren't wanted.
spec fn makes_room_first(changes: [Change], cards: Set<Text>, wanted: [Text]) -> Bool {
  every i in 0..changes.size {
    if changes[i] is :add(added) {
      wanted.has(added)
        and every card in cards { wanted.has(card) or changes[..i].has(:remove(card)) }
    }
  }
}

// A removal can't overfill a list, and after an addition it has only wanted cards.
proof fn fits_partway(
  list: LocalList,
  held: SpecSet<Text>,
  changes: [Change],
  wanted: [Text],
  done: Int,
) {
  require list.allows(held) and wanted.size <= list.capacity and 0 <= done <= changes.size
  require makes_room_first(changes, list.might_hold, wanted)
  claim applied(held, changes[..done]).size() <= list.capacity
  decreases done

  if done > 0 {
    fits_partway(list, held, changes, wanted, done - 1)
    if changes[done - 1] is :add(_) {
      pigeonhole(applied(held, changes[..done]).keys(), card => card, wanted)
    }
  }
}

// Until each of these cards that's blocked has been removed, there are changes, and they only
// remove blocked cards.
spec fn blocked_go_first(changes: [Change], cards: Set<Text>, blocked: Set<Text>) -> Bool {
  every card in cards {
    if blocked.has(card) {
      changes.size > 0 and every i in 0..changes.size {
        changes[..i].has(:remove(card)) or (changes[i] is :remove(other) and blocked.has(other))
      }
    }
  }
}
