// The words that local_list's claims use: what a station does with a batch, and what must be true
// of its real list, which the service never sees.
part of local_list

// The list of a station that held these cards, and then made these changes in order.
spec fn applied(held: SpecSet<Text>, changes: [Change]) -> SpecSet<Text> {
  claim every card: Text {
    if result.has(card) {
      changes.has(:add(card)) or (held.has(card) and not changes.has(:remove(card)))
    }
  }

  last = changes.last() else return held
  before = applied(held, changes[..changes.size - 1])
  match last {
    :remove(card) => before.without(card)
    :add(card) => before.with_key(card)
  }
}

// The station's real list fits, and has no card that the service doesn't count it as holding.
spec fn LocalList.allows(self, held: SpecSet<Text>) -> Bool {
  held.size() <= @capacity and every card: Text {
    if held.has(card) { @might_hold.has(card) }
  }
}

// How any one change may alter what the service knows of a list. A card stops counting as held only
// as the batch that removes it is confirmed, and a version never stands for two batches.
pub spec fn LocalList.follows(self, was: LocalList) -> Bool {
  confirms = @confirmed_version != was.confirmed_version
  @capacity == was.capacity
    and @batch_limit == was.batch_limit
    and was.last_sent_version <= @last_sent_version
    and (not confirms or was.confirmed_version < @confirmed_version <= was.last_sent_version)
    and (every card in was.might_hold {
      @might_hold.has(card)
        or (was.unconfirmed is some(sent)
          and confirms
          and sent.version == @confirmed_version
          and sent.changes.has(:remove(card)))
    })
    and match @unconfirmed {
      none => true
      some(batch) => (@unconfirmed == was.unconfirmed and not confirms)
        or was.last_sent_version < batch.version <= @last_sent_version
    }
}

// Each addition is of a wanted card, and follows the removal of all these cards that aren't wanted.
spec fn makes_room_first(changes: [Change], cards: Set<Text>, wanted: [Text]) -> Bool {
  every i in 0..changes.size {
    if changes[i] is :add(added) {
      wanted.has(added)
        and every card in cards { wanted.has(card) or changes[..i].has(:remove(card)) }
    }
  }
}

// A removal can't overfill a list, and after an addition it has only wanted cards.
proof fn fits_partway(
  list: LocalList,
  held: SpecSet<Text>,
  changes: [Change],
  wanted: [Text],
  done: Int,
) {
  require list.allows(held) and wanted.size <= list.capacity and 0 <= done <= changes.size
  require makes_room_first(changes, list.might_hold, wanted)
  claim applied(held, changes[..done]).size() <= list.capacity
  decreases done

  if done > 0 {
    fits_partway(list, held, changes, wanted, done - 1)
    if changes[done - 1] is :add(_) {
      pigeonhole(applied(held, changes[..done]).keys(), card => card, wanted)
    }
  }
}

// Until each of these cards that's blocked has been removed, there are changes, and they only
// remove blocked cards.
spec fn blocked_go_first(changes: [Change], cards: Set<Text>, blocked: Set<Text>) -> Bool {
  every card in cards {
    if blocked.has(card) {
      changes.size > 0 and every i in 0..changes.size {
        changes[..i].has(:remove(card)) or (changes[i] is :remove(other) and blocked.has(other))
      }
    }
  }
}
