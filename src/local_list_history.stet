// Proves that a station's real list fits, and is never undercounted, over its whole life. The
// station here follows the steps in README.md. The service is only assumed to do what's proved of
// it elsewhere: `answers` by `syncs.update_list`, `follows` and new limits by `State.rules`, and
// marks by `syncs.update_or_demand_wipe`, restores.stet and retirements.stet. The exceptions are
// noted in `Step`.
part of local_list

pub spec data Station {
  start: SpecSet<Text>,  // its cards before it began `pending`
  pending: Batch?,       // the reply that it's applying
  done: Int,             // how many of that reply's changes it has made
  version: Int,          // what it will report next
  highest: Int,          // no request that it has sent, or would send now, has a higher version
}

// The cards that it would accept right now.
pub spec fn Station.held(self) -> SpecSet<Text> {
  batch = @pending else return @start
  if 0 <= @done <= batch.changes.size { applied(@start, batch.changes[..@done]) } else { @start }
}

// The service may not have heard yet that its cards have gone.
spec fn Station.may_be_wiped(self) -> Bool { @version == blank_version and @pending is none }

spec fn Station.stopped(self) -> Station {
  Station { ..self, start: @held(), pending: none, done: 0 }
}

pub spec type Step =
  // The station drops any batch that it had begun, sends its version, and gets the reply.
  | syncs(LocalList, Batch)
  // A request gets through but its reply isn't used. It may be an old one that arrives late or
  // twice, even in the middle of a batch or after a wipe.
  | stray_request(Int, LocalList, Batch)
  // Some other route changes the saved list.
  | list_changes(LocalList)
  // The operator sets its capacity or its batch limit, even in the middle of a batch.
  | gets_limits(LocalList)
  | applies_change
  | stores_version
  | is_interrupted
  | is_wiped
  // The saved list is replaced by any other, and the station is marked. This assumes that no
  // earlier request has the new code, and that the operator repeats any lost rise in capacity.
  | is_restored(LocalList)
  | wipes_and_sends_code
  // The code arrives, and the list is emptied. The rest of that request is a `syncs` or a
  // `stray_request`. This assumes that the clock has passed every version that the station has
  // used.
  | mark_is_lifted(LocalList)
  // The list is emptied, and no sync is answered from then on. The unit may still be working.
  | is_retired(LocalList)

pub spec type Mark = unmarked | marked | code_sent | retired

pub spec data Both { list: LocalList, station: Station, mark: Mark }

spec fn Both.can_take(self, step: Step) -> Bool {
  Both { list, station, mark } = self
  match step {
    :syncs(saved, reply) => mark is :unmarked and saved.answers(list, station.version, reply)
    :stray_request(version, saved, reply) =>
      mark is :unmarked and version <= station.highest and saved.answers(list, version, reply)
    :list_changes(saved) => mark is :unmarked
      and saved.follows(list)
      and saved.confirmed_version == list.confirmed_version
    :gets_limits(saved) => saved.has_same_contents(list)
      and (saved.capacity >= list.capacity
        or (mark is :unmarked and saved.might_hold.size <= saved.capacity))
    :applies_change => station.pending is some(batch) and station.done < batch.changes.size
    :stores_version => station.pending is some(batch) and station.done == batch.changes.size
    :is_interrupted | :is_wiped => true
    :is_restored(saved) => saved.capacity >= list.capacity
    :is_retired(saved) => saved.capacity == list.capacity
    :wipes_and_sends_code => mark is :marked
    :mark_is_lifted(saved) => mark is :code_sent
      and saved.capacity == list.capacity
      and saved.is_empty_at(saved.confirmed_version)
      and station.highest <= saved.confirmed_version
  }
}

spec fn Both.after(self, step: Step) -> Both {
  if not @can_take(step) { return self }
  station = @station
  match step {
    :syncs(saved, reply) => Both {
      ..self,
      list: saved,
      station: Station { ..station.stopped(), pending: reply },
    }
    :stray_request(_, saved, _) | :list_changes(saved) | :gets_limits(saved) => Both {
      ..self,
      list: saved,
    }
    :applies_change => Both { ..self, station: Station { ..station, done: station.done + 1 } }
    :stores_version => {
      version = station.pending?.version else station.version
      highest = max(station.highest, version)
      Both { ..self, station: Station { ..station.stopped(), version, highest } }
    }
    :is_interrupted => Both { ..self, station: station.stopped() }
    :is_wiped => Both { ..self, station: blank_station(station.highest) }
    :is_restored(saved) => Both { list: saved, station, mark: :marked }
    :wipes_and_sends_code => Both {
      ..self,
      station: blank_station(station.highest),
      mark: :code_sent,
    }
    :mark_is_lifted(saved) => Both {
      list: saved,
      station: Station { ..station, highest: saved.confirmed_version },
      mark: :unmarked,
    }
    :is_retired(saved) => Both { list: saved, station, mark: :retired }
  }
}

spec fn blank_station(highest: Int) -> Station {
  Station { start: SpecSet<Text>(), pending: none, done: 0, version: blank_version, highest }
}

pub spec fn history(new: LocalList, steps: [Step]) -> Both {
  last = steps.last()
    else return Both { list: new, station: blank_station(blank_version), mark: :unmarked }
  history(new, steps[..steps.size - 1]).after(last)
}

pub proof fn every_history_is_safe(new: LocalList, steps: [Step]) {
  require new.is_new()

  spec now = history(new, steps)

  // The list fits the capacity that's in force, even partway through a batch.
  claim now.station.held().size() <= now.list.capacity
  claim if is_never_raised(new, steps) { now.list.capacity <= new.capacity }

  // The service counts every card that the station would accept, or else has marked it. Either way,
  // none of those becomes withdrawn. Once it's retired, there's only the operator's word for that.
  claim every card: Text {
    if now.station.held().has(card) { now.list.might_hold.has(card) or now.mark is not :unmarked }
  }

  // A station that's told of no changes really has every card that the service is sure of.
  claim if now.mark is :unmarked
      and now.station.pending is some(reply)
      and reply.changes.is_empty() {
    has_sure_cards(now.station.held(), now.list)
  }

  // The station's own version is refused only while it's marked or retired.
  claim if now.mark is :unmarked { now.list.knows(now.station.version) }

  always_in_step(new, steps)
}

// The operator never gives the station more room than it began with.
pub spec fn is_never_raised(new: LocalList, steps: [Step]) -> Bool {
  every step in steps {
    if step is :gets_limits(saved) | :is_restored(saved) { saved.capacity <= new.capacity }
  }
}

// What carries those claims from each step to the next.
spec fn Both.is_in_step(self) -> Bool {
  blank_version <= @station.highest and match @mark {
    :unmarked => is_accounted_for(@station, @list)
    :marked | :retired => goes_on_fitting(@station, @list.capacity)
    :code_sent => @station.may_be_wiped() and @station.start == SpecSet<Text>()
  }
}

// A marked station gets no new batch, but may finish one from before the restore.
spec fn goes_on_fitting(station: Station, capacity: Int) -> Bool {
  station.held().size() <= capacity
    and if station.pending is some(batch) {
      0 <= station.done and every done in 0..=batch.changes.size {
        applied(station.start, batch.changes[..done]).size() <= capacity
      }
    }
}

spec fn is_accounted_for(station: Station, list: LocalList) -> Bool {
  list.allows(station.held())
    and (station.may_be_wiped() or has_sure_cards(station.held(), list))
    and blank_version <= list.confirmed_version <= station.highest <= list.last_sent_version
    and (station.version == blank_version or station.version == station.highest)
    and (if list.unconfirmed is some(sent) {
      list.confirmed_version < sent.version
        and station.highest <= sent.version <= list.last_sent_version
        // Once a request could confirm this batch, its changes are real, and stay so.
        and if sent.version == station.highest {
          has_removed(station.held(), sent.changes)
            and (station.may_be_wiped() or has_added(station.held(), sent.changes))
        }
    })
    and if station.pending is some(batch) {
      0 <= station.done <= batch.changes.size
        and if batch.changes.is_empty() {
          batch.version == station.version
        } else {
          station.highest < batch.version <= list.last_sent_version
            and (if list.unconfirmed is some(sent) {
              sent == batch or sent.version > batch.version
            })
            and (every done in 0..=batch.changes.size {
              list.allows(applied(station.start, batch.changes[..done]))
            })
            and list.doubts_removed(batch.changes)
            and has_removed(applied(station.start, batch.changes), batch.changes)
        }
    }
}

spec fn has_removed(held: SpecSet<Text>, changes: [Change]) -> Bool {
  every card: Text {
    if changes.has(:remove(card)) { not held.has(card) }
  }
}

spec fn has_added(held: SpecSet<Text>, changes: [Change]) -> Bool {
  every card: Text {
    if changes.has(:add(card)) { held.has(card) }
  }
}

spec fn has_sure_cards(held: SpecSet<Text>, list: LocalList) -> Bool {
  every card in list.surely_holds { held.has(card) }
}

proof fn stays_in_step(both: Both, step: Step) {
  require both.is_in_step()
  claim both.after(step).is_in_step()

  holds_no_more_than_counted(both.after(step).list)
}

proof fn always_in_step(new: LocalList, steps: [Step]) {
  require new.is_new()
  claim history(new, steps).is_in_step()
  claim if is_never_raised(new, steps) { history(new, steps).list.capacity <= new.capacity }

  if steps.last() is some(last) {
    earlier = steps[..steps.size - 1]
    always_in_step(new, earlier)
    stays_in_step(history(new, earlier), last)
  }
}
