// Recovery from a restore. The service has forgotten the batches that it sent since the backup, so
// every station in service is marked, and might hold any card until it says that it has wiped.
import json { Json }
import server/http
import server/saved_state
import server/verbs { Verbs }
import ./access { AsOperator }
import ./state { database, State }

pub fn add_routes(edit router: http.Router<Text>) { router.write("POST /restored", restored) }

data Marked is Json { stations: Int }

fn restored(caller: AsOperator) -> Marked {
  // `write` would mark nobody if the backup had the call's idempotency key.
  claim never uses saved_state.Database.write

  // An id is partly random, so restoring the same backup again doesn't give the same code.
  database.change(caller.user, (state, tx) => mark_every_station(edit state, tx.new_id()))
}

fn mark_every_station(edit state: State, code: Str) -> Marked {
  claim result.stations == state.lists.keys_in(:all).count(id => state.retired.row(id) is none)
  claim every station: Text {
    if state.retired.row(station) is not none {
      state.marks.row(station) == (old state).marks.row(station)
    } else if state.lists.row(station) is not none {
      state.marks.row(station) is some(mark) and mark == code
    }
  }

  claim state.awaits_first_wipe

  if not state.is_recovering() { state.recovery += 1 }
  state.awaits_first_wipe = true
  stations = state.lists.keys_in(:all).filter(station => not state.retired.has(station))
  for station in stations { state.marks.put(station, code) }

  Marked { stations: stations.size }
}

// Takes a marked station's word that it has wiped its list.
pub fn lift_mark(edit state: State, station: Str, now: Moment) {
  claim state.marks.row(station) is none
  claim state.lists.row(station) is some(list)
    and list.is_empty_at(list.confirmed_version)
    and if now.micros() < 1 << 52 { list.confirmed_version >= now.micros() }

  end_mark(edit state, station)
  state.awaits_first_wipe = false
  known = state.list_of(station)
  state.lists.put(station, known.emptied(version_after_wipe(known.last_sent_version, now)))
}

// The caller has to empty the station's list next.
pub fn end_mark(edit state: State, station: Str) {
  state.marks.remove(station)
  known = state.list_of(station)

  // Any station that's still marked may have been sent these cards since the backup.
  for card in known.might_hold {
    invariant every id: Text {
      is_done = known.might_hold.has(id) and not _rest.has(id)
      state.held_up.row(id)
        == if is_done and state.is_blocked(id) and state.is_recovering() {
          some(state.recovery)
        } else {
          (old state).held_up.row(id)
        }
    }

    if state.is_blocked(card) { state.hold_up(card) }
  }
}

// This is in the year 2112. It leaves room for half a million leaps below 2^53, which is as far as
// many readers of JSON can count.
const max_clock_version = 1 << 52

// More batches than a station is ever sent.
const leap = 1 << 32

// Returns a version beyond those that the restore lost, so that no late request can be taken for a
// new one. Those were counted up from 0 or from an earlier wipe, far more slowly than microseconds.
fn version_after_wipe(last_sent: Int, now: Moment) -> Int {
  claim result > last_sent
  claim if now.micros() < 1 << 52 { result >= now.micros() }
  claim if last_sent <= (1 << 53) - (1 << 33) { result < 1 << 53 }

  if last_sent < now.micros() < max_clock_version { return now.micros() }

  // The clock is wrong, or once was, so only chance can keep two restores of one backup apart.
  last_sent + leap + Random.below(leap)
}
