// The visits that stations report, and the ranking that each station gets from its own.
import json { Json }
import server/http { Request, Response }
import server/saved_state
import server/verbs { Verbs }
import ./access { AsStation }
import ./ids { CardId }
import ./ranking { Visit }
import ./state { database, State }

// This bounds the work of ranking. A station that has had more keeps the latest.
const max_visits_per_station = 20_000

// How far a station's clock may run ahead of ours.
const clock_tolerance = 5m

// With memory full, a request may use too little of it to delete all of a station's visits at once.
const max_deleted_per_change = 500

pub fn add_routes(edit router: http.Router<Text>) { router.write("POST /visits", report) }

// Readers see all sorts of cards, so `card` needn't be a valid id.
data ReportedVisit { card: Text, at: Moment }
type ReportedVisits = List<ReportedVisit> where it.size <= 500
data Report is Json { visits: ReportedVisits }
data Receipt is Json { recorded: Int = 0, repeated: Int = 0, ignored: Int = 0 }

fn report(caller: AsStation, request: Request, body: Report) -> Response {
  // `write` would answer a repeated idempotency key with a receipt from before the retirement.
  access.require_in_service(database.state(), caller.user.id)
  delete_expired(caller)
  database.write(request, caller.user, (state, tx) => {
    http.json_of(200, record(edit state, tx.user_id, body.visits, tx.now))
  })
}

// This isn't part of the report's own change, which may be refused or skipped.
fn delete_expired(caller: AsStation) {
  claim before delete_some_expired(_, _, _) { saved_state.Tx.allow_when_full called }

  var is_done = oldest_expired(database.state(), caller.user.id, Clock.now(), 1).is_empty()
  while not is_done {
    is_done = database.change(caller.user, (state, tx) => {
      tx.allow_when_full()
      delete_some_expired(edit state, tx.user_id, tx.now)
    })
  }
}

// Returns true once there are none left.
fn delete_some_expired(edit state: State, station: Str, now: Moment) -> Bool {
  claim fails == ((old state).retired.row(station) is not none)

  // Only this station's visits go, and only once they're 90 days old.
  claim every key: (Text, Moment, Text) {
    if state.visits.row(key) != (old state).visits.row(key) {
      key.0 == station and key.1 <= now - 24h * 90
    }
  }

  access.require_in_service(state, station)
  keys = oldest_expired(state, station, now, max_deleted_per_change)
  for key in keys { state.visits.remove(key) }
  keys.size < max_deleted_per_change
}

fn oldest_expired(
  state: State,
  station: Str,
  now: Moment,
  count: Int,
) -> List<(Text, Moment, Text)> {
  oldest = state.visits.all().under(station).limit(count).keys()
  oldest.filter(((_, at, _)) => at <= now - ranking.window)
}

fn record(edit state: State, station: Str, visits: [ReportedVisit], now: Moment) -> Receipt {
  // Only a retired station's report is refused, however many visits a station has had.
  claim if (old state).retired.row(station) is none {
    succeeds and state.visits.count_in(:under(station)) <= 20_000
  } else {
    fails and identical(state, old state)
  }

  access.require_in_service(state, station)
  oldest = now - ranking.window
  var receipt = Receipt {}
  for visit in visits {
    key = (station, visit.at, visit.card)
    if CardId.of(visit.card) is none {
      receipt.ignored += 1
    } else if state.visits.has(key) {
      receipt.repeated += 1
    } else if oldest < visit.at <= now + clock_tolerance
        and state.cards.get(visit.card) is some(card)
        and not card.was_blocked_by(visit.at) {
      state.visits.insert(key, card.original)
      receipt.recorded += 1
    } else {
      receipt.ignored += 1
    }
  }

  drop_oldest(edit state, station)
  receipt
}

// A station's keys are in order of time, and then of card.
fn drop_oldest(edit state: State, station: Str) {
  claim state.visits.count_in(:under(station))
    == min((old state).visits.count_in(:under(station)), 20_000)

  // Only this station loses visits, and none while an older one stays.
  claim every dropped: (Text, Moment, Text) {
    if state.visits.row(dropped) != (old state).visits.row(dropped) {
      dropped.0 == station and every kept: (Text, Moment, Text) {
        if kept.0 == station and state.visits.row(kept) is not none { dropped < kept }
      }
    }
  }

  excess = state.visits.count_under(station) - max_visits_per_station
  if excess <= 0 { return }
  keys = state.visits.keys_in(:under(station))
  for done in 0..excess {
    invariant state.visits.count_in(:under(station)) == keys.size - done
    invariant every key: (Text, Moment, Text) {
      state.visits.row(key)
        == if keys[..done].has(key) { none } else { (old state).visits.row(key) }
    }

    state.visits.remove(keys[done])
  }
}

// Moves all of a station's visits to the one that replaces it.
pub fn hand_over(edit state: State, station: Str, successor: Str) {
  require station != successor
  claim are_handed_over(old state, state, station, successor)

  keys = state.visits.keys_in(:under(station))
  for done, moving in keys {
    invariant every key: (Text, Moment, Text) {
      source = (station, key.1, key.2)
      state.visits.row(key)
        == if keys[..done].has(key) {
          none
        } else if key.0 == successor and keys[..done].has(source) {
          (old state).visits.row(source)
        } else {
          (old state).visits.row(key)
        }
    }

    original = state.visits.get(moving) else panic("each of these keys has a visit")
    state.visits.remove(moving)
    state.visits.insert((successor, moving.1, moving.2), original)
  }
}

// The successor has gained just the station's visits, the station has none, and no others changed.
pub spec fn are_handed_over(before: State, after: State, station: Str, successor: Str) -> Bool {
  every key: (Text, Moment, Text) {
    if key.0 == station {
      after.visits.row(key) is none
    } else if key.0 == successor and before.visits.row((station, key.1, key.2)) is some(original) {
      after.visits.row(key) == some(original)
    } else {
      after.visits.row(key) == before.visits.row(key)
    }
  }
}

// Returns the cards that deserve a place on this station's list, best first. A replacement gets the
// visits of the cards that came before it.
pub fn ranking_at(state: State, station: Str, now: Moment) -> List<Text> {
  claim every card in result {
    state.cards.row(card) is some(known) and known.blocked_at is none
  }

  visits =
    state.visits.all().under(station).map(row => Visit { card: row.value(), at: row.key().1 })
  ranking.rank(visits, now).filter_map(original => {
    (id, _) = try state.cards.find(it => it.active_by_original, original)
    id
  })
}
