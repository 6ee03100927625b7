// The route by which a station confirms one batch and gets the next, and the operator's view of it.
import error
import json { Json }
import server/http { Request, Response }
import server/verbs { Verbs }
import ./access { AsOperator, AsStation }
import ./local_list { Batch, Change }
import ./state { database, State }
import ./visits

pub fn add_routes(edit router: http.Router<Text>) {
  router.write("POST /sync", sync)
  router.read("GET /stations/:id", show)
}

data SyncRequest is Json { version: Int }
data SyncResponse is Json { base_version: Int, version: Int, changes: List<Change> }

// This doesn't use `database.write`, which would answer a repeated idempotency key with the stored
// batch, even if a card had been blocked since. A sync is safe to repeat without that.
fn sync(caller: AsStation, body: SyncRequest) -> SyncResponse {
  planned = database.change(caller.user, (state, tx) => {
    tx.allow_when_full()  // Blocked cards still have to come off the lists.
    confirm_and_plan(edit state, tx.user_id, body.version, tx.now)
  })

  batch = planned else Batch { version: body.version, changes: [] }
  SyncResponse { base_version: body.version, version: batch.version, changes: batch.changes }
}

fn confirm_and_plan(edit state: State, station: Str, version: Int, now: Moment) -> Batch? {
  // No blocked card is added, and no other until every blocked card that the station might hold has
  // been removed.
  claim if succeeds and result is some(sent) and state.lists.row(station) is some(saved) {
    every i, change in sent.changes {
      if change is :add(added) {
        not state.is_blocked(added) and every card in saved.might_hold {
          if state.is_blocked(card) { sent.changes[..i].has(:remove(card)) }
        }
      }
    }
  }

  var list = state.lists.get(station) else panic("every station's account has a list")
  list.report_version(version) catch _ {
    fail error.conflict("Wipe the list, and report version 0.", code: "unknown_version")
  }

  blocked = list.might_hold.filter(card => state.is_blocked(card))
  batch = list.next_batch(visits.ranking_at(state, station, now), blocked)
  state.lists.put(station, list)
  batch
}

data StationView {
  id: Text,
  capacity: Int,
  batch_limit: Int,
  confirmed_version: Int,
  holds: List<Text>,
  in_doubt: List<Text>,
  unconfirmed: Batch?,
}

StationView is Json { writes_null = true }

fn show(_: AsOperator, request: Request, id: Str) -> StationView {
  list = error.found(database.read(request, state => state.lists.get(id)))
  StationView {
    id,
    capacity: list.capacity,
    batch_limit: list.batch_limit,
    confirmed_version: list.confirmed_version,
    holds: list.surely_holds.keys().sorted(),
    in_doubt: list.might_hold.difference(list.surely_holds).keys().sorted(),
    unconfirmed: list.unconfirmed,
  }
}
