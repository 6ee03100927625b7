// The route by which the operator takes a station out of service. Its word that the unit will never
// accept a card again stands in for the station's confirmation.
import error
import server/http
import server/saved_state
import server/verbs { Verbs }
import ./access { AsOperator }
import ./restores
import ./state { database, Retirement, State }
import ./stations { StationView }

pub fn add_routes(edit router: http.Router<Text>) {
  router.write("POST /stations/:id/retire", retire)
}

fn retire(caller: AsOperator, id: Str) -> StationView {
  // Like a block, it's safe to repeat without an idempotency key, and has to work in a full store.
  claim never uses saved_state.Database.write

  database.change(caller.user, (state, tx) => {
    tx.allow_when_full()
    retire_station(edit state, id, tx.now)
    stations.view(state, id)
  })
}

fn retire_station(edit state: State, id: Str, now: Moment) {
  known = error.found(state.lists.get(id))
  if state.retired.has(id) { return }
  if state.marks.has(id) { restores.end_mark(edit state, id) }
  state.lists.put(id, known.emptied(known.confirmed_version))
  state.retired.insert(id, Retirement { at: now })
}
