// The routes by which the operator takes a station out of service. Its word that the unit will
// never accept a card again stands in for the station's confirmation.
import error
import server/http { Request, Response }
import server/saved_state
import server/verbs { Verbs }
import ./access { AsOperator }
import ./accounts { NewStation }
import ./restores
import ./state { database, Retirement, State }
import ./stations { StationView }
import ./visits

pub fn add_routes(edit router: http.Router<Text>) {
  router.write("POST /stations/:id/retire", retire)
  router.write("POST /stations/:id/replace", replace_by_new)
}

fn retire(caller: AsOperator, id: Str) -> StationView {
  // Like a block, it's safe to repeat without an idempotency key, and has to work in a full store.
  claim never uses saved_state.Database.write
  claim before retire_station(_, _, _) { saved_state.Tx.allow_when_full called }

  database.change(caller.user, (state, tx) => {
    tx.allow_when_full()
    retire_station(edit state, id, tx.now)
    stations.view(state, id)
  })
}

fn retire_station(edit state: State, id: Str, now: Moment) {
  known = error.found(state.lists.get(id))
  if state.retired.has(id) { return }
  if state.marks.has(id) { restores.end_mark(edit state, id) }
  state.lists.put(id, known.emptied(known.confirmed_version))
  state.retired.insert(id, Retirement { at: now })
}

fn replace_by_new(caller: AsOperator, request: Request, id: Str, new: NewStation) -> Response {
  database.write(request, caller.user, (state, tx) => replace_station(edit state, id, new, tx.now))
}

// A failure discards the whole change, so a replacement that's refused retires nothing.
fn replace_station(edit state: State, id: Str, new: NewStation, now: Moment) -> Response {
  if state.retired.get(id)?.replaced_by is not none {
    fail error.conflict("That station has already been replaced.", code: "already_replaced")
  }

  retire_station(edit state, id, now)
  response = accounts.open_station(edit state, new)
  _ = state.retired.update(id, retirement => { retirement.replaced_by = new.id })
  visits.hand_over(edit state, id, new.id)
  response
}
