// The route by which the operator changes a station's capacity and batch limit.
import error
import json { Json }
import server/http { Request, Response }
import server/verbs { Verbs }
import ./access { AsOperator }
import ./local_list { BatchLimit, Capacity }
import ./state { database, State }
import ./stations

pub fn add_routes(edit router: http.Router<Text>) {
  router.write("POST /stations/:id/limits", change)
}

data NewLimits { capacity: Capacity?, batch_limit: BatchLimit? }
NewLimits is Json { null_is_none = false }

fn change(caller: AsOperator, request: Request, id: Str, new: NewLimits) -> Response {
  if new.capacity is none and new.batch_limit is none {
    fail error.bad_request("Send `capacity`, `batch_limit` or both.")
  }

  // `write` would answer a repeated idempotency key with a reply from before the retirement.
  refuse_if_retired(database.state(), id)
  database.write(request, caller.user, (state, _) => {
    change_limits(edit state, id, new)
    http.json_of(200, stations.view(state, id))
  })
}

fn change_limits(edit state: State, id: Str, new: NewLimits) {
  known = error.found(state.lists.get(id))
  refuse_if_retired(state, id)
  var list = copy known
  list.set_limits(new.capacity else known.target_capacity(), new.batch_limit else known.batch_limit)
  if not state.marks.has(id) { list.settle_capacity() }
  if list != known { state.lists.put(id, list) }
}

fn refuse_if_retired(state: State, id: Str) {
  if state.retired.has(id) {
    fail error.new(410, "That station has been retired.", code: "station_retired")
  }
}
