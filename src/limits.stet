// The route by which the operator changes a station's capacity and batch limit.
import error
import json { Json }
import server/http { Request, Response }
import server/verbs { Verbs }
import ./access { AsOperator }
import ./fleet
import ./local_list { BatchLimit, Capacity }
import ./state { database, State }

pub fn add_routes(edit router: http.Router<Text>) {
  router.write("POST /stations/:id/limits", change)
}

data NewLimits { capacity: Capacity?, batch_limit: BatchLimit? }
NewLimits is Json { null_is_none = false }

fn change(caller: AsOperator, request: Request, id: Str, new: NewLimits) -> Response {
  if new.capacity is none and new.batch_limit is none {
    fail error.bad_request("Send `capacity`, `batch_limit` or both.")
  }

  // `write` would answer a repeated idempotency key with a reply from before the retirement.
  refuse_if_retired(database.state(), id)
  database.write(request, caller.user, (state, _) => {
    change_limits(edit state, id, new)
    http.json_of(200, fleet.view(state, id))
  })
}

fn change_limits(edit state: State, id: Str, new: NewLimits) {
  // Just the stations in service get new limits, and a refusal changes nothing.
  claim succeeds == ((old state).lists.row(id) is not none and (old state).retired.row(id) is none)
  claim if fails { identical(state, old state) }

  // Nothing changes but this station's list, so no token, visit, mark or card does.
  claim identical(state, State { ..old state, lists: state.lists })
  claim state.lists.differs_only_at((old state).lists, id)
  claim every card: Text { state.is_withdrawn(card) == (old state).is_withdrawn(card) }

  // The list keeps its cards and versions, and takes the numbers that were sent. A capacity is
  // pending just when it's lower, and the station might hold more.
  claim if succeeds and (old state).lists.row(id) is some(was) {
    capacity = new.capacity else was.pending_capacity else was.capacity
    might_hold_more = state.marks.row(id) is not none or was.might_hold.size > capacity
    state.lists.row(id) is some(saved)
      and saved.has_same_contents(was)
      and saved.batch_limit == (new.batch_limit else was.batch_limit)
      and saved.target_capacity() == capacity
      and saved.capacity == if might_hold_more { max(was.capacity, capacity) } else { capacity }
  }

  known = error.found(state.lists.get(id))
  refuse_if_retired(state, id)
  var list = copy known
  list.set_limits(new.capacity else known.target_capacity(), new.batch_limit else known.batch_limit)
  if not state.marks.has(id) { list.settle_capacity() }
  if list != known { state.lists.put(id, list) }
}

fn refuse_if_retired(state: State, id: Str) {
  if state.retired.has(id) {
    fail error.new(410, "That station has been retired.", code: "station_retired")
  }
}
