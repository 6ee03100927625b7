// The route by which a station confirms one batch and gets the next.
import error
import json { Json }
import tasks
import server/http { Response }
import server/saved_state
import server/verbs { Verbs }
import ./access { AsOperator, AsStation }
import ./local_list { blank_version, Batch, Change, Scope }
import ./restores
import ./state { database, State }
import ./visits

pub fn add_routes(edit router: http.Router<Text>) { router.write("POST /sync", sync) }

data SyncRequest is Json { version: Int, wiped: Text? }
data SyncResponse is Json { base_version: Int, version: Int, changes: List<Change> }

type SyncReply = batch(SyncResponse) | must_wipe(code: Text)

SyncReply is http.Reply {
  fn respond(take self) -> Response {
    match self {
      :batch(batch) => http.json_of(200, batch)
      :must_wipe(code) => {
        refusal = json.object()
          .put("error", "unknown_version")
          .put("message", "Wipe the list, and report version 0 with this code as `wiped`.")
          .put("wipe", code)
        http.json(409, refusal.finish())
      }
    }
  }
}

fn sync(caller: AsStation, body: SyncRequest) -> SyncReply {
  // `write` would answer a repeated idempotency key with the stored batch, even if a card had been
  // blocked since. A sync is safe to repeat without one.
  claim never uses saved_state.Database.write

  // The request that's answered is the station's, the version that's confirmed is the request's,
  // and the reply is the one that was planned.
  claim before update_or_demand_wipe(_, _, request, _, _) { request == body }
  claim before update_list(_, _, version, _, _) { version == body.version }
  claim if succeeds {
    any update_or_demand_wipe(_, _, _, _, _) returned reply { reply == result }
  }

  // A station gets less than its whole update only once there has been no room for that.
  claim before update_list(_, _, _, _, scope) {
    scope is :everything or sync_everything failed error.Error { status: 507, .. }
  }

  sync_everything(caller, body) catch refusal {
    if refusal.status != 507 { fail refusal }
    sync_next_withdrawal(caller, body, no_room: refusal)
  }
}

// When memory is short, the runtime stops a task that needs much of it, as ranking a busy station's
// visits does. That would skip the caller's `catch`, so this has a task of its own.
fn sync_everything(caller: AsStation, body: SyncRequest) -> SyncReply {
  tasks.isolated(() => database.change(caller.user, (state, tx) => {
    update_or_demand_wipe(edit state, tx.user_id, body, tx.now, :everything)
  })) catch tasks.StopReport(stop) {
    fail match stop.reason {
      :memory => error.new_with_cause(507, "a sync ran out of memory", :no_memory, code: "memory")
      :panic | :cpu => error.outcome_unknown("a sync was stopped", :other, :app)
      :canceled | :shutdown => error.outcome_unknown("a sync was cut short", :unknown, :app)
    }
  }
}

// The store is full, but blocked cards still have to come off the lists. Its reserve takes only
// small changes, and is kept for those cards, so any other station gets `no_room`.
fn sync_next_withdrawal(caller: AsStation, body: SyncRequest, no_room: error.Error) -> SyncReply {
  database.change(caller.user, (state, tx) => {
    access.require_in_service(state, tx.user_id)
    if not might_hold_blocked_card(state, tx.user_id) { fail no_room }
    tx.allow_when_full()
    update_or_demand_wipe(edit state, tx.user_id, body, tx.now, :next_withdrawal)
  })
}

fn might_hold_blocked_card(state: State, station: Str) -> Bool {
  state.marks.has(station) or state.list_of(station).might_hold.any(card => state.is_blocked(card))
}

// Updates the station's list, unless the station is retired or has to wipe first.
fn update_or_demand_wipe(
  edit state: State,
  station: Str,
  request: SyncRequest,
  now: Moment,
  scope: Scope,
) -> SyncReply {
  // A retired station is sent nothing, and changes nothing.
  claim if (old state).retired.row(station) is not none { fails and identical(state, old state) }

  // One in service, and unmarked, is refused just a version that's unknown.
  claim if (old state).retired.row(station) is none
      and (old state).marks.row(station) is none
      and (old state).lists.row(station) is some(list) {
    succeeds == list.knows(request.version)
  }

  // Until a marked station sends its code with version 0, it's told the code, and nothing changes.
  claim if (old state).retired.row(station) is none
      and (old state).marks.row(station) is some(code) {
    succeeds
      and if request.version == 0 and request.wiped == some(code) {
        result is :batch(_) and state.marks.row(station) is none
      } else {
        result == :must_wipe(code) and identical(state, old state)
      }
  }

  // From any other, a code is no sign of a wipe, since the request may be a late one.
  claim if (old state).marks.row(station) is none {
    restores.lift_mark never called and if succeeds { result is :batch(_) }
  }

  claim if succeeds and result is :batch(sent) {
    any update_list(_, _, _, _, _) returned planned { planned == sent }
  }

  access.require_in_service(state, station)
  if state.marks.get(station) is some(code) {
    if request.version != blank_version or request.wiped != some(code) { return :must_wipe(code) }
    restores.lift_mark(edit state, station, now)
  }

  :batch(update_list(edit state, station, request.version, now, scope))
}

// Confirms the version that the station reports, and plans and saves its next batch.
fn update_list(
  edit state: State,
  station: Str,
  version: Int,
  now: Moment,
  scope: Scope,
) -> SyncResponse {
  // Just the unknown versions are refused, and the saved list is the one that goes with the reply.
  claim if (old state).lists.row(station) is some(was) {
    succeeds == was.knows(version)
      and if succeeds {
        result.base_version == version
          and state.lists.row(station) is some(saved)
          and saved.answers(was, version, Batch {
            version: result.version,
            changes: result.changes,
          })
      }
  }

  claim state.lists.differs_only_at((old state).lists, station)

  // With memory full, a request may use very little, so a removal can't depend on the visits.
  claim before visits.ranking_at(_, _, _) { scope is :everything }

  // If the station might hold a blocked card, the batch begins by removing one.
  claim if succeeds and state.lists.row(station) is some(saved) {
    every card in saved.might_hold {
      if state.is_blocked(card) {
        result.changes.first() is some(:remove(first)) and state.is_blocked(first)
      }
    }
  }

  // Once a blocked card's removal is confirmed, this station no longer holds up its withdrawal.
  claim if succeeds
      and (old state).lists.row(station) is some(was)
      and was.is_confirmed_by(version)
      and was.unconfirmed is some(sent)
      and state.lists.row(station) is some(saved) {
    every card: Text {
      if state.is_blocked(card) and sent.changes.has(:remove(card)) {
        not saved.might_hold.has(card)
      }
    }
  }

  // There are changes until the station has confirmed the top of its ranking, and nothing else.
  claim if succeeds
      and scope is :everything
      and result.changes.is_empty()
      and state.lists.row(station) is some(saved) {
    saved.has_just(visits.ranking_at(old state, station, now).first_items(saved.target_capacity()))
  }

  // A lower capacity stays pending only while the station might hold more than that.
  claim if succeeds
      and state.lists.row(station) is some(saved)
      and saved.pending_capacity is some(pending) {
    saved.might_hold.size > pending
  }

  // No blocked card is added, and no other until every blocked card that the station might hold has
  // been removed.
  claim if succeeds and state.lists.row(station) is some(saved) {
    every i, change in result.changes {
      if change is :add(added) {
        not state.is_blocked(added) and every card in saved.might_hold {
          if state.is_blocked(card) { result.changes[..i].has(:remove(card)) }
        }
      }
    }
  }

  known = state.list_of(station)
  var list = copy known
  list.report_version(version, scope) catch _ {
    fail error.conflict("Wipe the list, and report version 0.", code: "unknown_version")
  }

  blocked = list.might_hold.filter(card => state.is_blocked(card))
  ranking = if scope is :everything { visits.ranking_at(state, station, now) } else { List<Text>() }
  batch = list.next_batch(ranking, blocked, scope) else Batch { version, changes: [] }
  list.settle_capacity()

  // Most syncs bring no news, and `put` writes the whole list even if it's the same.
  if list != known { state.lists.put(station, list) }
  SyncResponse { base_version: version, version: batch.version, changes: batch.changes }
}
