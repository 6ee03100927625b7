// The routes by which the operator takes a station out of service. Its word that the unit will
// never accept a card again stands in for the station's confirmation.
import error
import server/http { Request, Response }
import server/saved_state
import server/verbs { Verbs }
import ./access { AsOperator }
import ./accounts { NewStation }
import ./fleet { StationView }
import ./restores
import ./state { database, Retirement, State }
import ./visits

pub fn add_routes(edit router: http.Router<Text>) {
  router.write("POST /stations/:id/retire", retire)
  router.write("POST /stations/:id/replace", replace_by_new)
}

fn retire(caller: AsOperator, id: Str) -> StationView {
  // Like a block, it's safe to repeat without an idempotency key, and has to work in a full store.
  claim never uses saved_state.Database.write
  claim before retire_station(_, _, _) { saved_state.Tx.allow_when_full called }

  database.change(caller.user, (state, tx) => {
    tx.allow_when_full()
    retire_station(edit state, id, tx.now)
    fleet.view(state, id)
  })
}

fn retire_station(edit state: State, id: Str, now: Moment) {
  // Any station can be retired, and retiring it again changes nothing.
  claim succeeds == ((old state).lists.row(id) is not none)
  claim if succeeds { state.retired.row(id) is not none }
  claim if (old state).retired.row(id) is not none { identical(state, old state) }
  claim state.retired.differs_only_at((old state).retired, id)
  claim withdraws_safely(old state, state, id)

  // A blocked card that waited only for this station is withdrawn at once.
  claim every card: Text {
    if succeeds
        and (old state).retired.row(id) is none
        and state.is_blocked(card)
        and no_other_might_hold(old state, id, card) {
      state.is_withdrawn(card)
    }
  }

  known = error.found(state.lists.get(id))
  if state.retired.has(id) { return }
  if state.marks.has(id) { restores.end_mark(edit state, id) }
  state.lists.put(id, known.emptied(known.confirmed_version))
  state.retired.insert(id, Retirement { at: now })
}

fn replace_by_new(caller: AsOperator, request: Request, id: Str, new: NewStation) -> Response {
  database.write(request, caller.user, (state, tx) => replace_station(edit state, id, new, tx.now))
}

// A failure discards the whole change, so a replacement that's refused retires nothing.
fn replace_station(edit state: State, id: Str, new: NewStation, now: Moment) -> Response {
  claim succeeds
    == ((old state).lists.row(id) is not none
      and (old state).retired.row(id)?.replaced_by is none
      and (old state).accounts.row(new.id) is none)
  claim if succeeds {
    state.retired.row(id)?.replaced_by == some(new.id)
      and state.lists.row(new.id) is some(list)
      and list.is_empty_at(0)
      and list.capacity == new.capacity
      and list.batch_limit == new.batch_limit
      and visits.are_handed_over(old state, state, id, new.id)
      and withdraws_safely(old state, state, id)
  }

  claim state.retired.differs_only_at((old state).retired, id)

  if state.retired.get(id)?.replaced_by is not none {
    fail error.conflict("That station has already been replaced.", code: "already_replaced")
  }

  retire_station(edit state, id, now)
  response = accounts.open_station(edit state, new)
  _ = state.retired.update(id, retirement => { retirement.replaced_by = new.id })
  visits.hand_over(edit state, id, new.id)
  response
}

// No card has become withdrawn that any station but this one might have held.
spec fn withdraws_safely(before: State, after: State, station: Str) -> Bool {
  every card: Text {
    if before.is_valid() and after.is_withdrawn(card) and not before.is_withdrawn(card) {
      no_other_might_hold(before, station, card)
    }
  }
}

// A marked station might hold any card.
spec fn no_other_might_hold(state: State, station: Str, card: Str) -> Bool {
  every other: Text {
    if other != station {
      state.marks.row(other) is none
        and if state.lists.row(other) is some(list) { not list.might_hold.has(card) }
    }
  }
}
