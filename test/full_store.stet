// Fills the built server's memory, and then withdraws cards from lists in every stage of an update.
// A scene can't do that, since its memory shortage leaves no reserve.
import error
import exec
import json
import web
import ./built_server { Account, Batch, Card, Receipt, Visit, card, client, start, with_id }

const capacity = 300
const stolen_cards = 50  // These have the lowest numbers, and every list has them.

type Stage = up_to_date | growing | awaiting_confirmation | swapping | wiped

data Station { client: web.Client, version: Int = 0 }

fn new_station(operator: web.Client, id: Str, batch_limit: Int) -> Station {
  body = json.object().put("id", id).put("capacity", capacity).put("batch_limit", batch_limit)
  Station { client: client(operator.post_json<Account>("/stations", body.finish()).token) }
}

fn Station.welcome(self, first: Int, count: Int, at: Moment) {
  visits = List.filled_by(count, i => Visit { card: card(first + i), at })
  _ = @client.post_json<Receipt>("/visits", json.object().put("visits", visits).finish())
}

// Returns whether there were any changes.
fn Station.sync(edit self) -> Bool {
  batch = @client.post_json<Batch>("/sync", json.object().put("version", @version).finish())
  @version = batch.version
  not batch.changes.is_empty()
}

fn Station.catch_up(edit self) {
  while @sync() {}
}

fn Station.reach(edit self, stage: Stage) {
  now = Clock.now()
  @welcome(0, stolen_cards, now - 1h)
  @catch_up()
  @welcome(stolen_cards, capacity - stolen_cards, now - 1h)
  match stage {
    :growing => {}
    :awaiting_confirmation => _ = @sync()
    :up_to_date | :swapping | :wiped => @catch_up()
  }

  if stage is :swapping { @welcome(capacity, capacity, now) }
  if stage is :wiped { @version = 0 }
}

// Reports visits until there's no room for more.
fn fill_memory(operator: web.Client) {
  fillers = List.filled_by(100, i => new_station(operator, "filler-{i}", 1))
  now = Clock.now()
  for filler in fillers {
    for report in 0..40 {
      filler.welcome(0, 500, now - 1s * report) catch error.Error { code: "507", .. } { return }
    }
  }

  panic("memory never filled")
}

fn main() {
  operator_token = "the-operators-test-token"
  server = start(operator_token, memory: "128M")
  operator = client(operator_token)
  issuer = client(operator.post_json<Account>("/issuers", with_id("laadpas")).token)
  for i in 0..2 * capacity { _ = issuer.post_json<Card>("/cards", with_id(card(i))) }

  var stations = List<Station>()
  for stage in Stage.all {
    for batch_limit in [1, 20, capacity] {
      var station = new_station(operator, "{stage}-{batch_limit}", batch_limit)
      station.reach(stage)
      stations.push(station)
    }
  }

  fill_memory(operator)

  // The second round begins from whatever the first left in doubt.
  for (first, end) in [(0, 1), (1, stolen_cards)] {
    for i in first..end { _ = issuer.post_json<Card>("/cards/{card(i)}/block", "\{}") }
    for edit station in stations {
      // Once its blocked cards have gone, the rest of its update has to wait for room.
      station.catch_up() catch error.Error { code: "507", .. } {}
    }

    for i in first..end {
      if issuer.get_json<Card>("/cards/{card(i)}").status != "withdrawn" {
        panic("never withdrawn")
      }
    }
  }

  if exec.stop(server, :term, 10s) is not :exited(0) { panic("the server didn't stop cleanly") }
}
