// What the scripts share to start the built server and call it.
import error
import exec
import json { Json }
import settings
import tasks
import web

pub data Account is Json { token: Text }
pub data Card is Json { status: Text }
pub data Visit is Json { card: Text, at: Moment }
pub data Receipt is Json { recorded: Int, repeated: Int }
pub type Change = remove(Text) | add(Text)
pub data Batch is Json { version: Int, changes: List<Change> }
pub data Marked is Json { stations: Int }
data Refusal is Json { wipe: Text }

// Starts the server, and waits until it says that it's ready.
pub fn start(operator_token: Str, memory: Str = "1G") -> exec.Child {
  program = settings.program("PROGRAM") else panic("PROGRAM isn't set")
  options = exec.Start {
    output: :pipe,
    env: [
      exec.Variable { name: "OPERATOR_TOKEN", value: operator_token },
      exec.Variable { name: "STET_MEMORY", value: memory },
    ],
    overrides: exec.any_environment(),
  }

  :started(server) = exec.start(program, options) else panic("the server didn't start")
  if Exec.stream(server, :output)?.next() is none { panic("the server didn't start") }
  server
}

pub fn stop(take server: exec.Child) {
  if exec.stop(server, :term, 10s) is not :exited(0) { panic("the server didn't stop cleanly") }
}

pub fn client(token: Text) -> web.Client {
  url = settings.url("URL") else panic("URL isn't set")
  web.Client { site: web.site(url), auth: web.bearer_from_secret(copy token, url) }
}

pub fn card(number: Int) -> Text { number.zero_pad(36) }

// An id of the usual length, which is that of a 7-byte chip's number.
pub fn short_card(number: Int) -> Text { number.hex(14).upper_ascii() }

pub fn with_id(id: Str) -> Text { json.object().put("id", id).finish() }

pub fn issuer_with_cards(operator: web.Client, cards: [Text]) -> web.Client {
  issuer = client(operator.post_json<Account>("/issuers", with_id("laadpas")).token)
  _ = tasks.map(cards, max_tasks: 16, id => issuer.post_json<Card>("/cards", with_id(id)))
  issuer
}

// Has a marked station learn its code and send it. Returns its first batch.
pub fn wipe(station: web.Client) -> Batch {
  request = web.Request { method: "POST", body: :json(`{"version":0}`) }
  :response(refusal) = station.send("/sync", request) else panic("a sync wasn't answered")
  code = json.decode<Refusal>(refusal.body).wipe
  station.post_json<Batch>("/sync", json.object().put("version", 0).put("wiped", code).finish())
}

pub data Station { client: web.Client, version: Int = 0 }

pub fn new_station(operator: web.Client, id: Str, capacity: Int, batch_limit: Int) -> Station {
  body = json.object().put("id", id).put("capacity", capacity).put("batch_limit", batch_limit)
  Station { client: client(operator.post_json<Account>("/stations", body.finish()).token) }
}

pub fn Station.report(self, visits: [Visit]) -> Receipt {
  @client.post_json<Receipt>("/visits", json.object().put("visits", visits).finish())
}

fn Station.report_all(self, visits: [Visit]) {
  for report in visits.chunks(500) { _ = @report(report) }
}

pub fn Station.welcome(self, first: Int, count: Int, at: Moment) {
  @report_all(List.filled_by(count, i => Visit { card: card(first + i), at }))
}

// Reports as many visits as a station keeps, by these cards in turn. They're a minute apart, and go
// back from `latest`.
pub fn Station.become_busy(self, visitors: [Text], latest: Moment) {
  @report_all(List.filled_by(20_000, i => {
    Visit { card: visitors[i % visitors.size], at: latest - 1m * i }
  }))
}

pub fn Station.next_batch(self) -> Batch {
  @client.post_json<Batch>("/sync", json.object().put("version", @version).finish())
}

// Returns whether there were any changes.
pub fn Station.sync(edit self) -> Bool {
  batch = @next_batch()
  @version = batch.version
  not batch.changes.is_empty()
}

pub fn Station.catch_up(edit self) {
  while @sync() {}
}

// Has new stations report visits by the first 500 of these cards, until there's no room for more.
pub fn fill_memory(operator: web.Client, cards: [Text]) {
  fillers = List.filled_by(500, i => new_station(operator, "filler-{i}", 1, 1))
  now = Clock.now()
  for filler in fillers {
    for report in 0..40 {
      visits = cards[..500].map(id => Visit { card: id, at: now - 1s * report })
      _ = filler.report(visits) catch error.Error { code: "507", .. } { return }
    }
  }

  panic("memory never filled")
}
