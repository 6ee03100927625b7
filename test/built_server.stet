// What the scripts share to start the built server and call it.
import error
import exec
import json { Json }
import settings
import tasks
import web

data Account is Json { token: Text }
data Card is Json { status: Text }
data Marked is Json { stations: Int }
data Refusal is Json { wipe: Text }
pub data Visit is Json { card: Text, at: Moment }
pub data Receipt is Json { recorded: Int, repeated: Int }
pub type Change = remove(Text) | add(Text)
pub data Batch is Json { version: Int, changes: List<Change> }

const operator_token = "the-operators-test-token"

pub type Server {
  process: exec.Child,
  memory: Text,
  pub readonly operator: web.Client,
  pub readonly issuer: web.Client,
}

// Starts a server with this much memory, and adds an issuer that has these cards.
pub fn start(memory: Str, cards: [Text]) -> Server {
  process = launch(memory)
  operator = client(operator_token)
  issuer = open_account(operator, "/issuers", with_id("laadpas"))
  _ = tasks.map(cards, max_tasks: 16, id => issuer.post_json<Card>("/cards", with_id(id)))
  Server { process, memory, operator, issuer }
}

// Returns once the server says that it's ready.
fn launch(memory: Str) -> exec.Child {
  program = settings.program("PROGRAM") else panic("PROGRAM isn't set")
  options = exec.Start {
    output: :pipe,
    env: [
      exec.Variable { name: "OPERATOR_TOKEN", value: operator_token },
      exec.Variable { name: "STET_MEMORY", value: memory },
    ],
    overrides: exec.any_environment(),
  }

  :started(server) = exec.start(program, options) else panic("the server didn't start")
  if Exec.stream(server, :output)?.next() is none { panic("the server didn't start") }
  server
}

pub fn Server.stop(take self) { stop_cleanly(take @process) }

fn stop_cleanly(take process: exec.Child) {
  if exec.stop(process, :term, 10s) is not :exited(0) { panic("the server didn't stop cleanly") }
}

pub fn Server.restart(take self) -> Server {
  Server { process, memory, operator, issuer } = take self
  stop_cleanly(process)
  Server { process: launch(memory), memory, operator, issuer }
}

pub fn Server.kill_and_restart(take self) -> Server {
  Server { process, memory, operator, issuer } = take self
  _ = exec.stop(process, :kill, 0s)
  Server { process: launch(memory), memory, operator, issuer }
}

fn client(token: Text) -> web.Client {
  url = settings.url("URL") else panic("URL isn't set")
  web.Client { site: web.site(url), auth: web.bearer_from_secret(copy token, url) }
}

// Returns a client for the issuer or the station that this call adds.
pub fn open_account(operator: web.Client, path: Url, body: Text) -> web.Client {
  client(operator.post_json<Account>(path, body).token)
}

// An id of the greatest length.
pub fn card(number: Int) -> Text { number.zero_pad(36) }

// An id of the usual length, which is that of a 7-byte chip's number.
pub fn short_card(number: Int) -> Text { number.hex(14).upper_ascii() }

pub fn with_id(id: Str) -> Text { json.object().put("id", id).finish() }

pub fn Server.add_card(self, id: Str) { _ = @issuer.post_json<Card>("/cards", with_id(id)) }

// Returns the card's status.
pub fn Server.block(self, id: Str) -> Text {
  @issuer.post_json<Card>("/cards/{id}/block", "\{}").status
}

pub fn Server.status_of(self, id: Str) -> Text { @issuer.get_json<Card>("/cards/{id}").status }

pub fn Server.mark_stations(self) { _ = @operator.post_json<Marked>("/restored", "\{}") }

pub data Station { client: web.Client, version: Int = 0 }

pub fn Server.new_station(self, id: Str, capacity: Int, batch_limit: Int) -> Station {
  body = json.object().put("id", id).put("capacity", capacity).put("batch_limit", batch_limit)
  Station { client: open_account(@operator, "/stations", body.finish()) }
}

pub fn Station.report(self, visits: [Visit]) -> Receipt {
  @client.post_json<Receipt>("/visits", json.object().put("visits", visits).finish())
}

fn Station.report_all(self, visits: [Visit]) {
  for report in visits.chunks(500) { _ = @report(report) }
}

pub fn Station.welcome(self, first: Int, count: Int, at: Moment) {
  @report_all(List.filled_by(count, i => Visit { card: card(first + i), at }))
}

// Reports as many visits as a station keeps, by these cards in turn. They're a minute apart, and go
// back from `latest`.
pub fn Station.become_busy(self, visitors: [Text], latest: Moment) {
  @report_all(List.filled_by(20_000, i => {
    Visit { card: visitors[i % visitors.size], at: latest - 1m * i }
  }))
}

pub fn Station.next_batch(self) -> Batch {
  @client.post_json<Batch>("/sync", json.object().put("version", @version).finish())
}

// Returns whether there were any changes.
pub fn Station.sync(edit self) -> Bool {
  batch = @next_batch()
  @version = batch.version
  not batch.changes.is_empty()
}

pub fn Station.catch_up(edit self) {
  while @sync() {}
}

// Has a marked station learn its code and send it. Returns its first batch.
pub fn Station.wipe(self) -> Batch {
  request = web.Request { method: "POST", body: :json(`{"version":0}`) }
  :response(refusal) = @client.send("/sync", request) else panic("a sync wasn't answered")
  code = json.decode<Refusal>(refusal.body).wipe
  @client.post_json<Batch>("/sync", json.object().put("version", 0).put("wiped", code).finish())
}

// Has new stations report visits by the first 500 of these cards, until there's no room for more.
pub fn Server.fill_memory(self, cards: [Text]) {
  fillers = List.filled_by(500, i => @new_station("filler-{i}", 1, 1))

  // Memory takes twice as long to fill if the visits are only a millisecond apart.
  report_until_full(fillers, cards[..500], age: 0s, spacing: 1s)
}

// Has one station after another report 40 visits by each card, until one gets 507. `age` is that of
// a station's latest visits.
pub fn report_until_full(stations: [Station], cards: [Text], age: Duration, spacing: Duration) {
  for station in stations {
    latest = Clock.now() - age
    for report in 0..40 {
      visits = cards.map(id => Visit { card: id, at: latest - spacing * report })
      _ = station.report(visits) catch error.Error { code: "507", .. } { return }
    }
  }

  panic("memory never filled")
}
