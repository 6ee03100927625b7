// Runs the built server with the largest list, batch and visit history that it allows, and kills it
// in the middle of a withdrawal.
import exec
import json { Json }
import tasks
import time
import web
import ./built_server {
  Account, Batch, Card, Change, Marked, Receipt, Visit, card, client, new_station, start, stop,
  wipe, with_id,
}

const capacity = 2_000
const visits_per_report = 500
const reports = 41            // one more than is kept
const keys_per_day = 100_000  // the store's limit on one caller's idempotency keys

data Charge is Json { id: Text, card: Text, started_at: Moment, cents: Int }
data Decision is Json { id: Text, payer: Text }
data Decisions is Json { charges: List<Decision>, next: Text? }
data Entry { id: Text, blocked_cards: Int, blocked_since: Moment? }
data Entries is Json { stations: List<Entry> }
data StationView is Json { capacity: Int, holds: List<Text> }

fn sync(station: web.Client, version: Int) -> Batch {
  began = Clock.monotonic()
  batch = station.post_json<Batch>("/sync", json.object().put("version", version).finish())
  Log.line("a sync of {batch.changes.size} changes took {Clock.monotonic() - began}")
  batch
}

// Each visit is by another card, and card 0 came last.
fn visit_by(number: Int, latest: Moment) -> Visit {
  Visit { card: card(number), at: latest - 1m * number }
}

fn report_visits(issuer: web.Client, station: web.Client, latest: Moment) {
  for report in 0..reports {
    visits = tasks.map_index(visits_per_report, max_tasks: 64, i => {
      number = report * visits_per_report + i
      _ = issuer.post_json<Card>("/cards", with_id(card(number)))
      visit_by(number, latest)
    })

    receipt = station.post_json<Receipt>("/visits", json.object().put("visits", visits).finish())
    if receipt.recorded != visits_per_report { panic("a visit wasn't recorded") }
  }
}

fn post_with_key(caller: web.Client, path: Url, body: Text, key: Str) {
  call = web.Request { method: "POST", headers: [("idempotency-key", key)], body: :json(body) }
  _ = caller.request(path, call)
}

// An issuer whose client sends a key with every request can use them all up in one import.
fn use_every_key(issuer: web.Client) {
  _ = tasks.map_index(keys_per_day, max_tasks: 64, i => {
    post_with_key(issuer, "/cards", with_id("IMPORTED-{i}"), "import-{i}")
  })
}

fn charges_by_pages(issuer: web.Client) -> List<Decision> {
  var charges = List<Decision>(), from = ""
  loop {
    page = issuer.get_json<Decisions>("/charges?limit=7&from={from}")
    charges.extend(page.charges)
    if charges.size > 500 { panic("a charge is on two pages") }
    from = page.next else return charges
  }
}

// Blocks a whole list, which is then wiped while another station is still marked.
fn recover(operator: web.Client, issuer: web.Client, station: web.Client) {
  other = new_station(operator, "gouda", 1, 1).client
  _ = tasks.map_index(capacity, max_tasks: 64, i => {
    issuer.post_json<Card>("/cards/{card(i)}/block", "\{}")
  })

  // The clock has fractions of a second, which have to survive the round trip.
  entry = operator.get_json<Entries>("/stations?limit=500").stations[0]
  since = entry.blocked_since else panic("no blocked card was found")
  behind = operator.get_json<Entries>("/stations?behind_since={time.format(since)}").stations
  if entry.blocked_cards != capacity - 1 or behind != [entry] {
    panic("the list of stations is wrong")
  }

  _ = operator.post_json<Marked>("/restored", "\{}")
  if wipe(station).changes != List.filled_by(capacity, i => Change.add(card(capacity + i))) {
    panic("the wiped list wasn't filled again")
  }

  if issuer.get_json<Card>("/cards/{card(0)}").status != "blocked" { panic("withdrawn too soon") }
  _ = wipe(other)
  if issuer.get_json<Card>("/cards/{card(0)}").status != "withdrawn" { panic("never withdrawn") }
}

// The successor has each of the 20,000 visits that were kept, and none of the 500 that weren't.
fn resend_visits(successor: web.Client, latest: Moment) {
  for report in 0..reports {
    visits =
      List.filled_by(visits_per_report, i => visit_by(report * visits_per_report + i, latest))
    receipt = successor.post_json<Receipt>("/visits", json.object().put("visits", visits).finish())
    expected = if report == reports - 1 { 0 } else { visits_per_report }
    if receipt.repeated != expected { panic("the successor has other visits") }
  }
}

// Fills the successor's list in one batch, and then cuts it to a single card in another.
fn resize(operator: web.Client, id: Str, successor: web.Client) {
  post_with_key(operator, "/stations/{id}/limits", `{"batch_limit":2000}`, "faster")
  filled = sync(successor, 0)
  if filled.changes.size != capacity { panic("the batch limit didn't rise") }

  began = Clock.monotonic()
  for _ in 0..2 {
    post_with_key(operator, "/stations/{id}/limits", `{"capacity":1}`, "smaller")
  }

  Log.line("a lower capacity and its repeat took {Clock.monotonic() - began}")

  _ = sync(successor, sync(successor, filled.version).version)
  shown = operator.get_json<StationView>("/stations/{id}")
  if shown.capacity != 1 or shown.holds != [card(capacity)] { panic("the list didn't shrink") }
}

fn main() {
  operator_token = "the-operators-test-token"
  var server = start(operator_token)
  operator = client(operator_token)
  issuer = client(operator.post_json<Account>("/issuers", with_id("laadpas")).token)
  sizes = json.object().put("id", "delft").put("capacity", capacity).put("batch_limit", capacity)
  station = client(operator.post_json<Account>("/stations", sizes.finish()).token)
  latest_visit = Clock.now()
  report_visits(issuer, station, latest_visit)

  filled = sync(station, 0)
  if filled.changes != List.filled_by(capacity, i => Change.add(card(i))) {
    panic("the list isn't the latest visitors")
  }

  stolen = card(capacity - 1)
  use_every_key(issuer)
  post_with_key(issuer, "/cards/{stolen}/block", "\{}", "block")
  _ = exec.stop(server, :kill, 0s)
  server = start(operator_token)

  removal = sync(station, filled.version)
  if removal.changes != [:remove(stolen), :add(card(capacity))] { panic("the block was lost") }
  if issuer.get_json<Card>("/cards/{stolen}").status != "blocked" { panic("withdrawn too soon") }
  _ = sync(station, removal.version)
  if issuer.get_json<Card>("/cards/{stolen}").status != "withdrawn" { panic("never withdrawn") }

  _ = tasks.map_index(500, max_tasks: 64, i => {
    charge = Charge { id: i.zero_pad(48), card: stolen, started_at: Clock.now(), cents: 10_000_000 }
    station.post_json<Decision>("/charges", json.encode(charge))
  })

  page = issuer.get_json<Decisions>("/charges?limit=500")
  if page.charges.count(charge => charge.payer == "network") != 500 {
    panic("the network doesn't bear every charge")
  }

  // Many of those arrived in the same millisecond.
  if charges_by_pages(issuer) != page.charges { panic("the pages don't add up to the list") }

  recover(operator, issuer, station)

  began = Clock.monotonic()
  new_id = "d".repeat(48)
  unit = json.object().put("id", new_id).put("capacity", capacity)
  successor = client(operator.post_json<Account>("/stations/delft/replace", unit.finish()).token)
  Log.line("a replacement took {Clock.monotonic() - began}")
  _ = exec.stop(server, :kill, 0s)
  server = start(operator_token)
  resend_visits(successor, latest_visit)
  resize(operator, new_id, successor)

  stop(server)
}
