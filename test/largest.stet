// Runs the built server with the largest list, batch and visit history that it allows, and kills it
// in the middle of a withdrawal.
import json { Json }
import tasks
import time
import web
import ./built_server { Change, Server, Station, Visit, card, open_account, start, with_id }

const capacity = 2_000
const visits_per_report = 500
const reports = 41            // one more than is kept
const keys_per_day = 100_000  // the store's limit on one caller's idempotency keys

data Charge is Json { id: Text, card: Text, started_at: Moment, cents: Int }
data Decision is Json { id: Text, payer: Text }
data Decisions is Json { charges: List<Decision>, next: Text? }
data Entry { id: Text, blocked_cards: Int, blocked_since: Moment? }
data Entries is Json { stations: List<Entry> }
data StationView is Json { capacity: Int, holds: List<Text> }

// Returns the changes of the station's next batch, which its next sync then confirms.
fn timed_sync(edit station: Station) -> List<Change> {
  began = Clock.monotonic()
  batch = station.next_batch()
  Log.line("a sync of {batch.changes.size} changes took {Clock.monotonic() - began}")
  station.version = batch.version
  batch.changes
}

// Each visit is by another card, and card 0 came last.
fn visits_in(report: Int, latest: Moment) -> List<Visit> {
  List.filled_by(visits_per_report, i => {
    number = report * visits_per_report + i
    Visit { card: card(number), at: latest - 1m * number }
  })
}

fn report_visits(station: Station, latest: Moment) {
  for report in 0..reports {
    receipt = station.report(visits_in(report, latest))
    if receipt.recorded != visits_per_report { panic("a visit wasn't recorded") }
  }
}

fn post_with_key(caller: web.Client, path: Url, body: Text, key: Str) {
  call = web.Request { method: "POST", headers: [("idempotency-key", key)], body: :json(body) }
  _ = caller.request(path, call)
}

// An issuer whose client sends a key with every request can use them all up in one import.
fn use_every_key(issuer: web.Client) {
  _ = tasks.map_index(keys_per_day, max_tasks: 64, i => {
    post_with_key(issuer, "/cards", with_id("IMPORTED-{i}"), "import-{i}")
  })
}

fn charges_by_pages(issuer: web.Client) -> List<Decision> {
  var charges = List<Decision>(), from = ""
  loop {
    page = issuer.get_json<Decisions>("/charges?limit=7&from={from}")
    charges.extend(page.charges)
    if charges.size > 500 { panic("a charge is on two pages") }
    from = page.next else return charges
  }
}

// Blocks a whole list, which is then wiped while another station is still marked.
fn recover(server: Server, station: Station) {
  other = server.new_station("gouda", 1, 1)
  _ = tasks.map_index(capacity, max_tasks: 64, i => server.block(card(i)))

  // The clock has fractions of a second, which have to survive the round trip.
  entry = server.operator.get_json<Entries>("/stations?limit=500").stations[0]
  since = entry.blocked_since else panic("no blocked card was found")
  behind = server.operator.get_json<Entries>("/stations?behind_since={time.format(since)}").stations
  if entry.blocked_cards != capacity - 1 or behind != [entry] {
    panic("the list of stations is wrong")
  }

  server.mark_stations()
  if station.wipe().changes != List.filled_by(capacity, i => Change.add(card(capacity + i))) {
    panic("the wiped list wasn't filled again")
  }

  if server.status_of(card(0)) != "blocked" { panic("withdrawn too soon") }
  _ = other.wipe()
  if server.status_of(card(0)) != "withdrawn" { panic("never withdrawn") }
}

// The successor has each of the 20,000 visits that were kept, and none of the 500 that weren't.
fn resend_visits(successor: Station, latest: Moment) {
  for report in 0..reports {
    receipt = successor.report(visits_in(report, latest))
    expected = if report == reports - 1 { 0 } else { visits_per_report }
    if receipt.repeated != expected { panic("the successor has other visits") }
  }
}

// Fills the successor's list in one batch, and then cuts it to a single card in another.
fn resize(operator: web.Client, id: Str, edit successor: Station) {
  post_with_key(operator, "/stations/{id}/limits", `{"batch_limit":2000}`, "faster")
  if timed_sync(edit successor).size != capacity { panic("the batch limit didn't rise") }

  began = Clock.monotonic()
  for _ in 0..2 {
    post_with_key(operator, "/stations/{id}/limits", `{"capacity":1}`, "smaller")
  }

  Log.line("a lower capacity and its repeat took {Clock.monotonic() - began}")

  for _ in 0..2 { _ = timed_sync(edit successor) }
  shown = operator.get_json<StationView>("/stations/{id}")
  if shown.capacity != 1 or shown.holds != [card(capacity)] { panic("the list didn't shrink") }
}

fn main() {
  var server = start("1G", List.filled_by(reports * visits_per_report, card))
  var station = server.new_station("delft", capacity, batch_limit: capacity)
  latest_visit = Clock.now()
  report_visits(station, latest_visit)

  if timed_sync(edit station) != List.filled_by(capacity, i => Change.add(card(i))) {
    panic("the list isn't the latest visitors")
  }

  stolen = card(capacity - 1)
  use_every_key(server.issuer)
  post_with_key(server.issuer, "/cards/{stolen}/block", "\{}", "block")
  server = server.kill_and_restart()

  changes = timed_sync(edit station)
  if changes != [:remove(stolen), :add(card(capacity))] { panic("the block was lost") }
  if server.status_of(stolen) != "blocked" { panic("withdrawn too soon") }
  _ = timed_sync(edit station)
  if server.status_of(stolen) != "withdrawn" { panic("never withdrawn") }

  _ = tasks.map_index(500, max_tasks: 64, i => {
    charge = Charge { id: i.zero_pad(48), card: stolen, started_at: Clock.now(), cents: 10_000_000 }
    station.client.post_json<Decision>("/charges", json.encode(charge))
  })

  page = server.issuer.get_json<Decisions>("/charges?limit=500")
  if page.charges.count(charge => charge.payer == "network") != 500 {
    panic("the network doesn't bear every charge")
  }

  // Many of those arrived in the same millisecond.
  if charges_by_pages(server.issuer) != page.charges { panic("the pages don't add up to the list") }

  recover(server, station)

  began = Clock.monotonic()
  new_id = "d".repeat(48)
  unit = json.object().put("id", new_id).put("capacity", capacity)
  var successor = Station {
    client: open_account(server.operator, "/stations/delft/replace", unit.finish()),
  }

  Log.line("a replacement took {Clock.monotonic() - began}")
  server = server.kill_and_restart()
  resend_visits(successor, latest_visit)
  resize(server.operator, new_id, edit successor)

  server.stop()
}
