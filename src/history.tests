// Runs the whole server through generated histories, beside a model of the stations and the cards
// that knows it only by its API.
import json { Json }
import server/scenarios {
  Reply, TestClient, as_user, count_writes_containing, day, kill, start, wait,
}
import ./scene {
  back_up, block_time, call_block, call_restored, call_retire, charge, dated, issuer_with_cards,
  new_station, operator, report_of, with_server,
}

with scenarios

type Change = remove(Text) | add(Text)
data Batch is Json { base_version: Int, version: Int, changes: List<Change> }
data SyncRequest is Json { version: Int, wiped: Text? }

// A write that its caller sends again if a restore loses it.
data Write { client: TestClient, path: Text, body: Text = "", status: Int = 200 }

fn Write.send(self) -> Reply {
  reply = @client.post(@path, @body)
  expect reply.status() == @status
  reply
}

fn send_and_keep(write: Write, edit since_backup: List<Write>) {
  _ = write.send()
  since_backup.push(write)
}

// The block that an issuer resends for a card that it has blocked or replaced.
fn dated_block(issuer: TestClient, card: Str) -> Write {
  body = dated(block_time(issuer.get("/cards/{card}")))
  Write { client: issuer, path: "/cards/{card}/block", body }
}

data Charge { town: Town, card: Text, started_at: Moment, payer: Text }

// Returns the payer that the server gives it.
fn Charge.report(self, stations: [Station]) -> Text {
  id = "{@started_at.micros()}"
  charge(stations[Int(@town)].client, id, @card, @started_at).text_at("payer")
}

fn charge_all(cards: [Text], blocked: Set<Text>, stations: [Station], town: Town) -> List<Charge> {
  blocked.union(Set.of(cards)).keys().map(card => {
    payer = if blocked.has(card) { "network" } else { "issuer" }
    made = Charge { town, card, started_at: Clock.now(), payer }
    wait(1s)
    expect made.report(stations) == payer
    made
  })
}

data Station {
  client: TestClient,
  capacity: Int,  // the last that was accepted for it
  batch_limit: Int,
  held: Set<Text> = Set(),
  version: Int = 0,
  wiped: Text? = none,  // the code that it has wiped for, until a sync succeeds
  code: Text? = none,   // the one that it has learned since the last restore
  is_marked: Bool = false,
  requests: List<SyncRequest> = [],
  requests_before_wipe: Int = 0,
  visits: List<(Driver, Moment)> = [],
  is_retired: Bool = false,
  limits_since_backup: List<Write> = [],

  // What a restore would lose, of this station and of those that it replaced.
  reports_since_backup: List<Text> = [],
  retirements_since_backup: List<Write> = [],
}

type Driver = ann | bo | cas | daan
type Town = delft | gouda
type Limit = Int where 1 <= it <= 4
type Connection = good | reply_lost | cut_after_one_change

type Event =
  | visits(Driver, Town)
  | every_card_charges(Town)
  | loses_card(Driver)
  | gets_new_card(Driver)
  | syncs(Town, Connection)
  | asks_twice(Town)
  | old_request_arrives(Town, u8)
  | is_wiped(Town)
  | gets_limits(Town, capacity: Limit, batch_limit: Limit)
  | is_retired(Town)
  | is_replaced(Town)
  | month_passes
  | server_crashes
  | is_backed_up
  | is_restored

type Events = List<Event> where it.size <= 30

fn Station.ask(edit self) -> Reply {
  request = SyncRequest { version: @version, wiped: @wiped }
  @requests.push(request)
  @deliver(request)
}

// A retired station is always refused, and a marked one until it sends a code that it learned since
// the restore. Any other is refused just a version from before its wipe, or one that it has
// reported a later one than.
fn Station.deliver(edit self, request: SyncRequest) -> Reply {
  if @code is not none and request.wiped == @code { @is_marked = false }
  since_wipe = @requests[@requests_before_wipe..].map(other => other.version)
  is_stale = request.version != 0 and since_wipe.max() != some(request.version)
  reply = @client.post("/sync", json.encode(request))
  expect reply.status()
    == if @is_retired { 410 } else if @is_marked or is_stale { 409 } else { 200 }
  expect reply.body.contains(`"wipe":`) == @is_marked
  reply
}

fn Station.sync(edit self, connection: Connection, blocked: Set<Text>) {
  reply = @ask()
  if @is_retired { return }
  if @is_marked {
    if connection is :reply_lost { return }
    @held.clear()
    @version = 0
    @code = reply.text_at("wipe")
    @wiped = @code
    @requests_before_wipe = @requests.size
    return
  }

  batch = json.decode<Batch>(reply.body)
  expect batch.base_version == @version and batch.changes.size <= @batch_limit
  if connection is :reply_lost { return }
  @wiped = none
  for change in batch.changes {
    match change {
      :remove(card) => @held.swap_remove(card)
      :add(card) => {
        @held.add(card)
        expect not @held.has_any(blocked) and @held.size <= @capacity
      }
    }

    @expect_to_fit()
    if connection is :cut_after_one_change { return }
  }

  @version = batch.version
}

data Capacities is Json { capacity: Int, pending_capacity: Int? }

fn Station.shown(self) -> Capacities {
  json.decode<Capacities>(operator().get("/stations/{@client.name}").body)
}

fn Station.expect_to_fit(self) {
  shown = @shown()
  expect @held.size <= shown.capacity and (shown.pending_capacity else shown.capacity) == @capacity
}

// Except from version 0, asking again gets the same reply, and saves nothing.
fn Station.ask_twice(edit self) {
  first = @ask()
  writes = count_writes_containing(@client.name)
  again = @ask()
  if @version != 0 {
    expect again.body == first.body and count_writes_containing(@client.name) == writes
  }
}

fn Station.repeat_request(edit self, pick: u8) { _ = @deliver(@requests[pick % @requests.size]) }

fn Station.welcome(edit self, driver: Driver, card: Str, blocked: Set<Text>) {
  wait(1m)
  now = Clock.now()
  report = report_of([card], now)
  @send_report(report)
  if blocked.has(card) or @is_retired { return }
  @visits.push((driver, now))
  @reports_since_backup.push(report)
}

fn Station.send_report(self, report: Str) {
  expect @client.post("/visits", report).status() == if @is_retired { 410 } else { 200 }
}

fn Station.set_limits(edit self, capacity: Int, batch_limit: Int) {
  path = "/stations/{@client.name}/limits"
  body = json.object().put("capacity", capacity).put("batch_limit", batch_limit).finish()
  send_and_keep(Write { client: operator(), path, body }, edit @limits_since_backup)
  @capacity = capacity
  @batch_limit = batch_limit
}

fn Station.retire(edit self) {
  path = "/stations/{@client.name}/retire"
  send_and_keep(Write { client: operator(), path }, edit @retirements_since_backup)
  @held.clear()
  @is_marked = false
  @is_retired = true
  @limits_since_backup.clear()
}

fn Station.swap_unit(edit self) {
  (id, path) = ("{@client.name}2", "/stations/{@client.name}/replace")
  body = json.object().put("id", id).put("capacity", @capacity).put("batch_limit", @batch_limit)
  write = Write { client: operator(), path, body: body.finish(), status: 201 }
  self = Station {
    client: as_user(id).with_login(write.send()),
    capacity: @capacity,
    batch_limit: @batch_limit,
    visits: @visits,
    reports_since_backup: @reports_since_backup,
    retirements_since_backup: @retirements_since_backup + [write],
  }

  _ = @ask()  // so that it has an old request to repeat
}

fn Station.repeat_retirements(edit self) {
  for write in @retirements_since_backup {
    reply = write.send()
    if write.status == 201 { @client = as_user(reply.text_at("id")).with_login(reply) }
  }
}

// A retired station's lost visits stay lost.
fn Station.resend_reports(edit self) {
  for report in @reports_since_backup { @send_report(report) }
  if not @is_retired { return }
  @visits.truncate(@visits.size - @reports_since_backup.size)
  @reports_since_backup.clear()
}

fn Station.score(self, driver: Driver, now: Moment) -> Int {
  @visits.sum(((visitor, at)) => if visitor == driver {
    max((day * 90 - (now - at)).seconds(), 0)
  } else {
    0
  })
}

// The list has only active cards that visited, and leaves one out only for better ones.
fn Station.expect_best(self, cards: [Text], blocked: Set<Text>) {
  expect @shown() == Capacities { capacity: @capacity, pending_capacity: none }
  now = Clock.now()
  deserving =
    Driver.all.filter(driver => not blocked.has(cards[Int(driver)]) and @score(driver, now) > 0)
  listed = deserving.filter(driver => @held.has(cards[Int(driver)]))
  expect @held.size == listed.size and listed.size == min(@capacity, deserving.size)
  for driver in deserving {
    expect listed.has(driver) or listed.all(other => @score(other, now) >= @score(driver, now))
  }
}

test "stations on bad connections keep the rules, and end up with the best cards" (events: Events) {
  set_time_limit(120s)
  with_server(() => {
    issuer = issuer_with_cards("laadpas", ["A", "B", "C", "D"])
    var cards: List<Text> = ["A", "B", "C", "D"], blocked = Set<Text>(), withdrawn = Set<Text>()
    var stations = [
      Station { client: new_station("delft", 2, 1), capacity: 2, batch_limit: 1 },
      Station { client: new_station("gouda", 3, 3), capacity: 3, batch_limit: 3 },
    ]

    var backup = back_up(), withdrawn_in_backup = Set<Text>(), since_backup = List<Write>()
    var cards_in_backup = Set.of(cards), charges_since_backup = List<Charge>()
    for edit station in stations {
      for driver in Driver.all { station.welcome(driver, cards[Int(driver)], blocked) }

      station.sync(:good, blocked)
    }

    for event in events {
      match event {
        :visits(driver, town) => stations[Int(town)].welcome(driver, cards[Int(driver)], blocked)
        :every_card_charges(town) =>
          charges_since_backup.append(charge_all(cards, blocked, stations, town))
        :loses_card(driver) => {
          expect call_block(issuer, cards[Int(driver)]).status() == 200
          since_backup.push(dated_block(issuer, cards[Int(driver)]))
          blocked.add(cards[Int(driver)])
        }
        :gets_new_card(driver) => {
          edit card = cards[Int(driver)]
          body = json.object().put("id", "{card}1").finish()
          path = "/cards/{card}/replace"
          replacement = Write { client: issuer, path, body, status: 201 }
          _ = replacement.send()
          since_backup.extend([dated_block(issuer, card), replacement])
          blocked.add(card)
          card.add("1")
        }
        :syncs(town, connection) => stations[Int(town)].sync(connection, blocked)
        :asks_twice(town) => stations[Int(town)].ask_twice()
        :old_request_arrives(town, pick) => stations[Int(town)].repeat_request(pick)
        :is_wiped(town) => {
          stations[Int(town)].held.clear()
          stations[Int(town)].version = 0
        }
        :gets_limits(town, capacity, batch_limit) => {
          edit station = stations[Int(town)]
          if not station.is_retired { station.set_limits(capacity, batch_limit) }
        }
        :is_retired(town) => stations[Int(town)].retire()
        :is_replaced(town) => stations[Int(town)].swap_unit()
        :month_passes => wait(day * 31)
        :server_crashes => {
          kill()
          start([])
        }
        :is_backed_up => {
          backup = back_up()
          withdrawn_in_backup = withdrawn
          since_backup.clear()
          cards_in_backup = blocked.union(Set.of(cards))
          charges_since_backup.clear()
          for edit station in stations {
            station.reports_since_backup.clear()
            station.retirements_since_backup.clear()
            station.limits_since_backup.clear()
          }
        }
        :is_restored => {
          charges_since_backup.append(charge_all(cards, blocked, stations, :delft))
          backup.restore()
          for edit station in stations { station.repeat_retirements() }
          needs_spare = stations.all(station => station.is_retired)
          spare = if needs_spare { some(new_station("spare-{Clock.now().ms()}")) } else { none }
          _ = call_restored()

          // Stations are kept out until the issuer is done.
          for write in since_backup { _ = write.send() }
          if spare is some(added) { _ = call_retire(added.name) }
          withdrawn = withdrawn_in_backup
          for edit station in stations {
            for write in station.limits_since_backup { _ = write.send() }
            station.resend_reports()
            station.is_marked = not station.is_retired
            station.code = none
          }

          // A card that was itself lost now seems to be newer than its charges.
          for lost in charges_since_backup {
            payer = lost.report(stations)
            if cards_in_backup.has(lost.card) or lost.payer == "network" {
              expect payer == lost.payer
            }
          }
        }
      }

      for station in stations {
        if not station.is_retired { station.expect_to_fit() }
      }

      for card in blocked {
        status = issuer.get("/cards/{card}").text_at("status")
        if stations.any(station => station.held.has(card)) { expect status == "blocked" }
        if withdrawn.has(card) { expect status == "withdrawn" }
        if status == "withdrawn" { withdrawn.add(card) }
      }
    }

    for edit station in stations {
      if station.is_marked { station.sync(:good, blocked) }
      for _ in 0..6 { station.sync(:good, blocked) }
      if not station.is_retired { station.expect_best(cards, blocked) }
    }

    for card in blocked {
      expect issuer.get("/cards/{card}").text_at("status") == "withdrawn"
    }
  })
}
