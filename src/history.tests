// Runs the whole server through generated histories, beside a model of the stations and the cards
// that knows it only by its API.
import json { Json }
import server/scenarios {
  Reply, TestClient, as_user, count_writes_containing, day, kill, start, wait,
}
import ./scene {
  Backup, back_up, block_time, call_block, call_restored, call_retire, charge, dated,
  issuer_with_cards, new_station, operator, visit, wipe, with_server,
}

with scenarios

type Driver = ann | bo | cas | daan
type Town = delft | gouda
type Limit = Int where 1 <= it <= 4
type Connection = good | reply_lost | cut_after_one_change

type Event =
  | visits(Driver, Town)
  | every_card_charges(Town)
  | loses_card(Driver)
  | gets_new_card(Driver)
  | syncs(Town, Connection)
  | asks_twice(Town)
  | old_request_arrives(Town, u8)
  | is_wiped(Town)
  | gets_limits(Town, capacity: Limit, batch_limit: Limit)
  | is_retired(Town)
  | is_replaced(Town)
  | month_passes
  | server_crashes
  | is_backed_up
  | is_restored

type Events = List<Event> where it.size <= 30

test "stations on bad connections keep the rules, and end up with the best cards" (events: Events) {
  set_time_limit(120s)
  with_server(() => {
    var world = World()
    for event in events {
      world.apply(event)
      world.expect_rules_to_hold()
    }

    world.expect_to_catch_up()
  })
}

type Change = remove(Text) | add(Text)
data Batch is Json { base_version: Int, version: Int, changes: List<Change> }
data SyncRequest is Json { version: Int, wiped: Text? }
data Visit { town: Town, driver: Driver, card: Text, at: Moment }
data Charge { town: Town, card: Text, started_at: Moment, payer: Text }

data Station {
  client: TestClient,
  capacity: Int,  // the last that was accepted for it
  batch_limit: Int,
  held: Set<Text> = Set(),
  version: Int = 0,
  wiped: Text? = none,  // the code that it has wiped for, until a sync succeeds
  code: Text? = none,   // the one that it has learned since the last restore
  is_marked: Bool = false,
  requests: List<SyncRequest> = [],
  requests_before_wipe: Int = 0,
  visits: List<Visit> = [],
  is_retired: Bool = false,
}

fn Station.wipe(edit self) {
  @held.clear()
  @version = 0
}

fn Station.ask(edit self) -> Reply {
  request = SyncRequest { version: @version, wiped: @wiped }
  @requests.push(request)
  @deliver(request)
}

// A retired station is always refused, and a marked one until it sends a code that it learned since
// the restore. Any other is refused just a version from before its wipe, or one that it has
// reported a later one than.
fn Station.deliver(edit self, request: SyncRequest) -> Reply {
  if @code is not none and request.wiped == @code { @is_marked = false }
  since_wipe = @requests[@requests_before_wipe..].map(other => other.version)
  is_stale = request.version != 0 and since_wipe.max() != some(request.version)
  reply = @client.post("/sync", json.encode(request))
  expect reply.status()
    == if @is_retired { 410 } else if @is_marked or is_stale { 409 } else { 200 }
  expect reply.body.contains(`"wipe":`) == @is_marked
  reply
}

fn Station.sync(edit self, connection: Connection, blocked: Set<Text>) {
  reply = @ask()
  if @is_retired { return }
  if @is_marked {
    if connection is :reply_lost { return }
    @wipe()
    @code = reply.text_at("wipe")
    @wiped = @code
    @requests_before_wipe = @requests.size
    return
  }

  batch = json.decode<Batch>(reply.body)
  expect batch.base_version == @version and batch.changes.size <= @batch_limit
  if connection is :reply_lost { return }
  @wiped = none
  for change in batch.changes {
    match change {
      :remove(card) => @held.swap_remove(card)
      :add(card) => {
        @held.add(card)
        expect not @held.has_any(blocked) and @held.size <= @capacity
      }
    }

    @expect_to_fit()
    if connection is :cut_after_one_change { return }
  }

  @version = batch.version
}

data Capacities is Json { capacity: Int, pending_capacity: Int? }

fn Station.shown(self) -> Capacities {
  json.decode<Capacities>(operator().get("/stations/{@client.name}").body)
}

fn Station.expect_to_fit(self) {
  shown = @shown()
  expect @held.size <= shown.capacity and (shown.pending_capacity else shown.capacity) == @capacity
}

// Except from version 0, asking again gets the same reply, and saves nothing.
fn Station.ask_twice(edit self) {
  first = @ask()
  writes = count_writes_containing(@client.name)
  again = @ask()
  if @version != 0 {
    expect again.body == first.body and count_writes_containing(@client.name) == writes
  }
}

fn Station.repeat_request(edit self, pick: u8) { _ = @deliver(@requests[pick % @requests.size]) }

fn Station.report(self, visit: Visit) {
  reply = scene.visit(@client, [visit.card], visit.at)
  expect reply.status() == if @is_retired { 410 } else { 200 }
}

fn Station.score(self, driver: Driver, now: Moment) -> Int {
  own = @visits.filter(visit => visit.driver == driver)
  own.sum(visit => max((day * 90 - (now - visit.at)).seconds(), 0))
}

// The list has only active cards that visited, and leaves one out only for better ones.
fn Station.expect_best(self, cards: [Text], blocked: Set<Text>) {
  expect @shown() == Capacities { capacity: @capacity, pending_capacity: none }
  now = Clock.now()
  deserving =
    Driver.all.filter(driver => not blocked.has(cards[Int(driver)]) and @score(driver, now) > 0)
  listed = deserving.filter(driver => @held.has(cards[Int(driver)]))
  expect @held.size == listed.size and listed.size == min(@capacity, deserving.size)
  for driver in deserving {
    expect listed.has(driver) or listed.all(other => @score(other, now) >= @score(driver, now))
  }
}

// A write that its caller sends again if a restore loses it.
data Write { client: TestClient, path: Text, body: Text = "", status: Int = 200 }

fn Write.send(self) -> Reply {
  reply = @client.post(@path, @body)
  expect reply.status() == @status
  reply
}

// What a restore keeps: the latest backup, the cards in it, and those of them that were withdrawn.
data Kept { backup: Backup, cards: Set<Text>, withdrawn: Set<Text> = Set() }

// What a restore loses, which is all that has happened since that backup. Each list is in order.
data Lost {
  retirements: List<(Town, Write)> = [],  // and replacements of stations
  limits: List<(Text, Write)> = [],       // each with its station's id
  blocks: List<Write> = [],               // and replacements of cards
  visits: List<Visit> = [],
  charges: List<Charge> = [],
}

data World {
  issuer: TestClient,
  cards: List<Text>,  // each driver's latest
  blocked: Set<Text> = Set(),
  withdrawn: Set<Text> = Set(),
  stations: List<Station>,  // each town's latest
  kept: Kept,
  lost: Lost = Lost {},
}

// Every driver has visited both stations, and each station has had its first batch.
fn World.new() -> World {
  cards: List<Text> = ["A", "B", "C", "D"]
  issuer = issuer_with_cards("laadpas", cards.map(card => card[..]))
  stations: List<Station> = [
    Station { client: new_station("delft", 2, 1), capacity: 2, batch_limit: 1 },
    Station { client: new_station("gouda", 3, 3), capacity: 3, batch_limit: 3 },
  ]

  kept = Kept { backup: back_up(), cards: Set.of(cards) }
  var world = World { issuer, cards, stations, kept }
  for town in Town.all {
    for driver in Driver.all { world.apply(:visits(driver, town)) }
    world.apply(:syncs(town, :good))
  }

  world
}

fn World.apply(edit self, event: Event) {
  match event {
    :visits(driver, town) => @visit(driver, town)
    :every_card_charges(town) => @charge_every_card(town)
    :loses_card(driver) => @block_card(driver)
    :gets_new_card(driver) => @replace_card(driver)
    :syncs(town, connection) => @stations[Int(town)].sync(connection, @blocked)
    :asks_twice(town) => @stations[Int(town)].ask_twice()
    :old_request_arrives(town, pick) => @stations[Int(town)].repeat_request(pick)
    :is_wiped(town) => @stations[Int(town)].wipe()
    :gets_limits(town, capacity, batch_limit) => @set_limits(town, capacity, batch_limit)
    :is_retired(town) => @retire_station(town)
    :is_replaced(town) => @replace_station(town)
    :month_passes => wait(day * 31)
    :server_crashes => {
      kill()
      start([])
    }
    :is_backed_up => {
      @kept = Kept { backup: back_up(), cards: @every_card(), withdrawn: @withdrawn }
      @lost = Lost {}
    }
    :is_restored => {
      @charge_every_card(:delft)  // so that there are always charges to lose
      @restore()
    }
  }
}

fn World.every_card(self) -> Set<Text> { @blocked.union(Set.of(@cards)) }

fn World.visit(edit self, driver: Driver, town: Town) {
  wait(1m)
  visit = Visit { town, driver, card: @cards[Int(driver)], at: Clock.now() }
  edit station = @stations[Int(town)]
  station.report(visit)
  if @blocked.has(visit.card) or station.is_retired { return }
  station.visits.push(visit)
  @lost.visits.push(visit)
}

fn World.charge_every_card(edit self, town: Town) {
  for card in @every_card().keys() {
    payer = if @blocked.has(card) { "network" } else { "issuer" }
    made = Charge { town, card, started_at: Clock.now(), payer }
    wait(1s)
    expect @report_charge(made) == payer
    @lost.charges.push(made)
  }
}

// Returns the payer that the server gives it.
fn World.report_charge(self, made: Charge) -> Text {
  id = "{made.started_at.micros()}"
  charge(@stations[Int(made.town)].client, id, made.card, made.started_at).text_at("payer")
}

fn World.block_card(edit self, driver: Driver) {
  card = @cards[Int(driver)]
  expect call_block(@issuer, card).status() == 200
  @note_block(card)
}

fn World.replace_card(edit self, driver: Driver) {
  card = @cards[Int(driver)]
  new_id = "{card}1"
  body = json.object().put("id", new_id).finish()
  write = Write { client: @issuer, path: "/cards/{card}/replace", body, status: 201 }
  _ = write.send()
  @note_block(card)
  @lost.blocks.push(write)
  @cards[Int(driver)] = new_id
}

// The issuer keeps the time at which a card was blocked or replaced, so that it can resend it.
fn World.note_block(edit self, card: Str) {
  body = dated(block_time(@issuer.get("/cards/{card}")))
  @lost.blocks.push(Write { client: @issuer, path: "/cards/{card}/block", body })
  @blocked.add(card)
}

fn World.set_limits(edit self, town: Town, capacity: Int, batch_limit: Int) {
  edit station = @stations[Int(town)]
  if station.is_retired { return }
  body = json.object().put("capacity", capacity).put("batch_limit", batch_limit).finish()
  write = Write { client: operator(), path: "/stations/{station.client.name}/limits", body }
  _ = write.send()
  @lost.limits.push((station.client.name, write))
  station.capacity = capacity
  station.batch_limit = batch_limit
}

fn World.retire_station(edit self, town: Town) {
  edit station = @stations[Int(town)]
  write = Write { client: operator(), path: "/stations/{station.client.name}/retire" }
  _ = write.send()
  @lost.retirements.push((town, write))
  station.held.clear()
  station.is_marked = false
  station.is_retired = true
}

fn World.replace_station(edit self, town: Town) {
  Station { client, capacity, batch_limit, visits, .. } = @stations[Int(town)]
  (id, path) = ("{client.name}2", "/stations/{client.name}/replace")
  body = json.object().put("id", id).put("capacity", capacity).put("batch_limit", batch_limit)
  write = Write { client: operator(), path, body: body.finish(), status: 201 }
  var successor = Station {
    client: as_user(id).with_login(write.send()),
    capacity,
    batch_limit,
    visits,
  }

  @lost.retirements.push((town, write))
  _ = successor.ask()  // so that it has an old request to repeat
  @stations[Int(town)] = successor
}

// The numbers are those of the operator's steps in README.md. Step 1 holds since nobody else calls
// meanwhile, and step 2 has nothing to do, since a town's new stations all come as replacements.
fn World.restore(edit self) {
  @kept.backup.restore()
  @withdrawn = @kept.withdrawn

  @repeat_retirements()                           // 3
  spare = @add_spare_if_all_retired()             // 3
  @mark_stations()                                // 4
  @repeat_limits()                                // 5
  for write in @lost.blocks { _ = write.send() }  // 6
  if spare is some(id) { _ = call_retire(id) }    // 6
  @resend_visits()                                // 7
  @resend_charges()                               // 7
}

fn World.repeat_retirements(edit self) {
  for (town, write) in @lost.retirements {
    reply = write.send()
    has_new_token = write.status == 201
    if has_new_token {
      @stations[Int(town)].client = as_user(reply.text_at("id")).with_login(reply)
    }
  }
}

// Returns the spare station's id.
fn World.add_spare_if_all_retired(self) -> Text? {
  if not @stations.all(station => station.is_retired) { return none }
  new_station("spare-{Clock.now().ms()}").name
}

fn World.mark_stations(edit self) {
  _ = call_restored()
  for edit station in @stations {
    station.is_marked = not station.is_retired
    station.code = none
  }
}

fn World.repeat_limits(self) {
  for (id, write) in @lost.limits {
    is_in_service = @stations.any(station => station.client.name == id and not station.is_retired)
    if is_in_service { _ = write.send() }
  }
}

fn World.resend_visits(edit self) {
  for visit in @lost.visits { @stations[Int(visit.town)].report(visit) }

  // A retired station's were refused, so they're gone for good.
  refused = @lost.visits.filter(visit => @stations[Int(visit.town)].is_retired)
  @lost.visits.retain(visit => not refused.has(visit))
  for edit station in @stations { station.visits.retain(visit => not refused.has(visit)) }
}

fn World.resend_charges(self) {
  for made in @lost.charges {
    payer = @report_charge(made)

    // A card that was itself lost now seems to be newer than its charges.
    if @kept.cards.has(made.card) or made.payer == "network" { expect payer == made.payer }
  }
}

// Every list fits, no card that a station holds is withdrawn, and no withdrawal is undone.
fn World.expect_rules_to_hold(edit self) {
  for station in @stations {
    if not station.is_retired { station.expect_to_fit() }
  }

  for card in @blocked {
    status = @issuer.get("/cards/{card}").text_at("status")
    if @stations.any(station => station.held.has(card)) { expect status == "blocked" }
    if @withdrawn.has(card) { expect status == "withdrawn" }
    if status == "withdrawn" { @withdrawn.add(card) }
  }
}

// Once connections are good, each station gets its best cards, and each blocked card is withdrawn.
fn World.expect_to_catch_up(edit self) {
  for edit station in @stations {
    if station.is_marked { station.sync(:good, @blocked) }
    for _ in 0..6 { station.sync(:good, @blocked) }
    if not station.is_retired { station.expect_best(@cards, @blocked) }
  }

  for card in @blocked {
    expect @issuer.get("/cards/{card}").text_at("status") == "withdrawn"
  }
}
