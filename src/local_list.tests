fn LocalList.send(edit self, ranking: List<Text>, blocked: List<Text> = []) -> Batch {
  @next_batch(ranking, Set.of(blocked)) else panic("there's nothing to send")
}

// A full list of A, B and C, which takes two changes at a time.
fn full_list() -> LocalList {
  var list = LocalList(3, 2)
  for _ in 0..2 {
    batch = list.send(["A", "B", "C"])
    list.report_version(batch.version)
  }

  list
}

test "a new list gets the best cards that fit, a batch at a time" {
  var list = LocalList(3, 2)
  ranking: List<Text> = ["D", "C", "B", "A"]
  expect list.send(ranking) == Batch { version: 1, changes: [:add("D"), :add("C")] }
  list.report_version(1)
  expect list.send(ranking) == Batch { version: 2, changes: [:add("B")] }
  list.report_version(2)
  expect list.next_batch(ranking, Set()) is none
}

test "blocked cards go first, then unwanted ones, and additions wait for both" {
  var list = full_list()
  expect list.send(["D", "C"], blocked: ["C"]).changes == [:remove("C"), :remove("A")]
  list.report_version(3)
  expect list.send(["D", "C"], blocked: ["C"]).changes == [:remove("B"), :add("D")]
}

test "a lost batch is sent again as it was" {
  var list = full_list()
  first = list.send(["A", "B", "D"])
  list.report_version(2)
  expect list.send(["A", "B", "D"]) == first
}

test "a block replaces an unconfirmed batch, even if that was adding the card" {
  var list = full_list()
  expect list.send(["A", "B", "D"]).changes == [:remove("C"), :add("D")]
  expect list.send(["A", "B", "C"], blocked: ["D"])
    == Batch { version: 4, changes: [:remove("D"), :add("C")] }
}

test "confirming a replaced batch doesn't confirm its replacement" {
  var list = full_list()
  replaced = list.send(["A", "B", "D"])
  _ = list.send(["A", "B"], blocked: ["D"])
  list.report_version(replaced.version)
  expect list.might_hold.has("D")
  expect list.send(["A", "B"], blocked: ["D"]).changes[0] == :remove("D")
}

test "a wiped list is filled again, and still has to confirm removals" {
  var list = full_list()
  list.report_version(blank_version)
  expect list.send(["A", "B"], blocked: ["C"]).changes == [:remove("C"), :add("A")]
}

test "a version that's too old or was never sent changes nothing" {
  var list = full_list()
  expect list.report_version(each(-1, 1, 3)) fails UnknownVersion {}
  expect list == full_list()
}

test "a lower capacity comes into force once enough removals are confirmed" {
  var list = full_list()
  list.set_limits(1, 1)
  for card in ["B", "C"] {
    batch = list.send(["A", "B", "C"])
    expect batch.changes == [:remove(card)]
    list.settle_capacity()
    expect list.capacity == 3 and list.pending_capacity == 1
    list.report_version(batch.version)
  }

  list.settle_capacity()
  expect list.capacity == 1 and list.pending_capacity is none
}

test "a lost batch that's too long for a new limit is cut, under a new version" {
  var list = full_list()
  expect list.send(["A", "B", "D"]) == Batch { version: 3, changes: [:remove("C"), :add("D")] }
  list.set_limits(3, 1)
  expect list.send(["A", "B", "D"]) == Batch { version: 4, changes: [:remove("C")] }
}

type Card = a | b | c | d | e
type Small = Int where 1 <= it <= 3

type Event =
  | rank(List<Card>)
  | block(Card)
  | sync
  | reply_lost
  | cut_off_after(Small)
  | old_request_arrives(u8)
  | wipe
  | set_scope(Scope)
  | set_limits(Small, Small)

// A station with a real list, and the service's side of it.
type World {
  list: LocalList,
  ranking: List<Text> = ["a", "b", "c", "d", "e"],
  blocked: Set<Text> = Set(),
  held: Set<Text> = Set(),
  version: Int = 0,
  requests: List<Int> = [0],
  scope: Scope = :everything,
}

// The station applies at most `steps` of the changes that it's sent.
fn World.sync(edit self, steps: Int) {
  @requests.push(@version)
  @list.report_version(@version, @scope)
  planned = @list.next_batch(@ranking, @blocked, @scope)
  @list.settle_capacity()
  batch = planned else return
  expect batch.changes.size <= @list.batch_limit
  for change in batch.changes.first_items(steps) {
    match change {
      :remove(card) => @held.swap_remove(card)
      :add(card) => {
        @held.add(card)
        expect not @held.has_any(@blocked)
      }
    }

    expect @held.size <= @list.capacity
  }

  if steps > batch.changes.size { @version = batch.version }
}

test "the rules hold on a bad connection, and the list is right once it's good again" (
  capacity: Small,
  batch_limit: Small,
  events: List<Event>,
) {
  var world = World { list: LocalList(capacity, batch_limit) }, last_capacity = capacity
  for event in events {
    match event {
      :rank(cards) => world.ranking = Set.of(cards).map(card => "{card}")
      :block(card) => world.blocked.add(card.name)
      :sync => world.sync(9)
      :reply_lost => world.sync(0)
      :cut_off_after(steps) => world.sync(steps)
      :old_request_arrives(pick) => {
        world.list.report_version(world.requests[pick % world.requests.size]) catch _ { continue }
        _ = world.list.next_batch(world.ranking, world.blocked)
        world.list.settle_capacity()
      }
      :wipe => {
        world.held.clear()
        world.version = 0
      }
      :set_scope(scope) => world.scope = scope
      :set_limits(new_capacity, new_batch_limit) => {
        world.list.set_limits(new_capacity, new_batch_limit)
        world.list.settle_capacity()
        last_capacity = new_capacity
      }
    }

    expect world.list.might_hold.has_all(world.held) and world.held.size <= world.list.capacity
  }

  world.scope = :everything
  for _ in 0..10 { world.sync(9) }

  expect world.list.capacity == last_capacity
  best =
    Set.of(world.ranking.filter(card => not world.blocked.has(card)).first_items(last_capacity))
  expect world.held == best and world.list.might_hold == best and world.list.surely_holds == best
}
