import json
import tasks
import server/scenarios { kill, move_clock, start, wait }
import ./scene {
  call_block, charge, issuer_with_cards, new_station, operator, station_holding, with_server,
}
import ./state { Card }

with scenarios

test "late charges are judged by when they began" {
  with_server(() => {
    issuer = issuer_with_cards("laadpas", ["A"])
    delft = station_holding("delft", ["A"])
    early = Clock.now()
    wait(1h)
    _ = call_block(issuer, "A")
    wait(1h)
    expect charge(delft, "1", "A", early).text_at("payer") == "issuer"
    expect charge(delft, "2", "A", Clock.now()).text_at("payer") == "network"
    expect charge(delft, "3", "A", Moment.epoch()).text_at("reason") == "implausible_time"
  })
}

test "a charge that arrives before the block stays the issuer's, even if it's dated after it" {
  with_server(() => {
    issuer = issuer_with_cards("laadpas", ["A"])
    (delft, next_year) = (new_station("delft"), Clock.now() + 24h * 365)
    first = charge(delft, "1", "A", next_year)
    expect first.text_at("payer") == "issuer" and first.text_at("reason") == "card_not_blocked"

    _ = call_block(issuer, "A")
    expect charge(delft, "1", "A", next_year).body == first.body
    expect issuer.get("/charges").json_at("charges.0") == first.body
    expect charge(delft, "2", "A", next_year).text_at("payer") == "network"
  })
}

test "any clock's charge is taken, unless its time can't be written in UTC" {
  with_server(() => {
    delft = new_station("delft")
    (started_at, status) = each(
      ("0000-01-01T00:00:00Z", 201),
      ("9999-12-31T23:59:59Z", 201),
      ("0000-01-01T00:00:00+23:00", 400),
      ("9999-12-31T23:59:59-23:00", 400),
    )

    body =
      json.object().put("id", "1").put("card", "A").put("started_at", started_at).put("cents", 5)
    expect delft.post("/charges", body.finish()).status() == status
  })
}

test "a repeated charge keeps its first decision, and its id can't be used for another" {
  with_server(() => {
    (delft, began) = (new_station("delft"), Clock.now())
    first = charge(delft, "1", "A", began)
    expect first.status() == 201 and first.text_at("reason") == "unknown_card"

    _ = issuer_with_cards("laadpas", ["A"])
    again = charge(delft, "1", "A", began)
    expect again.status() == 200 and again.body == first.body
    expect charge(delft, "1", "B", began).status() == 409
    expect charge(delft, "1", "A", began + 1s).status() == 409
    expect charge(delft, "1", "A", began, cents: 1).status() == 409
    expect charge(delft, "2", "A", began, cents: -1).status() == 400
    expect charge(delft, "2", "A", began, cents: 10_000_001).status() == 400
    expect charge(delft, "2", "A", began, cents: each(0, 10_000_000)).status() == 201
    expect charge(new_station("gouda"), "1", "A", began).status() == 201
  })
}

test "an issuer lists its own cards' charges, and the operator all of them, as they arrived" {
  with_server(() => {
    (laad, laadpas) = (issuer_with_cards("laad", ["A"]), issuer_with_cards("laadpas", ["B"]))
    (delft, began) = (new_station("delft"), Clock.now())
    for (id, card) in [("z", "A"), ("y", "B"), ("x", "A"), ("w", "UNKNOWN")] {
      _ = charge(delft, id, card, began)
      wait(1h)
    }

    expect ids_in(laad.get("/charges")) == "z x" and ids_in(laadpas.get("/charges")) == "y"
    expect ids_in(laad.get("/charges?since={began + 30m}")) == "x"
    expect ids_in(operator().get("/charges?since={began + 30m}")) == "y x w"
    first = operator().get("/charges?limit=3")
    expect ids_in(first) == "z y x"
    expect ids_in(operator().get("/charges?from={first.text_at("next")}")) == "w"
  })
}

fn ids_in(reply: scenarios.Reply) -> Text {
  List.filled_by(reply.int_at("charges.size"), i => reply.text_at("charges.{i}.id")).join(" ")
}

test "whatever fails, an acknowledged charge is kept, and retries count it once" {
  with_server(() => {
    issuer = issuer_with_cards("laadpas", ["A"])
    (delft, began) = (new_station("delft"), Clock.now())
    replies = simulate(() => tasks.map_index(2, _ => charge(delft, "1", "A", began)))
    expect replies.count(reply => reply.end is :status(201)) <= 1
    if replies.any(reply => reply.end is :status(200 | 201)) {
      expect ids_in(issuer.get("/charges")) == "1"
    }

    expect charge(delft, "1", "A", began).int_at("cents") == 1250
    expect ids_in(issuer.get("/charges")) == "1"
  })
}

type Owner = laad | laadpas | nobody
type Town = delft | delft_zuid | gouda
type Arrival = Int where 0 <= it <= 2
type Few = Int where 1 <= it <= 3

type Place = (Moment, Text, Text)

test "a reader's pages have each of its charges once, in order, even if they arrived together" (
  is_operator: Bool,
  arrivals: List<(Owner, Town, Arrival)>,
  since: Arrival,
  limit: Few,
) {
  var state = State {}, own = List<Place>()
  for number, (owner, town, arrival) in arrivals {
    received_at = Moment.from_ms(arrival)
    state.charges.insert((town.name, "{number}"), Charge {
      card: "A",
      issuer: if owner is :nobody { none } else { owner.name },
      started_at: received_at,
      received_at,
      cents: 1,
      reason: :card_not_blocked,
    })

    if (is_operator or owner is :laad) and arrival >= since {
      own.push((received_at, town.name, "{number}"))
    }
  }

  own.sort()
  only_issuer: Text? = if is_operator { none } else { "laad" }
  var from = ""
  for first in 0..max(own.size, 1) by limit {
    (time, wanted) = (Moment.from_ms(since), paging.Wanted { from: Position.read(from), limit })
    Charges { charges, next } = page(state, only_issuer, time, wanted)
    expect charges.map<Place>(shown => (shown.received_at, shown.station, shown.id))
      == own[first..].first_items(limit)
    expect (next is none) == (first + limit >= own.size)
    from = next else ""
  }
}

test "a cursor that's made up shows an issuer only its own charges" {
  with_server(() => {
    (laad, laadpas) = (issuer_with_cards("laad", ["A"]), issuer_with_cards("laadpas", ["B"]))
    (delft, began) = (new_station("delft"), Clock.now())
    for (id, card) in [("1", "B"), ("2", "A"), ("3", "B")] { _ = charge(delft, id, card, began) }

    next_of = each(laadpas, operator()).get("/charges?limit=1").text_at("next")
    for from in [next_of, "0.delft.1"] { expect ids_in(laad.get("/charges?from={from}")) == "2" }
    for from in ["..", "0.delft", "-1..", "99999999999999999999.a.b", "9223372036854775807.a.b"] {
      expect laad.get("/charges?from={from}").status() == 400
    }
  })
}

test "a charge that arrives between two pages is on the second, even in the same millisecond" {
  var state = State {}
  now = Moment.from_seconds(1_800_000_000)
  new = NewCharge { id: "1", card: "A", started_at: now, cents: 1250 }
  state.cards.insert("A", Card { issuer: "laadpas", original: "A", added_at: now })
  for station in ["gouda", "zwolle"] { _ = record(edit state, station, new, now) }

  first = page(state, "laadpas", now, paging.Wanted { limit: 1 })
  _ = record(edit state, "delft", new, now)
  from = first.next else panic("there's no second page")
  second = page(state, "laadpas", now, paging.Wanted { from: Position.read(from) })
  expect (first.charges + second.charges).map(shown => shown.station)
    == ["gouda", "zwolle", "delft"]
}

test "a charge is received at the clock's time, unless that isn't after the last one's" {
  var state = State {}
  now = Moment.from_seconds(1_800_000_000)
  for i, (clock, received) in [(0s, 0s), (0s, 1us), (-1h, 2us), (1ms, 1ms)] {
    new = NewCharge { id: "{i}", card: "A", started_at: now, cents: 1250 }
    expect record(edit state, "delft", new, now + clock).1.received_at == now + received
  }
}

table ClockStep | by: Duration {
  slightly_back | -30s
  far_back      | -2h
  forward       | 1h
}

type Event = arrives(Owner, Town) | clock_steps(ClockStep) | server_restarts
type Events = List<Event> where it.size <= 12

test "a new charge goes at the end of every list, whatever the server's clock does" (
  events: Events,
) {
  set_time_limit(120s)
  with_server(() => {
    readers = [
      issuer_with_cards("laad", ["LAAD"]),
      issuer_with_cards("laadpas", ["LAADPAS"]),
      operator(),
    ]
    stations = Town.all.map(town => new_station(town.name))
    var expected = List.filled(readers.size, List<Text>())
    for number, event in events {
      match event {
        :arrives(owner, town) => {
          id = "{events.size - number}"  // so that the ids' own order is no help
          expect charge(stations[Int(town)], id, owner.name.upper_ascii(), Clock.now()).status()
            == 201
          for i, reader in readers {
            if reader.name == owner.name or reader.name == "operator" { expected[i].push(id) }
          }
        }
        :clock_steps(step) => move_clock(step.by)
        :server_restarts => {
          kill()
          start([])
        }
      }
    }

    for i, reader in readers {
      expect ids_in(reader.get("/charges")) == expected[i].join(" ")
    }
  })
}
