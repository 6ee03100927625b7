import server/scenarios { TestClient, kill, start }
import ./ids
import ./scene { charge, issuer_with_cards, operator, station_holding, with_server }

with scenarios

// `entries` is the reply's field that has the page.
data Listing { reader: TestClient, path: Text, entries: Text }

// Returns each paged list, as each of its readers sees it. Each has an entry for s, t and u.
fn listings() -> List<Listing> {
  issuer = issuer_with_cards("i", ["A"])
  for id in ["s", "t", "u"] {
    _ = charge(station_holding(id, ["A"]), "1", "A", Clock.now())
  }

  [
    Listing { reader: issuer, path: "/charges", entries: "charges" },
    Listing { reader: operator(), path: "/charges", entries: "charges" },
    Listing { reader: operator(), path: "/stations", entries: "stations" },
    Listing { reader: issuer, path: "/cards/A/stations", entries: "stations" },
    Listing { reader: operator(), path: "/cards/A/stations", entries: "stations" },
  ]
}

fn Listing.get(self, query: Str) -> scenarios.Reply { @reader.get("{@path}?{query}") }

test "a mistyped request for a list gets 400" {
  with_server(() => {
    for listing in listings() { expect listing.get("from=zzz").status() == 400 }
    for target in [
      "/charges?payer=network",
      "/charges?snice=2030-01-01T00:00:00Z",
      "/stations?behind=2030-01-01T00:00:00Z",
      "/cards/A/stations?since=2030-01-01T00:00:00Z",
    ] {
      expect operator().get(target).status() == 400
    }
  })
}

test "a mistyped request gets 400 ahead of an unknown card's 404" {
  with_server(() => {
    issuer = issuer_with_cards("i", ["A", "B", "C"])
    expect issuer.get("/cards/NOPE/stations").status() == 404
    expect issuer.get("/cards/NOPE/stations?x=").status() == 400
  })
}

test "an empty from gets a list's first page, and its next the rest, even after a restart" {
  with_server(() => {
    for listing in listings() {
      (whole, first) = (listing.get(""), listing.get("from=&limit=2"))
      entries = listing.entries
      expect first.int_at("{entries}.size") == 2
      for i in 0..2 {
        expect first.json_at("{entries}.{i}") == whole.json_at("{entries}.{i}")
      }

      for _ in 0..2 {
        rest = listing.get("from={first.text_at("next")}")
        expect rest.json_at(entries) == "[{whole.json_at("{entries}.2")}]"
        kill()
        start([])
      }
    }
  })
}

fn Listing.has_parameter(self, name: Str) -> Bool {
  name is "from" | "limit"
    or (@path[..], name) is ("/charges", "since") | ("/stations", "behind_since")
}

test "a list refuses every parameter that it doesn't have" (name: Text) {
  with_server(() => {
    names: List<Text> = [name, "from{name}", "{name}since", "since", "behind_since", "LIMIT"]
    for listing in listings() {
      for other in names
          .filter(it => not listing.has_parameter(it))
          .map(it => it.percent_encode()) {
        expect listing.get("{other}=2030-01-01T00:00:00Z").status() == 400
        expect listing.get("limit=2&{other}=").status() == 400
      }
    }
  })
}

fn Listing.has_form_of_next(self, from: Str) -> Bool {
  match from.split('.').list() {
    ["after", id] => @entries == "stations" and ids.Name.of(id) is not none
    [time, station, id] => @entries == "charges"
      and time.size > 0
      and time.bytes.all(byte => byte.is_digit())
      and [station, id].all(name => ids.Name.of(name) is not none)
    else => false
  }
}

test "a list takes a from just if it has the form of that list's next" (at: u8, typo: Char) {
  with_server(() => {
    all = listings()
    nexts = all.map(listing => listing.get("limit=1").text_at("next"))
    for i, listing in all {
      cut = 1 + Int(at) % nexts[i].size
      (head, tail) = (nexts[i][..cut], nexts[i][cut..])
      damaged: List<Text> = [head, "{typo}{tail}", "{head}{typo}{tail}"]
      for from in nexts + damaged {
        expect listing.get("from={from.percent_encode()}").status()
          == if listing.has_form_of_next(from) { 200 } else { 400 }
      }
    }
  })
}
