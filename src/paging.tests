import server/scenarios { TestClient, kill, start }
import ./scene { charge, issuer_with_cards, operator, station_holding, with_server }

with scenarios

// `entries` is the reply's field that has the page.
data Listing { reader: TestClient, path: Text, entries: Text }

// Returns each paged list, as each of its readers sees it. Each has an entry for s, t and u.
fn listings() -> List<Listing> {
  issuer = issuer_with_cards("i", ["A"])
  for id in ["s", "t", "u"] {
    _ = charge(station_holding(id, ["A"]), "1", "A", Clock.now())
  }

  [
    Listing { reader: issuer, path: "/charges", entries: "charges" },
    Listing { reader: operator(), path: "/charges", entries: "charges" },
    Listing { reader: operator(), path: "/stations", entries: "stations" },
    Listing { reader: issuer, path: "/cards/A/stations", entries: "stations" },
    Listing { reader: operator(), path: "/cards/A/stations", entries: "stations" },
  ]
}

fn Listing.get(self, query: Str) -> scenarios.Reply { @reader.get("{@path}?{query}") }

test "a mistyped request for a list gets 400" {
  with_server(() => {
    for listing in listings() { expect listing.get("from=zzz").status() == 400 }
    for target in [
      "/charges?payer=network",
      "/charges?snice=2030-01-01T00:00:00Z",
      "/stations?behind=2030-01-01T00:00:00Z",
      "/cards/A/stations?since=2030-01-01T00:00:00Z",
    ] {
      expect operator().get(target).status() == 400
    }
  })
}

test "an empty from gets a list's first page, and its next the rest, even after a restart" {
  with_server(() => {
    for listing in listings() {
      (whole, first) = (listing.get(""), listing.get("from=&limit=2"))
      entries = listing.entries
      expect first.int_at("{entries}.size") == 2
      for i in 0..2 {
        expect first.json_at("{entries}.{i}") == whole.json_at("{entries}.{i}")
      }

      for _ in 0..2 {
        rest = listing.get("from={first.text_at("next")}")
        expect rest.json_at(entries) == "[{whole.json_at("{entries}.2")}]"
        kill()
        start([])
      }
    }
  })
}
