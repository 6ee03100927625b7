// Fills the built server's memory with visits that then expire, and has their stations report.
import error
import tasks
import ./built_server {
  Card, Station, Visit, card, client, issuer_with_cards, new_station, start, stop, with_id,
}

// Far longer than one station takes to send all of its reports.
const time_to_expire = 5s

fn fill_with_old_visits(stations: [Station], cards: [Text]) {
  for station in stations {
    latest = Clock.now() - 24h * 90 + time_to_expire
    for report in 0..40 {
      visits = cards.map(id => Visit { card: id, at: latest - 1ms * report })
      _ = station.report(visits) catch error.Error { code: "507", .. } { return }
    }
  }

  panic("memory never filled")
}

// Each station's first report after the expiry has `first_report` visits.
pub fn recover_room(cards: [Text], station_ids: [Text], first_report: Size) {
  operator_token = "the-operators-test-token"
  server = start(operator_token, memory: "128M")
  operator = client(operator_token)
  issuer = issuer_with_cards(operator, cards)
  stations = station_ids.map(id => new_station(operator, id, 3, 20))
  fill_with_old_visits(stations, cards)
  _ = tasks.sleep(time_to_expire + 1ms)

  visits = cards[..first_report].map(id => Visit { card: id, at: Clock.now() - 1h })
  for station in stations {
    _ = station.report(visits) catch error.Error { code: "507", .. } {}
  }

  for station in stations {
    if station.report([Visit { card: cards[0], at: Clock.now() }]).recorded != 1 {
      panic("a visit wasn't recorded")
    }
  }

  _ = issuer.post_json<Card>("/cards", with_id("NEW"))
  stop(server)
}

// The longest ids and reports take the most memory.
fn main() {
  recover_room(
    List.filled_by(500, card),
    List.filled_by(100, i => i.zero_pad(48)),
    first_report: 500,
  )
}
