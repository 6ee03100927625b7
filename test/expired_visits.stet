// Fills the built server's memory with visits that then expire, and has their stations report.
import error
import tasks
import ./built_server { Visit, card, report_until_full, start }

// Far longer than one station takes to send all of its reports.
const time_to_expire = 5s

// Each station's first report after the expiry has `first_report` visits.
pub fn recover_room(cards: [Text], station_ids: [Text], first_report: Size) {
  server = start("128M", cards)
  stations = station_ids.map(id => server.new_station(id, 3, 20))
  report_until_full(stations, cards, age: 24h * 90 - time_to_expire, spacing: 1ms)
  _ = tasks.sleep(time_to_expire + 1ms)

  visits = cards[..first_report].map(id => Visit { card: id, at: Clock.now() - 1h })
  for station in stations {
    _ = station.report(visits) catch error.Error { code: "507", .. } {}
  }

  for station in stations {
    if station.report([Visit { card: cards[0], at: Clock.now() }]).recorded != 1 {
      panic("a visit wasn't recorded")
    }
  }

  server.add_card("NEW")
  server.stop()
}

// The longest ids and reports take the most memory.
fn main() {
  recover_room(
    List.filled_by(500, card),
    List.filled_by(100, i => i.zero_pad(48)),
    first_report: 500,
  )
}
