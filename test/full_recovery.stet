// Fills the built server's memory while busy stations are marked, and then withdraws their cards by
// a retirement and two wipes.
import json
import ./built_server { card, short_card, start }

const capacity = 500
const stolen_cards = 400

fn main() {
  cards = List.filled_by(capacity, card)
  crowd = List.filled_by(20_000, short_card)
  server = start("128M", cards + crowd)

  var stations = List.filled_by(3, i => server.new_station("station-{i}", capacity, capacity))
  for edit station in stations {
    station.welcome(0, capacity, Clock.now())
    station.become_busy(crowd, Clock.now() - 1h)
    station.catch_up()
  }

  // All but one are blocked before the restore.
  for i in 1..stolen_cards { _ = server.block(card(i)) }
  server.mark_stations()
  server.fill_memory(cards)
  _ = server.block(card(0))

  for number, station in stations {
    if number == 0 {
      _ = server.operator.post_json<json.RawJson>("/stations/station-0/retire", "\{}")
    } else {
      _ = station.wipe()
    }

    expected = if number == stations.size - 1 { "withdrawn" } else { "blocked" }
    for i in 0..stolen_cards {
      if server.status_of(card(i)) != expected { panic("a status is wrong") }
    }
  }

  server.stop()
}
