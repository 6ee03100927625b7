// Fills the built server's memory while busy stations are marked, and then withdraws their cards by
// a retirement and two wipes.
import json
import ./built_server {
  Card, Marked, card, client, fill_memory, issuer_with_cards, new_station, short_card, start, stop,
  wipe,
}

const capacity = 500
const stolen_cards = 400

fn main() {
  operator_token = "the-operators-test-token"
  server = start(operator_token, memory: "128M")
  operator = client(operator_token)
  cards = List.filled_by(capacity, card)
  crowd = List.filled_by(20_000, short_card)
  issuer = issuer_with_cards(operator, cards + crowd)

  var stations = List.filled_by(3, i => new_station(operator, "station-{i}", capacity, capacity))
  for edit station in stations {
    station.welcome(0, capacity, Clock.now())
    station.become_busy(crowd, Clock.now() - 1h)
    station.catch_up()
  }

  // All but one are blocked before the restore.
  for i in 1..stolen_cards { _ = issuer.post_json<Card>("/cards/{card(i)}/block", "\{}") }
  _ = operator.post_json<Marked>("/restored", "\{}")
  fill_memory(operator, cards)
  _ = issuer.post_json<Card>("/cards/{card(0)}/block", "\{}")

  for number, station in stations {
    if number == 0 {
      _ = operator.post_json<json.RawJson>("/stations/station-0/retire", "\{}")
    } else {
      _ = wipe(station.client)
    }

    expected = if number == stations.size - 1 { "withdrawn" } else { "blocked" }
    for i in 0..stolen_cards {
      if issuer.get_json<Card>("/cards/{card(i)}").status != expected { panic("a status is wrong") }
    }
  }

  stop(server)
}
