// Fills the built server's memory, and then withdraws a card from a station whose visits take more
// memory to rank than a request is then allowed.
import ./built_server {
  Card, client, fill_memory, issuer_with_cards, new_station, short_card, start, stop,
}

pub fn withdraw_first_card(memory: Str, cards: [Text], capacity: Int, visitors: Size) {
  operator_token = "the-operators-test-token"
  var server = start(operator_token, memory)
  operator = client(operator_token)
  issuer = issuer_with_cards(operator, cards)
  var station = new_station(operator, "delft", capacity, 20)
  station.become_busy(cards[..visitors], Clock.now())
  station.catch_up()
  fill_memory(operator, cards)

  stolen = cards[0]
  if issuer.post_json<Card>("/cards/{stolen}/block", "\{}").status != "blocked" {
    panic("the station doesn't hold the card")
  }

  removal = station.next_batch()
  if removal.changes.first() != some(:remove(stolen)) { panic("the removal wasn't sent") }
  stop(server)
  server = start(operator_token, memory)
  again = station.next_batch()
  if again.changes.first() != some(:remove(stolen)) { panic("the removal wasn't sent again") }

  station.version = again.version
  _ = station.sync()
  if issuer.get_json<Card>("/cards/{stolen}").status != "withdrawn" { panic("never withdrawn") }
  stop(server)
}

fn main() {
  withdraw_first_card("128M", List.filled_by(20_000, short_card), capacity: 300, visitors: 5_000)
}
