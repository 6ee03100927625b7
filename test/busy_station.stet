// Fills the built server's memory, and then withdraws a card from a station whose visits take more
// memory to rank than a request is then allowed.
import ./built_server { short_card, start }

pub fn withdraw_first_card(memory: Str, cards: [Text], capacity: Int, visitors: Size) {
  var server = start(memory, cards)
  var station = server.new_station("delft", capacity, 20)
  station.become_busy(cards[..visitors], Clock.now())
  station.catch_up()
  server.fill_memory(cards)

  stolen = cards[0]
  if server.block(stolen) != "blocked" { panic("the station doesn't hold the card") }

  removal = station.next_batch()
  if removal.changes.first() != some(:remove(stolen)) { panic("the removal wasn't sent") }
  server = server.restart()
  again = station.next_batch()
  if again.changes.first() != some(:remove(stolen)) { panic("the removal wasn't sent again") }

  station.version = again.version
  _ = station.sync()
  if server.status_of(stolen) != "withdrawn" { panic("never withdrawn") }
  server.stop()
}

fn main() {
  withdraw_first_card("128M", List.filled_by(20_000, short_card), capacity: 300, visitors: 5_000)
}
