// Fills the built server's memory, and then withdraws cards from lists in every stage of an update,
// at quiet stations and at busy ones. A scene can't do that, since its memory shortage leaves no
// reserve, and stops no request.
import error
import ./built_server { Station, card, short_card, start }

const stolen_cards = 50  // These have the lowest numbers, and every list has them.

type Stage = up_to_date | growing | awaiting_confirmation | swapping | wiped

fn reach(edit station: Station, stage: Stage, capacity: Int) {
  now = Clock.now()
  station.welcome(0, stolen_cards, now - 1h)
  station.catch_up()
  station.welcome(stolen_cards, capacity - stolen_cards, now - 1h)
  match stage {
    :growing => {}
    :awaiting_confirmation => _ = station.sync()
    :up_to_date | :swapping | :wiped => station.catch_up()
  }

  if stage is :swapping { station.welcome(capacity, capacity, now) }
  if stage is :wiped { station.version = 0 }
}

// Each of `crowds` is a number of further visitors, who make 20,000 visits between them.
pub fn withdraw_in_every_stage(memory: Str, capacity: Size, crowds: [Size]) {
  cards = List.filled_by(2 * capacity, card)
  crowd = List.filled_by(20_000, short_card)
  server = start(memory, cards + crowd)

  var stations = List<Station>()
  for stage in Stage.all {
    for batch_limit in [1, 20, capacity] {
      for visitors in crowds {
        id = "{stage}-{batch_limit}-{visitors}"
        var station = server.new_station(id, capacity, batch_limit)
        reach(edit station, stage, capacity)
        if visitors > 0 { station.become_busy(crowd[..visitors], Clock.now() - 2h) }
        stations.push(station)
      }
    }
  }

  server.fill_memory(cards)

  // The second round begins from whatever the first left in doubt.
  for (first, end) in [(0, 1), (1, stolen_cards)] {
    for i in first..end { _ = server.block(card(i)) }
    for edit station in stations {
      // Once its blocked cards have gone, the rest of its update has to wait for room.
      station.catch_up() catch error.Error { code: "507", .. } {}
    }

    for i in first..end {
      if server.status_of(card(i)) != "withdrawn" { panic("never withdrawn") }
    }
  }

  server.stop()
}

fn main() {
  withdraw_in_every_stage("128M", capacity: 300, crowds: [0, 20_000])
}
