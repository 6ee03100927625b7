// As test/busy_station.stet, for the largest station that the API allows.
import ../test/built_server { card }
import ../test/busy_station { withdraw_first_card }

fn main() {
  withdraw_first_card("512M", List.filled_by(20_000, card), capacity: 2_000, visitors: 20_000)
}
