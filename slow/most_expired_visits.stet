// As test/expired_visits.stet, with empty reports, and short ids so that more visits fit.
import ../test/built_server { short_card }
import ../test/expired_visits { recover_room }

fn main() {
  station_ids = List.filled_by(192, i => "station-{i}")
  recover_room(List.filled_by(500, short_card), station_ids, first_report: 0)
}
