// Orders cards by how often and how lately they visited a station.

// A visit counts for less as it ages, and for nothing once it's this old.
pub const window = 24h * 90

pub data Visit { card: Text, at: Moment }

data Score { total: Duration, latest: Moment }

// Returns each card that visited within the window, best first. A visit scores the time that it has
// left in the window. A tie goes to the later visitor, and then to the lower id.
pub fn rank(visits: [Visit], now: Moment) -> List<Text> {
  var scores = Map<Text, Score>()
  for visit in visits {
    time_left = visit.at + window - now
    if time_left <= 0s { continue }
    edit score = scores.get_or_insert(visit.card, Score { total: 0s, latest: visit.at })
    score.total += time_left
    score.latest = max(score.latest, visit.at)
  }

  var entries = scores.entry_list()
  entries.sort_by(entry => (-entry.value.total, now - entry.value.latest, entry.key[..]))
  entries.map(entry => entry.key)
}
