const now = Moment.from_seconds(1_800_000_000)

// Each visit is a card and how many days ago it came.
fn ranked(visits: [(Str, Int)]) -> Text {
  rank(visits.map(((card, days)) => Visit { card, at: now - 24h * days }), now).join(" ")
}

test "a regular beats yesterday's passer-by" {
  expect ranked([("A", 1), ("B", 14), ("B", 7)]) == "B A"
}

test "today's visitor beats a regular who stopped coming" {
  expect ranked([("A", 80), ("A", 75), ("A", 70), ("B", 0)]) == "B A"
}

test "a tie goes to the later visitor, and then to the lower id" {
  expect ranked([("A", 20), ("A", 20), ("B", 10), ("B", 30)]) == "B A"
  expect ranked([("B", 5), ("A", 5)]) == "A B"
}

test "a visit of 90 days ago neither helps nor harms" {
  expect ranked([("A", 90), ("B", 89), ("C", 1), ("C", 900)]) == "C B"
  expect ranked([]) == ""
}

type Card = a | b | c | d

test "each recent visitor is ranked once, whatever the order of the visits" (
  visits: List<(Card, u8)>,
) {
  dated = visits.map(((card, days)) => Visit { card: card.name, at: now - 24h * days })
  ranking = rank(dated, now)
  expect ranking == rank(dated.reversed(), now)
  for card in Card.all {
    is_recent = visits.any(((visitor, days)) => visitor == card and days < 90)
    expect ranking.count(id => id == card.name) == if is_recent { 1 } else { 0 }
  }
}

// With so few ages, totals often tie.
type Months = Int where -1 <= it <= 4

test "the order is by total, then by latest visit, then by id" (visits: List<(Card, Months)>) {
  ages = visits.map(((card, months)) => (card, months * 30))
  var expected = List<(Int, Int, Text)>()
  for card in Card.all {
    days = ages.filter_map(((visitor, age)) => if visitor == card and age < 90 {
      some(age)
    } else {
      none
    })

    if days.min() is some(latest) {
      expected.push((-days.sum(age => 90 - age), latest, card.name))
    }
  }

  expect rank(ages.map(((card, age)) => Visit { card: card.name, at: now - 24h * age }), now)
    == expected.sorted().map(entry => entry.2)
}
