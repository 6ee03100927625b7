const added_at = Moment.from_seconds(1_800_000_000)
const blocked_at = added_at + 24h
const blocked = CardHistory { added_at, blocked_at }
const far_future = added_at + 24h * 36_500

test "the cost passes to the network at the moment of the block" {
  expect decide(blocked, each(added_at, blocked_at - 1us)) == :before_block
  expect decide(blocked, each(blocked_at, far_future)) == :after_block
}

test "a reset clock doesn't put a blocked card's charge on its issuer" {
  expect decide(blocked, each(Moment.epoch(), added_at - 1us)) == :implausible_time
}

test "a wrong clock doesn't matter if the card isn't blocked" {
  active = CardHistory { added_at, blocked_at: none }
  expect decide(active, each(Moment.epoch(), added_at, far_future)) == :card_not_blocked
}

expect decide(none, added_at) == :unknown_card
expect Reason.all.filter(reason => reason.payer == :issuer) == [:card_not_blocked, :before_block]
