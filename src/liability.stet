// Decides who bears the cost of a charge that a station allowed while it was offline.

pub type Payer = issuer | network

pub table Reason   | payer: Payer {
  card_not_blocked | :issuer
  before_block     | :issuer
  after_block      | :network
  implausible_time | :network
  unknown_card     | :network
}

// What's known of a card when its charge arrives.
pub data CardHistory { added_at: Moment, blocked_at: Moment? }

// `started_at` comes from the station's clock, which may be wrong.
pub fn decide(history: CardHistory?, started_at: Moment) -> Reason {
  claim (result.payer == :issuer)
    == (history is some(known) and match known.blocked_at {
      none => true
      some(end) => known.added_at <= started_at < end
    })

  card = history else return :unknown_card

  // The charge has arrived, so it came before any block, whatever that clock says.
  blocked_at = card.blocked_at else return :card_not_blocked

  // A clock that was reset by a power cut is no evidence that the charge came before the block.
  if started_at < card.added_at { return :implausible_time }
  if started_at < blocked_at { :before_block } else { :after_block }
}
