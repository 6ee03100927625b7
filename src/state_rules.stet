// The longer tests that `State.rules` makes of a changed row. They don't call the routes' helpers,
// since a mistake in one would then be in the rule too.
part of state

// `card` is the charge's card as it was when the charge arrived, or none if it was unknown.
fn is_fairly_settled(charge: Charge, card: Card?) -> Bool {
  known = card
    else return charge.issuer is none
      and charge.reason == :unknown_card
      and charge.reason.payer == :network

  began = charge.started_at
  (reason, payer) = match known.blocked_at {
    none => (Reason.card_not_blocked, Payer.issuer)
    some(_) if began < known.added_at => (Reason.implausible_time, Payer.network)
    some(blocked_at) if began < blocked_at => (Reason.before_block, Payer.issuer)
    some(_) => (Reason.after_block, Payer.network)
  }

  charge.issuer == some(known.issuer) and charge.reason == reason and charge.reason.payer == payer
}
