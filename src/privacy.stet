// Proves that the routes about cards tell an issuer nothing of another's cards and charges. Nothing
// calls this code. charges.stet has the claims on the one route that lists charges.
import error
import ./cards { CardView, Stations }
import ./paging
import ./state { Card, Charge, State }

// Each route about cards, with its inputs. Add a case for each new one.
pub type Call =
  | show(Text)
  | list_stations(Text, paging.WantedIds)
  | add(Text)
  | block(Text, stated_time: Moment?)
  | replace(id: Text, new_id: Text)

type Outcome = card(CardView) | stations(Stations) | refused(error.Error)

fn reply_to(edit state: State, issuer: Str, call: Call, now: Moment) -> Outcome {
  match call {
    :show(id) => :card(cards.show_card(state, issuer, id))
    :list_stations(id, wanted) => :stations(cards.holders(state, issuer, id, wanted))
    :add(id) => :card(cards.add_card(edit state, issuer, id, now))
    :block(id, stated_time) => :card(cards.block_card(edit state, issuer, id, stated_time, now))
    :replace(id, new_id) => :card(cards.replace_card(edit state, issuer, id, new_id, now))
  }
}

fn outcome_of(state: State, issuer: Str, call: Call, now: Moment) -> Outcome {
  var draft = copy state

  // allow(lost-edit): only the reply is compared
  reply_to(edit draft, issuer, call, now) catch refusal { :refused(refusal) }
}

// Adding, changing, holding up or removing another issuer's card makes no difference to a reply or
// a refusal. The one exception is that an issuer who asks for an id learns whether it's taken.
pub fn hidden_card_changes_no_reply(
  edit state: State,
  issuer: Str,
  call: Call,
  now: Moment,
  id: Str,
  other: Card?,
  held_up_by: Int?,
) -> ProofOnly<Bool> fails nothing {
  claim result

  was = state.cards.get(id)
  is_own =
    (was is some(card) and card.issuer == issuer) or (other is some(card) and card.issuer == issuer)
  asks_for_id = call is :add(new_id) | :replace(_, new_id) and new_id == id
  if is_own or (asks_for_id and (was is none) != (other is none)) { return proof_only(true) }

  before = outcome_of(state, issuer, call, now)
  if other is some(card) { state.cards.put(id, card) } else { state.cards.remove(id) }
  if held_up_by is some(recovery) { state.held_up.put(id, recovery) }
  after = outcome_of(state, issuer, call, now)
  proof_only(identical(before, after))
}

// Nor does any charge, whoever's it is.
pub fn charge_changes_no_reply(
  edit state: State,
  issuer: Str,
  call: Call,
  now: Moment,
  key: (Text, Text),
  charge: Charge,
) -> ProofOnly<Bool> fails nothing {
  claim result

  before = outcome_of(state, issuer, call, now)
  state.charges.put(key, charge)
  after = outcome_of(state, issuer, call, now)
  proof_only(identical(before, after))
}
