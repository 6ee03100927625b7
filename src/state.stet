// The stored data. Each change has to pass the rules in state_rules.stet, and is synced to disk
// before its response is sent.
part state_rules

import error
import server/saved_state { Tx }
import server/store
import ./liability { Payer, Reason }
import ./local_list { Change, LocalList }

// `rank` is the number by which the server library knows a role.
pub table Role | rank: Int {
  station      | 0
  issuer       | 1
  operator     | 2
}

pub data Account { role: Role, token_hash: Text }
pub data AccountIndexes { token_hash: store.Index<Text> }

AccountIndexes is store.Indexes<Text, Account> {
  fn add_keys(edit self, _id: Text, account: Account) { @token_hash.add_unique(account.token_hash) }
}

pub data Card {
  issuer: Text,
  original: Text,  // the first card in its line of replacements, which may be itself
  added_at: Moment,
  blocked_at: Moment? = none,
  replaced_by: Text? = none,
}

pub fn Card.was_blocked_by(self, time: Moment) -> Bool {
  @blocked_at is some(blocked_at) and blocked_at <= time
}

// Each line of replacements has at most one card that isn't blocked.
pub data CardIndexes { active_by_original: store.Index<Text>, blocked_at: store.Index<Moment> }

CardIndexes is store.Indexes<Text, Card> {
  fn add_keys(edit self, _id: Text, card: Card) {
    match card.blocked_at {
      none => @active_by_original.add_unique(card.original)
      some(time) => @blocked_at.add(time)
    }
  }
}

pub data ListIndexes { might_hold: store.Index<Text> }

ListIndexes is store.Indexes<Text, LocalList> {
  fn add_keys(edit self, _station: Text, list: LocalList) {
    claim every card: Text {
      @might_hold.has(card) == ((old @might_hold).has(card) or list.might_hold.has(card))
    }

    for card in list.might_hold { @might_hold.add(card) }
  }
}

pub data Retirement { at: Moment, replaced_by: Text? = none }

// Euro cents. The limit is far above the price of any one charge.
pub type Cents = Int where 0 <= it <= 10_000_000

pub data Charge {
  card: Text,
  issuer: Text?,  // none if the card was unknown
  started_at: Moment,
  received_at: Moment,
  cents: Cents,
  reason: Reason,
}

pub data ChargeIndexes {
  received_at: store.Index<Moment>,
  issuer_and_received_at: store.Index<(Text, Moment)>,
}

ChargeIndexes is store.Indexes<(Text, Text), Charge> {
  fn add_keys(edit self, _key: (Text, Text), charge: Charge) {
    @received_at.add(charge.received_at)
    if charge.issuer is some(issuer) { @issuer_and_received_at.add((issuer, charge.received_at)) }
  }
}

pub type State {
  // Issuers and stations, by id. The operator's token is a setting, so it has no row.
  pub accounts: store.Table<Text, Account, store.InMemory, AccountIndexes> = store.Table(),

  // Every card that there has been, by id.
  pub cards: store.Table<Text, Card, store.InMemory, CardIndexes> = store.Table(),

  // Each station's list, by the station's id.
  pub lists: store.Table<Text, LocalList, store.InMemory, ListIndexes> = store.Table(),

  // By station, time and card. The value is that card's `original`, which gets the credit.
  pub visits: store.Table<(Text, Moment, Text), Text> = store.Table(),

  // By station and the station's id for the charge. These are kept for good, so they're on disk.
  pub charges: store.Table<(Text, Text), Charge, store.OnDisk, ChargeIndexes> = store.Table(),

  // The stations that have yet to wipe after a restore, each with the code that it has to send.
  pub marks: store.Table<Text, Text> = store.Table(),

  // The number of the latest recovery. One lasts from a restore until no station is marked, so it
  // may take in further restores.
  pub recovery: Int = 0,

  // Blocked cards, each with the recovery that its withdrawal has to wait for. A card is entered as
  // it's blocked, or as a list that has it is emptied, so a restore needn't go through the cards.
  pub held_up: store.Table<Text, Int> = store.Table(),

  // The stations that are out of service for good. Each keeps its account, and an empty list.
  pub retired: store.Table<Text, Retirement> = store.Table(),

  // `POST /restored` has been called, and no station has wiped since its latest call.
  pub awaits_first_wipe: Bool = false,
}

pub State is store.Tables

pub fn State.list_of(self, station: Str) -> LocalList {
  @lists.get(station) else panic("every station's account has a list")
}

pub fn State.is_blocked(self, card: Str) -> Bool {
  claim result == (@cards.row(card)?.blocked_at is not none)

  @cards.get(card)?.blocked_at is not none
}

pub fn State.is_recovering(self) -> Bool { @marks.size() > 0 }

// Blocks may be backdated from a restore until the first wipe. Issuers resend their lost blocks
// before stations are let back in, so a wipe shows that they're done. `card_rules` and the claim on
// `cards.block_card` each work out their own `may_backdate`, so as not to share a mistake here.
pub fn State.may_backdate(self) -> Bool { @is_recovering() and @awaits_first_wipe }

// Keeps a blocked card from counting as withdrawn while any station is marked.
pub fn State.hold_up(edit self, card: Str) {
  if @is_recovering() and not @is_held_up(card) { @held_up.put(card, @recovery) }
}

pub fn State.is_held_up(self, card: Str) -> Bool {
  // Once every station has wiped, a restore holds nothing up.
  claim if @marks.contents().size() == 0 { not result }

  @is_recovering() and @held_up.get(card) == some(@recovery)
}

// The card is blocked, and no station might hold it.
pub spec fn State.is_withdrawn(self, card: Str) -> Bool {
  @cards.row(card)?.blocked_at is not none and not @is_held_up(card) and every station: Text {
    if @lists.row(station) is some(list) { not list.might_hold.has(card) }
  }
}

// The `received_at` of a charge that arrives now. It's later than every other's, even if the clock
// has stood still or gone back, or it could be listed behind the place that a reader has reached.
pub fn State.arrival_time(self, now: Moment) -> Moment {
  claim result >= now

  [latest] = @charges.all_by(it => it.received_at).reversed().limit(1).values() else return now
  max(now, latest.received_at + 1us)
}

pub const database = saved_state.Database<State>.new()
