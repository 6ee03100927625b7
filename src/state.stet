// The stored data, and the rules that every change has to pass. Each change is synced to disk
// before its response is sent.
part state_rules

import error
import server/saved_state { Tx }
import server/store
import ./liability { Payer, Reason }
import ./local_list { Change, LocalList }

// `rank` is the number by which the server library knows a role.
pub table Role | rank: Int {
  station      | 0
  issuer       | 1
  operator     | 2
}

pub data Account { role: Role, token_hash: Text }
pub data AccountIndexes { token_hash: store.Index<Text> }

AccountIndexes is store.Indexes<Text, Account> {
  fn add_keys(edit self, _id: Text, account: Account) { @token_hash.add_unique(account.token_hash) }
}

pub data Card {
  issuer: Text,
  original: Text,  // the first card in its line of replacements, which may be itself
  added_at: Moment,
  blocked_at: Moment? = none,
  replaced_by: Text? = none,
}

// The time of the first block stands, since it decides who pays.
pub fn Card.block(edit self, at: Moment) {
  if @blocked_at is none { @blocked_at = at }
}

pub fn Card.was_blocked_by(self, time: Moment) -> Bool {
  @blocked_at is some(blocked_at) and blocked_at <= time
}

// Each line of replacements has at most one card that isn't blocked.
pub data CardIndexes { active_by_original: store.Index<Text>, blocked_at: store.Index<Moment> }

CardIndexes is store.Indexes<Text, Card> {
  fn add_keys(edit self, _id: Text, card: Card) {
    match card.blocked_at {
      none => @active_by_original.add_unique(card.original)
      some(time) => @blocked_at.add(time)
    }
  }
}

pub data ListIndexes { might_hold: store.Index<Text> }

ListIndexes is store.Indexes<Text, LocalList> {
  fn add_keys(edit self, _station: Text, list: LocalList) {
    claim every card: Text {
      @might_hold.has(card) == ((old @might_hold).has(card) or list.might_hold.has(card))
    }

    for card in list.might_hold { @might_hold.add(card) }
  }
}

pub data Retirement { at: Moment, replaced_by: Text? = none }

// Euro cents. The limit is far above the price of any one charge.
pub type Cents = Int where 0 <= it <= 10_000_000

pub data Charge {
  card: Text,
  issuer: Text?,  // none if the card was unknown
  started_at: Moment,
  received_at: Moment,
  cents: Cents,
  reason: Reason,
}

pub data ChargeIndexes {
  received_at: store.Index<Moment>,
  issuer_and_received_at: store.Index<(Text, Moment)>,
}

ChargeIndexes is store.Indexes<(Text, Text), Charge> {
  fn add_keys(edit self, _key: (Text, Text), charge: Charge) {
    @received_at.add(charge.received_at)
    if charge.issuer is some(issuer) { @issuer_and_received_at.add((issuer, charge.received_at)) }
  }
}

pub type State {
  // Issuers and stations, by id. The operator's token is a setting, so it has no row.
  pub accounts: store.Table<Text, Account, store.InMemory, AccountIndexes> = store.Table(),

  // Every card that there has been, by id.
  pub cards: store.Table<Text, Card, store.InMemory, CardIndexes> = store.Table(),

  // Each station's list, by the station's id.
  pub lists: store.Table<Text, LocalList, store.InMemory, ListIndexes> = store.Table(),

  // By station, time and card. The value is that card's `original`, which gets the credit.
  pub visits: store.Table<(Text, Moment, Text), Text> = store.Table(),

  // By station and the station's id for the charge. These are kept for good, so they're on disk.
  pub charges: store.Table<(Text, Text), Charge, store.OnDisk, ChargeIndexes> = store.Table(),

  // The stations that have yet to wipe after a restore, each with the code that it has to send.
  pub marks: store.Table<Text, Text> = store.Table(),

  // The number of the latest recovery. One lasts from a restore until no station is marked, so it
  // may take in further restores.
  pub recovery: Int = 0,

  // Blocked cards, each with the recovery that its withdrawal has to wait for. A card is entered as
  // it's blocked, or as a list that has it is emptied, so a restore needn't go through the cards.
  pub held_up: store.Table<Text, Int> = store.Table(),

  // The stations that are out of service for good. Each keeps its account, and an empty list.
  pub retired: store.Table<Text, Retirement> = store.Table(),

  // `POST /restored` has been called, and no station has wiped since its latest call.
  pub awaits_first_wipe: Bool = false,
}

pub State is store.Tables

pub fn State.list_of(self, station: Str) -> LocalList {
  @lists.get(station) else panic("every station's account has a list")
}

pub fn State.is_blocked(self, card: Str) -> Bool {
  claim result == (@cards.row(card)?.blocked_at is not none)

  @cards.get(card)?.blocked_at is not none
}

pub fn State.is_recovering(self) -> Bool { @marks.size() > 0 }

// Issuers resend their lost blocks before stations are let back in, so a wipe shows that they're
// done.
pub fn State.takes_lost_blocks(self) -> Bool { @is_recovering() and @awaits_first_wipe }

// Keeps a blocked card from counting as withdrawn while any station is marked.
pub fn State.hold_up(edit self, card: Str) {
  if @is_recovering() and not @is_held_up(card) { @held_up.put(card, @recovery) }
}

pub fn State.is_held_up(self, card: Str) -> Bool {
  // Once every station has wiped, a restore holds nothing up.
  claim if @marks.contents().size() == 0 { not result }

  @is_recovering() and @held_up.get(card) == some(@recovery)
}

// The card is blocked, and no station might hold it.
pub spec fn State.is_withdrawn(self, card: Str) -> Bool {
  @cards.row(card)?.blocked_at is not none and not @is_held_up(card) and every station: Text {
    if @lists.row(station) is some(list) { not list.might_hold.has(card) }
  }
}

// The `received_at` of a charge that arrives now. It's later than every other's, even if the clock
// has stood still or gone back, or it could be listed behind the place that a reader has reached.
pub fn State.arrival_time(self, now: Moment) -> Moment {
  claim result >= now

  [latest] = @charges.all_by(it => it.received_at).reversed().limit(1).values() else return now
  max(now, latest.received_at + 1us)
}

pub const database = saved_state.Database<State>.new()

pub State is saved_state.Stored {
  // A request whose token was replaced while it ran saves nothing.
  fn check_caller(self, user: saved_state.AppUser, _now: Moment) {
    hash = user.key_hash else return
    if @accounts.find(it => it.token_hash, hash) is none {
      fail error.new(401, code: "token_replaced")
    }
  }

  fn rules(before: State, after: State, edit tx: Tx) {
    // A new table won't compile until it's listed here.
    State {
      accounts,
      cards,
      lists,
      visits: _,
      charges,
      marks,
      recovery: _,
      held_up: _,
      retired,
      awaits_first_wipe,
    } = after

    by_operator = accounts.all_changes(before.accounts, (_, _, _) => tx.role == Role.operator.rank)
    tx.guard_rule("only the operator changes accounts", by_operator)

    // Otherwise an id could pass to someone else, along with its cards or its list.
    roles_stand = accounts.all_changes(before.accounts, (_, was, account) => {
      was is none or account?.role == was?.role
    })

    kept_roles = tx.keeps_rule("an account stays, and keeps its role", roles_stand)
    proved require kept_roles

    own_cards = cards.all_old_rows(before.cards, card => card.issuer == tx.user_id)
      and cards.all_new_values(before.cards, card => card.issuer, issuer => issuer == tx.user_id)
    kept_own_cards = tx.keeps_rule("only its issuer changes a card", own_cards)
    proved require kept_own_cards

    blocks_stand = cards.all_changes(before.cards, (_, was, card) => {
      was?.blocked_at is none or card?.blocked_at == was?.blocked_at
    })

    kept_blocks = tx.keeps_rule("a block is final", blocks_stand)
    proved require kept_blocks

    may_backdate = before.marks.size() > 0 and before.awaits_first_wipe
    histories_true = cards.all_changes(before.cards, (_, was, card) => {
      card is some(saved) and is_true_history(was, saved, tx.now, may_backdate)
    })

    kept_histories = tx.keeps_rule("a card stays, and its history is true", histories_true)
    proved require kept_histories

    // A list that was dropped, or made again, would forget the cards that its station holds.
    one_list_each = lists.all_changes(before.lists, (station, was, saved) => {
      list = saved else return false
      was is not none
        or (list == LocalList(list.capacity, list.batch_limit)
          and not before.accounts.has(station)
          and accounts.get(station)?.role == some(Role.station))
    })
      and accounts.all_changes(before.accounts, (id, was, account) => {
        was is not none or account?.role != some(Role.station) or lists.has(id)
      })

    kept_lists = tx.keeps_rule("a list starts empty with its station, and stays", one_list_each)
    proved require kept_lists

    retired_by_operator =
      retired.all_changes(before.retired, (_, _, _) => tx.role == Role.operator.rank)
    tx.guard_rule("only the operator retires a station", retired_by_operator)

    retirements_true = retired.all_changes(before.retired, (_, was, saved) => {
      saved is some(retirement) and retirement.at == (was?.at else tx.now)
    })

    kept_retirements = tx.keeps_rule("a retirement is final, and its time true", retirements_true)
    proved require kept_retirements

    replaced_once = retired.all_changes(before.retired, (_, was, saved) => {
      saved?.replaced_by == was?.replaced_by
        or (was?.replaced_by is none
          and saved?.replaced_by is some(new)
          and lists.has(new)
          and not before.lists.has(new))
    })

    kept_replacements = tx.keeps_rule("a station is replaced once, by a new one", replaced_once)
    proved require kept_replacements

    // This covers a retired station's list and mark, so the rules below needn't.
    hold_nothing = retired.all_changes(
      before.retired,
      (id, was, _) => was is not none or after.holds_nothing(id),
    )
      and lists.all_changes(before.lists, (id, was, _) => was is none or not before.retired.has(id))
      and marks.all_changes(before.marks, (id, _, _) => not before.retired.has(id))
    kept_empty = tx.keeps_rule("a retired station holds nothing", hold_nothing)
    proved require kept_empty

    own_list = lists.all_changes(before.lists, (station, was, saved) => {
      (some(earlier), some(list)) = (was, saved) else return true
      station == tx.user_id or retired.has(station) or differs_only_in_limits(earlier, list)
    })

    kept_own_list = tx.keeps_rule("only a station changes its list", own_list)
    proved require kept_own_list

    in_step = lists.all_changes(before.lists, (station, was, saved) => {
      (some(earlier), some(list)) = (was, saved) else return true
      if retired.has(station) or differs_only_in_limits(earlier, list) { return true }
      if before.marks.has(station) { not marks.has(station) } else { is_next_list(earlier, list) }
    })

    kept_in_step = tx.keeps_rule("a list follows from its station's confirmations", in_step)
    proved require kept_in_step

    limits_by_operator = lists.all_changes(before.lists, (station, was, saved) => {
      (some(earlier), some(list)) = (was, saved) else return true
      tx.role == Role.operator.rank or (station == tx.user_id and has_same_limits(earlier, list))
    })

    tx.guard_rule("only the operator sets a station's limits", limits_by_operator)

    still_fits = lists.all_changes(before.lists, (station, was, saved) => {
      (some(earlier), some(list)) = (was, saved) else return true
      list.capacity >= earlier.capacity
        or (not marks.has(station) and list.might_hold.size <= list.capacity)
    })

    kept_fitting = tx.keeps_rule("a capacity falls only once the list fits it", still_fits)
    proved require kept_fitting

    marked_by_operator = marks.all_changes(before.marks, (_, _, code) => {
      code is none or tx.role == Role.operator.rank
    })

    tx.guard_rule("only the operator marks a station", marked_by_operator)

    wiped = marks.all_changes(before.marks, (station, _, code) => {
      code is not none
        or retired.has(station)
        or (before.lists.get(station) is some(earlier)
          and lists.get(station) is some(list)
          and starts_afresh(earlier, list))
    })

    kept_wiped = tx.keeps_rule("a mark is lifted only as its list starts afresh", wiped)
    proved require kept_wiped

    wipes_noted = marks.all_changes(before.marks, (station, _, code) => {
      code is not none or retired.has(station) or not awaits_first_wipe
    })

    kept_noted = tx.keeps_rule("a wipe ends the backdating of blocks", wipes_noted)
    proved require kept_noted

    none_return = lists.all_changes(before.lists, (_, was, saved) => {
      list = saved else return true
      list.might_hold.all(card => {
        (was is some(earlier) and earlier.might_hold.has(card)) or not after.is_blocked(card)
      })
    })

    kept_out = tx.keeps_rule("a blocked card never comes onto a list", none_return)
    proved require kept_out

    none_blocked = lists.all_new_values(
      before.lists,
      list => list.unconfirmed,
      sent => {
        batch = sent else return true
        not batch.changes.any(change => change is :add(card) and after.is_blocked(card))
      },
    )
    kept_none_blocked = tx.keeps_rule("a new batch never adds a blocked card", none_blocked)
    proved require kept_none_blocked

    charges_stand =
      tx.keeps_rule("a charge never changes", charges.all_old_rows(before.charges, _ => false))
    proved require charges_stand

    own_charges = charges.all_changes(before.charges, ((station, _), _, charge) => {
      station == tx.user_id and charge?.received_at == some(before.arrival_time(tx.now))
    })

    kept_own_charges =
      tx.keeps_rule("a charge is saved for its station, as it arrives", own_charges)
    proved require kept_own_charges

    settled = charges.all_changes(before.charges, (_, _, saved) => {
      charge = saved else return true
      is_fairly_settled(charge, before.cards.get(charge.card))
    })

    kept_settled = tx.keeps_rule("a charge's payer follows from its card", settled)
    proved require kept_settled

    // These are about every card or station, so they aren't tested at run time.
    if not tx.skips_proof {
      proved require if before.is_valid() { after.is_valid() }
      proved require every card: Text {
        if before.is_valid() and before.is_withdrawn(card) { after.is_withdrawn(card) }
      }

      // Backdating begins only as every station in service is marked.
      proved require every station: Text {
        if awaits_first_wipe and not before.awaits_first_wipe and lists.row(station) is not none {
          marks.row(station) is not none or retired.row(station) is not none
        }
      }

      // No card becomes withdrawn while any station is marked.
      proved require every card: Text {
        every station: Text {
          if before.is_valid() and marks.row(station) is not none and after.is_withdrawn(card) {
            before.is_withdrawn(card)
          }
        }
      }
    }
  }
}
