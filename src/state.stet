// The stored data, and the rules that every change has to pass. Each change is synced to disk
// before its response is sent.
import error
import server/saved_state { Tx }
import server/store
import ./local_list { LocalList }

// `rank` is the number by which the server library knows a role.
pub table Role | rank: Int {
  station      | 0
  issuer       | 1
  operator     | 2
}

pub data Account { role: Role, token_hash: Text }
pub data AccountIndexes { token_hash: store.Index<Text> }

AccountIndexes is store.Indexes<Text, Account> {
  fn add_keys(edit self, _id: Text, account: Account) { @token_hash.add_unique(account.token_hash) }
}

pub type State {
  // Issuers and stations, by id. The operator's token is a setting, so it has no row.
  pub accounts: store.Table<Text, Account, store.InMemory, AccountIndexes> = store.Table(),

  // Each station's list, by the station's id.
  pub lists: store.Table<Text, LocalList> = store.Table(),
}

pub State is store.Tables

pub const database = saved_state.Database<State>.new()

pub State is saved_state.Stored {
  // A request whose token was replaced while it ran saves nothing.
  fn check_caller(self, user: saved_state.AppUser, _now: Moment) {
    hash = user.key_hash else return
    if @accounts.find(it => it.token_hash, hash) is none {
      fail error.new(401, code: "token_replaced")
    }
  }

  fn rules(before: State, after: State, edit tx: Tx) {
    // A new table won't compile until it's listed here.
    State { accounts, lists } = after

    by_operator = accounts.all_changes(before.accounts, (_, _, _) => tx.role == Role.operator.rank)
    tx.guard_rule("only the operator changes accounts", by_operator)

    own_list =
      lists.all_changes(before.lists, (station, was, _) => was is none or station == tx.user_id)
    tx.guard_rule("only a station changes its list", own_list)
  }
}
