// Chooses which charging cards each station accepts while it's offline, and gets blocked cards out
// of those lists first. NOTES.md has the rules that must always hold, and README.md says what
// checks each of them.

import cores
import settings
import system
import server/config
import server/http
import server/saved_state
import server/saved_state_disk
import ./access
import ./accounts
import ./cards
import ./charges
import ./fleet
import ./limits
import ./local_list
import ./privacy
import ./restores
import ./retirements
import ./state { database }
import ./syncs
import ./visits

// A version or a wipe is only ever confirmed by a station's own request to `POST /sync`.
claim never uses local_list.LocalList.report_version except [syncs.update_list]
claim never uses syncs.update_list except [syncs.update_or_demand_wipe]
claim never uses restores.lift_mark except [syncs.update_or_demand_wipe]
claim never uses syncs.update_or_demand_wipe except [syncs.sync]

// Nothing else empties a list or ends a mark, except the operator's retiring of its station.
claim never uses local_list.LocalList.emptied except [
  restores.lift_mark,
  retirements.retire_station,
  state.starts_afresh,
]

claim never uses restores.end_mark except [restores.lift_mark, retirements.retire_station]
claim never uses retirements.retire_station except [retirements.retire, retirements.replace_by_new]

// Only the operator's route sets a station's limits once it has been added.
claim never uses local_list.LocalList.set_limits except [limits.change]

// A block and a removal may use the store's reserve, so that a full store doesn't keep a card
// alive.
claim before cards.block_card(_, _, _, _, _) inside cards.block {
  saved_state.Tx.allow_when_full called
}

claim before syncs.update_list(_, _, _, _, scope) inside syncs.sync {
  scope is :everything or saved_state.Tx.allow_when_full called
}

fn add_routes(edit router: http.Router<Text>) {
  accounts.add_routes(edit router)
  cards.add_routes(edit router)
  visits.add_routes(edit router)
  syncs.add_routes(edit router)
  fleet.add_routes(edit router)
  limits.add_routes(edit router)
  retirements.add_routes(edit router)
  charges.add_routes(edit router)
  restores.add_routes(edit router)
  router.health("/healthz", () => true)
}

pub fn main() {
  system.private_file_modes()  // so that this machine's other users can't read what it saves
  host = settings.host("HOST") else "127.0.0.1"
  port = settings.port("PORT") else 8080
  operator_token = access.read_operator_token()
  http_config = http.Config { max_body: 131_072 }

  // Check the settings first, since opening the data may upgrade it, and that can't be undone.
  http_config.validate(host)
  with saved_state.Store = saved_state_disk.open(database) {
    cores.each(config.core_count(port), _ => {
      http.serve(
        host,
        port,
        http_config,
        request => access.sign_in(operator_token, request),
        http.coded_errors,
        add_routes,
        store: database.upkeep(),
      )
    })
  }
}
