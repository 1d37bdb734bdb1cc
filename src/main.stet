// Merges numbered order streams from several regions, and says which sales totals are final.
// NOTES.md lists the rules that always hold, and `State.rules` in state.stet enforces them.

import cores
import settings
import system
import server/config
import server/http
import server/rules
import server/saved_state
import server/saved_state_disk
import ./access
import ./finance
import ./intake
import ./ledger { UpgradeStage }
import ./merging
import ./provisional
import ./state { database }
import ./status

const rows_per_upgrade_batch = 2_000

fn add_routes(edit router: http.Router<Text>) {
  finance.add_routes(edit router)
  intake.add_routes(edit router)
  provisional.add_routes(edit router)
  status.add_routes(edit router)
  router.background(merging.clear_backlog)
  router.health("/healthz", () => true)
}

// Regions are added before any request, so that one that has never called still holds up every open
// period. It's one change, so if any name is refused, none is stored.
fn add_regions(regions: List<Text>) {
  database.change(rules.no_caller(), (state, _) => {
    for region in regions {
      if not state.streams.regions.has(region) { access.check_new_region(region) }
      state.streams.add_region(region)
    }
  })
}

// Each batch is a change of its own, since all of the data may not fit in one.
fn upgrade_data() {
  for stage in UpgradeStage.all {
    var next: Text? = ""
    while next is some(cursor) {
      next = database.change(rules.no_caller(), (state, _) => {
        state.ledger.upgrade(stage, cursor, rows_per_upgrade_batch)
      })
    }
  }
}

fn main() {
  system.private_file_modes()  // so that this machine's other users can't read what it saves
  host = settings.host("HOST") else "127.0.0.1"
  port = settings.port("PORT") else 8080
  tokens = access.tokens_from_settings()
  http_config = http.Config {}

  // Check the settings first, since opening the data may upgrade it, and that can't be undone.
  http_config.validate(host)
  with saved_state.Store = saved_state_disk.open(database) {
    add_regions(tokens.region_names())  // This may refuse the start, so it's the first change.
    upgrade_data()

    cores.each(config.core_count(port), _ => {
      http.serve(
        host,
        port,
        http_config,
        request => tokens.sign_in(request),
        http.coded_errors,
        add_routes,
        store: database.upkeep(),
      )
    })
  }
}
