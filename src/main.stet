// Tells engineers whether a crystal and an amplifier will start reliably, and whether the amplifier
// overdrives the crystal. NOTES.md has the rules that must always hold, and README.md says what
// checks each of them.

import cores
import settings
import system
import server/auth
import server/cached
import server/config
import server/http
import server/saved_state
import ./answers
import ./caches
import ./catalog
import ./circuit
import ./comparison
import ./pairs
import ./refusals
import ./state { database }
import ./verdicts

// No route can get figures without the second look at the store that `for_pairs` takes. Nothing
// else works them out or reads the cache.
claim never uses circuit.negative_resistance_mohm except [answers.for_pairs]
claim never uses circuit.drive_uw except [answers.for_pairs]
claim never uses cached.Store except [answers.for_pairs]

// Each verdict is on a sweep that this same request got from its latest `for_pairs`.
claim before verdicts.judge(sweep, _) inside http.run_route {
  last answers.for_pairs(_, _, _) returned current and current.any(answer => answer.sweep == sweep)
}

// So is each margin, which covers the rows of a sheet.
claim before verdicts.margin_at(sweep, _) inside http.run_route {
  last answers.for_pairs(_, _, _) returned current and current.any(answer => answer.sweep == sweep)
}

fn add_routes(edit router: http.Router<()>) {
  catalog.add_routes(edit router)
  pairs.add_routes(edit router)
  comparison.add_routes(edit router)
  router.health("/healthz", () => true)
}

// HOSTS lists the names that the server answers to, and DATA is the folder for its data.
fn main() {
  system.private_file_modes()  // so that this machine's other users can't read what it saves
  host = settings.host("HOST") else "127.0.0.1"
  port = settings.port("PORT") else 8080
  http_config = http.Config { max_body: 65_536 }

  // Check the settings first, since opening the data may upgrade it, and that can't be undone.
  http_config.validate(host)
  with saved_state.Store = database.open(), settings.Given = settings.give(caches.new()) {
    // Up to four cores serve requests. They share what's provided above, and each has its own
    // copy of anything that's created inside this call.
    cores.each(config.core_count(port), _ => {
      http.serve(
        host,
        port,
        http_config,
        auth.no_sign_in,
        refusals.respond,
        add_routes,
        store: database.upkeep(),
      )
    })
  }
}
