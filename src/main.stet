// Starts the server, which embeds the built page. Its settings are HOST, PORT, HOSTS, DATA,
// STET_BEHIND_PROXY, ADMIN_EMAIL, ADMIN_PASSWORD and those in mail_settings.stet.

import cores
import settings
import system
import server/built_page
import server/compression
import server/config
import server/earlier_pages
import server/http
import server/private_rows
import server/saved_state
import ./access
import ./linking
import ./people
import ./routes
import ./state { database }

// Only these can look inside a saved entry, value or instalment. This doesn't cover a copy that
// they return.
claim never uses private_rows.read_as except [
  access.wording,
  access.valuation,
  access.history_to_change,
  access.statement,
  state.State.invariants,
]

// A whole history has values that the caller may not see, so only these two may fetch one.
claim never uses access.history_to_change except [access.history, linking.take_apart]

fn main() {
  system.private_file_modes()  // so that this machine's other users can't read what it saves
  host = settings.host("HOST") else "127.0.0.1"
  port = settings.port("PORT") else 8080
  routes.config().validate(host)  // so that a bad setting stops it before it upgrades the data
  var page = built_page.load()
  with saved_state.Store = database.open(state.store_options) {
    // After a deploy, a returning visitor then downloads only what has changed in the scripts.
    earlier_pages.remember(edit page, database.upload_folder().path)
    people.add_first_admin()

    // Up to four cores serve requests. They share what's provided above, and each has its own
    // copy of anything that's created inside this call (stet doc SERVICE.cores).
    cores.each(config.core_count(port), _ => {
      http.serve(
        host,
        port,
        routes.config(),
        routes.identify,
        routes.error_response,
        store: database.upkeep(),
        router => {
          routes.add(edit router)

          router.public_page("GET /*", page)
          router.health("/healthz", () => true)
        },
        order: compression.Gzipped(),
      )
    })
  }
}
