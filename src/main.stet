// Starts the server, which embeds the built page. Its settings are HOST, PORT, HOSTS, DATA,
// STET_BEHIND_PROXY, ADMIN_EMAIL, ADMIN_PASSWORD and those in mail_settings.stet.

import cores
import settings
import system
import server/backend
import server/built_page
import server/compression
import server/config
import server/earlier_pages
import server/http
import server/private_rows
import server/saved_state
import ./access
import ./claims
import ./desk
import ./people
import ./privacy  // so that its claims are proved
import ./recalls
import ./records
import ./routes
import ./sample
import ./state { database }
import ./trays

// Only these can look inside a saved claim.
claim never uses private_rows.read_as except [
  access.read,
  state.State.rules,
  state.State.invariants,
]

// Only these can reach the approved lifts, the recalls or the revisions, even by way of book.stet.
claim never uses state.open_book except [
  // Anyone may call these, so privacy.stet has a lemma for each.
  records.overview,
  records.histories,
  claims.details,
  claims.mine,

  // These return nothing.
  claims.save_waiting,
  claims.take_back,
  state.State.rules,

  // These take `Staff`.
  desk.review,
  desk.approve,
  desk.decline,
  desk.withdraw,
  people.clear_claims,
  recalls.list,
  recalls.set_returned,
  sample.load,
  sample.remove,
  trays.tray,
  trays.workload,
]

fn main() {
  system.private_file_modes()  // so that this machine's other users can't read what it saves
  host = settings.host("HOST") else "127.0.0.1"
  port = settings.port("PORT") else 8080
  routes.config().validate(host)  // so that a bad setting stops it before it upgrades the data
  var page = built_page.load()
  with saved_state.Store = database.open(state.store_options) {
    // After a deploy, a returning visitor then downloads only what has changed in the scripts.
    earlier_pages.remember(edit page, database.upload_folder().path)
    people.add_first_secretary()

    // Up to four cores serve requests. They share what's provided above, and each has its own
    // copy of anything that's created inside this call (stet doc SERVICE.cores).
    cores.each(config.core_count(port), _ => {
      http.serve(
        host,
        port,
        routes.config(),
        routes.identify,
        backend.error_response,
        store: database.upkeep(),
        router => {
          routes.add(edit router)

          router.public_page("GET /*", page)
          router.health("/healthz", () => true)
        },
        order: compression.Gzipped(),
      )
    })
  }
}
