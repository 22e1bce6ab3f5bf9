// A page file store that lays a bilingual book out on folded sheets, and tells the printer which
// plates to remake. NOTES.md lists the rules that must always hold, and README.md what checks them.

import cores
import settings
import system
import server/attachments
import server/config
import server/http
import server/saved_state
import ./access
import ./api/books
import ./api/downloads
import ./api/foldings
import ./api/front_matter
import ./api/pages
import ./api/plates
import ./state { State, database }

// Only the printer's withdrawal makes the service forget a plate.
claim never uses State.withdraw_plate except [plates.withdraw]

// Only an acknowledgement makes it count one.
claim never uses State.add_plate except [plates.record_made]
claim never uses plates.record_made except [plates.acknowledge]

// Each book's files count against a quota of its own.
const book_quota = attachments.Options { max_bytes_per_owner: 1 << 40 }

fn add_routes(edit router: http.Router<Text>) {
  foldings.add_routes(edit router)
  books.add_routes(edit router)
  pages.add_routes(edit router)
  front_matter.add_routes(edit router)
  downloads.add_routes(edit router)
  plates.add_routes(edit router)
  router.health("/healthz", () => true)
}

fn main() {
  system.private_file_modes()  // so that this machine's other users can't read what it saves
  host = settings.host("HOST") else "127.0.0.1"
  port = settings.port("PORT") else 8080
  tokens = access.tokens_from_env()
  http_config = http.Config { max_body: 65_536, logged_params: ["id", "name", "plate"] }

  // Check the settings first, since opening the data may upgrade it, and that can't be undone.
  http_config.validate(host)
  with saved_state.Store = database.open(saved_state.Options { files: book_quota }) {
    cores.each(config.core_count(port), _ => {
      http.serve(
        host,
        port,
        http_config,
        request => access.sign_in(tokens, request),
        http.coded_errors,
        add_routes,
        store: database.upkeep(),
      )
    })
  }
}
