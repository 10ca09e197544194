// An HTTP service on Postgres, which rebuilds teletext pages from the captures that archivists
// upload. Any number of copies can share the database.
//
// NOTES.md lists the rules that must always hold, and README.md says what checks each.

import cores
import keys
import settings
import system
import server/config
import server/db { Db }
import server/http
import server/owned
import ./access { Bearer, Role }
import ./accounts
import ./capture_downloads
import ./capture_job
import ./capture_pages
import ./captures
import ./database
import ./edition_downloads
import ./edition_job
import ./edition_pages
import ./editions
import ./health
import ./request_order

// These cover every route and job, including those that are added later.

// Only accounts are ever reached without their owner's condition, by staff or to check a token.
claim never uses owned.Whole.for_staff except [access.accounts_for_staff]
claim never uses owned.Whole.find_by_token except [access.sign_in]

// Pages and rows are read only after their capture was found to be the caller's, and decoded, in
// the same snapshot.
claim before access.pages(_, capture_id) inside db.snapshot {
  any captures.check_decoded(_, _, id) returned _ { id.value == capture_id }
}

claim before access.page_rows(_, capture_id) inside db.snapshot {
  any captures.check_decoded(_, _, id) returned _ { id.value == capture_id }
}

// Likewise, an edition's are read only after it was found to be the caller's, and ready.
claim before access.edition_pages(_, capture_id) inside db.snapshot {
  any editions.check_ready(_, _, id) returned _ { id.value == capture_id }
}

claim before access.edition_rows(_, capture_id) inside db.snapshot {
  any editions.check_ready(_, _, id) returned _ { id.value == capture_id }
}

fn add_routes(edit router: http.Router<Bearer>) {
  accounts.add_routes(edit router)
  captures.add_routes(edit router)
  capture_pages.add_routes(edit router)
  capture_downloads.add_routes(edit router)
  editions.add_routes(edit router)
  edition_pages.add_routes(edit router)
  edition_downloads.add_routes(edit router)
  health.add_routes(edit router)
  router.background(capture_job.run)
  router.background(edition_job.run)
}

// HOSTS lists the names that the server answers to, and DATABASE_URL names the database.
fn main() {
  system.private_file_modes()  // so that this machine's other users can't read what it saves
  host = settings.host("HOST") else "127.0.0.1"
  port = settings.port("PORT") else 8080
  admin_token = Keys.get("ADMIN_TOKEN") else fail config.invalid("ADMIN_TOKEN", "it isn't set")
  if not keys.has_min_size(admin_token, 16) {
    fail config.invalid("ADMIN_TOKEN", "it's under 16 bytes, so it could be guessed")
  }

  http_config = http.Config { max_body: 65_536, staff_role: Int(Role.staff) }

  // Check the settings first, since a migration can't be undone.
  http_config.validate(host)

  // Saving a large capture's pages takes seconds. If it were serializable, any upload in that time
  // would make it start again. So each write locks the row that its rule depends on.
  var opened = db.open_from_settings(db.all_read_committed())
  opened.migrate<database.Migrations>()

  // Up to four cores serve requests. They share what's created above, and the database's
  // connections. Each has its own copy of anything that's created inside this call.
  cores.each(config.core_count(port), _ => {
    with Db = opened {
      http.serve(
        host,
        port,
        http_config,
        request => access.sign_in(request, admin_token),
        http.json_errors,
        add_routes,
        order: request_order.QueryFirst {},
      )
    }
  })
}
