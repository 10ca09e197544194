// The health check, which says whether the database can be reached.
import tasks
import server/db
import server/http
import ./access { Bearer }

pub fn add_routes(edit router: http.Router<Bearer>) { router.health("/healthz", is_reachable) }

// The pool keeps two connections for statements outside a transaction, so this doesn't wait behind
// uploads, saves or downloads.
fn is_reachable() -> Bool {
  tasks.limit_waits(4s, () => db.one<Int>("select 1") == 1) catch _ { false }
}
