// Keeps one archivist from holding all of the database's connections. A request about a capture can
// be slow, or wait for a lock, and it keeps its connection for all of that time. So an archivist's
// requests to each such route take turns, before their transactions begin.
import error
import server/http
import server/slots
import ./access { Bearer }

const max_at_once = 3  // of the 14 connections that are for transactions
const max_wait = 20s   // of the 30 that a request has

pub data TakeTurns {}

pub TakeTurns is http.Order<Bearer> {
  fn answer(
    self,
    edit arrived: http.Arrived<Bearer>,
    steps: http.OrderSteps<Bearer>,
  ) -> http.Response {
    arrived.require_path()
    route = arrived.require_route()
    pattern = copy arrived.pattern(route)
    if not pattern.starts_with("/captures") { return arrived.run(steps, route) }
    archivist = arrived.caller() else return arrived.run(steps, route)

    queue = "{archivist.account_id} {route.method} {pattern}"
    slots.run_when_free(queue, () => max_at_once, max_wait, () => arrived.run(steps, route)) else {
      // An upload's file arrives during its turn, so those ahead of it may only be on a slow link.
      if route.method == "POST" { return arrived.run(steps, route) }
      fail error.unavailable("the caller's other requests took too long", code: "busy")
    }
  }
}
