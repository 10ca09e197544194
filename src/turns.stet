// Keeps one archivist from holding all of the database's connections. A request about a capture can
// be slow, or wait for a lock, and it keeps its connection for all of that time. So an archivist's
// requests to each such route take turns, before their transactions begin.
import error
import server/http
import server/slots
import ./access { Bearer }

// There are 14 connections for transactions, and an archivist's jobs may have two more of them.
const max_for_each_route = 3
const max_for_slow_routes = 10

const max_wait = 20s  // of the 30 that a request has

const upload: Str = "POST /captures"

// These reach no pages. Any other route is taken to be slow.
const quick_routes: [Str] = [
  upload,
  "GET /captures",
  "GET /captures/:id",
  "GET /captures/:id/edition",
]

// Runs the route, after waiting for a turn if it's one that takes turns.
pub fn run_route(
  edit arrived: http.Arrived<Bearer>,
  steps: http.OrderSteps<Bearer>,
  route: http.Match,
  pattern: Str,
) -> http.Response {
  if not pattern.starts_with("/captures") { return arrived.run(steps, route) }
  archivist = arrived.caller() else return arrived.run(steps, route)

  name = "{route.method} {pattern}"
  in_turn(archivist.account_id, name, () => arrived.run(steps, route)) else {
    // An upload's file arrives during its turn, so those ahead of it may only be on a slow link.
    if name == upload { return arrived.run(steps, route) }
    fail error.unavailable("the caller's other requests took too long", code: "busy")
  }
}

// Returns none if the turn doesn't come in time.
fn in_turn(
  account_id: Str,
  route: Str,
  run: fn() -> http.Response fails error.Error,
) -> http.Response? {
  deadline = Clock.monotonic() + max_wait
  try slots.run_when_free("{account_id} {route}", () => max_for_each_route, max_wait, () => {
    if quick_routes.has(route) { return some(run()) }
    time_left = deadline - Clock.monotonic()
    slots.run_when_free("{account_id} slow", () => max_for_slow_routes, time_left, run)
  })
}
