// The steps that every request but a health check takes on the way to its handler.
import server/http
import ./access { Bearer }
import ./queries
import ./turns

// Finds the route, checks the query's names, and then runs the route in its turn.
pub data QueryFirst {}

pub QueryFirst is http.Order<Bearer> {
  fn answer(
    self,
    edit arrived: http.Arrived<Bearer>,
    steps: http.OrderSteps<Bearer>,
  ) -> http.Response {
    claim before http.Arrived.run(_, _, _) { queries.check_names returned _ }

    arrived.require_path()
    route = arrived.require_route()
    pattern = copy arrived.pattern(route)
    queries.check_names(edit arrived, route.method, pattern)
    turns.run_route(edit arrived, steps, route, pattern)
  }
}
