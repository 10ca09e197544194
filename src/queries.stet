// The names that each route takes in its query. The library skips any that a handler doesn't read,
// and the request would then do something other than what was asked.
import error
import url
import server/http
import ./access { Bearer }

table names_taken_by(method: Str, pattern: Str) -> List<Text> {
  "GET" or "HEAD" | "/accounts"                       => ["limit", "after"]
  "GET" or "HEAD" | "/captures"                       => ["limit", "after"]
  "GET" or "HEAD" | "/captures/:id/pages"             => ["magazine", "limit", "after"]
  "GET" or "HEAD" | "/captures/:id/edition/pages"     => ["magazine", "limit", "after"]
  "GET" or "HEAD" | "/captures/:id/pages.csv"         => ["exact"]
  "GET" or "HEAD" | "/captures/:id/edition/pages.csv" => ["exact"]
  _               | _                                 => []
}

// Fails if the query has any other name: with 400, or with 401 if there's no working token.
pub fn check_names(edit arrived: http.Arrived<Bearer>, method: Str, pattern: Str) {
  query = arrived.request().target().cut('?').1 else return
  taken = names_taken_by(method, pattern)
  if url.parse_query(query).all(param => taken.has(param.name)) { return }

  // By itself, `require_caller` would also put a role's 403 ahead of the 400.
  if arrived.caller() is none { arrived.require_caller() }
  fail error.bad_request("The query has a name that this route doesn't take.")
}
