// The names that a route takes in its query.
import multipart
import server/scenarios { anonymous }
import server/test_db
import ../broadcast { capture_of, evening, repeats, with_ghost }
import ../main
import ./helpers {
  add_archivist, admin, ann_with, make_edition, saved_captures, send_form, upload_and_wait,
  wait_for_jobs, with_key, with_server,
}

with main

test "a query that's not understood gets 400, and leaves a capture and its edition as they were" {
  with_server(() => {
    ann = ann_with(with_ghost)
    _ = make_edition(ann, 1, min_showings: 3)
    views = ["", "/pages.csv", "/edition", "/edition/pages.csv"].map(view => "/captures/1{view}")
    before = views.map(path => copy ann.get(path).body)

    expect ann.delete("/captures/1?page=1").status() == 400
    expect ann.delete("/captures/1?page").status() == 400
    expect ann.post("/captures/1/edition?min_showings=2", `{"from":1,"to":4}`).status() == 400
    expect ann.get("/captures/1/edition/pages?label=P100").status() == 400
    for sheet in ["/captures/1/pages.csv", "/captures/1/edition/pages.csv"] {
      expect ann.get("{sheet}?exat=true").status() == 400
      expect ann.get("{sheet}?exact=true&magazine=2").status() == 400
    }

    expect views.map(path => copy ann.get(path).body) == before
  })
}

test "a query is refused alike whoever's capture it is, but only once the token is known" {
  with_server(() => {
    (ann, bo) = (ann_with(repeats), add_archivist("bo"))
    refusal = bo.delete("/captures/1?page=1")
    expect refusal.status() == 400
    for (client, id) in [(bo, "99"), (bo, "one"), (ann, "1")] {
      reply = client.delete("/captures/{id}?page=1")
      expect reply.status() == 400 and reply.body == refusal.body
    }

    expect admin().delete("/accounts/2/token").status() == 204
    for client in [anonymous(), ann] { expect client.delete("/captures/1?page=1").status() == 401 }
  })
}

test "the lists still take their own names or an empty query, and /healthz takes any" {
  with_server(() => {
    ann = ann_with(repeats)
    _ = make_edition(ann, 1)
    for list in ["/captures/1/pages", "/captures/1/edition/pages"] {
      first = ann.get("{list}?magazine=1&limit=1")
      expect first.status() == 200 and ann.get("{list}?%6Dagazine=1&&l%69mit=1&").body == first.body
      expect ann.get("{list}?after={first.text_at("next")}").status() == 200
      expect ann.get("{list}?").status() == 200
    }

    expect anonymous().get("/healthz?x=1").status() == 200
  })
}

test "a list or a download refuses a name that's repeated" {
  with_server(() => {
    ann = ann_with([(1, 0, "P100")])
    _ = make_edition(ann, 1)
    for path in ["/captures/1", "/captures/1/edition"] {
      expect ann.get("{path}/pages?magazine=1&magazine=1").status() == 400
      expect ann.get("{path}/pages.csv?exact=true&exact=true").status() == 400
    }
  })
}

test "a query is judged after its route is found, and before the caller's role" {
  with_server(() => {
    ann = ann_with([(1, 0, "P100")])
    _ = make_edition(ann, 1)
    for client in [ann, anonymous()] {
      expect client.get("/nowhere?x=1").status() == 404
      expect client.delete("/captures/1/pages/1?x=1").status() == 405
      expect client.delete("/captures/1/edition?x=1").status() == 405
    }

    expect ann.get("/accounts").status() == 403 and ann.get("/accounts?x=1").status() == 400
  })
}

test "a request that's refused for its query saves nothing, uses no key and ends no token" {
  with_server(() => {
    ann = add_archivist("ann").with_header("idempotency-key", "k")
    form = multipart.encode([:file("capture", "evening.cap", "", evening())])
    refusal = ann.with_header("content-type", form.content_type)
      .call_with_bytes("POST", "/captures?x=1", form.body)
    expect refusal.status() == 400 and saved_captures().is_empty()
    expect send_form(ann, form).status() == 202

    expect admin().delete("/accounts/2/token?x=1").status() == 400
    expect ann.get("/captures").status() == 200
  })
}

// The names that README.md gives for a route's query.
fn documented_names(method: Str, pattern: Str) -> List<Text> {
  if method != "GET" { return [] }
  if pattern.ends_with("/pages.csv") { return ["exact"] }
  if pattern.ends_with("/pages") { return ["magazine", "limit", "after"] }
  if pattern is "/captures" | "/accounts" { ["limit", "after"] } else { [] }
}

// Every row of every table, including the library's keys and jobs.
fn whole_database() -> List<List<Text?>> {
  test_db.rows("""
    select tablename::text, query_to_xml(
      format('select t::text from %I t order by 1', tablename), true, false, '')::text
    from pg_tables where schemaname = 'public' order by 1
    """)
}

// Each is a name with a value that suits it. Some are another route's, or belong in a body or a
// path.
const query_pairs: List<(Text, Text)> = [
  ("limit", "1"),
  ("after", ""),
  ("magazine", "1"),
  ("exact", "true"),
  ("min_showings", "2"),
  ("id", "1"),
  ("page", "1"),
  ("Limit", "1"),
  ("exact+", "true"),
  ("magazine%5B%5D", "1"),
  ("limit%3D1", "1"),
  ("?limit", "1"),
  ("%ff", "1"),
  ("", "1"),
]

// This finds each route by itself, so it covers those that are added later.
test "every route takes just its own names in a query, and any other changes nothing" {
  set_time_limit(5m)
  with_server(() => {
    _ = make_edition(admin(), upload_and_wait(admin(), capture_of(repeats)))
    (owner, bo) = (with_key(admin(), :monday), add_archivist("bo"))
    wait_for_jobs()
    before = whole_database()

    routes = scenarios.served_routes().filter(((_, pattern)) => pattern != "/healthz")
    expect routes.has(("DELETE", "/captures/:id"))
    for (method, pattern) in routes {
      [path] = scenarios.fill_in_path(pattern, ["1"]) else panic("one path")
      body = if method == "POST" { `{"from":1,"to":2}` } else { "" }
      own = query_pairs.filter(((name, _)) => documented_names(method, pattern).has(name))
      good = own.map(((name, value)) => "{name}={value}").join("&")
      if method == "GET" {
        for verb in ["GET", "HEAD"] {
          expect owner.call(verb, "{path}?{good}", "").status() == 200
          expect owner.call(verb, "{path}?x&{good}", "").status() == 400
        }
      }

      for (name, value) in query_pairs.filter(pair => not own.has(pair)) {
        for query in [name, "{name}=", "{good}&{name}={value}"].filter(query => query != "") {
          expect owner.call(method, "{path}?{query}", body).status() == 400
        }
      }

      expect bo.call(method, "{path}?x", body).body == owner.call(method, "{path}?x", body).body
      expect anonymous().call(method, "{path}?x", body).status() == 401
      expect whole_database() == before
    }
  })
}
