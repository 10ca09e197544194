// An archivist's slow requests take turns, and hold up nobody else's.
import tasks
import server/scenarios { wait }
import ../broadcast { evening, repeats }
import ../main
import ./helpers {
  add_archivist, admin, ann_with, ask_for_edition, expect_within_a_second, make_edition, upload,
  upload_and_wait, while_holding, with_server,
}

with main

// The routes that are slow for a large capture, which are those that reach its pages. Each has the
// statuses that it may give while that capture is being deleted.
table Slow         | method: Str | path: Str                       | statuses: [Int] {
  listing          | "GET"       | "/captures/1/pages"             | [200, 404]
  page             | "GET"       | "/captures/1/pages/1"           | [200, 404]
  download         | "GET"       | "/captures/1/pages.csv"         | [200, 404]
  deletion         | "DELETE"    | "/captures/1"                   | [204, 404]
  edition_listing  | "GET"       | "/captures/1/edition/pages"     | [200, 404, 409]
  edition_page     | "GET"       | "/captures/1/edition/pages/1"   | [200, 404, 409]
  edition_download | "GET"       | "/captures/1/edition/pages.csv" | [200, 404, 409]
  edition_request  | "POST"      | "/captures/1/edition"           | [202, 404]
}

test "however many of an archivist's requests are slow, others are served, and then so are they" {
  set_time_limit(5m)
  uses_edition = each(true, false)
  routes = Slow.all.filter(route => {
    if route.path.contains("edition") { uses_edition } else { each(true, false) }
  })

  with_server(() => {
    (ann, bo) = (add_archivist("ann"), add_archivist("bo"))
    expect [ann, bo].map(client => upload_and_wait(client, evening())) == [1, 2]
    other = upload_and_wait(ann, evening())
    _ = make_edition(ann, 1)
    _ = tasks.all(
      () => while_holding("lock table page, page_row, edition_page, edition_row", () => wait(7s)),
      () => {
        // Her two jobs are slow as well.
        wait(100ms)
        expect upload(ann, evening()).status() == 202
          and ask_for_edition(ann, other).status() == 202
        wait(1s)
        tasks.map_index(routes.size * 20, at => {
          route = routes[at % routes.size]
          body = if route.method == "POST" { `{"from":1,"to":2}` } else { "" }
          expect route.statuses.has(ann.call(route.method, route.path, body).status())
        })
      },
      () => {
        wait(2s)
        expect_within_a_second(200, () => bo.get("/captures"))
        expect_within_a_second(200, () => bo.get("/captures/2"))
        expect_within_a_second(202, () => upload(bo, evening()))
        expect_within_a_second(201, () => admin().post("/accounts/3/token", ""))

        // Nor is she kept from her own quick routes.
        expect_within_a_second(200, () => ann.get("/captures/1"))
        expect_within_a_second(200, () => ann.get("/captures/1/edition"))
      },
    )
  })
}

test "deletions that wait for a capture to be saved don't hold up another archivist's pages" {
  set_time_limit(5m)
  with_server(() => {
    (ann, bo) = (add_archivist("ann"), add_archivist("bo"))
    (anns, bos) = (upload_and_wait(ann, evening()), upload_and_wait(bo, evening()))
    _ = tasks.all(
      // The job has this lock for the 7 seconds that it takes to save the largest capture.
      () => while_holding("select from capture where id = 1 for no key update", () => wait(7s)),
      () => {
        wait(1s)
        statuses = tasks.map_index(20, _ => ann.delete("/captures/{anns}").status())
        expect statuses.count(status => status == 204) == 1
        expect statuses.count(status => status == 404) == 19
      },
      () => {
        wait(2s)
        expect_within_a_second(200, () => bo.get("/captures/{bos}/pages/1"))
      },
    )
  })
}

test "uploads that wait for each other don't hold up another archivist's pages" {
  set_time_limit(5m)
  with_server(() => {
    (ann, bo) = (add_archivist("ann"), add_archivist("bo"))
    bos = upload_and_wait(bo, evening())
    _ = tasks.all(
      // An upload can't be saved while its account is locked, so it's as slow as a large one.
      () => while_holding("select from account where id = 2 for update", () => wait(7s)),
      () => {
        wait(1s)
        tasks.map_index(20, _ => expect upload(ann, "").status() == 202)
      },
      () => {
        wait(2s)
        expect_within_a_second(200, () => bo.get("/captures/{bos}/pages/1"))
      },
    )
  })
}

// ## Waiting for a turn

test "uploads over a slow link aren't refused for want of a turn" {
  set_time_limit(5m)
  with_server(() => {
    ann = add_archivist("ann").with_slow_body(2m).with_timeout(1h)
    content = List.filled(100_000, u8(0))
    expect tasks.map_index(7, _ => upload(ann, content).status()) == List.filled(7, 202)
  })
}

test "a download gives up after 20 seconds of waiting for its turn" {
  set_time_limit(5m)
  (stuck_for, last) = each((19s, 200), (23s, 503))
  with_server(() => {
    ann = add_archivist("ann")
    sheet = "/captures/{upload_and_wait(ann, evening())}/pages.csv"
    (_, statuses) = tasks.all(
      () => while_holding("lock table page", () => wait(stuck_for)),
      () => {
        wait(1s)
        tasks.map_index(4, _ => ann.get(sheet).status())
      },
    )

    expect statuses.sorted() == [200, 200, 200, last]
  })
}

test "a request for an edition gives up after 20 seconds of waiting for its turn, unlike an upload" {
  set_time_limit(5m)
  (stuck_for, last) = each((19s, 202), (23s, 503))
  with_server(() => {
    ann = ann_with(repeats)
    (_, statuses) = tasks.all(
      () => while_holding("select from capture for update", () => wait(stuck_for)),
      () => {
        wait(1s)
        tasks.map_index(4, _ => ask_for_edition(ann, 1).status())
      },
    )

    expect statuses.sorted() == [202, 202, 202, last]
  })
}

test "ten of an archivist's slow requests run at once, and the rest give up after 20 seconds" {
  set_time_limit(5m)
  routes = Slow.all.filter(route => route.method == "GET")
  with_server(() => {
    ann = ann_with(repeats)
    _ = make_edition(ann, 1)
    (_, statuses) = tasks.all(
      () => while_holding("lock table page, edition_page", () => wait(23s)),
      () => {
        wait(1s)
        tasks.map_index(routes.size * 4, at => ann.get(routes[at % routes.size].path).status())
      },
    )

    expect statuses.sorted() == List.filled(10, 200) + List.filled(14, 503)
  })
}
