// The health check.
import tasks
import server/scenarios { anonymous, wait }
import ../broadcast { evening }
import ../main
import ./helpers {
  add_archivist, ask_for_edition, expect_within_a_second, upload, upload_and_wait, while_holding,
  with_key, with_server,
}

with main

fn health() -> Int { anonymous().get("/healthz").status() }

// Several monitors ask at once, and each is answered within 5 seconds.
fn expect_health(status: Int, body: Str) {
  began = Clock.monotonic()
  for reply in tasks.map_index(4, _ => anonymous().get("/healthz")) {
    expect reply.status() == status and reply.body == body
  }

  expect Clock.monotonic() - began < 5s
}

test "/healthz gets 503 while the database is cut off, and 200 once it's back" {
  with_server(() => {
    ann = add_archivist("ann")
    expect health() == 200

    scenarios.set_peer("sql", :down)
    wait(10s)
    expect ann.get("/captures").status() == 503 and health() == 503

    scenarios.set_peer("sql", :ok)
    wait(10s)
    expect health() == 200 and anonymous().get("/healthz").body == "ok"
  })
}

test "however the database is lost, /healthz follows it within 10 seconds, and gives no detail" {
  set_time_limit(5m)
  outage: scenarios.PeerResponse = each(:down, :drop, :stall)
  (lasts, stuck_requests) = (each(0s, 70s), each(0, 40))
  with_server(() => {
    ann = add_archivist("ann")
    tasks.map_index(20, _ => expect ann.get("/captures").status() == 200)  // This fills the pool.
    expect_health(200, "ok")

    scenarios.set_peer("sql", outage)
    _ = tasks.all(
      () => tasks.map_index(stuck_requests, _ => ann.get("/captures")),
      () => {
        for pause in [1s, lasts] {
          wait(pause)
          expect_health(503, `{"error":"it can't be done now"}`)
        }

        scenarios.set_peer("sql", :ok)
        wait(9s)
        expect_within_a_second(200, () => anonymous().get("/healthz"))
        expect ann.get("/captures").status() == 200
      },
    )
  })
}

test "/healthz gets 200 within 10 seconds of a failover that leaves the old connections silent" {
  with_server(() => {
    ann = add_archivist("ann")
    tasks.map_index(20, _ => expect ann.get("/captures").status() == 200)
    expect_health(200, "ok")
    scenarios.silence_connections("sql")
    wait(10s)
    expect_health(200, "ok")
  })
}

test "/healthz gets 200 while slow jobs, uploads and downloads have every connection that they can" {
  set_time_limit(5m)
  with_server(settings: ["SQL_POOL={each(16, 4, 2)}"], () => {
    archivists = List.filled_by(5, at => add_archivist("archivist {at}"))
    ids = archivists.map(archivist => upload_and_wait(archivist, evening()))
    _ = tasks.all(
      () => while_holding("lock table page, edition_page, upload_key", () => wait(15s)),
      () => tasks.map_index(5, at => {
        wait(100ms)
        (archivist, id) = (archivists[at], ids[at])
        expect upload(archivist, evening()).status() == 202
        expect ask_for_edition(archivist, id).status() == 202
        _ = tasks.all(
          () => expect upload(with_key(archivist, :monday), evening()).status() == 202,
          () => tasks.map_index(
            6,
            _ => expect archivist.get("/captures/{id}/pages.csv").status() == 200,
          ),
        )
      }),
      () => for _ in 0..15 {
        wait(1s)
        expect_health(200, "ok")
      },
    )
  })
}
