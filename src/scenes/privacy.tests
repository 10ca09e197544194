// Nobody reaches another archivist's captures or editions.
import error
import server/access_test { Customer }
import server/db
import server/scenarios { anonymous, wait }
import server/test_db
import server/two_worlds
import ../access
import ../broadcast { evening, packet, padded, repeats }
import ../main
import ./helpers {
  add_archivist, add_staff, admin, ann_with, ask_for_edition, issue_token, make_edition,
  read_edition, upload, upload_and_wait, wait_for_decoding, wait_for_edition, with_server,
}

with main

test "staff can't reach someone's captures as themselves, but can issue a token that does" {
  with_server(() => {
    ann = add_archivist("ann")
    expect add_staff(admin(), "sam") == 3
    sam = issue_token(admin(), 3)
    for (account, client) in [(2, ann), (1, admin())] {
      capture = "/captures/{upload_and_wait(client, evening())}"
      expect sam.get(capture).status() == 404 and sam.delete(capture).status() == 404

      as_them = issue_token(sam, account)
      expect as_them.get("{capture}/pages.csv").status() == 200
      expect as_them.delete(capture).status() == 204
    }

    // So Ann would notice, but the admin wouldn't.
    expect ann.get("/captures").status() == 401 and admin().get("/captures").status() == 200
  })
}

test "only its archivist can ask for an edition or read it, and only once she has asked" {
  with_server(() => {
    (ann, bo) = (ann_with(repeats), add_archivist("bo"))
    expect read_edition(ann) == Set.of(["404"])
    for is_ready in [false, true] {
      if is_ready { _ = make_edition(ann, 1) }
      for stranger in [bo, admin()] {
        expect ask_for_edition(stranger, 1, 1, 2).status() == 404
        expect stranger.get("/captures/1/edition").status() == 404
        expect read_edition(stranger) == Set.of(["404"])
      }
    }

    expect wait_for_edition(ann, 1) == [1, 4, 3, 1] and read_edition(ann) == Set.of(["200"])
  })
}

// The routes refuse a stranger before they reach these tables, so this asks the tables directly.
test "a capture's pages and rows are reached only as its archivist" {
  with_server(() => {
    ann = add_archivist("ann")
    id = upload_and_wait(ann, evening())
    _ = upload_and_wait(ann, packet(1, 0, "ANOTHER CAPTURE"))
    _ = upload_and_wait(add_archivist("bo"), packet(1, 0, "BO'S CAPTURE"))
    (as_ann, as_bo) = (test_db.owner("2"), test_db.owner("3"))
    with db.Pool = db.new_pool(), db.Db = test_db.of_scene() {
      expect db.one<Int>("select count(*) from {access.pages(as_ann, id)}") == 3
      expect db.one<Int>("select count(*) from {access.page_rows(as_ann, id)}") == 7
      expect db.one<Int>("select count(*) from {access.pages(as_bo, id)}") == 0
      expect db.one<Int>("select count(*) from {access.page_rows(as_bo, id)}") == 0
      expect db.execute("""
        insert into {access.pages_to_save(as_bo)} (capture_id, number, magazine) values ({id}, 4, 1)
        """) fails error.Error { cause: :foreign_key("page_in_own_capture"), .. }
      expect db.execute("""
        insert into {access.page_rows_to_save(as_bo)} (capture_id, page_number, number, text)
        values ({id}, 1, 9, {padded("planted")})
        """) fails error.Error { cause: :foreign_key("page_row_in_own_capture"), .. }
    }
  })
}

// An upload's id counts everyone's uploads, which is why that route is left out here.
test "nobody else can tell that an archivist has a capture, except by the id of their own next one" {
  set_time_limit(5m)
  two_worlds.run(
    with_server,
    worlds => {
      (ann, bo) = (add_archivist("ann"), add_archivist("bo"))
      _ = upload_and_wait(bo, evening())
      _ = worlds.secretly(owner: ann, outsiders: [bo, admin(), anonymous()], () => {
        id = upload_and_wait(ann, evening())
        _ = make_edition(ann, id)
        ann.get("/captures/{id}")
      })

      for outsider in [bo, admin()] { _ = [1, 2].map(id => ask_for_edition(outsider, id)) }
      wait(5s)
      worlds.also_get(["/captures?limit=1", "/captures/2/pages?magazine=1"])
    },
    except: ["POST /captures"],
  )
}

test "an upload's id is the next one in the whole archive" {
  with_server(() => {
    (ann, bo) = (add_archivist("ann"), add_archivist("bo"))
    expect [bo, ann, ann, bo].map(client => upload(client, "").int_at("id")) == [1, 2, 3, 4]
  })
}

test "no reply depends on what's in someone else's capture, or on its name or its key" {
  set_time_limit(5m)
  two_worlds.run(with_server, worlds => {
    ann = add_archivist("ann")
    bo = add_archivist("bo")
    _ = worlds.secretly_either(
      owner: ann,
      outsiders: [bo, admin(), anonymous()],
      () => upload(ann.with_header("idempotency-key", "mine"), evening()),
      () => upload(ann, packet(9, 0, "SECRET"), "secret.cap"),
    )

    // Bo sends what Ann did in one world, and so would meet any check for duplicates.
    _ = upload(bo.with_header("idempotency-key", "mine"), evening())
    wait(1m)
    for client in [ann, bo, admin()] { _ = [1, 2].map(id => ask_for_edition(client, id)) }
    wait(5s)
    worlds.also_get(["/captures/1/pages?magazine=9", "/captures/2/pages?magazine=9"])
  })
}

fn set_up_archivist(name: Str) -> Customer {
  archivist = add_archivist(name)
  content = concat([packet(1, 0, name), packet(1, 1, name), packet(1, 0, name)])
  ids = List.filled_by(2, _ => upload(archivist, content, "{name}.cap").int_at("id"))
  for id in ids { wait_for_decoding(archivist, id) }
  for path in ["/captures", "/captures/{ids[0]}/pages"] {
    _ = archivist.get("{path}?after={archivist.get("{path}?limit=1").text_at("next")}")
  }

  _ = archivist.get("/captures/{ids[0]}/pages/1")

  // The test would take a smaller place for a capture's id.
  for id in ids { _ = make_edition(archivist, id, 20 + name.size, 40) }
  _ = archivist.get("/captures/{ids[0]}/edition/pages/1")
  Customer { people: [archivist], staff: [admin()], staff_only: ["/accounts/*"] }
}

// This finds each route by itself, and fails if one archivist can see or change another's data.
test "each route keeps archivists apart" {
  set_time_limit(5m)
  access_test.run(with_server, set_up_archivist)
}
