// Deleting a capture, even while it's being decoded or read, or its edition is being made.
import tasks
import server/scenarios { TestClient, wait }
import ../broadcast { capture_of, evening, packet, padded, repeats }
import ../main
import ./helpers {
  add_archivist, ann_with, ask_for_edition, count_of, make_edition, read_edition, rows_of, upload,
  upload_and_wait, wait_for_jobs, while_holding, with_server,
}

with main

test "deleting a capture deletes its pages, and no others" {
  with_server(() => {
    (ann, bo) = (add_archivist("ann"), add_archivist("bo"))
    (id, kept) = (upload_and_wait(ann, evening()), upload_and_wait(ann, packet(1, 0, "KEPT")))
    expect bo.delete("/captures/{id}").status() == 404
    expect ann.delete("/captures/{id}").status() == 204
    expect ann.get("/captures/{id}/pages.csv").status() == 404
    expect rows_of(ann, kept, 1) == ["0 {padded("KEPT")}"]
    expect count_of("select count(*) from page") == 1
    expect count_of("select count(*) from page_row") == 1
  })
}

test "a capture that's deleted at any point in its decoding leaves nothing behind" {
  set_time_limit(5m)
  with_server(() => {
    ann = add_archivist("ann")
    simulate(only: [], () => {
      id = upload(ann, evening()).int_at("id")
      expect ann.delete("/captures/{id}").status() == 204
    })

    wait_for_jobs(1m)
    expect count_of("select count(*) from page") == 0
    expect count_of("select count(*) from page_row") == 0
  })
}

test "a capture that's deleted while it's being read is answered whole or not at all" {
  set_time_limit(5m)
  route = each("pages", "pages/1", "pages.csv")
  with_server(() => {
    ann = add_archivist("ann")
    capture = "/captures/{upload_and_wait(ann, evening())}"
    whole = ann.get("{capture}/{route}")
    simulate(only: [], () => {
      (reply, deletion) = tasks.all(() => ann.get("{capture}/{route}"), () => ann.delete(capture))
      expect deletion.status() == 204
      expect reply.status() == 404 or reply.body == whole.body
    })
  })
}

// ## With an edition

test "deleting a capture deletes its edition, and no other" {
  with_server(() => {
    ann = ann_with(repeats)
    kept = upload_and_wait(ann, packet(1, 0, "KEPT"))
    for id in [1, kept] { _ = make_edition(ann, id) }
    expect ann.delete("/captures/1").status() == 204
    expect ann.get("/captures/1/edition").status() == 404
      and ask_for_edition(ann, 1).status() == 404
    expect count_of("select capture_id from edition") == kept
    expect count_of("select capture_id from edition_page") == kept
    expect count_of("select capture_id from edition_row") == kept
  })
}

fn expect_edition_is_gone(ann: TestClient) {
  expect ann.get("/captures/1/edition").status() == 404 and read_edition(ann) == Set.of(["404"])
  wait_for_jobs()
  expect count_of("select count(*) from edition") == 0
  expect count_of("select count(*) from edition_page") == 0
  expect count_of("select count(*) from edition_row") == 0
  expect make_edition(ann, upload_and_wait(ann, capture_of(repeats))) == [1, 4, 3, 1]
}

test "a capture that's deleted as its edition is asked for leaves nothing behind" {
  set_time_limit(5m)
  with_server(() => {
    ann = ann_with(repeats)
    simulate(only: [], () => {
      expect ask_for_edition(ann, 1).status() == 202
      (again, deletion) = tasks.all(() => ask_for_edition(ann, 1), () => ann.delete("/captures/1"))
      expect again.status() is 202 | 404 and deletion.status() == 204
    })

    expect_edition_is_gone(ann)
  })
}

test "a capture that's deleted during its edition's save leaves nothing behind" {
  with_server(() => {
    ann = ann_with(repeats)
    _ = tasks.all(
      () => while_holding("lock table edition_row", () => wait(5s)),
      () => {
        expect ask_for_edition(ann, 1).status() == 202
        wait(2s)
        expect ann.delete("/captures/1").status() == 204
      },
    )

    expect_edition_is_gone(ann)
  })
}

test "a request for an edition that waited for its capture's deletion gets 404" {
  with_server(() => {
    ann = ann_with(repeats)
    _ = tasks.all(
      () => while_holding("delete from capture", () => wait(2s)),
      () => {
        wait(1s)
        expect ask_for_edition(ann, 1).status() == 404
      },
    )
  })
}
