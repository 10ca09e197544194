// What earlier builds saved still opens, and their waiting jobs still run.
import sql
import server/db { Schema }
import server/scenarios { wait }
import ../broadcast { padded, sent_twice, with_ghost }
import ../database
import ../main
import ./helpers {
  add_archivist, admin, count_of, expect_edition, issue_token, make_edition, mended_from_both,
  mended_rows_in, outcome, rows_of, run_sql, upload, wait_for_decoding, wait_for_edition,
  waiting_capture, with_key, with_server,
}

with main

test "pages that were saved before they named an archivist are still theirs alone" {
  saved: Sql = """
    insert into account (name, role) values ('ann', 'archivist');
    insert into capture (archivist_id, file_name, content,
      decoded_at, pages, discarded_rows, unreadable_packets, trailing_bytes)
    values (2, 'a', '', now(), 1, 0, 0, 0), (1, 'b', '', now(), 1, 0, 0, 0);
    insert into page values (1, 1, 7), (2, 1, 8);
    insert into page_row values (1, 1, 0, rpad('ANN', 40)), (2, 1, 0, rpad('ADMIN', 40))
    """
  with_server(database.Migrations.steps[..6], inserts: [saved], () => {
    ann = issue_token(admin(), 2)
    expect rows_of(ann, 1, 1) == ["0 {padded("ANN")}"]
    expect rows_of(admin(), 2, 1) == ["0 {padded("ADMIN")}"]
    expect ann.get("/captures/2/pages/1").status() == 404

    expect ann.delete("/captures/1").status() == 204
    expect count_of("select capture_id from page") == 2
    expect count_of("select capture_id from page_row") == 2
  })
}

test "a key that was used before files were recorded calls no file done" {
  with_server(() => {
    ann = with_key(add_archivist("ann"), :monday)
    expect outcome(upload(ann, "first")) == "202"
    run_sql("delete from upload_key")

    expect ["first", "other"].all(content => outcome(upload(ann, content)) == "409 key_reused")
  })
}

// Adds a job of the admin's, as earlier builds saved it.
fn saved_job(queue: Str, body: Str) -> Sql {
  """
    insert into st_call (queue, key, owner, body, added, next)
    values ({queue} || '/members', '4e2e3152-f4a1-4861-964c-11cf3e90e64a', '1', {body}, 0, 0)
    """
}

test "a capture that an earlier build left waiting is decoded" {
  job = saved_job("decodings", `{"capture_id":1}`)
  with_server(inserts: [waiting_capture([(1, 0, "P100")]), job], () => {
    wait_for_decoding(admin(), 1)
    expect rows_of(admin(), 1, 1) == ["0 {padded("P100")}"]
  })
}

test "a capture that was decoded before there were editions can have one" {
  capture = waiting_capture([(1, 0, "P100"), (1, 1, "R~in"), (1, 0, "P100"), (1, 1, "~ain")])
  decoded: Sql = """
    insert into page (archivist_id, capture_id, number, magazine) values (1, 1, 1, 1), (1, 1, 2, 1);
    insert into page_row (archivist_id, capture_id, page_number, number, text)
    values (1, 1, 1, 0, rpad('P100', 40)), (1, 1, 1, 1, rpad('R in', 40)),
      (1, 1, 2, 0, rpad('P100', 40)), (1, 1, 2, 1, rpad(' ain', 40));
    update capture
    set decoded_at = now(), pages = 2, discarded_rows = 0, unreadable_packets = 0, trailing_bytes = 0
    """
  with_server(database.Migrations.steps[..17], inserts: [capture, decoded], () => {
    expect make_edition(admin(), 1) == [1, 4, 1, 0]
    expect mended_rows_in(admin().get("/captures/1/edition/pages/1"))
      == ["0 {padded("P100")} 2 2 0", "1 {padded("Rain")} 2 2 0"]
  })
}

// ## Before there was a `min_showings`

// The edition of `with_ghost`, as the build before `min_showings` saved it. Nothing here reads the
// capture's own pages, so they're left out.
const older_edition: Sql = """
  insert into edition values (1, 1, 1, 4, 3, 1);
  insert into edition_page
  values (1, 1, 1, 1, 'P100', array[1, 5]), (1, 1, 2, 1, 'P103', array[3]),
    (1, 1, 3, 1, 'P110', array[2, 4, 7]);
  insert into edition_row
  values (1, 1, 1, 0, rpad('P100', 40), 2, 2, 0), (1, 1, 1, 1, rpad('News', 40), 2, 2, 0),
    (1, 1, 2, 0, rpad('P103', 40), 1, 1, 0), (1, 1, 2, 1, rpad('News', 40), 1, 1, 0),
    (1, 1, 3, 0, rpad('P110', 40), 3, 3, 0), (1, 1, 3, 1, rpad('Rain', 40), 3, 3, 0)
  """

test "an edition that was ready before there was a min_showings has 1, and is as it was" {
  inserts = [waiting_capture(with_ghost), older_edition]
  with_server(database.Migrations.steps[..18], inserts, () => {
    expect admin().get("/captures/1/edition").body
      == `{"from":1,"to":4,"min_showings":1,"status":"ready","pages":3,"unlabeled":1}`
    expect_edition(admin(), with_ghost, 1, 4, 1)
  })
}

test "an edition that was waiting before there was a min_showings is made with 1" {
  inserts: [Sql] = [
    waiting_capture(with_ghost),
    older_edition,
    "update edition set to_place = 3, pages = null, unlabeled = null",
    saved_job("editions", `{"capture_id":1,"places":{"from":1,"to":3}}`),
  ]
  with_server(database.Migrations.steps[..18], inserts, () => {
    expect_edition(admin(), with_ghost, 1, 3, 1)
  })
}

// ## Before a replaced copy counted

// The pages and the edition of `sent_twice`, as a build that ignored replaced copies saved them.
const edition_of_last_copies: Sql = """
  insert into page (archivist_id, capture_id, number, magazine) values (1, 1, 1, 1);
  insert into page_row (archivist_id, capture_id, page_number, number, text)
  values (1, 1, 1, 0, rpad('P100', 40)), (1, 1, 1, 1, rpad('', 40)),
    (1, 1, 1, 2, rpad(' ain', 40)), (1, 1, 1, 3, rpad('n w', 40));
  update capture
  set decoded_at = now(), pages = 1, discarded_rows = 0, unreadable_packets = 0, trailing_bytes = 0;
  insert into edition values (1, 1, 1, 4, 1, 0);
  insert into edition_page values (1, 1, 1, 1, 'P100', array[1]);
  insert into edition_row
  values (1, 1, 1, 0, rpad('P100', 40), 1, 1, 0), (1, 1, 1, 1, rpad('', 40), 1, 1, 4),
    (1, 1, 1, 2, rpad(' ain', 40), 1, 1, 1), (1, 1, 1, 3, rpad('n w', 40), 1, 1, 1)
  """

test "an edition that was ready before replaced copies counted stays until it's asked for again" {
  with_server(inserts: [waiting_capture(sent_twice), edition_of_last_copies], () => {
    wait(10s)
    expect mended_rows_in(admin().get("/captures/1/edition/pages/1"))[1] == "1 {padded("")} 1 1 4"
    _ = make_edition(admin(), 1)
    expect mended_rows_in(admin().get("/captures/1/edition/pages/1")) == mended_from_both
  })
}

test "an edition that was waiting before replaced copies counted is made with them" {
  inserts: [Sql] = [
    waiting_capture(sent_twice),
    edition_of_last_copies,
    "update edition set pages = null, unlabeled = null",
    saved_job("editions", `{"capture_id":1,"places":{"from":1,"to":4},"min_showings":1}`),
  ]
  with_server(inserts: inserts, () => {
    _ = wait_for_edition(admin(), 1)
    expect mended_rows_in(admin().get("/captures/1/edition/pages/1")) == mended_from_both
  })
}
