// The job that decodes a capture.
import multipart
import sql
import tasks
import server/scenarios { becomes_true, move_clock, wait }
import ../broadcast { capture_of, damaged, evening, packet, padded }
import ../main
import ./helpers {
  add_archivist, admin, count_of, hold_at, hold_lock, listed, rows_of, run_sql, send_form, upload,
  upload_and_wait, visits_to_hold, wait_for_decoding, wait_for_jobs, while_holding, with_server,
}

with main

test "a capture is decoded in the background, and what was left out is counted" {
  with_server(() => {
    ann = add_archivist("ann")
    accepted = upload(ann, evening())
    expect accepted.text_at("status") == "waiting" and not accepted.contains("discarded_rows")

    wait_for_decoding(ann, accepted.int_at("id"))
    capture = ann.get("/captures/{accepted.int_at("id")}")
    expect capture.int_at("pages") == 3 and capture.int_at("discarded_rows") == 2
    expect capture.int_at("unreadable_packets") == 1 and capture.int_at("trailing_bytes") == 3
  })
}

test "an empty capture has no pages" {
  with_server(() => {
    ann = add_archivist("ann")
    expect ann.get("/captures/{upload_and_wait(ann, "")}").int_at("pages") == 0
  })
}

test "a page left open by one capture takes no rows from the next" {
  with_server(() => {
    ann = add_archivist("ann")
    _ = upload_and_wait(ann, packet(1, 0, "NEWS"))
    capture = ann.get("/captures/{upload_and_wait(ann, packet(1, 1, "rain"))}")
    expect capture.int_at("pages") == 0 and capture.int_at("discarded_rows") == 1
  })
}

test "if a header's address is damaged, its rows join the page before, and can replace its rows" {
  with_server(() => {
    ann = add_archivist("ann")
    news = packet(1, 0, "NEWS") + packet(1, 1, "rain")
    sport =
      concat([damaged(packet(1, 0, "SPORT"), 1), packet(1, 1, "a draw"), packet(1, 2, "a win")])
    id = upload_and_wait(ann, news + sport)
    capture = ann.get("/captures/{id}")
    expect capture.int_at("pages") == 1 and capture.int_at("unreadable_packets") == 1
    expect rows_of(ann, id, 1)
      == ["0 {padded("NEWS")}", "1 {padded("a draw")}", "2 {padded("a win")}"]
  })
}

test "a lost byte spoils all that follows, and puts a stray row on the open page" {
  var content = capture_of([
    (1, 0, "P100"),
    (1, 1, "News"),
    (1, 0, "P101"),
    (1, 1, "Sport"),
    (1, 0, "P102"),
    (1, 1, "Rain"),
  ])
  expect content.remove(48) == ' '  // the first space after News
  with_server(() => {
    ann = add_archivist("ann")
    capture = "/captures/{upload_and_wait(ann, content)}"
    counts = ann.get(capture)
    expect counts.int_at("pages") == 1 and counts.int_at("discarded_rows") == 2
    expect counts.int_at("unreadable_packets") == 0 and counts.int_at("trailing_bytes") == 41
    expect listed(ann.get("{capture}/pages/1"), "rows", ["number"]) == ["0", "1", "83"]
  })
}

test "captures that are uploaded at once are each decoded, for their own archivist" {
  with_server(() => {
    archivists = [add_archivist("ann"), add_archivist("bo")]
    ids = tasks.map_index(6, i => {
      upload_and_wait(archivists[i % 2], packet(1, 0, "PAGE {i}") + packet(1, 1, "row {i}"))
    })

    for i, id in ids {
      expect rows_of(archivists[i % 2], id, 1)
        == ["0 {padded("PAGE {i}")}", "1 {padded("row {i}")}"]
      expect archivists[1 - i % 2].get("/captures/{id}/pages").status() == 404
    }

    expect archivists[0].get("/captures").int_at("items.size") == 3
    expect admin().get("/captures").int_at("items.size") == 0
  })
}

// ## Failures and slow saves

test "whatever fails, a capture is saved once and decoded whole" {
  set_time_limit(5m)
  with_server(() => {
    ann = add_archivist("ann").with_header("idempotency-key", "evening")
    form = multipart.encode([:file("capture", "evening.cap", "", evening())])
    simulate(() => {
      _ = send_form(ann, form)
      wait(2s)
    })

    // The client can't tell whether that was saved, so it tries again with the same key.
    retry = send_form(ann, form)
    expect retry.status() == 202 or retry.contains("already_done")
    wait_for_decoding(ann, count_of("select id from capture"))
    expect count_of("select count(*) from page") == 3
    expect count_of("select count(*) from page_row") == 7
  })
}

test "a capture whose rows are refused for a month shows none of its pages, and is decoded in the end" {
  set_time_limit(5m)
  refuse_rows: Sql = "alter table page_row add constraint refused check (number < 10)"
  with_server(inserts: [refuse_rows], () => {
    id = upload(admin(), evening()).int_at("id")
    for _ in 0..30 {
      wait(2s)
      move_clock(24h)
    }

    expect admin().get("/captures/{id}/pages").status() == 409
    expect count_of("select count(*) from page") == 0

    run_sql("alter table page_row drop constraint refused")

    wait_for_decoding(admin(), id)
    expect rows_of(admin(), id, 2).size == 3
  })
}

test "a job that's run again after its pages were saved changes nothing, and ends" {
  set_time_limit(5m)
  keep_job: Sql = """
    create function refuse() returns trigger language plpgsql as 'begin raise ''kept''; end';
    create trigger kept before delete on st_call for each row execute function refuse()
    """
  with_server(inserts: [keep_job], () => {
    capture = "/captures/{upload_and_wait(admin(), evening())}"
    saved = [capture, "{capture}/pages.csv"].map(path => copy admin().get(path).body)
    expect becomes_true(10m, () => count_of("select tries from st_jobs") >= 2)

    run_sql("drop trigger kept on st_call")

    wait_for_jobs()
    expect [capture, "{capture}/pages.csv"].map(path => copy admin().get(path).body) == saved
  })
}

// Each is a point in a capture's save, as the start of a trigger that runs there.
const points_in_save: [Sql] = [
  "create trigger held after update on capture",
  "create trigger held after insert on page",
  "create trigger held after insert on page_row",
  "create constraint trigger held after update on capture initially deferred",  // the commit
]

// A database that's always this slow would never finish a save that was begun again.
test "a save that's slow at any point isn't begun again" {
  set_time_limit(5m)
  (point, delay) = (each(points_in_save), each(45s, 25m))
  with_server(inserts: [hold_at(point)], () => {
    while_holding(hold_lock, () => {
      expect upload(admin(), packet(1, 0, "NEWS")).status() == 202
      wait(delay)
      expect admin().get("/captures/1/pages").status() == 409
    })

    wait_for_decoding(admin(), 1)
    expect rows_of(admin(), 1, 1) == ["0 {padded("NEWS")}"]
    expect visits_to_hold() == 1
  })
}
