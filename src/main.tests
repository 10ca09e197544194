// These tests run the real server beside an empty database, on a simulated network and clock.
import csv
import random
import sql
import tasks
import server/db { Schema }
import server/scenarios { becomes_true, kill, move_clock, start, wait }
import server/test_db
import ./broadcast { damaged, evening, packet, padded, repeats, sent_twice, with_ghost }
import ./plain_edition
import ./scenes/helpers {
  add_archivist, admin, ann_with, ask_for_edition, ask_with_minimum, count_of, expect_edition,
  expect_within_a_second, headings_in, make_edition, make_with_minimum, mended_from_both,
  mended_rows_in, outcome, read_edition, rows_of, run_sql, upload, upload_and_wait,
  wait_for_edition, wait_for_jobs, while_holding, with_key, with_server, with_token,
}

with main

test "a key that was used before files were recorded calls no file done" {
  with_server(() => {
    ann = with_key(add_archivist("ann"), :monday)
    expect outcome(upload(ann, "first")) == "202"
    with db.Pool = db.new_pool(), db.Db = test_db.of_scene() {
      _ = db.execute(db.unchecked("delete from upload_key"))
    }

    expect ["first", "other"].all(content => outcome(upload(ann, content)) == "409 key_reused")
  })
}

test "pages that were saved before they named an archivist are still theirs alone" {
  saved: Sql = """
    insert into account (name, role) values ('ann', 'archivist');
    insert into capture (archivist_id, file_name, content,
      decoded_at, pages, discarded_rows, unreadable_packets, trailing_bytes)
    values (2, 'a', '', now(), 1, 0, 0, 0), (1, 'b', '', now(), 1, 0, 0, 0);
    insert into page values (1, 1, 7), (2, 1, 8);
    insert into page_row values (1, 1, 0, rpad('ANN', 40)), (2, 1, 0, rpad('ADMIN', 40))
    """
  with_server(database.Migrations.steps[..6], inserts: [saved], () => {
    ann = with_token("ann", admin().post("/accounts/2/token", "").text_at("token"))
    expect rows_of(ann, 1, 1) == ["0 {padded("ANN")}"]
    expect rows_of(admin(), 2, 1) == ["0 {padded("ADMIN")}"]
    expect ann.get("/captures/2/pages/1").status() == 404

    expect ann.delete("/captures/1").status() == 204
    expect count_of("select capture_id from page") == 2
    expect count_of("select capture_id from page_row") == 2
  })
}

// ## Editions

test "an edition is made in the background, and leaves its capture as it was" {
  with_server(() => {
    ann = ann_with(repeats)
    own = ["", "/pages", "/pages/2", "/pages.csv"].map(route => "/captures/1{route}")
    before = own.map(path => copy ann.get(path).body)
    expect ann.get("/captures/1/edition").status() == 404

    // The lock stops the job in the middle of its save.
    while_holding("lock table edition_row", () => {
      waiting = `{"from":1,"to":4,"min_showings":1,"status":"waiting"}`
      accepted = ask_for_edition(ann, 1)
      expect accepted.status() == 202 and accepted.body == waiting
      wait(5s)
      expect ann.get("/captures/1/edition").body == waiting
      expect own.map(path => copy ann.get(path).body) == before
    })

    expect wait_for_edition(ann, 1) == [1, 4, 3, 1]
    expect own.map(path => copy ann.get(path).body) == before
    expect ann.get("/captures/1").int_at("pages") == 6
  })
}

test "places that aren't a stretch of a header get 400, and leave the edition as it was" {
  with_server(() => {
    ann = ann_with(repeats)
    _ = make_edition(ann, 1)
    for body in [
      `{"from":0,"to":4}`,
      `{"from":5,"to":4}`,
      `{"from":1,"to":41}`,
      `{"from":1}`,
      `{"to":4}`,
      `{"from":1.5,"to":4}`,
      `{"from":"1","to":4}`,
      `{"from":null,"to":4}`,
      `[1,4]`,
      "",
    ] {
      expect ann.post("/captures/1/edition", body).status() == 400
      expect ann.get("/captures/1/edition").body
        == `{"from":1,"to":4,"min_showings":1,"status":"ready","pages":3,"unlabeled":1}`
    }

    expect ask_for_edition(ann, 99, 0, 4).status() == 400
    expect make_edition(ann, 1, 40, 40) == [40, 40, 2, 0]
  })
}

test "a capture that's still waiting can't have an edition" {
  waiting: Sql = "insert into capture (archivist_id, file_name, content) values (1, 'a', '')"
  with_server(inserts: [waiting], () => {
    expect outcome(ask_for_edition(admin(), 1)) == "409 not_decoded"
    expect admin().get("/captures/1/edition").status() == 404
    expect read_edition(admin()) == Set.of(["404"])
  })
}

test "each request replaces the edition, even under a used key" {
  with_server(() => {
    ann = ann_with(repeats)
    keyed = with_key(ann, :monday)
    expect make_edition(keyed, 1) == [1, 4, 3, 1]
    expect make_edition(keyed, 1, 1, 2) == [1, 2, 2, 0]
    expect make_edition(keyed, 1) == [1, 4, 3, 1]
    expect ask_for_edition(keyed, 1).text_at("status") == "waiting"
    expect wait_for_edition(ann, 1) == [1, 4, 3, 1]
    expect count_of("select count(*) from edition_page") == 3
  })
}

test "an edition's pages are listed in order, a few at a time or by magazine" {
  with_server(() => {
    ann = ann_with(repeats)
    for id in [1, upload_and_wait(ann, evening())] { _ = make_edition(ann, id) }
    path = "/captures/1/edition/pages"
    expect headings_in(ann.get(path)) == ["1 1 P101 1", "2 1 P102 3", "3 2 P101 1"]
    expect headings_in(ann.get("{path}?magazine=2")) == ["3 2 P101 1"]

    first = ann.get("{path}?limit=2")
    expect headings_in(first) == ["1 1 P101 1", "2 1 P102 3"]
    expect headings_in(ann.get("{path}?after={first.text_at("next")}")) == ["3 2 P101 1"]
    expect ["magazine=128", "limit=101"].all(query => ann.get("{path}?{query}").status() == 400)
  })
}

test "an edition's page has its mended rows and its sources" {
  with_server(() => {
    ann = ann_with(repeats)
    for id in [1, upload_and_wait(ann, evening())] { _ = make_edition(ann, id) }
    expect ann.get("/captures/1/edition/pages/2").body
      == `{"number":2,"magazine":1,"label":"P102","showings":3,"rows":[`
        + `{"number":0,"text":"P102 19:04                              ","copies":3,"used":1,"lost":0},`
        + `{"number":1,"text":"Rain                                    ","copies":3,"used":3,"lost":0}`
        + `],"sources":[2,4,6]}`
    for number in [0, 4, Int.max_value()] {
      expect ann.get("/captures/1/edition/pages/{number}").status() == 404
    }
  })
}

test "an edition that's replaced can't be read, and the last request stands, even through a crash" {
  set_time_limit(5m)
  (pause, crashes) = (each(0s, 5s), each(false, true))
  with_server(() => {
    ann = ann_with(repeats)
    _ = make_edition(ann, 1)
    while_holding("lock table edition_row in share mode", () => {
      expect ask_for_edition(ann, 1, 2, 3).status() == 202
      wait(pause)  // If there is one, that request's save is under way.
      expect_within_a_second(202, () => ask_for_edition(ann, 1, 1, 2))
      if crashes {
        kill()
        start([])
      }

      expect read_edition(ann) == Set.of(["409 not_ready"])
    })

    expect wait_for_edition(ann, 1) == [1, 2, 2, 0]
    page = ann.get("/captures/1/edition/pages/1")
    expect page.text_at("label") == "P1" and page.json_at("sources") == "[2,3,4,5,6]"
    expect mended_rows_in(page)[1] == "1 {padded(" ain")} 5 2 1"
  })
}

test "a capture that was decoded before there were editions can have one" {
  // Its packets are P100, R~in, P100 and ~ain, where ~ is the byte ff.
  saved: Sql = """
    insert into capture (archivist_id, file_name, content) values (1, 'a', decode(
      '0180d031b0b0' || repeat('20', 36) || '010152ffe96e' || repeat('20', 36) ||
      '0180d031b0b0' || repeat('20', 36) || '0101ff61e96e' || repeat('20', 36), 'hex'));
    insert into page (archivist_id, capture_id, number, magazine) values (1, 1, 1, 1), (1, 1, 2, 1);
    insert into page_row (archivist_id, capture_id, page_number, number, text)
    values (1, 1, 1, 0, rpad('P100', 40)), (1, 1, 1, 1, rpad('R in', 40)),
      (1, 1, 2, 0, rpad('P100', 40)), (1, 1, 2, 1, rpad(' ain', 40));
    update capture
    set decoded_at = now(), pages = 2, discarded_rows = 0, unreadable_packets = 0, trailing_bytes = 0
    """
  with_server(database.Migrations.steps[..17], inserts: [saved], () => {
    expect make_edition(admin(), 1) == [1, 4, 1, 0]
    expect mended_rows_in(admin().get("/captures/1/edition/pages/1"))
      == ["0 {padded("P100")} 2 2 0", "1 {padded("Rain")} 2 2 0"]
  })
}

test "an empty capture's edition has no pages" {
  with_server(() => {
    ann = ann_with([])
    expect make_edition(ann, 1) == [1, 4, 0, 0]
    expect headings_in(ann.get("/captures/1/edition/pages")).is_empty()
    expect ann.get("/captures/1/edition/pages.csv?exact=true").body.lines()
      == ["page,magazine,label,row,text,copies,used,lost"]
  })
}

test "whatever is broadcast, each route shows the edition that the plain model makes" {
  set_time_limit(5m)
  var rng = random.new(each(1, 2, 3, 4, 5, 6))
  script = plain_edition.draw_script(edit rng)
  with_server(() => {
    ann = ann_with(script)
    for (from, to) in [(1, 2), (3, 3), (40, 40)] {
      expect ask_for_edition(ann, 1, from, to).status() == 202
      expect_edition(ann, script, from, to)
    }

    for min_showings in [2, 3] {
      expect ask_with_minimum(ann, min_showings, to: 1).status() == 202
      expect_edition(ann, script, 1, 1, min_showings)
    }
  })
}

// So a save fails if its places are 1 and 2.
const refuse_short_labels: Sql =
  "alter table edition_page add constraint refused check (char_length(label) <> 2)"

test "an edition that's replaced during its save is never shown, however long the next one takes" {
  set_time_limit(5m)
  (from, to) = each((1, 4), (2, 2))  // Each differs from the next request in just one place.
  with_server(inserts: [refuse_short_labels], () => {
    ann = ann_with(repeats)
    while_holding("lock table edition_row", () => {
      expect ask_for_edition(ann, 1, from, to).status() == 202
      wait(2s)
      expect ask_for_edition(ann, 1, 1, 2).status() == 202
    })

    for _ in 0..5 {
      wait(2s)
      move_clock(24h)
    }

    expect count_of("select count(*) from edition_page") > 0
    expect ann.get("/captures/1/edition").body
      == `{"from":1,"to":2,"min_showings":1,"status":"waiting"}`
    expect read_edition(ann) == Set.of(["409 not_ready"])

    run_sql("alter table edition_page drop constraint refused")
    expect_edition(ann, repeats, 1, 2)
  })
}

test "a job that's tried again after a later edition was made leaves that alone, and ends" {
  set_time_limit(5m)
  with_server(inserts: [refuse_short_labels], () => {
    ann = ann_with(repeats)
    expect ask_for_edition(ann, 1, 1, 2).status() == 202
    expect becomes_true(1m, () => count_of("select max(tries) from st_jobs") >= 2)
    _ = make_edition(ann, 1)

    run_sql("alter table edition_page drop constraint refused")
    wait_for_jobs()
    expect_edition(ann, repeats, 1, 4)
  })
}

// The test's transaction stands in for another copy of the server, whose save comes first.
test "a job that waited for another's save leaves that edition alone" {
  with_server(() => {
    ann = ann_with(repeats)
    _ = make_edition(ann, 1)
    expect ask_for_edition(ann, 1, 1, 2).status() == 202
    other_save: Sql = """
      with locked as (select id from capture for no key update)
      update edition set to_place = 4, pages = 3, unlabeled = 1
      where capture_id in (select id from locked)
      """
    while_holding(other_save, () => wait(5s))
    wait_for_jobs()
    expect_edition(ann, repeats, 1, 4)
  })
}

test "a slow save of an edition isn't begun again, and two requests for it make it once" {
  set_time_limit(5m)
  hold: Sql = """
    create sequence visits;
    create function hold() returns trigger language plpgsql
    as 'begin perform nextval(''visits''), pg_advisory_xact_lock(1); return null; end';
    create trigger held after insert on edition_row for each row execute function hold()
    """
  with_server(inserts: [hold], () => {
    ann = ann_with([(1, 0, "P100")])
    while_holding("select pg_advisory_xact_lock(1)", () => {
      for _ in 0..2 { expect ask_for_edition(ann, 1).status() == 202 }
      wait(25m)
    })

    wait_for_jobs()
    expect wait_for_edition(ann, 1) == [1, 4, 1, 0]
    expect count_of("select last_value from visits") == 1
  })
}

test "whatever fails, the edition is whole, and is the last that was accepted" {
  set_time_limit(5m)
  with_server(() => {
    ann = ann_with(repeats)
    expect ask_for_edition(ann, 1).status() == 202
    is_accepted = simulate(() => {
      reply = ask_for_edition(ann, 1, 1, 2)
      wait(2s)
      reply.end is :status(202)
    })

    // A request whose reply was lost may have been saved.
    wait_for_jobs()
    to = ann.get("/captures/1/edition").int_at("to")
    expect to == 2 or (to == 4 and not is_accepted)
    expect_edition(ann, repeats, 1, to)
  })
}

test "of requests that are sent at once, one stands, and a reader gets the old edition or a new one" {
  set_time_limit(5m)
  sheet = "/captures/1/edition/pages.csv"
  with_server(() => {
    ann = ann_with(repeats)
    wholes = [2, 3, 4].map(to => {
      _ = make_edition(ann, 1, 1, to)
      copy ann.get(sheet).body
    })

    simulate(only: [], () => {
      (statuses, seen) = tasks.all(
        () => tasks.map([2, 3], to => ask_for_edition(ann, 1, 1, to).status()),
        () => ann.get(sheet),
      )
      expect statuses == [202, 202]
      expect outcome(seen) == "409 not_ready" or wholes.has(seen.body)
    })

    wait_for_jobs()
    to = ann.get("/captures/1/edition").int_at("to")
    expect to is 2 | 3 and ann.get(sheet).body == wholes[to - 2]
  })
}

test "a reply is all of one edition, even if its rows are replaced between two of its reads" {
  path = each("/captures/1/edition/pages/2", "/captures/1/edition/pages.csv")
  replace_rows: Sql = """
    do 'begin lock table edition_row; update edition_row set text = rpad(''next'', 40); end'
    """
  with_server(() => {
    ann = ann_with(repeats)
    _ = make_edition(ann, 1)
    whole = ann.get(path)
    (_, reply) = tasks.all(
      () => while_holding(replace_rows, () => wait(2s)),
      () => {
        wait(1s)
        ann.get(path)
      },
    )

    expect reply.body == whole.body and ann.get(path).body != whole.body
  })
}

test "an edition's pages and rows come in order, however they're stored" {
  with_server(() => {
    ann = ann_with(repeats)
    _ = make_edition(ann, 1)

    // An update moves a row to the end of its table.
    run_sql("update edition_page set label = label where number = 1")
    run_sql("update edition_row set text = text where number = 0")
    run_sql("analyze edition_page, edition_row")
    expect_edition(ann, repeats, 1, 4)
  })
}

// ## Pages that were seen too seldom

test "a page with too few showings is left out of the edition, but not out of its capture" {
  with_server(() => {
    ann = ann_with(with_ghost)
    expect make_with_minimum(ann, 2) == [2, 2]
    expect headings_in(ann.get("/captures/1/edition/pages")) == ["1 1 P100 2", "2 1 P110 3"]

    page = ann.get("/captures/1/edition/pages/2")
    expect page.json_at("sources") == "[2,4,7]"
    expect mended_rows_in(page) == ["0 {padded("P110")} 3 3 0", "1 {padded("Rain")} 3 3 0"]
    expect ann.get("/captures/1/edition/pages/3").status() == 404

    sheet = csv.rows(ann.get("/captures/1/edition/pages.csv").body, ',')
    expect sheet[1..].map(cells => cells[0]) == ["1", "1", "2", "2"]
    expect rows_of(ann, 1, 3)[0] == "0 {padded("P103")}"
  })
}

test "a higher min_showings keeps fewer pages, or none" {
  with_server(() => {
    ann = ann_with(with_ghost)
    expect make_with_minimum(ann, 3) == [1, 4]
    expect headings_in(ann.get("/captures/1/edition/pages")) == ["1 1 P110 3"]
    for min_showings in [4, 1_000_000] {
      expect make_with_minimum(ann, min_showings) == [0, 7]
      expect headings_in(ann.get("/captures/1/edition/pages")).is_empty()
      expect ann.get("/captures/1/edition/pages.csv?exact=true").body.lines()
        == ["page,magazine,label,row,text,copies,used,lost"]
    }
  })
}

test "min_showings is 1 if it's left out, whatever it was before" {
  with_server(() => {
    ann = ann_with(with_ghost)
    _ = make_with_minimum(ann, 2)
    expect ask_for_edition(ann, 1).int_at("min_showings") == 1
    expect wait_for_edition(ann, 1) == [1, 4, 3, 1]
    expect headings_in(ann.get("/captures/1/edition/pages"))
      == ["1 1 P100 2", "2 1 P103 1", "3 1 P110 3"]
    expect_edition(ann, with_ghost, 1, 4, 1)
  })
}

test "showings are counted in each magazine, and a kept page's rows need only half of them" {
  with_server(() => {
    ann = ann_with([(1, 0, "P100"), (2, 0, "P100"), (2, 1, "Draw"), (3, 0, "P100"), (2, 0, "P100")])
    expect make_with_minimum(ann, 2) == [1, 2]
    expect headings_in(ann.get("/captures/1/edition/pages")) == ["1 2 P100 2"]
    expect headings_in(ann.get("/captures/1/edition/pages?magazine=1")).is_empty()

    page = ann.get("/captures/1/edition/pages/1")
    expect page.json_at("sources") == "[2,4]"
    expect mended_rows_in(page) == ["0 {padded("P100")} 2 2 0", "1 {padded("Draw")} 1 1 0"]
  })
}

test "a min_showings that isn't a whole number from 1 to 1,000,000 gets 400, and changes nothing" {
  with_server(() => {
    ann = ann_with(with_ghost)
    _ = make_with_minimum(ann, 2)
    for value in ["0", "-1", "1.5", `"2"`, "1000001", "null", "true", "[2]", "1e30"] {
      body = `{"from":1,"to":4,"min_showings":` + value + "}"
      expect ann.post("/captures/1/edition", body).status() == 400
      expect ann.get("/captures/1/edition").body
        == `{"from":1,"to":4,"min_showings":2,"status":"ready","pages":2,"unlabeled":2}`
    }

    // A misspelled name isn't taken as one that was left out.
    expect ann.post("/captures/1/edition", `{"from":1,"to":4,"min_showing":2}`).status() == 400
    expect_edition(ann, with_ghost, 1, 4, 2)
  })
}

// The capture `with_ghost` and its edition, as the build before `min_showings` saved them. Nothing
// here reads the capture's own pages, so they're left out.
const older_edition: Sql = """
  insert into capture (archivist_id, file_name, content) values (1, 'a', decode(replace(
    '0180d031b0b0 0101cee5f773 0180d03131b0 010152ffe96e 0180d031b0b3 0101cee5f773 0180d03131b0 '
      || '0101ff61e96e 0180d031b0b0 0101cee5ff73 0180d031ffb0 01015261e96e 0180d03131b0 01015261e9ff ',
    ' ', repeat('20', 36)), 'hex'));
  insert into edition values (1, 1, 1, 4, 3, 1);
  insert into edition_page
  values (1, 1, 1, 1, 'P100', array[1, 5]), (1, 1, 2, 1, 'P103', array[3]),
    (1, 1, 3, 1, 'P110', array[2, 4, 7]);
  insert into edition_row
  values (1, 1, 1, 0, rpad('P100', 40), 2, 2, 0), (1, 1, 1, 1, rpad('News', 40), 2, 2, 0),
    (1, 1, 2, 0, rpad('P103', 40), 1, 1, 0), (1, 1, 2, 1, rpad('News', 40), 1, 1, 0),
    (1, 1, 3, 0, rpad('P110', 40), 3, 3, 0), (1, 1, 3, 1, rpad('Rain', 40), 3, 3, 0)
  """

test "an edition that was ready before there was a min_showings has 1, and is as it was" {
  with_server(database.Migrations.steps[..18], inserts: [older_edition], () => {
    expect admin().get("/captures/1/edition").body
      == `{"from":1,"to":4,"min_showings":1,"status":"ready","pages":3,"unlabeled":1}`
    expect_edition(admin(), with_ghost, 1, 4, 1)
  })
}

test "an edition that was waiting before there was a min_showings is made with 1" {
  asked: Sql = """
    update edition set to_place = 3, pages = null, unlabeled = null;
    insert into st_call (queue, key, owner, body, added, next)
    values ('editions/members', '4e2e3152-f4a1-4861-964c-11cf3e90e64a', '1',
      '\{"capture_id":1,"places":\{"from":1,"to":3}}', 0, 0)
    """
  with_server(database.Migrations.steps[..18], inserts: [older_edition, asked], () => {
    expect_edition(admin(), with_ghost, 1, 3, 1)
  })
}

test "of two requests that differ only in min_showings, the later stands, even through a crash" {
  set_time_limit(5m)
  ((earlier, later), crashes) = (each((1, 2), (2, 1)), each(false, true))
  with_server(() => {
    ann = ann_with(with_ghost)
    while_holding("lock table edition_row", () => {
      expect ask_with_minimum(ann, earlier).status() == 202
      wait(2s)  // So its save is under way.
      expect ask_with_minimum(ann, later).status() == 202
      if crashes {
        kill()
        start([])
      }
    })

    wait_for_jobs()
    expect_edition(ann, with_ghost, 1, 4, later)
  })
}

test "of requests with different min_showings that are sent at once, the one that's shown is made" {
  set_time_limit(5m)
  with_server(() => {
    ann = ann_with(with_ghost)
    simulate(only: [], () => {
      expect tasks.map([2, 3], minimum => ask_with_minimum(ann, minimum).status()) == [202, 202]
    })

    wait_for_jobs()
    min_showings = ann.get("/captures/1/edition").int_at("min_showings")
    expect min_showings is 2 | 3
    expect_edition(ann, with_ghost, 1, 4, min_showings)
  })
}

// ## Rows that a showing sent more than once

test "a copy that's replaced on the capture's own page still mends the edition's row" {
  with_server(() => {
    ann = ann_with(sent_twice)
    expect make_edition(ann, 1) == [1, 4, 1, 0]
    expect mended_rows_in(ann.get("/captures/1/edition/pages/1")) == mended_from_both
    expect rows_of(ann, 1, 1)[1] == "1 {padded("")}"
  })
}

test "the rows that follow a lost header don't silence those that they replace" {
  with_server(() => {
    ann = add_archivist("ann")
    news = packet(1, 0, "P100") + packet(1, 1, "News")
    sport = damaged(packet(1, 0, "P101"), 1) + packet(1, 1, "Sport")
    expect make_edition(ann, upload_and_wait(ann, concat([news, news, sport]))) == [1, 4, 1, 0]
    expect mended_rows_in(ann.get("/captures/1/edition/pages/1"))
      == ["0 {padded("P100")} 2 2 0", "1 {padded("News")} 3 2 0"]
  })
}

test "copies from outside a page's showings have no say, and repeats don't make up half of them" {
  with_server(() => {
    ann = ann_with([
      (1, 1, "Early"),
      (1, 0, "P100"),
      (1, 1, "News"),
      (1, 9, "stray"),
      (1, 9, "stray"),
      (1, 9, "stray"),
      (1, 0, "P100"),
      (1, 1, "Ne~s"),
      (1, 0, "P1~0"),
      (1, 1, "News"),
      (1, 0, "P100"),
    ])
    expect make_edition(ann, 1) == [1, 4, 1, 1]
    page = ann.get("/captures/1/edition/pages/1")
    expect page.json_at("sources") == "[1,2,4]"
    expect mended_rows_in(page) == ["0 {padded("P100")} 3 3 0", "1 {padded("News")} 2 2 0"]
  })
}

// The capture `sent_twice` and its edition, as a build that ignored replaced copies saved them.
const edition_of_last_copies: Sql = """
  insert into capture (archivist_id, file_name, content) values (1, 'a', decode(replace(
    '0180d031b0b0 0101cee5f773 0101ffffffff 010252ffe96e 0102ff61e96e 0183efec6420 01836efff720 ',
    ' ', repeat('20', 36)), 'hex'));
  insert into page (archivist_id, capture_id, number, magazine) values (1, 1, 1, 1);
  insert into page_row (archivist_id, capture_id, page_number, number, text)
  values (1, 1, 1, 0, rpad('P100', 40)), (1, 1, 1, 1, rpad('', 40)),
    (1, 1, 1, 2, rpad(' ain', 40)), (1, 1, 1, 3, rpad('n w', 40));
  update capture
  set decoded_at = now(), pages = 1, discarded_rows = 0, unreadable_packets = 0, trailing_bytes = 0;
  insert into edition values (1, 1, 1, 4, 1, 0);
  insert into edition_page values (1, 1, 1, 1, 'P100', array[1]);
  insert into edition_row
  values (1, 1, 1, 0, rpad('P100', 40), 1, 1, 0), (1, 1, 1, 1, rpad('', 40), 1, 1, 4),
    (1, 1, 1, 2, rpad(' ain', 40), 1, 1, 1), (1, 1, 1, 3, rpad('n w', 40), 1, 1, 1)
  """

test "an edition that was ready before replaced copies counted stays until it's asked for again" {
  with_server(inserts: [edition_of_last_copies], () => {
    wait(10s)
    expect mended_rows_in(admin().get("/captures/1/edition/pages/1"))[1] == "1 {padded("")} 1 1 4"
    _ = make_edition(admin(), 1)
    expect mended_rows_in(admin().get("/captures/1/edition/pages/1")) == mended_from_both
  })
}

test "an edition that was waiting before replaced copies counted is made with them" {
  asked: Sql = """
    update edition set pages = null, unlabeled = null;
    insert into st_call (queue, key, owner, body, added, next)
    values ('editions/members', '4e2e3152-f4a1-4861-964c-11cf3e90e64a', '1',
      '\{"capture_id":1,"places":\{"from":1,"to":4},"min_showings":1}', 0, 0)
    """
  with_server(inserts: [edition_of_last_copies, asked], () => {
    _ = wait_for_edition(admin(), 1)
    expect mended_rows_in(admin().get("/captures/1/edition/pages/1")) == mended_from_both
  })
}
