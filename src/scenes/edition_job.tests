// The job that makes an edition, through crashes, failed saves and requests that overlap.
import sql
import tasks
import server/scenarios { becomes_true, kill, move_clock, start, wait }
import ../broadcast { padded, repeats, with_ghost }
import ../main
import ./helpers {
  ann_with, ask_for_edition, count_of, expect_edition, expect_within_a_second, hold_at, hold_lock,
  make_edition, mended_rows_in, outcome, read_edition, run_sql, visits_to_hold, wait_for_edition,
  wait_for_jobs, while_holding, with_server,
}

with main

// So a save fails if its places are 1 and 2.
const refuse_short_labels: Sql =
  "alter table edition_page add constraint refused check (char_length(label) <> 2)"

test "an edition that's replaced can't be read, and the last request stands, even through a crash" {
  set_time_limit(5m)
  (pause, crashes) = (each(0s, 5s), each(false, true))
  with_server(() => {
    ann = ann_with(repeats)
    _ = make_edition(ann, 1)
    while_holding("lock table edition_row in share mode", () => {
      expect ask_for_edition(ann, 1, 2, 3).status() == 202
      wait(pause)  // If there is one, that request's save is under way.
      expect_within_a_second(202, () => ask_for_edition(ann, 1, 1, 2))
      if crashes {
        kill()
        start([])
      }

      expect read_edition(ann) == Set.of(["409 not_ready"])
    })

    expect wait_for_edition(ann, 1) == [1, 2, 2, 0]
    page = ann.get("/captures/1/edition/pages/1")
    expect page.text_at("label") == "P1" and page.json_at("sources") == "[2,3,4,5,6]"
    expect mended_rows_in(page)[1] == "1 {padded(" ain")} 5 2 1"
  })
}

test "an edition that's replaced during its save is never shown, however long the next one takes" {
  set_time_limit(5m)
  (from, to) = each((1, 4), (2, 2))  // Each differs from the next request in just one place.
  with_server(inserts: [refuse_short_labels], () => {
    ann = ann_with(repeats)
    while_holding("lock table edition_row", () => {
      expect ask_for_edition(ann, 1, from, to).status() == 202
      wait(2s)
      expect ask_for_edition(ann, 1, 1, 2).status() == 202
    })

    for _ in 0..5 {
      wait(2s)
      move_clock(24h)
    }

    expect count_of("select count(*) from edition_page") > 0
    expect ann.get("/captures/1/edition").body
      == `{"from":1,"to":2,"min_showings":1,"status":"waiting"}`
    expect read_edition(ann) == Set.of(["409 not_ready"])

    run_sql("alter table edition_page drop constraint refused")
    expect_edition(ann, repeats, 1, 2)
  })
}

test "of two requests that differ only in min_showings, the later stands, even through a crash" {
  set_time_limit(5m)
  ((earlier, later), crashes) = (each((1, 2), (2, 1)), each(false, true))
  with_server(() => {
    ann = ann_with(with_ghost)
    while_holding("lock table edition_row", () => {
      expect ask_for_edition(ann, 1, min_showings: earlier).status() == 202
      wait(2s)  // So its save is under way.
      expect ask_for_edition(ann, 1, min_showings: later).status() == 202
      if crashes {
        kill()
        start([])
      }
    })

    wait_for_jobs()
    expect_edition(ann, with_ghost, 1, 4, later)
  })
}

test "a job that's tried again after a later edition was made leaves that alone, and ends" {
  set_time_limit(5m)
  with_server(inserts: [refuse_short_labels], () => {
    ann = ann_with(repeats)
    expect ask_for_edition(ann, 1, 1, 2).status() == 202
    expect becomes_true(1m, () => count_of("select max(tries) from st_jobs") >= 2)
    _ = make_edition(ann, 1)

    run_sql("alter table edition_page drop constraint refused")
    wait_for_jobs()
    expect_edition(ann, repeats, 1, 4)
  })
}

// The test's transaction stands in for another copy of the server, whose save comes first.
test "a job that waited for another's save leaves that edition alone" {
  with_server(() => {
    ann = ann_with(repeats)
    _ = make_edition(ann, 1)
    expect ask_for_edition(ann, 1, 1, 2).status() == 202
    other_save: Sql = """
      with locked as (select id from capture for no key update)
      update edition set to_place = 4, pages = 3, unlabeled = 1
      where capture_id in (select id from locked)
      """
    while_holding(other_save, () => wait(5s))
    wait_for_jobs()
    expect_edition(ann, repeats, 1, 4)
  })
}

test "a slow save of an edition isn't begun again, and two requests for it make it once" {
  set_time_limit(5m)
  with_server(inserts: [hold_at("create trigger held after insert on edition_row")], () => {
    ann = ann_with([(1, 0, "P100")])
    while_holding(hold_lock, () => {
      for _ in 0..2 { expect ask_for_edition(ann, 1).status() == 202 }
      wait(25m)
    })

    wait_for_jobs()
    expect wait_for_edition(ann, 1) == [1, 4, 1, 0]
    expect visits_to_hold() == 1
  })
}

test "whatever fails, the edition is whole, and is the last that was accepted" {
  set_time_limit(5m)
  with_server(() => {
    ann = ann_with(repeats)
    expect ask_for_edition(ann, 1).status() == 202
    is_accepted = simulate(() => {
      reply = ask_for_edition(ann, 1, 1, 2)
      wait(2s)
      reply.end is :status(202)
    })

    // A request whose reply was lost may have been saved.
    wait_for_jobs()
    to = ann.get("/captures/1/edition").int_at("to")
    expect to == 2 or (to == 4 and not is_accepted)
    expect_edition(ann, repeats, 1, to)
  })
}

test "of requests that are sent at once, one stands, and a reader gets the old edition or a new one" {
  set_time_limit(5m)
  sheet = "/captures/1/edition/pages.csv"
  with_server(() => {
    ann = ann_with(repeats)
    wholes = [2, 3, 4].map(to => {
      _ = make_edition(ann, 1, 1, to)
      copy ann.get(sheet).body
    })

    simulate(only: [], () => {
      (statuses, seen) = tasks.all(
        () => tasks.map([2, 3], to => ask_for_edition(ann, 1, 1, to).status()),
        () => ann.get(sheet),
      )
      expect statuses == [202, 202]
      expect outcome(seen) == "409 not_ready" or wholes.has(seen.body)
    })

    wait_for_jobs()
    to = ann.get("/captures/1/edition").int_at("to")
    expect to is 2 | 3 and ann.get(sheet).body == wholes[to - 2]
  })
}

test "of requests with different min_showings that are sent at once, the one that's shown is made" {
  set_time_limit(5m)
  with_server(() => {
    ann = ann_with(with_ghost)
    simulate(only: [], () => {
      replies = tasks.map([2, 3], minimum => ask_for_edition(ann, 1, min_showings: minimum))
      expect replies.map(reply => reply.status()) == [202, 202]
    })

    wait_for_jobs()
    min_showings = ann.get("/captures/1/edition").int_at("min_showings")
    expect min_showings is 2 | 3
    expect_edition(ann, with_ghost, 1, 4, min_showings)
  })
}

test "a reply is all of one edition, even if its rows are replaced between two of its reads" {
  path = each("/captures/1/edition/pages/2", "/captures/1/edition/pages.csv")
  replace_rows: Sql = """
    do 'begin lock table edition_row; update edition_row set text = rpad(''next'', 40); end'
    """
  with_server(() => {
    ann = ann_with(repeats)
    _ = make_edition(ann, 1)
    whole = ann.get(path)
    (_, reply) = tasks.all(
      () => while_holding(replace_rows, () => wait(2s)),
      () => {
        wait(1s)
        ann.get(path)
      },
    )

    expect reply.body == whole.body and ann.get(path).body != whole.body
  })
}
