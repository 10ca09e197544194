// Asking for an edition, and what it then has.
import csv
import random
import server/scenarios { wait }
import ../broadcast { damaged, evening, packet, padded, repeats, sent_twice, with_ghost }
import ../main
import ../plain_edition
import ./helpers {
  add_archivist, admin, ann_with, ask_for_edition, count_of, expect_edition, headings_in,
  make_edition, mended_from_both, mended_rows_in, outcome, read_edition, rows_of, run_sql,
  upload_and_wait, wait_for_edition, waiting_capture, while_holding, with_key, with_server,
}

with main

// ## Asking for one

test "an edition is made in the background, and leaves its capture as it was" {
  with_server(() => {
    ann = ann_with(repeats)
    own = ["", "/pages", "/pages/2", "/pages.csv"].map(route => "/captures/1{route}")
    before = own.map(path => copy ann.get(path).body)
    expect ann.get("/captures/1/edition").status() == 404

    // The lock stops the job in the middle of its save.
    while_holding("lock table edition_row", () => {
      waiting = `{"from":1,"to":4,"min_showings":1,"status":"waiting"}`
      accepted = ask_for_edition(ann, 1)
      expect accepted.status() == 202 and accepted.body == waiting
      wait(5s)
      expect ann.get("/captures/1/edition").body == waiting
      expect own.map(path => copy ann.get(path).body) == before
    })

    expect wait_for_edition(ann, 1) == [1, 4, 3, 1]
    expect own.map(path => copy ann.get(path).body) == before
    expect ann.get("/captures/1").int_at("pages") == 6
  })
}

test "a capture that's still waiting can't have an edition" {
  with_server(inserts: [waiting_capture()], () => {
    expect outcome(ask_for_edition(admin(), 1)) == "409 not_decoded"
    expect admin().get("/captures/1/edition").status() == 404
    expect read_edition(admin()) == Set.of(["404"])
  })
}

test "each request replaces the edition, even under a used key" {
  with_server(() => {
    ann = ann_with(repeats)
    keyed = with_key(ann, :monday)
    expect make_edition(keyed, 1) == [1, 4, 3, 1]
    expect make_edition(keyed, 1, 1, 2) == [1, 2, 2, 0]
    expect make_edition(keyed, 1) == [1, 4, 3, 1]
    expect ask_for_edition(keyed, 1).text_at("status") == "waiting"
    expect wait_for_edition(ann, 1) == [1, 4, 3, 1]
    expect count_of("select count(*) from edition_page") == 3
  })
}

test "places that aren't a stretch of a header get 400, and leave the edition as it was" {
  with_server(() => {
    ann = ann_with(repeats)
    _ = make_edition(ann, 1)
    for body in [
      `{"from":0,"to":4}`,
      `{"from":5,"to":4}`,
      `{"from":1,"to":41}`,
      `{"from":1}`,
      `{"to":4}`,
      `{"from":1.5,"to":4}`,
      `{"from":"1","to":4}`,
      `{"from":null,"to":4}`,
      `[1,4]`,
      "",
    ] {
      expect ann.post("/captures/1/edition", body).status() == 400
      expect ann.get("/captures/1/edition").body
        == `{"from":1,"to":4,"min_showings":1,"status":"ready","pages":3,"unlabeled":1}`
    }

    expect ask_for_edition(ann, 99, 0, 4).status() == 400
    expect make_edition(ann, 1, 40, 40) == [40, 40, 2, 0]
  })
}

test "a min_showings that isn't a whole number from 1 to 1,000,000 gets 400, and changes nothing" {
  with_server(() => {
    ann = ann_with(with_ghost)
    _ = make_edition(ann, 1, min_showings: 2)
    for value in ["0", "-1", "1.5", `"2"`, "1000001", "null", "true", "[2]", "1e30"] {
      body = `{"from":1,"to":4,"min_showings":` + value + "}"
      expect ann.post("/captures/1/edition", body).status() == 400
      expect ann.get("/captures/1/edition").body
        == `{"from":1,"to":4,"min_showings":2,"status":"ready","pages":2,"unlabeled":2}`
    }

    // A misspelled name isn't taken as one that was left out.
    expect ann.post("/captures/1/edition", `{"from":1,"to":4,"min_showing":2}`).status() == 400
    expect_edition(ann, with_ghost, 1, 4, 2)
  })
}

test "min_showings is 1 if it's left out, whatever it was before" {
  with_server(() => {
    ann = ann_with(with_ghost)
    _ = make_edition(ann, 1, min_showings: 2)
    expect ask_for_edition(ann, 1).int_at("min_showings") == 1
    expect wait_for_edition(ann, 1) == [1, 4, 3, 1]
    expect headings_in(ann.get("/captures/1/edition/pages"))
      == ["1 1 P100 2", "2 1 P103 1", "3 1 P110 3"]
    expect_edition(ann, with_ghost, 1, 4, 1)
  })
}

// ## Reading it

test "an edition's pages are listed in order, a few at a time or by magazine" {
  with_server(() => {
    ann = ann_with(repeats)
    for id in [1, upload_and_wait(ann, evening())] { _ = make_edition(ann, id) }
    path = "/captures/1/edition/pages"
    expect headings_in(ann.get(path)) == ["1 1 P101 1", "2 1 P102 3", "3 2 P101 1"]
    expect headings_in(ann.get("{path}?magazine=2")) == ["3 2 P101 1"]

    first = ann.get("{path}?limit=2")
    expect headings_in(first) == ["1 1 P101 1", "2 1 P102 3"]
    expect headings_in(ann.get("{path}?after={first.text_at("next")}")) == ["3 2 P101 1"]
    expect ["magazine=128", "limit=101"].all(query => ann.get("{path}?{query}").status() == 400)
  })
}

test "a list goes on from the same page number if its edition is replaced" {
  with_server(() => {
    ann = ann_with([(1, 0, "P100"), (1, 0, "P101"), (1, 0, "P200"), (1, 0, "P300")])
    _ = make_edition(ann, 1)
    first = ann.get("/captures/1/edition/pages?limit=2")
    _ = make_edition(ann, 1, to: 2)
    expect ann.get("/captures/1/edition/pages?after={first.text_at("next")}").body
      == `{"items":[{"number":3,"magazine":1,"label":"P3","showings":1}]}`
  })
}

test "an edition's page has its mended rows and its sources" {
  with_server(() => {
    ann = ann_with(repeats)
    for id in [1, upload_and_wait(ann, evening())] { _ = make_edition(ann, id) }
    expect ann.get("/captures/1/edition/pages/2").body
      == `{"number":2,"magazine":1,"label":"P102","showings":3,"rows":[`
        + `{"number":0,"text":"P102 19:04                              ","copies":3,"used":1,"lost":0},`
        + `{"number":1,"text":"Rain                                    ","copies":3,"used":3,"lost":0}`
        + `],"sources":[2,4,6]}`
    for number in [0, 4, Int.max_value()] {
      expect ann.get("/captures/1/edition/pages/{number}").status() == 404
    }
  })
}

test "an empty capture's edition has no pages" {
  with_server(() => {
    ann = ann_with([])
    expect make_edition(ann, 1) == [1, 4, 0, 0]
    expect headings_in(ann.get("/captures/1/edition/pages")).is_empty()
    expect ann.get("/captures/1/edition/pages.csv?exact=true").body.lines()
      == ["page,magazine,label,row,text,copies,used,lost"]
  })
}

test "an edition's pages and rows come in order, however they're stored" {
  with_server(() => {
    ann = ann_with(repeats)
    _ = make_edition(ann, 1)

    // An update moves a row to the end of its table.
    run_sql("update edition_page set label = label where number = 1")
    run_sql("update edition_row set text = text where number = 0")
    run_sql("analyze edition_page, edition_row")
    expect_edition(ann, repeats, 1, 4)
  })
}

test "whatever is broadcast, each route shows the edition that the plain model makes" {
  set_time_limit(5m)
  var rng = random.new(each(1, 2, 3, 4, 5, 6))
  script = plain_edition.draw_script(edit rng)
  with_server(() => {
    ann = ann_with(script)
    for (from, to) in [(1, 2), (3, 3), (40, 40)] {
      expect ask_for_edition(ann, 1, from, to).status() == 202
      expect_edition(ann, script, from, to)
    }

    for min_showings in [2, 3] {
      expect ask_for_edition(ann, 1, 1, 1, min_showings).status() == 202
      expect_edition(ann, script, 1, 1, min_showings)
    }
  })
}

// ## Which showings make a page

test "a page with too few showings is left out of the edition, but not out of its capture" {
  with_server(() => {
    ann = ann_with(with_ghost)
    expect make_edition(ann, 1, min_showings: 2) == [1, 4, 2, 2]
    expect headings_in(ann.get("/captures/1/edition/pages")) == ["1 1 P100 2", "2 1 P110 3"]

    page = ann.get("/captures/1/edition/pages/2")
    expect page.json_at("sources") == "[2,4,7]"
    expect mended_rows_in(page) == ["0 {padded("P110")} 3 3 0", "1 {padded("Rain")} 3 3 0"]
    expect ann.get("/captures/1/edition/pages/3").status() == 404

    sheet = csv.rows(ann.get("/captures/1/edition/pages.csv").body, ',')
    expect sheet[1..].map(cells => cells[0]) == ["1", "1", "2", "2"]
    expect rows_of(ann, 1, 3)[0] == "0 {padded("P103")}"
  })
}

test "a higher min_showings keeps fewer pages, or none" {
  with_server(() => {
    ann = ann_with(with_ghost)
    expect make_edition(ann, 1, min_showings: 3) == [1, 4, 1, 4]
    expect headings_in(ann.get("/captures/1/edition/pages")) == ["1 1 P110 3"]
    for min_showings in [4, 1_000_000] {
      expect make_edition(ann, 1, min_showings: min_showings) == [1, 4, 0, 7]
      expect headings_in(ann.get("/captures/1/edition/pages")).is_empty()
      expect ann.get("/captures/1/edition/pages.csv?exact=true").body.lines()
        == ["page,magazine,label,row,text,copies,used,lost"]
    }
  })
}

test "showings are counted in each magazine, and a kept page's rows need only half of them" {
  with_server(() => {
    ann = ann_with([(1, 0, "P100"), (2, 0, "P100"), (2, 1, "Draw"), (3, 0, "P100"), (2, 0, "P100")])
    expect make_edition(ann, 1, min_showings: 2) == [1, 4, 1, 2]
    expect headings_in(ann.get("/captures/1/edition/pages")) == ["1 2 P100 2"]
    expect headings_in(ann.get("/captures/1/edition/pages?magazine=1")).is_empty()

    page = ann.get("/captures/1/edition/pages/1")
    expect page.json_at("sources") == "[2,4]"
    expect mended_rows_in(page) == ["0 {padded("P100")} 2 2 0", "1 {padded("Draw")} 1 1 0"]
  })
}

test "min_showings doesn't catch a label that's misread as another real page's" {
  with_server(() => {
    ann = ann_with([
      (1, 0, "P103"),
      (1, 1, "Rain"),
      (1, 0, "P100"),
      (1, 1, "News"),
      (1, 0, "P100"),
      (1, 1, "News"),
      (1, 0, "P103"),
      (1, 1, "News"),
    ])
    expect make_edition(ann, 1, min_showings: 2) == [1, 4, 2, 0]
    page = ann.get("/captures/1/edition/pages/2")
    expect page.text_at("label") == "P103" and page.json_at("sources") == "[1,4]"
    expect mended_rows_in(page)[1] == "1 {padded("News")} 2 1 0"
  })
}

// ## Which copies mend a row

test "the vote goes a place at a time, so a row's commonest version needn't win" {
  var script = List<(u8, u8, Text)>()
  for text in ["AX", "AX", "AX", "BA", "BB", "BC", "BD"] {
    script += [(1, 0, "P100"), (1, 1, text)]
  }

  with_server(() => {
    ann = ann_with(script)
    _ = make_edition(ann, 1)
    expect mended_rows_in(ann.get("/captures/1/edition/pages/1"))[1] == "1 {padded("BD")} 7 1 0"
  })
}

test "a copy that's replaced on the capture's own page still mends the edition's row" {
  with_server(() => {
    ann = ann_with(sent_twice)
    expect make_edition(ann, 1) == [1, 4, 1, 0]
    expect mended_rows_in(ann.get("/captures/1/edition/pages/1")) == mended_from_both
    expect rows_of(ann, 1, 1)[1] == "1 {padded("")}"
  })
}

test "the rows that follow a lost header don't silence those that they replace" {
  with_server(() => {
    ann = add_archivist("ann")
    news = packet(1, 0, "P100") + packet(1, 1, "News")
    sport = damaged(packet(1, 0, "P101"), 1) + packet(1, 1, "Sport")
    expect make_edition(ann, upload_and_wait(ann, concat([news, news, sport]))) == [1, 4, 1, 0]
    expect mended_rows_in(ann.get("/captures/1/edition/pages/1"))
      == ["0 {padded("P100")} 2 2 0", "1 {padded("News")} 3 2 0"]
  })
}

test "copies from outside a page's showings have no say, and repeats don't make up half of them" {
  with_server(() => {
    ann = ann_with([
      (1, 1, "Early"),
      (1, 0, "P100"),
      (1, 1, "News"),
      (1, 9, "stray"),
      (1, 9, "stray"),
      (1, 9, "stray"),
      (1, 0, "P100"),
      (1, 1, "Ne~s"),
      (1, 0, "P1~0"),
      (1, 1, "News"),
      (1, 0, "P100"),
    ])
    expect make_edition(ann, 1) == [1, 4, 1, 1]
    page = ann.get("/captures/1/edition/pages/1")
    expect page.json_at("sources") == "[1,2,4]"
    expect mended_rows_in(page) == ["0 {padded("P100")} 3 3 0", "1 {padded("News")} 2 2 0"]
  })
}
