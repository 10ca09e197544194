// Browsing a capture's own pages.
import csv
import sql
import ../broadcast { Words, evening, packet, padded }
import ../main
import ./helpers {
  add_archivist, admin, listed, rows_of, upload_and_wait, waiting_capture, with_server,
}

with main

test "each page has its own rows, in order and forty characters wide" {
  with_server(() => {
    ann = add_archivist("ann")
    id = upload_and_wait(ann, evening())
    expect rows_of(ann, id, 1)
      == ["0 {padded("NEWS")}", "1 {padded("rain today")}", "2 {padded("second copy")}"]
    expect rows_of(ann, id, 2)
      == ["0 {padded("SPORT")}", "1 {padded(`=1+1, "a draw"`)}", "10 {padded("still sport")}"]
    expect rows_of(ann, id, 3) == ["0 {padded("WEATHER")}"]
    expect ann.get("/captures/{id}/pages/2").int_at("magazine") == 2
    for number in [0, 4, Int.max_value()] {
      expect ann.get("/captures/{id}/pages/{number}").status() == 404
    }
  })
}

test "pages are listed in the order of their headers, a few at a time or by magazine" {
  with_server(() => {
    ann = add_archivist("ann")
    _ = upload_and_wait(ann, packet(1, 0, "ANOTHER CAPTURE"))
    path = "/captures/{upload_and_wait(ann, evening())}/pages"
    first = ann.get("{path}?limit=2")
    expect listed(first, "items", ["number", "magazine", "header"])
      == ["1 1 {padded("NEWS")}", "2 2 {padded("SPORT")}"]
    expect listed(ann.get("{path}?after={first.text_at("next")}"), "items", ["number"]) == ["3"]
    expect listed(ann.get("{path}?magazine=1"), "items", ["number", "header"])
      == ["1 {padded("NEWS")}", "3 {padded("WEATHER")}"]
    expect ann.get("{path}?magazine=128").status() == 400
  })
}

// Postgres reuses the room that a deletion leaves, so rows needn't be stored as they were saved.
test "pages and rows come in order, however they're stored" {
  backward: Sql = """
    insert into page (archivist_id, capture_id, number, magazine) values (1, 1, 2, 3), (1, 1, 1, 8);
    insert into page_row (archivist_id, capture_id, page_number, number, text)
    values (1, 1, 2, 0, rpad('A', 40)), (1, 1, 1, 1, rpad('B', 40)), (1, 1, 1, 0, rpad('C', 40));
    update capture
    set decoded_at = now(), pages = 2, discarded_rows = 0, unreadable_packets = 0, trailing_bytes = 0;
    analyze page, page_row
    """
  with_server(inserts: [waiting_capture(), backward], () => {
    expect listed(admin().get("/captures/1/pages"), "items", ["number", "magazine", "header"])
      == ["1 8 {padded("C")}", "2 3 {padded("A")}"]
    expect rows_of(admin(), 1, 1) == ["0 {padded("C")}", "1 {padded("B")}"]
    expect csv.rows(admin().get("/captures/1/pages.csv").body, ',')[1..]
      == [["1", "8", "0", padded("C")], ["1", "8", "1", padded("B")], ["2", "3", "0", padded("A")]]
  })
}

test "a capture that's still waiting has no pages to show" {
  with_server(inserts: [waiting_capture()], () => {
    for path in ["/captures/1/pages", "/captures/1/pages/1", "/captures/1/pages.csv"] {
      expect admin().get(path).status() == 409 and admin().get(path).contains("not_decoded")
    }
  })
}

// ## Every route against a plain decoder

// With so few addresses, generated packets often share them.
table Number | value: u8 {
  zero       | 0
  one        | 1
  ten        | 10
  last       | 127
}

data Sent { magazine: Number, row: Number, words: Words }

type Broadcast = List<Sent> where it.size <= 24

// The sheet's lines, found by reading ahead from each header. It calls nothing of the decoder's.
fn expected_lines(sent: [Sent]) -> List<List<Text>> {
  var lines = List<List<Text>>(), page = 0
  for at, header in sent {
    if header.row != :zero { continue }
    page += 1
    later = sent[at + 1..].filter(each => each.magazine == header.magazine)
    own = [header] + later[..later.find_where(each => each.row == :zero) else later.size]
    for row in Number.all {
      last = own.last_where(each => each.row == row) else continue
      lines.push(["{page}", "{header.magazine.value}", "{row.value}", padded(last.words.text)])
    }
  }

  lines
}

test "whatever is broadcast, each route shows what a plain decoder finds" (sent: Broadcast) {
  set_time_limit(5m)
  lines = expected_lines(sent)
  headers = lines.filter(line => line[2] == "0")
  with_server(() => {
    ann = add_archivist("ann")
    _ = upload_and_wait(ann, evening())
    id = upload_and_wait(ann, sent.flat_map(each => {
      packet(each.magazine.value, each.row.value, each.words.text)
    }))

    capture = "/captures/{id}"
    expect ann.get(capture).int_at("pages") == headers.size

    expect csv.rows(ann.get("{capture}/pages.csv?exact=true").body, ',')[1..] == lines
    usual = csv.rows(ann.get("{capture}/pages.csv").body, ',')[1..]
    expect usual.map(line => line.map(cell => csv.unescape_formula(cell))) == lines

    for magazine in ["", "0", "127"] {
      expect listed(ann.get("{capture}/pages?magazine={magazine}"), "items", [
        "number", "magazine", "header",
      ])
        == headers
          .filter(line => magazine == "" or line[1] == magazine)
          .map(line => "{line[0]} {line[1]} {line[3]}")
    }

    for header in headers {
      page = ann.get("{capture}/pages/{header[0]}")
      expect page.text_at("magazine") == header[1]
      expect listed(page, "rows", ["number", "text"])
        == lines.filter(line => line[0] == header[0]).map(line => "{line[2]} {line[3]}")
    }
  })
}
