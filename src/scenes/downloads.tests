// The usual and exact downloads, of a capture and of its edition.
import csv
import ../broadcast { Words, evening, packet, padded }
import ../main
import ./helpers { add_archivist, ann_with, make_edition, upload_and_wait, with_server }

with main

// Each is a row, and what the usual download has for it.
const marked_rows: List<(Str, Str)> = [
  ("Oslo -3,-5 snow", "Oslo -3,'-5 snow"),
  ("Oslo -3,-5", "Oslo -3,-5"),  // What follows the comma is only a number, so it can't run.
  ("a;=b", "a;'=b"),
  ("=a,@b;+c", "'=a,'@b;'+c"),
  ("007", "'007"),
  ("  =1+1", "  =1+1"),
  ("'=a", "''=a"),
  ("Oslo -3, -5; a=b", "Oslo -3, -5; a=b"),
]

test "the exact download has every row as it was decoded" {
  with_server(() => {
    ann = add_archivist("ann")
    _ = upload_and_wait(ann, packet(1, 0, "ANOTHER CAPTURE"))
    sheet = ann.get("/captures/{upload_and_wait(ann, evening())}/pages.csv?exact=true")
    expect sheet.header("content-type") == "text/csv; charset=utf-8"
    expect sheet.header("content-disposition").contains("capture-2.csv")
    expect csv.rows(sheet.body, ',') == [
      ["page", "magazine", "row", "text"],
      ["1", "1", "0", padded("NEWS")],
      ["1", "1", "1", padded("rain today")],
      ["1", "1", "2", padded("second copy")],
      ["2", "2", "0", padded("SPORT")],
      ["2", "2", "1", padded(`=1+1, "a draw"`)],
      ["2", "2", "10", padded("still sport")],
      ["3", "1", "0", padded("WEATHER")],
    ]
  })
}

test "in the usual download, a row can't run as a formula" {
  with_server(() => {
    ann = add_archivist("ann")
    lines = csv.rows(ann.get("/captures/{upload_and_wait(ann, evening())}/pages.csv").body, ',')
    expect lines.size == 8 and lines[4] == ["2", "2", "0", padded("SPORT")]
    expect lines[5] == ["2", "2", "1", "'" + padded(`=1+1, "a draw"`)]
  })
}

test "the usual download marks a row inside as well as in front, and the exact one never does" {
  with_server(() => {
    ann = add_archivist("ann")
    id = upload_and_wait(ann, marked_rows.flat_map(((row, _)) => packet(1, 0, row)))
    usual = csv.rows(ann.get("/captures/{id}/pages.csv").body, ',')[1..].map(line => line[3])
    exact =
      csv.rows(ann.get("/captures/{id}/pages.csv?exact=true").body, ',')[1..].map(line => line[3])
    expect usual.map(text => text.trim_end()) == marked_rows.map(((_, marked)) => marked)
    expect exact == marked_rows.map(((row, _)) => padded(row))

    // The marks are added to the forty characters, and replace none.
    expect usual.map(text => csv.unescape_formula(text)) == exact
  })
}

test "an edition's download marks labels and text, unless it's exact" {
  with_server(() => {
    ann = ann_with([(1, 0, "=007"), (1, 1, "=1+~"), (1, 0, "=007"), (1, 1, "~1+1")])
    _ = make_edition(ann, 1)
    exact = ann.get("/captures/1/edition/pages.csv?exact=true")
    expect exact.header("content-disposition").contains("capture-1-edition.csv")
    expect csv.rows(exact.body, ',') == [
      ["page", "magazine", "label", "row", "text", "copies", "used", "lost"],
      ["1", "1", "=007", "0", padded("=007"), "2", "2", "0"],
      ["1", "1", "=007", "1", padded("=1+1"), "2", "2", "0"],
    ]
    expect csv.rows(ann.get("/captures/1/edition/pages.csv").body, ',')[1..] == [
      ["1", "1", "'=007", "0", "'" + padded("=007"), "2", "2", "0"],
      ["1", "1", "'=007", "1", "'" + padded("=1+1"), "2", "2", "0"],
    ]
  })
}

test "labels and mended rows get the marks that the usual download gives, and are saved exactly" {
  with_server(() => {
    headers =
      (marked_rows.map(((row, _)) => row) + Words.all.map(words => words.text)).map(padded).sorted()
    ann = ann_with(headers.map(header => (u8(1), u8(0), header)))
    _ = make_edition(ann, 1, 1, 40)
    for query in ["", "?exact=true"] {
      own = csv.rows(ann.get("/captures/1/pages.csv{query}").body, ',')[1..]
      mended = csv.rows(ann.get("/captures/1/edition/pages.csv{query}").body, ',')[1..]
      expect mended.map(line => (line[2], line[4])) == own.map(line => (line[3], line[3]))
    }
  })
}

test "only a usual download has a byte order mark and quotes, and every line ends in CR LF" {
  with_server(() => {
    (ann, text) = (ann_with([(1, 0, "P100")]), padded("P100"))
    _ = make_edition(ann, 1)

    own = "page,magazine,row,text\r\n"
    expect ann.get("/captures/1/pages.csv").body == "\u{feff}{own}\"1\",\"1\",\"0\",\"{text}\"\r\n"
    expect ann.get("/captures/1/pages.csv?exact=true").body == "{own}1,1,0,{text}\r\n"

    mended = "page,magazine,label,row,text,copies,used,lost\r\n"
    expect ann.get("/captures/1/edition/pages.csv").body
      == "\u{feff}{mended}" + `"1","1","P100","0","` + text + `","1","1","0"` + "\r\n"
    expect ann.get("/captures/1/edition/pages.csv?exact=true").body
      == "{mended}1,1,P100,0,{text},1,1,0\r\n"
  })
}
