import ./broadcast { Script, capture_of, damaged, packet, padded }

test "a capture's bytes become its counts, its numbered pages and their rows" {
  content = concat([
    packet(1, 1, "early"),
    packet(5, 0, "NEWS"),
    packet(3, 0, "SPORT"),
    packet(5, 2, "first copy"),
    damaged(packet(3, 1, "no address"), 1),
    packet(5, 2, "second copy"),
    "cut",
  ])
  decoded = decode(9, content)
  expect decoded.counts
    == Counts { pages: 2, discarded_rows: 1, unreadable_packets: 1, trailing_bytes: 3 }
  expect decoded.pages == [
    PageRecord { capture_id: 9, number: 1, magazine: 5 },
    PageRecord { capture_id: 9, number: 2, magazine: 3 },
  ]
  expect decoded.rows == [
    RowRecord { capture_id: 9, page_number: 1, number: 0, text: padded("NEWS") },
    RowRecord { capture_id: 9, page_number: 1, number: 2, text: padded("second copy") },
    RowRecord { capture_id: 9, page_number: 2, number: 0, text: padded("SPORT") },
  ]
}

test "a later copy of a row replaces the earlier one, even if it's blank" {
  script: Script = [(1, 0, "NEWS"), (1, 2, "old"), (1, 1, "old"), (1, 2, "new"), (1, 1, "")]
  decoded = decode(9, capture_of(script))
  expect decoded.rows.map(row => "{row.number}={row.text.trim()}").sorted()
    == ["0=NEWS", "1=", "2=new"]
  expect decoded.counts.discarded_rows == 0
}
