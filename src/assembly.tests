import ./broadcast { padded }

fn sent(magazine: Magazine, row: RowNumber, text: Str) -> Packet {
  Packet { magazine, row, text: padded(text), is_readable: [true; 40] }
}

// Each showing as a line, such as "1: 0=NEWS 1=rain,sun", where row 1 has two copies.
fn outline(assembly: Assembly) -> List<Text> {
  assembly.showings.map(showing => {
    rows = showing.rows.keys().sorted().map(number => {
      "{number}={showing.rows[number].map(packet => packet.text.trim()).join(",")}"
    })

    "{showing.magazine}: {rows.join(" ")}"
  })
}

test "a header in another magazine doesn't close a page" {
  assembly =
    assemble([sent(1, 0, "NEWS"), sent(2, 0, "SPORT"), sent(1, 1, "rain"), sent(2, 1, "goal")])
  expect outline(assembly) == ["1: 0=NEWS 1=rain", "2: 0=SPORT 1=goal"]
}

test "the next header in a magazine closes its page, even if it's the same header" {
  assembly =
    assemble([sent(1, 0, "NEWS"), sent(1, 1, "rain"), sent(1, 0, "NEWS"), sent(1, 2, "sun")])
  expect outline(assembly) == ["1: 0=NEWS 1=rain", "1: 0=NEWS 2=sun"]
}

test "rows before their magazine's first header are discarded and counted" {
  assembly =
    assemble([sent(1, 1, "early"), sent(2, 0, "SPORT"), sent(1, 1, "early"), sent(1, 0, "NEWS")])
  expect outline(assembly) == ["2: 0=SPORT", "1: 0=NEWS"] and assembly.discarded_rows == 2
}

test "every copy of a row is kept, in order, even if it's blank" {
  assembly = assemble([
    sent(1, 0, "NEWS"),
    sent(1, 2, "old"),
    sent(1, 1, "old"),
    sent(1, 2, "new"),
    sent(1, 1, ""),
  ])
  expect outline(assembly) == ["1: 0=NEWS 1=old, 2=old,new"] and assembly.discarded_rows == 0
}

expect assemble([]) == Assembly { showings: [], discarded_rows: 0 }

// With so few magazines and rows, generated packets often share them.
type Few = Int where 0 <= it <= 2

test "it agrees with reading ahead from each header" (addresses: List<(Few, Few)>) {
  var stream = List<Packet>()
  for at, (magazine, row) in addresses { stream.push(sent(magazine, row, "{at}")) }

  var showings = List<Showing>(), rows_placed = 0
  for header_at, header in stream {
    if header.row != 0 { continue }
    var showing = Showing { header_at, magazine: header.magazine, rows: Map() }
    showing.rows[0] = [header]
    for packet in stream[header_at + 1..].filter(packet => packet.magazine == header.magazine) {
      if packet.row == 0 { break }
      showing.rows[packet.row] = (showing.rows.get(packet.row) else []) + [packet]
      rows_placed += 1
    }

    showings.push(showing)
  }

  discarded_rows = stream.size - showings.size - rows_placed
  expect assemble(stream) == Assembly { showings, discarded_rows }
}
