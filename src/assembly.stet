// Puts interleaved packets back together as showings. A showing is one broadcast of a page. Each is
// saved as a page of its capture, and an edition gathers those that repeat.
import ./packets { Magazine, Packet, RowNumber, header_row }

// `header_at` is the position of the packet that opened the showing. That packet is also its row 0.
// `rows` has every copy of each row, in the order that they arrived.
pub data Showing { header_at: Size, magazine: Magazine, rows: Map<RowNumber, List<Packet>> }

// The showings are in the order of their headers.
pub data Assembly { showings: List<Showing>, discarded_rows: Int }

pub spec fn is_header_in(packet: Packet, magazine: Int) -> Bool {
  packet.row == 0 and packet.magazine == magazine
}

pub spec fn header_positions(stream: [Packet]) -> [Int] {
  range_list(0, stream.size).filter(at => stream[at].row == 0)
}

// Whether the packet at `at` is in the showing's magazine, and arrived while the showing was open.
pub spec fn belongs_on(stream: [Packet], at: Int, header_at: Int) -> Bool {
  0 <= header_at <= at < stream.size
    and is_header_in(stream[header_at], stream[at].magazine)
    and every since in header_at + 1..at + 1 {
      not is_header_in(stream[since], stream[at].magazine)
    }
}

pub spec fn comes_before_any_header(stream: [Packet], at: Int) -> Bool {
  0 <= at < stream.size
    and every earlier in 0..at + 1 { not is_header_in(stream[earlier], stream[at].magazine) }
}

// The packets of that row that belong on the showing, in order, of the first `end`.
pub spec fn copies_on(stream: [Packet], header_at: Int, number: Int, end: Int) -> [Packet] {
  claim if end <= header_at { result.size == 0 }

  packet = stream.get(end - 1) else return []
  earlier = copies_on(stream, header_at, number, end - 1)
  if belongs_on(stream, end - 1, header_at) and packet.row == number {
    earlier + [packet]
  } else {
    earlier
  }
}

pub spec fn Showing.copies(self, number: Int) -> [Packet] { @rows.get(number) else [] }

// Whether it has just the packets that belong on it, row by row and in order, of the first `end`.
pub spec fn has_every_copy(showing: Showing, stream: [Packet], end: Int) -> Bool {
  every number in 0..128 {
    identical(showing.copies(number), copies_on(stream, showing.header_at, number, end))
  }
}

pub fn assemble(stream: [Packet]) -> Assembly {
  // Each header opens one showing, in its own magazine.
  claim result.showings.map(showing => showing.header_at) == header_positions(stream)
  claim every showing in result.showings {
    showing.header_at < stream.size and is_header_in(stream[showing.header_at], showing.magazine)
  }

  // No copy is lost, and no showing has one that was meant for another.
  claim every showing in result.showings { has_every_copy(showing, stream, stream.size) }
  claim every showing in result.showings {
    showing.rows.has(0) and every _, copies in showing.rows { copies.size > 0 }
  }

  claim result.discarded_rows
    == range_list(0, stream.size).count(at => comes_before_any_header(stream, at))

  var showings = List<Showing>(), discarded_rows = 0
  var open_showings = Map<Magazine, Size>()  // as positions in `showings`
  for at, packet in stream {
    invariant every showing in showings {
      showing.header_at < at and is_header_in(stream[showing.header_at], showing.magazine)
    }

    invariant every magazine, open in open_showings {
      open < showings.size and showings[open].magazine == magazine
    }

    invariant every earlier in 0..at {
      if stream[earlier].row == 0 { open_showings.has(stream[earlier].magazine) }
    }

    invariant every index, showing in showings {
      (open_showings.get(showing.magazine) == index) == every since in showing.header_at + 1..at {
        not is_header_in(stream[since], showing.magazine)
      }
    }

    invariant every showing in showings { has_every_copy(showing, stream, at) }

    if packet.row == header_row {
      open_showings[packet.magazine] = showings.size
      showings.push(Showing { header_at: at, magazine: packet.magazine, rows: Map() })
    }

    match open_showings.get(packet.magazine) {
      some(open) => showings[open].rows.get_or_insert(packet.row, []).push(packet)
      none => discarded_rows += 1
    }
  }

  Assembly { showings, discarded_rows }
}
