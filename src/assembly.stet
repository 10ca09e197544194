// Puts interleaved packets back together as pages.
import ./packets { Magazine, Packet, RowNumber, header_row }

// `header_at` is the position of the packet that opened the page. That packet is also its row 0.
// `rows` has every copy of each row, in the order that they arrived.
pub data Page { header_at: Size, magazine: Magazine, rows: Map<RowNumber, List<Packet>> }

// The pages are in the order of their headers.
pub data Assembly { pages: List<Page>, discarded_rows: Int }

pub spec fn is_header_in(packet: Packet, magazine: Int) -> Bool {
  packet.row == 0 and packet.magazine == magazine
}

// Whether the packet at `at` is in the page's magazine, and arrived while the page was open.
pub spec fn belongs_on(stream: [Packet], at: Int, header_at: Int) -> Bool {
  0 <= header_at <= at < stream.size
    and is_header_in(stream[header_at], stream[at].magazine)
    and every since in header_at + 1..at + 1 {
      not is_header_in(stream[since], stream[at].magazine)
    }
}

pub spec fn comes_before_any_header(stream: [Packet], at: Int) -> Bool {
  0 <= at < stream.size
    and every earlier in 0..at + 1 { not is_header_in(stream[earlier], stream[at].magazine) }
}

// The packets of that row that belong on the page, in order, of the first `end`.
pub spec fn copies_on(stream: [Packet], header_at: Int, number: Int, end: Int) -> [Packet] {
  claim if end <= header_at { result.size == 0 }

  packet = stream.get(end - 1) else return []
  earlier = copies_on(stream, header_at, number, end - 1)
  if belongs_on(stream, end - 1, header_at) and packet.row == number {
    earlier + [packet]
  } else {
    earlier
  }
}

pub spec fn Page.copies(self, number: Int) -> [Packet] { @rows.get(number) else [] }

// Whether the page has the last copy of each row that belongs on it, of the first `end` packets.
spec fn has_last_copies(page: Page, stream: [Packet], end: Int) -> Bool {
  end <= stream.size and every at in 0..end {
    if belongs_on(stream, at, page.header_at) and is_last_copy(stream, at, page.header_at, end) {
      page.copies(stream[at].row).last() == stream[at]
    }
  }
}

pub spec fn is_last_copy(stream: [Packet], at: Int, header_at: Int, end: Int) -> Bool {
  0 <= at < end <= stream.size and every later in at + 1..end {
    not (belongs_on(stream, later, header_at) and stream[later].row == stream[at].row)
  }
}

// Whether each of the page's rows ends with the last copy that was sent for that page with that
// number, of the first `end` packets.
spec fn has_only_own_rows(page: Page, stream: [Packet], end: Int) -> Bool {
  every number, copies in page.rows {
    any at in 0..stream.size {
      belongs_on(stream, at, page.header_at)
        and is_last_copy(stream, at, page.header_at, end)
        and stream[at].row == number
        and copies.last() == stream[at]
    }
  }
}

pub spec fn has_every_copy(page: Page, stream: [Packet], end: Int) -> Bool {
  every number in 0..128 {
    identical(page.copies(number), copies_on(stream, page.header_at, number, end))
  }
}

pub fn assemble(stream: [Packet]) -> Assembly {
  // Each header opens one page, in its own magazine.
  claim result.pages.map(page => page.header_at)
    == range_list(0, stream.size).filter(at => stream[at].row == 0)
  claim every page in result.pages {
    page.header_at < stream.size and is_header_in(stream[page.header_at], page.magazine)
  }

  claim every page in result.pages { has_every_copy(page, stream, stream.size) }
  claim every page in result.pages { has_last_copies(page, stream, stream.size) }
  claim result.discarded_rows
    == range_list(0, stream.size).count(at => comes_before_any_header(stream, at))

  // No page shows text that was meant for another.
  claim every page in result.pages { has_only_own_rows(page, stream, stream.size) }
  claim every page in result.pages { page.rows.has(0) }

  var pages = List<Page>(), discarded_rows = 0
  var open_pages = Map<Magazine, Size>()  // each magazine's open page, as a position in `pages`
  for at, packet in stream {
    invariant every page in pages {
      page.header_at < at and is_header_in(stream[page.header_at], page.magazine)
    }

    invariant every magazine, open in open_pages {
      open < pages.size and pages[open].magazine == magazine
    }

    invariant every earlier in 0..at {
      if stream[earlier].row == 0 { open_pages.has(stream[earlier].magazine) }
    }

    invariant every index, page in pages {
      (open_pages.get(page.magazine) == index)
        == every since in page.header_at + 1..at { not is_header_in(stream[since], page.magazine) }
    }

    invariant every page in pages { has_every_copy(page, stream, at) }
    invariant every page in pages { has_last_copies(page, stream, at) }
    invariant every page in pages { has_only_own_rows(page, stream, at) }

    if packet.row == header_row {
      open_pages[packet.magazine] = pages.size
      pages.push(Page { header_at: at, magazine: packet.magazine, rows: Map() })
    }

    match open_pages.get(packet.magazine) {
      some(open) => pages[open].rows.get_or_insert(packet.row, []).push(packet)
      none => discarded_rows += 1
    }
  }

  Assembly { pages, discarded_rows }
}
