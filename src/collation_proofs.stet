// Two rules that follow from the claims of `edition_of`.
//
// `kept_pages_are_unchanged` compares the editions for two values of `min_showings`. A page's rows
// depend only on its sources, so it's enough that those match, which `same_sources` shows.
//
// `every_copy_takes_part` restates a row's copies in terms of the capture's packets. The code
// gathers them a showing at a time (`copies_of`), and the rule takes them in the order that they
// were sent (`copies_sent`). `same_copies` shows that those are one list, by adding a showing at a
// time, and `last_showing_comes_last` is its step.
part of collation

// ## Leaving pages out changes no other

// A page that's kept has the same sources and rows as it would have with `min_showings` 1.
pub proof fn kept_pages_are_unchanged(content: [u8], places: Places, min_showings: MinShowings) {
  require edition_of(content, places, min_showings) returns _,
    edition_of(content, places, 1) returns _

  spec kept = edition_of(content, places, min_showings).pages
  spec whole = edition_of(content, places, 1).pages
  claim every page in kept { whole.has(page) }

  showings = assembly.assemble(packets.read(content).packets).showings
  prove every page in kept { whole.has(page) } by {
    // The page that has its first showing in the whole edition is the same page.
    first = page.sources[0] - 1
    prove is_kept(showings[first], showings, places, min_showings)
    prove every other in whole {
      if other.sources.has(first + 1) { other == page }
    } by {
      same_sources(page, other, showings, places)
    }
  }
}

proof fn same_sources(a: Page, b: Page, showings: [Showing], places: Places) {
  require a.magazine == b.magazine and a.label == b.label
  require are_sources(a.sources, showings, places, a.magazine, a.label.bytes)
  require are_sources(b.sources, showings, places, b.magazine, b.label.bytes)
  require has_all_of_its_showings(a, showings, places), has_all_of_its_showings(b, showings, places)
  claim a.sources == b.sources

  same_members_sorted(a.sources, b.sources, (x, y) => x < y)
}

// ## Every copy takes part

// Every packet of that row that joined one of those showings, in the capture's order, of the first
// `end` packets.
spec fn copies_sent(
  stream: [Packet],
  showings: [Showing],
  sources: [Int],
  number: Int,
  end: Int,
) -> [Packet] {
  claim if sources.size == 0 { result.size == 0 }

  packet = stream.get(end - 1) else return []
  has_joined = any source in sources {
    showings.get(source - 1) is some(showing) and belongs_on(stream, end - 1, showing.header_at)
  }

  earlier = copies_sent(stream, showings, sources, number, end - 1)
  if has_joined and packet.row == number { earlier + [packet] } else { earlier }
}

// No copy in the capture is missed, and none from outside the page's showings has a say.
pub proof fn every_copy_takes_part(content: [u8], places: Places, min_showings: MinShowings) {
  require edition_of(content, places, min_showings) returns _

  spec stream = packets.read(content).packets
  spec showings = assembly.assemble(stream).showings
  spec pages = edition_of(content, places, min_showings).pages
  claim every page in pages {
    every row in page.rows {
      is_mended_from(
        row.mended,
        copies_sent(stream, showings, page.sources, row.number, stream.size),
      )
    }
  }

  headers = assembly.header_positions(stream)
  prove every at, showing in showings { showing.header_at == headers[at] }
  prove are_showings_of(showings, stream)
  prove every page in pages {
    every row in page.rows {
      identical(
        copies_of(showings, page.sources, row.number),
        copies_sent(stream, showings, page.sources, row.number, stream.size),
      )
    }
  } by {
    same_copies(stream, showings, page.sources, page.magazine, row.number)
  }
}

// What the two lemmas below need of `assemble`'s claims, and of a page's sources.
spec fn are_showings_of(showings: [Showing], stream: [Packet]) -> Bool {
  every at, showing in showings {
    showing.header_at < stream.size
      and is_header_in(stream[showing.header_at], showing.magazine)
      and has_every_copy(showing, stream, stream.size)
      and every earlier in 0..at { showings[earlier].header_at < showing.header_at }
  }
}

spec fn are_in_order_in(sources: [Int], showings: [Showing], magazine: Int) -> Bool {
  every at, source in sources {
    1 <= source <= showings.size
      and showings[source - 1].magazine == magazine
      and every earlier in 0..at { sources[earlier] < source }
  }
}

proof fn same_copies(
  stream: [Packet],
  showings: [Showing],
  sources: [Int],
  magazine: Int,
  number: RowNumber,
) {
  require are_showings_of(showings, stream), are_in_order_in(sources, showings, magazine)
  claim identical(
    copies_of(showings, sources, number),
    copies_sent(stream, showings, sources, number, stream.size),
  )

  if sources.size > 0 {
    same_copies(stream, showings, sources[..sources.size - 1], magazine, number)
    last_showing_comes_last(stream, showings, sources, magazine, number, stream.size)
  }
}

// Its header closes the magazine's earlier showings, so its copies follow all of theirs.
proof fn last_showing_comes_last(
  stream: [Packet],
  showings: [Showing],
  sources: [Int],
  magazine: Int,
  number: Int,
  end: Int,
) {
  require are_showings_of(showings, stream), are_in_order_in(sources, showings, magazine)
  require sources.size > 0 and 0 <= end <= stream.size
  claim identical(
    copies_sent(stream, showings, sources, number, end),
    copies_sent(stream, showings, sources[..sources.size - 1], number, end)
      + copies_on(stream, showings[sources[sources.size - 1] - 1].header_at, number, end),
  )

  if end > 0 {
    last_showing_comes_last(stream, showings, sources, magazine, number, end - 1)
  }
}
