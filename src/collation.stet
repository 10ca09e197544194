// Gathers a capture's showings into an edition, which has each real page once.
import json { Json }
import ./assembly { Showing, belongs_on, copies_on, has_every_copy, is_header_in }
import ./mending { Mended, is_mended_from }
import ./packets { Magazine, Packet, RowNumber, header_row, row_width }

// The first and last places in a header that tell pages apart, counted from 1.
pub type Place = Int where 1 <= it <= row_width
pub data Places { from: Place, to: Place } where from <= to
pub Places is Json

// How often a label has to be shown in its magazine, or else it's taken to be misread.
pub type MinShowings = Int where 1 <= it <= 1_000_000

pub data Row { number: RowNumber, mended: Mended }

// `sources` has its showings' page numbers in the capture, which count from 1.
pub data Page { magazine: Magazine, label: Text, sources: List<Int>, rows: List<Row> }

pub data Edition { pages: List<Page>, unlabeled: Int }

// Those places of its header, or none if any of them is unreadable.
spec fn label_in(showing: Showing, places: Places) -> [u8]? {
  header = try showing.copies(0).last()
  is_readable = every place in places.from..places.to + 1 { header.is_readable[place - 1] }
  if is_readable { header.text.bytes[places.from - 1..places.to] } else { none }
}

spec fn has_label(showing: Showing, places: Places, label: [u8]) -> Bool {
  label_in(showing, places) is some(own) and own == label
}

spec fn times_shown(showings: [Showing], places: Places, magazine: Int, label: [u8]) -> Int {
  showings.count(showing => showing.magazine == magazine and has_label(showing, places, label))
}

// Whether its label is readable, and enough showings in its magazine have that label.
spec fn is_kept(showing: Showing, showings: [Showing], places: Places, min_showings: Int) -> Bool {
  label_in(showing, places) is some(label)
    and min_showings <= times_shown(showings, places, showing.magazine, label)
}

// Returns none if any byte of it is unreadable.
fn label_of(showing: Showing, places: Places) -> Text? {
  claim (result is not none) == (label_in(showing, places) is not none)
  claim if result is some(label) { has_label(showing, places, label.bytes) }

  [header] = showing.rows[header_row] else panic("a second header opens another showing")
  if header.is_readable[places.from - 1..places.to].has(false) { return none }
  copy header.text[places.from - 1..places.to]
}

spec fn copies_of(showings: [Showing], sources: [Int], number: Int) -> [Packet] {
  sources.flat_map(source => showings.get(source - 1)?.rows.get(number) else [])
}

spec fn half_have(showings: [Showing], sources: [Int], number: Int) -> Bool {
  sources.count(source => showings.get(source - 1)?.rows.get(number) is not none) * 2
    >= sources.size
}

// Whether these are just the rows that at least half of those showings have, in order, and each is
// mended from its own copies.
spec fn are_rows_of(rows: [Row], showings: [Showing], sources: [Int]) -> Bool {
  every number in 0..128 {
    (any row in rows { row.number == number }) == half_have(showings, sources, number)
  }
    and every row in rows {
      is_mended_from(row.mended, copies_of(showings, sources, row.number))
    }
    and every at in 1..rows.size { rows[at - 1].number < rows[at].number }
}

fn mended_rows(showings: [Showing], sources: [Int]) -> List<Row> {
  claim are_rows_of(result, showings, sources)

  var rows = List<Row>()
  for number in 0..128 {
    invariant every row in rows {
      row.number < number and is_mended_from(row.mended, copies_of(showings, sources, row.number))
    }

    having = sources.count(source => showings[source - 1].rows.has(number))
    if having * 2 < sources.size { continue }
    copies = sources.flat_map(source => showings[source - 1].rows.get(number) else [])
    rows.push(Row { number, mended: mending.mend(copies) })
  }

  rows
}

// Whether `sources` has only showings with this magazine and label, in order, and at least one.
spec fn are_sources(
  sources: [Int],
  showings: [Showing],
  places: Places,
  magazine: Int,
  label: [u8],
) -> Bool {
  sources.size > 0
    and every source in sources {
      1 <= source <= showings.size
        and showings[source - 1].magazine == magazine
        and has_label(showings[source - 1], places, label)
    }
    and every at in 1..sources.size { sources[at - 1] < sources[at] }
}

spec fn has_all_of_its_showings(page: Page, showings: [Showing], places: Places) -> Bool {
  every at, showing in showings {
    page.sources.has(at + 1)
      == (showing.magazine == page.magazine and has_label(showing, places, page.label.bytes))
  }
}

// Returns how many showings have each magazine and label.
fn count_labels(showings: [Showing], places: Places) -> Map<(Magazine, Text), Int> {
  claim every key: (Magazine, Text) {
    (result.get(key) else 0) == times_shown(showings, places, key.0, key.1.bytes)
  }

  var counts = Map<(Magazine, Text), Int>()
  for at, showing in showings {
    invariant every key: (Magazine, Text) {
      (counts.get(key) else 0) == times_shown(showings[..at], places, key.0, key.1.bytes)
    }

    if label_of(showing, places) is some(label) { counts.increment((showing.magazine, label)) }
  }

  counts
}

// Returns the sources for each magazine and label that's shown often enough, and how many showings
// are left out.
fn group(
  showings: [Showing],
  places: Places,
  min_showings: MinShowings,
) -> (Map<(Magazine, Text), List<Int>>, Int) {
  claim every key, sources in result.0 {
    are_sources(sources, showings, places, key.0, key.1.bytes)
  }

  claim every key, sources in result.0 {
    min_showings <= sources.size == times_shown(showings, places, key.0, key.1.bytes)
  }

  claim every at, showing in showings {
    if is_kept(showing, showings, places, min_showings) {
      any _, sources in result.0 { sources.has(at + 1) }
    }
  }

  claim result.1 == showings.count(showing => not is_kept(showing, showings, places, min_showings))

  counts = count_labels(showings, places)
  var groups = Map<(Magazine, Text), List<Int>>(), unlabeled = 0
  for at, showing in showings {
    invariant every key, sources in groups {
      are_sources(sources, showings, places, key.0, key.1.bytes)
        and every source in sources { source <= at }
    }

    invariant every key: (Magazine, Text) {
      if times_shown(showings, places, key.0, key.1.bytes) >= min_showings {
        (groups.get(key)?.size else 0) == times_shown(showings[..at], places, key.0, key.1.bytes)
      } else {
        not groups.has(key)
      }
    }

    invariant every done in 0..at {
      if is_kept(showings[done], showings, places, min_showings) {
        any _, sources in groups { sources.has(done + 1) }
      }
    }

    match label_of(showing, places) {
      some(label) if counts[(showing.magazine, label)] >= min_showings =>
        groups.get_or_insert((showing.magazine, label), []).push(at + 1)
      else => unlabeled += 1
    }
  }

  (groups, unlabeled)
}

// This starts again from the capture's bytes, since its saved rows don't say which were unreadable.
pub fn edition_of(content: [u8], places: Places, min_showings: MinShowings) -> Edition {
  spec showings = assembly.assemble(packets.read(content).packets).showings
  claim every page in result.pages {
    are_sources(page.sources, showings, places, page.magazine, page.label.bytes)
      and are_rows_of(page.rows, showings, page.sources)
  }

  // No page has too few showings, and none lacks any of its own.
  claim every page in result.pages {
    page.sources.size >= min_showings
      and page.sources.size == times_shown(showings, places, page.magazine, page.label.bytes)
      and has_all_of_its_showings(page, showings, places)
  }

  // A page's rows depend on nothing but its showings.
  claim every page in result.pages { page.rows == mended_rows(showings, page.sources) }

  claim every later, page in result.pages {
    every earlier in result.pages[..later] {
      (earlier.magazine, earlier.label) < (page.magazine, page.label)
    }
  }

  // No showing is lost, and none is used twice.
  claim every at, showing in showings {
    is_kept(showing, showings, places, min_showings)
      == any page in result.pages { page.sources.has(at + 1) }
  }

  claim every later, page in result.pages {
    every earlier in result.pages[..later] {
      every source in page.sources { not earlier.sources.has(source) }
    }
  }

  claim result.unlabeled
    == showings.count(showing => not is_kept(showing, showings, places, min_showings))

  assembled = assembly.assemble(packets.read(content).packets)
  (groups, unlabeled) = group(assembled.showings, places, min_showings)
  names = groups.keys().sorted()
  pages = names.map(((magazine, label)) => {
    sources = groups[(magazine, label)]
    Page { magazine, label, sources, rows: mended_rows(assembled.showings, sources) }
  })

  prove every name, _ in groups { names.has(name) }
  prove every at, name in names { pages[at].sources == groups[name] }
  prove every _, sources in groups {
    any page in pages { page.sources == sources }
  }

  Edition { pages, unlabeled }
}

// A page that's kept has the same sources and rows as it would have with `min_showings` 1.
pub proof fn kept_pages_are_unchanged(content: [u8], places: Places, min_showings: MinShowings) {
  require edition_of(content, places, min_showings) returns _,
    edition_of(content, places, 1) returns _

  spec kept = edition_of(content, places, min_showings).pages
  spec whole = edition_of(content, places, 1).pages
  claim every page in kept { whole.has(page) }

  showings = assembly.assemble(packets.read(content).packets).showings
  prove every page in kept { whole.has(page) } by {
    // The page that has its first showing in the whole edition is the same page.
    first = page.sources[0] - 1
    prove is_kept(showings[first], showings, places, min_showings)
    prove every other in whole {
      if other.sources.has(first + 1) { other == page }
    } by {
      same_sources(page, other, showings, places)
    }
  }
}

proof fn same_sources(a: Page, b: Page, showings: [Showing], places: Places) {
  require a.magazine == b.magazine and a.label == b.label
  require are_sources(a.sources, showings, places, a.magazine, a.label.bytes)
  require are_sources(b.sources, showings, places, b.magazine, b.label.bytes)
  require has_all_of_its_showings(a, showings, places), has_all_of_its_showings(b, showings, places)
  claim a.sources == b.sources

  same_members_sorted(a.sources, b.sources, (x, y) => x < y)
}

// Every packet of that row that joined one of those showings, in the capture's order, of the first
// `end` packets.
spec fn copies_sent(
  stream: [Packet],
  showings: [Showing],
  sources: [Int],
  number: Int,
  end: Int,
) -> [Packet] {
  claim if sources.size == 0 { result.size == 0 }

  packet = stream.get(end - 1) else return []
  has_joined = any source in sources {
    showings.get(source - 1) is some(showing) and belongs_on(stream, end - 1, showing.header_at)
  }

  earlier = copies_sent(stream, showings, sources, number, end - 1)
  if has_joined and packet.row == number { earlier + [packet] } else { earlier }
}

// No copy in the capture is missed, and none from outside the page's showings has a say.
pub proof fn every_copy_takes_part(content: [u8], places: Places, min_showings: MinShowings) {
  require edition_of(content, places, min_showings) returns _

  spec stream = packets.read(content).packets
  spec showings = assembly.assemble(stream).showings
  spec pages = edition_of(content, places, min_showings).pages
  claim every page in pages {
    every row in page.rows {
      is_mended_from(
        row.mended,
        copies_sent(stream, showings, page.sources, row.number, stream.size),
      )
    }
  }

  headers = assembly.header_positions(stream)
  prove every at, showing in showings { showing.header_at == headers[at] }
  prove are_showings_of(showings, stream)
  prove every page in pages {
    every row in page.rows {
      identical(
        copies_of(showings, page.sources, row.number),
        copies_sent(stream, showings, page.sources, row.number, stream.size),
      )
    }
  } by {
    same_copies(stream, showings, page.sources, page.magazine, row.number)
  }
}

spec fn are_showings_of(showings: [Showing], stream: [Packet]) -> Bool {
  every at, showing in showings {
    showing.header_at < stream.size
      and is_header_in(stream[showing.header_at], showing.magazine)
      and has_every_copy(showing, stream, stream.size)
      and every earlier in 0..at { showings[earlier].header_at < showing.header_at }
  }
}

spec fn are_in_order_in(sources: [Int], showings: [Showing], magazine: Int) -> Bool {
  every at, source in sources {
    1 <= source <= showings.size
      and showings[source - 1].magazine == magazine
      and every earlier in 0..at { sources[earlier] < source }
  }
}

proof fn same_copies(
  stream: [Packet],
  showings: [Showing],
  sources: [Int],
  magazine: Int,
  number: RowNumber,
) {
  require are_showings_of(showings, stream), are_in_order_in(sources, showings, magazine)
  claim identical(
    copies_of(showings, sources, number),
    copies_sent(stream, showings, sources, number, stream.size),
  )

  if sources.size > 0 {
    same_copies(stream, showings, sources[..sources.size - 1], magazine, number)
    last_showing_comes_last(stream, showings, sources, magazine, number, stream.size)
  }
}

// Its header closes the magazine's earlier showings, so its copies follow all of theirs.
proof fn last_showing_comes_last(
  stream: [Packet],
  showings: [Showing],
  sources: [Int],
  magazine: Int,
  number: Int,
  end: Int,
) {
  require are_showings_of(showings, stream), are_in_order_in(sources, showings, magazine)
  require sources.size > 0 and 0 <= end <= stream.size
  claim identical(
    copies_sent(stream, showings, sources, number, end),
    copies_sent(stream, showings, sources[..sources.size - 1], number, end)
      + copies_on(stream, showings[sources[sources.size - 1] - 1].header_at, number, end),
  )

  if end > 0 {
    last_showing_comes_last(stream, showings, sources, magazine, number, end - 1)
  }
}
