// The terms in collation.stet's claims. They're written apart from the code that they check, and
// never run.
part of collation

// ## Labels

// Those places of its header, or none if any of them is unreadable.
spec fn label_in(showing: Showing, places: Places) -> [u8]? {
  header = try showing.copies(0).last()
  is_readable = every place in places.from..places.to + 1 { header.is_readable[place - 1] }
  if is_readable { header.text.bytes[places.from - 1..places.to] } else { none }
}

spec fn has_label(showing: Showing, places: Places, label: [u8]) -> Bool {
  label_in(showing, places) is some(own) and own == label
}

spec fn times_shown(showings: [Showing], places: Places, magazine: Int, label: [u8]) -> Int {
  showings.count(showing => showing.magazine == magazine and has_label(showing, places, label))
}

// Whether its label is readable, and enough showings in its magazine have that label.
spec fn is_kept(showing: Showing, showings: [Showing], places: Places, min_showings: Int) -> Bool {
  label_in(showing, places) is some(label)
    and min_showings <= times_shown(showings, places, showing.magazine, label)
}

// ## A page's showings

// Whether `sources` has only showings with this magazine and label, in order, and at least one.
spec fn are_sources(
  sources: [Int],
  showings: [Showing],
  places: Places,
  magazine: Int,
  label: [u8],
) -> Bool {
  sources.size > 0
    and every source in sources {
      1 <= source <= showings.size
        and showings[source - 1].magazine == magazine
        and has_label(showings[source - 1], places, label)
    }
    and every at in 1..sources.size { sources[at - 1] < sources[at] }
}

spec fn has_all_of_its_showings(page: Page, showings: [Showing], places: Places) -> Bool {
  every at, showing in showings {
    page.sources.has(at + 1)
      == (showing.magazine == page.magazine and has_label(showing, places, page.label.bytes))
  }
}

// ## A page's rows

spec fn copies_of(showings: [Showing], sources: [Int], number: Int) -> [Packet] {
  sources.flat_map(source => showings.get(source - 1)?.rows.get(number) else [])
}

spec fn half_have(showings: [Showing], sources: [Int], number: Int) -> Bool {
  sources.count(source => showings.get(source - 1)?.rows.get(number) is not none) * 2
    >= sources.size
}

// Whether these are just the rows that at least half of those showings have, in order, and each is
// mended from its own copies.
spec fn are_rows_of(rows: [Row], showings: [Showing], sources: [Int]) -> Bool {
  every number in 0..128 {
    (any row in rows { row.number == number }) == half_have(showings, sources, number)
  }
    and every row in rows {
      is_mended_from(row.mended, copies_of(showings, sources, row.number))
    }
    and every at in 1..rows.size { rows[at - 1].number < rows[at].number }
}
