// Gathers a capture's showings into an edition, which has each real page once. This file has the
// code. collation_terms.stet defines the terms in its claims, and collation_proofs.stet has what
// follows from those claims.
part collation_terms, collation_proofs

import json { Json }
import ./assembly { Showing, belongs_on, copies_on, has_every_copy, is_header_in }
import ./mending { Mended, is_mended_from }
import ./packets { Magazine, Packet, RowNumber, header_row, row_width }

// The first and last places in a header that tell pages apart, counted from 1.
pub type Place = Int where 1 <= it <= row_width
pub data Places { from: Place, to: Place } where from <= to
pub Places is Json

// How often a label has to be shown in its magazine, or else it's taken to be misread.
pub type MinShowings = Int where 1 <= it <= 1_000_000

pub data Row { number: RowNumber, mended: Mended }

// `sources` has its showings' page numbers in the capture, which count from 1.
pub data Page { magazine: Magazine, label: Text, sources: List<Int>, rows: List<Row> }

pub data Edition { pages: List<Page>, unlabeled: Int }

// This starts again from the capture's bytes, since its saved rows don't say which were unreadable.
pub fn edition_of(content: [u8], places: Places, min_showings: MinShowings) -> Edition {
  spec showings = assembly.assemble(packets.read(content).packets).showings

  // Each page has showings of one magazine and label, and rows that are mended from theirs.
  claim every page in result.pages {
    are_sources(page.sources, showings, places, page.magazine, page.label.bytes)
      and are_rows_of(page.rows, showings, page.sources)
  }

  // No page has too few showings, and none lacks any of its own.
  claim every page in result.pages {
    page.sources.size >= min_showings
      and page.sources.size == times_shown(showings, places, page.magazine, page.label.bytes)
      and has_all_of_its_showings(page, showings, places)
  }

  // A page's rows depend on nothing but its showings.
  claim every page in result.pages { page.rows == mended_rows(showings, page.sources) }

  // Pages are in order of magazine and then label.
  claim every later, page in result.pages {
    every earlier in result.pages[..later] {
      (earlier.magazine, earlier.label) < (page.magazine, page.label)
    }
  }

  // No showing is lost, and none is used twice.
  claim every at, showing in showings {
    is_kept(showing, showings, places, min_showings)
      == any page in result.pages { page.sources.has(at + 1) }
  }

  claim every later, page in result.pages {
    every earlier in result.pages[..later] {
      every source in page.sources { not earlier.sources.has(source) }
    }
  }

  claim result.unlabeled
    == showings.count(showing => not is_kept(showing, showings, places, min_showings))

  assembled = assembly.assemble(packets.read(content).packets)
  (groups, unlabeled) = group(assembled.showings, places, min_showings)
  names = groups.keys().sorted()
  pages = names.map(((magazine, label)) => {
    sources = groups[(magazine, label)]
    Page { magazine, label, sources, rows: mended_rows(assembled.showings, sources) }
  })

  // The pages are in order because their names are, and each group has become a page.
  prove every later, name in names {
    every earlier in 0..later { names[earlier] < name }
  }

  prove every name, _ in groups { names.has(name) }
  prove every at, name in names {
    pages[at].magazine == name.0 and pages[at].label == name.1 and pages[at].sources == groups[name]
  }

  prove every _, sources in groups {
    any page in pages { page.sources == sources }
  }

  Edition { pages, unlabeled }
}

// Returns the sources for each magazine and label that's shown often enough, and how many showings
// are left out.
fn group(
  showings: [Showing],
  places: Places,
  min_showings: MinShowings,
) -> (Map<(Magazine, Text), List<Int>>, Int) {
  claim every key, sources in result.0 {
    are_sources(sources, showings, places, key.0, key.1.bytes)
  }

  claim every key, sources in result.0 {
    min_showings <= sources.size == times_shown(showings, places, key.0, key.1.bytes)
  }

  claim every at, showing in showings {
    if is_kept(showing, showings, places, min_showings) {
      any _, sources in result.0 { sources.has(at + 1) }
    }
  }

  claim result.1 == showings.count(showing => not is_kept(showing, showings, places, min_showings))

  counts = count_labels(showings, places)
  var groups = Map<(Magazine, Text), List<Int>>(), unlabeled = 0
  for at, showing in showings {
    invariant every key, sources in groups {
      are_sources(sources, showings, places, key.0, key.1.bytes)
        and every source in sources { source <= at }
    }

    invariant every key: (Magazine, Text) {
      if times_shown(showings, places, key.0, key.1.bytes) >= min_showings {
        (groups.get(key)?.size else 0) == times_shown(showings[..at], places, key.0, key.1.bytes)
      } else {
        not groups.has(key)
      }
    }

    invariant every done in 0..at {
      if is_kept(showings[done], showings, places, min_showings) {
        any _, sources in groups { sources.has(done + 1) }
      }
    }

    match label_of(showing, places) {
      some(label) if counts[(showing.magazine, label)] >= min_showings =>
        groups.get_or_insert((showing.magazine, label), []).push(at + 1)
      else => unlabeled += 1
    }
  }

  (groups, unlabeled)
}

// Returns how many showings have each magazine and label.
fn count_labels(showings: [Showing], places: Places) -> Map<(Magazine, Text), Int> {
  claim every key: (Magazine, Text) {
    (result.get(key) else 0) == times_shown(showings, places, key.0, key.1.bytes)
  }

  var counts = Map<(Magazine, Text), Int>()
  for at, showing in showings {
    invariant every key: (Magazine, Text) {
      (counts.get(key) else 0) == times_shown(showings[..at], places, key.0, key.1.bytes)
    }

    if label_of(showing, places) is some(label) { counts.increment((showing.magazine, label)) }
  }

  counts
}

// Returns none if any byte of it is unreadable.
fn label_of(showing: Showing, places: Places) -> Text? {
  claim (result is not none) == (label_in(showing, places) is not none)
  claim if result is some(label) { has_label(showing, places, label.bytes) }

  [header] = showing.rows[header_row] else panic("a second header opens another showing")
  if header.is_readable[places.from - 1..places.to].has(false) { return none }
  copy header.text[places.from - 1..places.to]
}

fn mended_rows(showings: [Showing], sources: [Int]) -> List<Row> {
  claim are_rows_of(result, showings, sources)

  var rows = List<Row>()
  for number in 0..128 {
    invariant every row in rows {
      row.number < number and is_mended_from(row.mended, copies_of(showings, sources, row.number))
    }

    having = sources.count(source => showings[source - 1].rows.has(number))
    if having * 2 < sources.size { continue }
    copies = sources.flat_map(source => showings[source - 1].rows.get(number) else [])
    rows.push(Row { number, mended: mending.mend(copies) })
  }

  rows
}
