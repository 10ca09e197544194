// Gathers a capture's showings into an edition, which has each real page once.
import json { Json }
import ./assembly
import ./mending { Mended }
import ./packets { Magazine, Packet, RowNumber, header_row, row_width }

type Showing = assembly.Page

// The first and last places in a header that tell pages apart, counted from 1.
pub type Place = Int where 1 <= it <= row_width
pub data Places { from: Place, to: Place } where from <= to
pub Places is Json

pub data Row { number: RowNumber, mended: Mended }

// `sources` has its showings' page numbers in the capture, which count from 1.
pub data Page { magazine: Magazine, label: Text, sources: List<Int>, rows: List<Row> }

// The pages are in order of magazine and then label.
pub data Edition { pages: List<Page>, unlabeled: Int }

// Returns none if any byte of it is unreadable.
fn label_of(showing: Showing, places: Places) -> Text? {
  header = showing.rows[header_row]
  if header.is_readable[places.from - 1..places.to].has(false) { return none }
  copy header.text[places.from - 1..places.to]
}

fn mended_rows(showings: [Showing], sources: [Int]) -> List<Row> {
  sent = sources.flat_map(source => showings[source - 1].rows.values())
  var rows = List<Row>()
  for number, copies in sent.group_by(packet => packet.row) {
    if copies.size * 2 >= sources.size { rows.push(Row { number, mended: mending.mend(copies) }) }
  }

  rows.sort_by(row => row.number)
  rows
}

fn collate(showings: [Showing], places: Places) -> Edition {
  var groups = Map<(Magazine, Text), List<Int>>(), unlabeled = 0
  for at, showing in showings {
    match label_of(showing, places) {
      some(label) => groups.get_or_insert((showing.magazine, label), []).push(at + 1)
      none => unlabeled += 1
    }
  }

  var pages = List<Page>()
  for (magazine, label), sources in groups {
    pages.push(Page { magazine, label, sources, rows: mended_rows(showings, sources) })
  }

  pages.sort_by(page => (page.magazine, page.label[..]))
  Edition { pages, unlabeled }
}

// This starts again from the capture's bytes, since its saved rows don't say which were unreadable.
pub fn edition_of(content: [u8], places: Places) -> Edition {
  collate(assembly.assemble(packets.read(content).packets).pages, places)
}
