// Turns a capture's bytes into the records that are saved for it. This is the whole of decoding, so
// its claims go from what was uploaded to what the database is sent.
import sql { Row }
import ./assembly { Showing, belongs_on, comes_before_any_header, copies_on, header_positions }
import ./packets { Magazine, Packet, RowNumber, RowText }

pub data PageRecord is Row { capture_id: Int, number: Int, magazine: Magazine }
pub data RowRecord is Row { capture_id: Int, page_number: Int, number: RowNumber, text: RowText }
pub data Counts { pages: Int, discarded_rows: Int, unreadable_packets: Int, trailing_bytes: Int }

// Other modules can get one only from `decode`, and can't change it.
pub type Records {
  pub readonly counts: Counts,
  pub readonly pages: List<PageRecord>,
  pub readonly rows: List<RowRecord>,
}

spec fn is_last_copy(stream: [Packet], at: Int, header_at: Int, end: Int) -> Bool {
  0 <= at < end <= stream.size and every later in at + 1..end {
    not (belongs_on(stream, later, header_at) and stream[later].row == stream[at].row)
  }
}

// Whether the packet at `at` is the last copy of its row on the page with this number.
spec fn ends_up_on(stream: [Packet], at: Int, page_number: Int) -> Bool {
  headers = header_positions(stream)
  1 <= page_number <= headers.size
    and belongs_on(stream, at, headers[page_number - 1])
    and is_last_copy(stream, at, headers[page_number - 1], stream.size)
}

spec fn is_record_of(row: RowRecord, packet: Packet) -> Bool {
  row.number == packet.row and row.text == packet.text
}

pub fn decode(capture_id: Int, content: [u8]) -> Records {
  spec stream = packets.read(content).packets
  spec headers = header_positions(stream)

  // There's a page for each header, numbered from 1 with no gaps, in that header's magazine.
  claim result.pages.size == headers.size and result.counts.pages == headers.size
  claim every index, page in result.pages {
    page.number == index + 1 and page.magazine == stream[headers[index]].magazine
  }

  // No row is lost, and none is made up, out of date or on the wrong page.
  claim every page_number in 1..headers.size + 1 {
    every at in 0..stream.size {
      if ends_up_on(stream, at, page_number) {
        any row in result.rows {
          row.page_number == page_number and is_record_of(row, stream[at])
        }
      }
    }
  }

  claim every row in result.rows {
    any at in 0..stream.size {
      ends_up_on(stream, at, row.page_number) and is_record_of(row, stream[at])
    }
  }

  // The database would refuse records that broke one of these, and the capture would wait forever.
  claim every row in result.rows { 1 <= row.page_number <= result.pages.size }
  claim every page in result.pages {
    any row in result.rows { row.page_number == page.number and row.number == 0 }
  }

  claim has_distinct_keys(result.rows)

  claim every page in result.pages { page.capture_id == capture_id }
  claim every row in result.rows { row.capture_id == capture_id }

  claim result.counts.discarded_rows
    == range_list(0, stream.size).count(at => comes_before_any_header(stream, at))
  claim result.counts.unreadable_packets == content.size / 42 - stream.size
  claim result.counts.trailing_bytes == content.size % 42

  reading = packets.read(content)
  assembled = assembly.assemble(reading.packets)
  prove every index, showing in assembled.showings { showing.header_at == headers[index] }
  prove every page_number in 1..headers.size + 1 {
    every at in 0..stream.size {
      if ends_up_on(stream, at, page_number) {
        showing = assembled.showings[page_number - 1]
        showing.rows.has(stream[at].row) and showing.copies(stream[at].row).last() == stream[at]
      }
    }
  } by {
    copies_end_with_the_last(stream, headers[page_number - 1], stream[at].row, stream.size)
  }

  prove every index, showing in assembled.showings {
    every number, copies in showing.rows {
      any at in 0..stream.size {
        ends_up_on(stream, at, index + 1)
          and stream[at].row == number
          and copies.last() == stream[at]
      }
    }
  } by {
    copies_end_with_the_last(stream, showing.header_at, number, stream.size)
  }

  Records {
    counts: Counts {
      pages: assembled.showings.size,
      discarded_rows: assembled.discarded_rows,
      unreadable_packets: reading.unreadable_packets,
      trailing_bytes: reading.trailing_bytes,
    },
    pages: page_records(capture_id, assembled.showings),
    rows: row_records(capture_id, assembled.showings),
  }
}

// A showing has every copy of a row, and its page keeps the one at the end of that list. That's the
// copy that `is_last_copy` describes.
proof fn copies_end_with_the_last(stream: [Packet], header_at: Int, number: Int, end: Int) {
  require 0 <= end <= stream.size

  spec copies = copies_on(stream, header_at, number, end)
  claim every at in 0..end {
    if belongs_on(stream, at, header_at)
        and stream[at].row == number
        and is_last_copy(stream, at, header_at, end) {
      copies.last() == stream[at]
    }
  }

  claim copies.size == 0 or any at in 0..end {
    belongs_on(stream, at, header_at)
      and stream[at].row == number
      and is_last_copy(stream, at, header_at, end)
  }

  if end > 0 { copies_end_with_the_last(stream, header_at, number, end - 1) }
}

fn page_records(capture_id: Int, showings: [Showing]) -> List<PageRecord> {
  List.filled_by(showings.size, index => {
    PageRecord { capture_id, number: index + 1, magazine: showings[index].magazine }
  })
}

spec fn has_distinct_keys(rows: [RowRecord]) -> Bool {
  every later in 0..rows.size {
    every earlier in 0..later {
      rows[earlier].page_number != rows[later].page_number
        or rows[earlier].number != rows[later].number
    }
  }
}

spec fn is_on(row: RowRecord, showings: [Showing]) -> Bool {
  1 <= row.page_number <= showings.size
    and showings[row.page_number - 1].copies(row.number).last() is some(packet)
    and packet.text == row.text
}

spec fn has_row(rows: [RowRecord], page_number: Int, number: Int) -> Bool {
  any row in rows { row.page_number == page_number and row.number == number }
}

fn row_records(capture_id: Int, showings: [Showing]) -> List<RowRecord> {
  claim every row in result { row.capture_id == capture_id and is_on(row, showings) }
  claim every index, showing in showings {
    every number, _ in showing.rows { has_row(result, index + 1, number) }
  }

  claim has_distinct_keys(result)

  var rows = List<RowRecord>()
  for index, showing in showings {
    for number, copies in showing.rows {
      invariant every row in rows {
        row.capture_id == capture_id
          and is_on(row, showings)
          and (row.page_number <= index
            or (row.page_number == index + 1 and not _rest.has(row.number)))
      }

      invariant every done in 0..index {
        every each, _ in showings[done].rows { has_row(rows, done + 1, each) }
      }

      // `_rest` is the showing's rows that are still to come. Each of the others has its record.
      invariant every each, _ in showing.rows { _rest.has(each) or has_row(rows, index + 1, each) }
      invariant has_distinct_keys(rows)

      latest = copies[copies.size - 1]
      rows.push(RowRecord { capture_id, page_number: index + 1, number, text: latest.text })
    }
  }

  rows
}
