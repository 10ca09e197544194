// Downloads a capture's pages as a spreadsheet, with a line for each row of text.
import csv
import sql { Row }
import server/auth { Owner }
import server/db { Tx }
import server/http { SignedIn }
import server/row_ids { Id }
import server/sheets
import server/verbs { Verbs }
import ./access { Bearer, Captures }
import ./capture_records
import ./captures
import ./packets { Magazine, RowNumber, RowText }
import ./page_routes { Wanted }

pub fn add_routes(edit router: http.Router<Bearer>) {
  router.with(page_routes.download_options, group => {
    group.query("GET /captures/:id/pages.csv", download)
  })
}

data Line is Row { page: Int, row: RowNumber, text: RowText }

// Pages are numbered from 1 with no gaps, so page n's magazine is at n - 1.
fn magazines_of(archivist: Owner, edit tx: Tx, capture_id: Int) -> List<Magazine> {
  tx.all<Magazine>("select magazine from {access.pages(archivist, capture_id)} order by number")
}

fn lines_of(archivist: Owner, edit tx: Tx, capture_id: Int) -> List<Line> {
  tx.all<Line>("""
    select page_number as page, number as row, text
    from {access.page_rows(archivist, capture_id)} order by page_number, number
    """)
}

// If the database gives back what the job saved, then matching by position is sound: each line has
// the magazine, the row number and the text of one packet in the upload.
pub proof fn each_line_was_broadcast(capture_id: Int, content: [u8]) {
  spec saved = capture_records.decode(capture_id, content)
  spec magazines = saved.pages.map(page => page.magazine)
  claim every row in saved.rows {
    1 <= row.page_number <= magazines.size and any packet in packets.read(content).packets {
      packet.magazine == magazines[row.page_number - 1]
        and packet.row == row.number
        and packet.text == row.text
    }
  }
}

spec fn are_cells_of(cells: [Text], line: Line, magazines: [Magazine]) -> Bool {
  cells.size == 4
    and 1 <= line.page <= magazines.size
    and cells[0] == signed_decimal(line.page)
    and cells[1] == signed_decimal(magazines[line.page - 1])
    and cells[2] == signed_decimal(line.row)
    and cells[3] == line.text
}

fn sheet_of(lines: [Line], magazines: [Magazine], is_exact: Bool) -> csv.Writer {
  // After the heading, each line is written once, in order, and none is left out.
  claim before csv.Writer.write_row(_, cells) {
    written = csv.Writer.write_row.calls.size
    written == 0 or (written <= lines.size and are_cells_of(cells, lines[written - 1], magazines))
  }

  claim if succeeds { csv.Writer.write_row.calls.size == 1 + lines.size }
  claim before csv.Writer.write_row(sheet, _) { sheet.escapes_formulas() == not is_exact }

  var sheet = if is_exact {
    csv.Writer.for_programs(',')
  } else {
    csv.Writer.for_people(',', [:general, :general, :general, :words])
  }

  sheet.write_row(["page", "magazine", "row", "text"])
  for at, line in lines {
    sheet.write_row(["{line.page}", "{magazines[line.page - 1]}", "{line.row}", line.text])
    page_routes.let_others_run(at)
  }

  sheet
}

fn download(
  caller: SignedIn<Bearer>,
  edit tx: Tx,
  id: Id<Captures>,
  wanted: Wanted,
) -> http.Response {
  // The sheet is made from all that was read of this capture.
  claim before sheet_of(given_lines, given_magazines, is_exact) {
    is_exact == wanted.exact
      and last lines_of(capture_id: id.value) returned found_lines
      and found_lines == given_lines
      and last magazines_of(capture_id: id.value) returned found_magazines
      and found_magazines == given_magazines
  }

  claim before sheets.download(_, sheet) { last sheet_of returned made and identical(sheet, made) }
  claim if succeeds {
    last sheets.download returned sent and identical(result, sent)
  }

  captures.check_decoded(caller, edit tx, id)
  magazines = magazines_of(caller.owner(), edit tx, id.value)
  lines = lines_of(caller.owner(), edit tx, id.value)
  sheets.download("capture-{id.value}.csv", sheet_of(lines, magazines, wanted.exact))
}
