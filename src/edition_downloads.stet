// Downloads an edition as a spreadsheet, with a line for each mended row.
import csv
import sql { Row }
import server/auth { Owner }
import server/db { Tx }
import server/http { SignedIn }
import server/row_ids { Id }
import server/sheets
import server/verbs { Verbs }
import ./access { Bearer, Captures }
import ./editions
import ./mending { Mended }
import ./packets { Magazine, RowNumber }
import ./page_routes { Wanted }

pub fn add_routes(edit router: http.Router<Bearer>) {
  router.with(page_routes.download_options, group => {
    group.query("GET /captures/:id/edition/pages.csv", download)
  })
}

data Labeled is Row { magazine: Magazine, label: Text }
data Line is Row { page: Int, row: RowNumber, mended: Mended }

// Pages are numbered from 1 with no gaps, so page n is at n - 1.
fn pages_of(archivist: Owner, edit tx: Tx, capture_id: Int) -> List<Labeled> {
  tx.all<Labeled>(
    "select magazine, label from {access.edition_pages(archivist, capture_id)} order by number"
  )
}

fn lines_of(archivist: Owner, edit tx: Tx, capture_id: Int) -> List<Line> {
  tx.all<Line>("""
    select page_number as page, number as row, text, copies, used, lost
    from {access.edition_rows(archivist, capture_id)} order by page_number, number
    """)
}

spec fn are_cells_of(cells: [Text], line: Line, pages: [Labeled]) -> Bool {
  cells.size == 8
    and 1 <= line.page <= pages.size
    and cells[0] == signed_decimal(line.page)
    and cells[1] == signed_decimal(pages[line.page - 1].magazine)
    and cells[2] == pages[line.page - 1].label
    and cells[3] == signed_decimal(line.row)
    and cells[4] == line.mended.text
    and cells[5] == signed_decimal(line.mended.copies)
    and cells[6] == signed_decimal(line.mended.used)
    and cells[7] == signed_decimal(line.mended.lost)
}

fn sheet_of(lines: [Line], pages: [Labeled], is_exact: Bool) -> csv.Writer {
  // After the heading, each line is written once, in order, and none is left out.
  claim before csv.Writer.write_row(_, cells) {
    written = csv.Writer.write_row.calls.size
    written == 0 or (written <= lines.size and are_cells_of(cells, lines[written - 1], pages))
  }

  claim if succeeds { csv.Writer.write_row.calls.size == 1 + lines.size }
  claim before csv.Writer.write_row(sheet, _) { sheet.escapes_formulas() == not is_exact }

  var sheet = if is_exact {
    csv.Writer.for_programs(',')
  } else {
    csv.Writer.for_people(',', [:general, :general, :words, :general, :words])
  }

  sheet.write_row(["page", "magazine", "label", "row", "text", "copies", "used", "lost"])
  for at, line in lines {
    Labeled { magazine, label } = pages[line.page - 1]
    Mended { text, copies, used, lost } = line.mended
    sheet.write_row([
      "{line.page}",
      "{magazine}",
      label,
      "{line.row}",
      text,
      "{copies}",
      "{used}",
      "{lost}",
    ])
    page_routes.let_others_run(at)
  }

  sheet
}

fn download(
  caller: SignedIn<Bearer>,
  edit tx: Tx,
  id: Id<Captures>,
  wanted: Wanted,
) -> http.Response {
  // The sheet is made from all that was read of this edition.
  claim before sheet_of(given_lines, given_pages, is_exact) {
    is_exact == wanted.exact
      and last lines_of(capture_id: id.value) returned found_lines
      and found_lines == given_lines
      and last pages_of(capture_id: id.value) returned found_pages
      and found_pages == given_pages
  }

  claim before sheets.download(_, sheet) { last sheet_of returned made and identical(sheet, made) }
  claim if succeeds {
    last sheets.download returned sent and identical(result, sent)
  }

  editions.check_ready(caller, edit tx, id)
  pages = pages_of(caller.owner(), edit tx, id.value)
  lines = lines_of(caller.owner(), edit tx, id.value)
  sheets.download("capture-{id.value}-edition.csv", sheet_of(lines, pages, wanted.exact))
}
