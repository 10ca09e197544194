// Downloads an edition as a spreadsheet, with a line for each mended row.
import csv
import sql { Row }
import server/auth { Owner }
import server/db { Tx }
import server/http { SignedIn }
import server/row_ids { Id }
import server/sheets
import server/verbs { Verbs }
import ./access { Bearer, Captures }
import ./downloads { Wanted }
import ./editions
import ./mending { Mended }
import ./packets { Magazine, RowNumber }

pub fn add_routes(edit router: http.Router<Bearer>) {
  router.with(downloads.options, group => {
    group.query("GET /captures/:id/edition/pages.csv", download)
  })
}

data Labeled is Row { magazine: Magazine, label: Text }
data Line is Row { page: Int, row: RowNumber, mended: Mended }

// Pages are numbered from 1 with no gaps, so page n is at n - 1.
fn pages_of(archivist: Owner, edit tx: Tx, capture_id: Int) -> List<Labeled> {
  tx.all<Labeled>(
    "select magazine, label from {access.edition_pages(archivist, capture_id)} order by number"
  )
}

fn lines_of(archivist: Owner, edit tx: Tx, capture_id: Int) -> List<Line> {
  tx.all<Line>("""
    select page_number as page, number as row, text, copies, used, lost
    from {access.edition_rows(archivist, capture_id)} order by page_number, number
    """)
}

fn sheet_of(lines: [Line], pages: [Labeled], is_exact: Bool) -> csv.Writer {
  var sheet = if is_exact {
    csv.Writer.for_programs(',')
  } else {
    csv.Writer.for_people(',', [:general, :general, :words, :general, :words])
  }

  sheet.write_row(["page", "magazine", "label", "row", "text", "copies", "used", "lost"])
  for at, line in lines {
    Labeled { magazine, label } = pages[line.page - 1]
    Mended { text, copies, used, lost } = line.mended
    sheet.write_row([
      "{line.page}",
      "{magazine}",
      label,
      "{line.row}",
      text,
      "{copies}",
      "{used}",
      "{lost}",
    ])
    downloads.let_others_run(at)
  }

  sheet
}

fn download(
  caller: SignedIn<Bearer>,
  edit tx: Tx,
  id: Id<Captures>,
  wanted: Wanted,
) -> http.Response {
  editions.check_ready(caller, edit tx, id)
  pages = pages_of(caller.owner(), edit tx, id.value)
  lines = lines_of(caller.owner(), edit tx, id.value)
  sheets.download("capture-{id.value}-edition.csv", sheet_of(lines, pages, wanted.exact))
}
