// Downloads a capture's pages as a spreadsheet, with a line for each row of text.
import csv
import error
import sql { Row }
import tasks
import server/db { Tx }
import server/http { SignedIn }
import server/row_ids { Id }
import server/sheets
import server/verbs { Verbs }
import ./access { Captures }
import ./captures
import ./packets { Magazine, RowNumber, RowText }

pub fn add_routes(edit router: http.Router<Text>) {
  // The largest capture's rows are read in one stretch of about 100 ms, which on a slow or busy
  // machine passes the usual limit of 250 ms.
  router.with(http.Options { priority: :low, cpu: 10s }, group => {
    group.query("GET /captures/:id/pages.csv", download)
  })
}

// A row such as "=====" would run as a formula in a spreadsheet, so it gets a ' in front, unless
// the caller asks for the exact text.
data Wanted is http.Query { exact: Bool = false }

data Line is Row { page: Int, row: RowNumber, text: RowText }

fn download(
  caller: SignedIn<Text>,
  edit tx: Tx,
  id: Id<Captures>,
  wanted: Wanted,
) -> http.Response {
  captures.check_decoded(caller, edit tx, id)

  // Pages are numbered from 1 with no gaps, so page n's magazine is at n - 1.
  magazines = tx.all<Magazine>(
    "select magazine from {access.pages(caller.owner(), id.value)} order by number"
  )
  lines = tx.all<Line>("""
    select page_number as page, number as row, text
    from {access.page_rows(caller.owner(), id.value)} order by page_number, number
    """)

  var sheet = if wanted.exact {
    csv.Writer.for_programs(',')
  } else {
    csv.Writer.for_people(',', [:general, :general, :general, :words])
  }

  sheet.write_row(["page", "magazine", "row", "text"])
  for batch in lines.chunks(1_000) {
    for line in batch {
      sheet.write_row(["{line.page}", "{magazines[line.page - 1]}", "{line.row}", line.text])
    }

    // A large sheet would otherwise hold up the core's other requests.
    if not tasks.yield_now() { fail error.unavailable("the download was canceled") }
  }

  sheets.download("capture-{id.value}.csv", sheet)
}
