// The routes that browse a decoded capture's pages.
import error
import json { Json }
import sql { Row }
import server/db { Tx }
import server/http { SignedIn }
import server/owned
import server/row_ids { Id }
import server/verbs { Verbs }
import ./access { Captures }
import ./captures
import ./packets { Magazine, RowText, header_row }

pub fn add_routes(edit router: http.Router<Text>) {
  router.query("GET /captures/:id/pages", list)
  router.query("GET /captures/:id/pages/:number", show)
}

data Heading is Json, Row { number: Int, magazine: Magazine, header: RowText }

fn headings(caller: SignedIn<Text>, id: Id<Captures>) -> sql.Rows<Heading> {
  """
    select page.number, page.magazine, page_row.text as header
    from {access.pages(caller.owner())}
    join {access.page_rows(caller.owner())}
      on page_row.capture_id = page.capture_id and page_row.page_number = page.number
    where page.capture_id = {id} and page_row.number = {header_row}
    """
}

data Filter is http.Query { magazine: Magazine? = none }

fn list(
  caller: SignedIn<Text>,
  edit tx: Tx,
  id: Id<Captures>,
  filter: Filter,
  paging: owned.Wanted<100>,
) -> db.Page<Heading> {
  captures.check_decoded(caller, edit tx, id)
  var found = headings(caller, id)
  if filter.magazine is some(magazine) { found = found.where("magazine = {magazine}") }
  tx.page<Heading>(found, "number", paging.page())
}

data PageRow is Json, Row { number: Int, text: RowText }
data WholePage is Json { number: Int, magazine: Magazine, rows: List<PageRow> }

fn show(caller: SignedIn<Text>, edit tx: Tx, id: Id<Captures>, number: Int) -> WholePage {
  captures.check_decoded(caller, edit tx, id)
  magazine = error.found(tx.one<Magazine>("""
    select magazine from {access.pages(caller.owner())}
    where capture_id = {id} and number = {number}
    """))
  rows = tx.all<PageRow>("""
    select number, text from {access.page_rows(caller.owner())}
    where capture_id = {id} and page_number = {number} order by number
    """)
  WholePage { number, magazine, rows }
}
