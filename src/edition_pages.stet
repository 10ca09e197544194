// The routes that browse a ready edition's pages.
import error
import format
import json { Json }
import sql { Row }
import server/db { Tx }
import server/http { SignedIn }
import server/owned
import server/row_ids { Id }
import server/verbs { Verbs }
import ./access { Bearer, Captures }
import ./editions
import ./packets { Magazine, RowText }
import ./page_routes { Filter }

pub fn add_routes(edit router: http.Router<Bearer>) {
  router.query("GET /captures/:id/edition/pages", list)

  // On a slow machine, a page with 238,095 sources comes near the usual limit of 250 ms.
  router.with(http.Options { cpu: 10s }, group => {
    group.query("GET /captures/:id/edition/pages/:number", show)
  })
}

data Heading is Json, Row { number: Int, magazine: Magazine, label: Text, showings: Int }

fn list(
  caller: SignedIn<Bearer>,
  edit tx: Tx,
  id: Id<Captures>,
  filter: Filter,
  paging: owned.Wanted<100>,
) -> db.Page<Heading> {
  editions.check_ready(caller, edit tx, id)
  var wanted = access.edition_pages(caller.owner(), id.value)
  if filter.magazine is some(magazine) { wanted = wanted.where("magazine = {magazine}") }
  tx.page<Heading>(wanted, "number", paging.page())
}

data FoundPage is Row { heading: Heading, sources: List<Int> }
data PageRow is Json, Row { number: Int, text: RowText, copies: Int, used: Int, lost: Int }
data WholePage is Json { heading: format.Flat<Heading>, rows: List<PageRow>, sources: List<Int> }

fn show(caller: SignedIn<Bearer>, edit tx: Tx, id: Id<Captures>, number: Int) -> WholePage {
  editions.check_ready(caller, edit tx, id)
  page = error.found(tx.one<FoundPage>("""
    select number, magazine, label, showings, sources
    from {access.edition_pages(caller.owner(), id.value)} where number = {number}
    """))
  rows = tx.all<PageRow>("""
    select number, text, copies, used, lost from {access.edition_rows(caller.owner(), id.value)}
    where page_number = {number} order by number
    """)
  WholePage { heading: format.Flat(page.heading), rows, sources: page.sources }
}
