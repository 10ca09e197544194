// The routes that browse a decoded capture's pages.
import error
import json { Json }
import sql { Row }
import server/db { Tx }
import server/http { SignedIn }
import server/owned
import server/row_ids { Id }
import server/verbs { Verbs }
import ./access { Bearer, Captures }
import ./captures
import ./packets { Magazine, RowText, header_row }
import ./page_routes { Filter }

pub fn add_routes(edit router: http.Router<Bearer>) {
  router.query("GET /captures/:id/pages", list)
  router.query("GET /captures/:id/pages/:number", show)
}

data ListedPage is Row { number: Int, magazine: Magazine }
data Heading is Json { number: Int, magazine: Magazine, header: RowText }

fn find_pages(
  caller: SignedIn<Bearer>,
  edit tx: Tx,
  id: Id<Captures>,
  filter: Filter,
  wanted: db.PageRequest,
) -> db.Page<ListedPage> {
  var pages = access.pages(caller.owner(), id.value)
  if filter.magazine is some(magazine) { pages = pages.where("magazine = {magazine}") }
  tx.page<ListedPage>(pages, "number", wanted)
}

// Every page has a header, so given page numbers in order, this returns one for each. Without the
// `between`, Postgres reads all of a new capture's rows to find them.
fn headers_of(
  caller: SignedIn<Bearer>,
  edit tx: Tx,
  id: Id<Captures>,
  pages: [Int],
) -> List<RowText> {
  if pages.is_empty() { return [] }
  tx.all<RowText>("""
    select text from {access.page_rows(caller.owner(), id.value)}
    where page_number between {pages[0]} and {pages[pages.size - 1]}
      and page_number = any({pages}) and number = {header_row}
    order by page_number
    """)
}

fn list(
  caller: SignedIn<Bearer>,
  edit tx: Tx,
  id: Id<Captures>,
  filter: Filter,
  paging: owned.Wanted<100>,
) -> db.Page<Heading> {
  // Each page that was found is listed, in order, with the header that was read for its number.
  claim before headers_of(_, _, _, numbers) {
    last find_pages returned listed and numbers == listed.items.map(page => page.number)
  }

  claim if succeeds {
    last find_pages returned listed
      and last headers_of returned texts
      and result.next == listed.next
      and result.items.size == listed.items.size
      and every at, heading in result.items {
        heading.number == listed.items[at].number
          and heading.magazine == listed.items[at].magazine
          and texts.get(at) == heading.header
      }
  }

  captures.check_decoded(caller, edit tx, id)
  found = find_pages(caller, edit tx, id, filter, paging.page())
  headers = headers_of(caller, edit tx, id, found.items.map(page => page.number))

  var items = List<Heading>()
  for at, page in found.items {
    items.push(Heading { number: page.number, magazine: page.magazine, header: headers[at] })
  }

  db.Page { items, next: found.next }
}

data PageRow is Json, Row { number: Int, text: RowText }
data WholePage is Json { number: Int, magazine: Magazine, rows: List<PageRow> }

fn show(caller: SignedIn<Bearer>, edit tx: Tx, id: Id<Captures>, number: Int) -> WholePage {
  captures.check_decoded(caller, edit tx, id)
  magazine = error.found(tx.one<Magazine>("""
    select magazine from {access.pages(caller.owner(), id.value)} where number = {number}
    """))
  rows = tx.all<PageRow>("""
    select number, text from {access.page_rows(caller.owner(), id.value)}
    where page_number = {number} order by number
    """)
  WholePage { number, magazine, rows }
}
