// Turns an edition into the records that are saved for it.
import sql { Row }
import ./collation { Edition }
import ./mending { Mended }
import ./packets { Magazine, RowNumber }

pub data PageRecord is Row {
  capture_id: Int,
  number: Int,
  magazine: Magazine,
  label: Text,
  sources: List<Int>,
}

pub data RowRecord is Row { capture_id: Int, page_number: Int, number: RowNumber, mended: Mended }

pub data Records { pages: List<PageRecord>, rows: List<RowRecord>, unlabeled: Int }

pub fn of(capture_id: Int, edition: Edition) -> Records {
  var pages = List<PageRecord>(), rows = List<RowRecord>()
  for at, page in edition.pages {
    pages.push(PageRecord {
      capture_id,
      number: at + 1,
      magazine: page.magazine,
      label: page.label,
      sources: page.sources,
    })

    rows.append(page.rows.map(row => {
      RowRecord { capture_id, page_number: at + 1, number: row.number, mended: row.mended }
    }))
  }

  Records { pages, rows, unlabeled: edition.unlabeled }
}
