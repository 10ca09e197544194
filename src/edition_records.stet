// Turns an edition into the records that are saved for it.
import sql { Row }
import ./collation { Edition }
import ./mending { Mended }
import ./packets { Magazine, RowNumber }

pub data PageRecord is Row {
  capture_id: Int,
  number: Int,
  magazine: Magazine,
  label: Text,
  sources: List<Int>,
}

pub data RowRecord is Row { capture_id: Int, page_number: Int, number: RowNumber, mended: Mended }

pub data Records { pages: List<PageRecord>, rows: List<RowRecord>, unlabeled: Int }

spec fn is_record_of(saved: RowRecord, row: collation.Row) -> Bool {
  saved.number == row.number and saved.mended == row.mended
}

pub fn of(capture_id: Int, edition: Edition) -> Records {
  claim result.unlabeled == edition.unlabeled and result.pages.size == edition.pages.size
  claim every at, page in edition.pages {
    saved = result.pages[at]
    saved.capture_id == capture_id
      and saved.number == at + 1
      and saved.magazine == page.magazine
      and saved.label == page.label
      and saved.sources == page.sources
  }

  // No row is lost, and none is made up or on the wrong page.
  claim every at, page in edition.pages {
    every row in page.rows {
      any saved in result.rows { saved.page_number == at + 1 and is_record_of(saved, row) }
    }
  }

  claim every saved in result.rows {
    saved.capture_id == capture_id
      and 1 <= saved.page_number <= edition.pages.size
      and any row in edition.pages[saved.page_number - 1].rows { is_record_of(saved, row) }
  }

  var pages = List<PageRecord>(), rows = List<RowRecord>()
  for at, page in edition.pages {
    pages.push(PageRecord {
      capture_id,
      number: at + 1,
      magazine: page.magazine,
      label: page.label,
      sources: page.sources,
    })

    rows.append(page.rows.map(row => {
      RowRecord { capture_id, page_number: at + 1, number: row.number, mended: row.mended }
    }))
  }

  Records { pages, rows, unlabeled: edition.unlabeled }
}
