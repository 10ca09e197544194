// The background job that decodes a capture. It's added in the upload's transaction, and removed in
// the one that saves the pages, so a crash can neither lose it nor leave it half done.
import json { Json }
import sql { Row }
import tasks
import server/auth { Owner }
import server/db { Tx }
import server/jobs
import server/jobs_sql
import ./access
import ./assembly { Assembly }
import ./packets { RowText }

data ToDecode { capture_id: Int }
ToDecode is Json { is_saved = true }

data Decodings {}

Decodings is jobs_sql.Queue<Owner> {
  name = "decodings"
  Value = ToDecode
}

pub fn schedule(edit tx: Tx, archivist: Owner, capture_id: Int) {
  Decodings {}.add(edit tx, archivist, ToDecode { capture_id })
}

pub fn run() {
  // Any bytes can be decoded, so a failure is never the capture's fault, and is worth another try.
  options = jobs.Options { give_up: :not_ever, max_concurrent: 2, max_concurrent_per_owner: 1 }
  Decodings {}.run(:exact, decode, save, options)
}

data Decoded { assembly: Assembly, unreadable_packets: Int, trailing_bytes: Int }

// Returns none if the capture has been deleted.
fn decode(archivist: Owner, job: jobs.Job<ToDecode>) -> Decoded? {
  content = try db.one<List<u8>>(
    "select content from {access.captures(archivist)} where id = {job.value.capture_id}"
  )
  reading = packets.read(content)
  Decoded {
    assembly: assembly.assemble(reading.packets),
    unreadable_packets: reading.unreadable_packets,
    trailing_bytes: reading.trailing_bytes,
  }
}

data NewPage is Row { capture_id: Int, number: Int, magazine: Int }
data NewRow is Row { capture_id: Int, page_number: Int, number: Int, text: RowText }

fn save(archivist: Owner, edit tx: Tx, job: ToDecode, answer: Decoded?) {
  decoded = answer else return
  capture_id = job.capture_id

  // This comes first because it locks the capture, so that a deletion waits for the pages.
  updated = tx.execute_and_count("""
    update {access.captures(archivist)}
    set decoded_at = now(),
      pages = {decoded.assembly.pages.size},
      discarded_rows = {decoded.assembly.discarded_rows},
      unreadable_packets = {decoded.unreadable_packets},
      trailing_bytes = {decoded.trailing_bytes}
    where id = {capture_id}
    """)
  if updated == 0 { return }  // It was deleted while it was being decoded.

  var pages = List<NewPage>(), rows = List<NewRow>()
  for index, page in decoded.assembly.pages {
    page_number = index + 1
    pages.push(NewPage { capture_id, number: page_number, magazine: page.magazine })
    for number, text in page.rows { rows.push(NewRow { capture_id, page_number, number, text }) }
  }

  _ = tx.insert_all(access.pages_to_save(archivist), pages)
  _ = tx.insert_all(access.page_rows_to_save(archivist), rows)
}
