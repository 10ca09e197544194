// The background job that decodes a capture. It's added in the upload's transaction, and removed
// after the one that saves the pages, so a crash can neither lose it nor leave it half done.
import json { Json }
import sql
import server/auth { Owner }
import server/db { Tx }
import server/jobs
import server/jobs_sql
import ./access { PageRows, Pages }
import ./background
import ./capture_records { Counts, PageRecord, Records, RowRecord }

data ToDecode { capture_id: Int }
ToDecode is Json { is_saved = true }

data Decodings {}

Decodings is jobs_sql.Queue<Owner> {
  name = "decodings"
  Value = ToDecode
}

pub fn schedule(edit tx: Tx, archivist: Owner, capture_id: Int) {
  Decodings {}.add(edit tx, archivist, ToDecode { capture_id })
}

pub fn run() {
  Decodings {}.run_calls(:exact, decode_and_save, background.options)
}

// This has its own transaction, since the one that `Queue.run` gives a save ends after 30 seconds,
// which a slow database may never meet.
fn decode_and_save(archivist: Owner, job: jobs.Job<ToDecode>) {
  // What's saved is what was decoded from this job's capture.
  claim before background.content_of(_, capture_id) { capture_id == job.value.capture_id }
  claim before save(_, _, given, records) {
    given == job.value and any background.content_of(_, capture_id) returned some(bytes) {
      capture_id == given.capture_id and records == capture_records.decode(capture_id, bytes)
    }
  }

  // The job ends only once that has been committed, unless the capture has been deleted.
  claim if succeeds {
    background.content_of returned none or (save returned _ and db.transaction returned _)
  }

  claim never uses db.Db.write except [save, db.transaction]

  content = background.content_of(archivist, job.value.capture_id) else return
  decoded = capture_records.decode(job.value.capture_id, content)
  db.transaction(tx => save(archivist, edit tx, job.value, decoded))
}

// Returns false if the capture has been deleted, or an earlier try saved it and was then cut short.
fn mark_decoded(archivist: Owner, edit tx: Tx, capture_id: Int, counts: Counts) -> Bool {
  updated = tx.execute_and_count("""
    update {access.captures(archivist)}
    set decoded_at = now(),
      pages = {counts.pages},
      discarded_rows = {counts.discarded_rows},
      unreadable_packets = {counts.unreadable_packets},
      trailing_bytes = {counts.trailing_bytes}
    where id = {capture_id} and decoded_at is null
    """)
  updated > 0
}

fn save(archivist: Owner, edit tx: Tx, job: ToDecode, decoded: Records) {
  // It saves what was decoded, and nothing else.
  claim never uses db.Db.write except [mark_decoded, Tx.insert_all]
  claim Tx.insert_all.calls.size <= 2
  claim before mark_decoded(_, _, capture_id, counts) {
    capture_id == job.capture_id and counts == decoded.counts
  }

  claim before Tx.insert_all<Pages, sql.OneOwner, PageRecord>(_, _, items, _) {
    mark_decoded returned true and items == decoded.pages
  }

  claim before Tx.insert_all<PageRows, sql.OneOwner, RowRecord>(_, _, items, _) {
    mark_decoded returned true and items == decoded.rows
  }

  // It saves all of that, unless the capture has been deleted or is already saved.
  claim if succeeds {
    mark_decoded returned false
      or (Tx.insert_all<Pages, sql.OneOwner, PageRecord> returned _
        and Tx.insert_all<PageRows, sql.OneOwner, RowRecord> returned _)
  }

  // This comes first because it locks the capture, so that a deletion waits for the pages.
  if not mark_decoded(archivist, edit tx, job.capture_id, decoded.counts) { return }

  _ = tx.insert_all(access.pages_to_save(archivist), decoded.pages)
  _ = tx.insert_all(access.page_rows_to_save(archivist), decoded.rows)
}
