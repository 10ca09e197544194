// The background job that decodes a capture. It's added in the upload's transaction, and removed
// after the one that saves the pages, so a crash can neither lose it nor leave it half done.
import json { Json }
import sql
import tasks
import server/auth { Owner }
import server/db { Tx }
import server/jobs
import server/jobs_sql
import ./access { PageRows, Pages }
import ./capture_records { Counts, PageRecord, Records, RowRecord }

data ToDecode { capture_id: Int }
ToDecode is Json { is_saved = true }

data Decodings {}

Decodings is jobs_sql.Queue<Owner> {
  name = "decodings"
  Value = ToDecode
}

pub fn schedule(edit tx: Tx, archivist: Owner, capture_id: Int) {
  Decodings {}.add(edit tx, archivist, ToDecode { capture_id })
}

pub fn run() {
  // Any bytes can be decoded, so a failure is never the capture's fault, and is worth another try.
  options = jobs.Options {
    give_up: :not_ever,
    try_timeout: 30m,
    max_concurrent: 2,
    max_concurrent_per_owner: 1,
  }

  Decodings {}.run_calls(:exact, decode_and_save, options)
}

// This has its own transaction, since the one that `Queue.run` gives a save ends after 30 seconds,
// which a slow database may never meet.
fn decode_and_save(archivist: Owner, job: jobs.Job<ToDecode>) {
  // What's saved is what was decoded for this job.
  claim before decode(_, given) { given.value == job.value }
  claim before save(_, _, given, answer) {
    given == job.value and last decode returned decoded and answer == decoded
  }

  // The job ends only once that has been committed.
  claim if succeeds { save returned _ and db.transaction returned _ }
  claim never uses db.Db.write except [save, db.transaction]

  answer = decode(archivist, job)
  db.transaction(tx => save(archivist, edit tx, job.value, answer))
}

// Returns none if the capture has been deleted.
pub fn content_of(archivist: Owner, capture_id: Int) -> List<u8>? {
  db.one<List<u8>>("select content from {access.captures(archivist)} where id = {capture_id}")
}

fn decode(archivist: Owner, job: jobs.Job<ToDecode>) -> Records? {
  claim before content_of(_, capture_id) { capture_id == job.value.capture_id }
  claim if succeeds {
    match result {
      some(decoded) => any content_of(_, capture_id) returned some(content) {
        decoded == capture_records.decode(capture_id, content)
      }
      none => content_of returned none
    }
  }

  capture_id = job.value.capture_id
  capture_records.decode(capture_id, try content_of(archivist, capture_id))
}

// Returns false if the capture has been deleted, or an earlier try saved it and was then cut short.
fn mark_decoded(archivist: Owner, edit tx: Tx, capture_id: Int, counts: Counts) -> Bool {
  updated = tx.execute_and_count("""
    update {access.captures(archivist)}
    set decoded_at = now(),
      pages = {counts.pages},
      discarded_rows = {counts.discarded_rows},
      unreadable_packets = {counts.unreadable_packets},
      trailing_bytes = {counts.trailing_bytes}
    where id = {capture_id} and decoded_at is null
    """)
  updated > 0
}

fn save(archivist: Owner, edit tx: Tx, job: ToDecode, answer: Records?) {
  // It saves what was decoded, and nothing else.
  claim never uses db.Db.write except [mark_decoded, Tx.insert_all]
  claim Tx.insert_all.calls.size <= 2
  claim before mark_decoded(_, _, capture_id, counts) {
    capture_id == job.capture_id and answer is some(decoded) and counts == decoded.counts
  }

  claim before Tx.insert_all<Pages, sql.OneOwner, PageRecord>(_, _, items, _) {
    mark_decoded returned true and answer is some(decoded) and items == decoded.pages
  }

  claim before Tx.insert_all<PageRows, sql.OneOwner, RowRecord>(_, _, items, _) {
    mark_decoded returned true and answer is some(decoded) and items == decoded.rows
  }

  // It saves all of that, unless the capture has been deleted or is already saved.
  claim if succeeds and answer is not none {
    mark_decoded returned false
      or (Tx.insert_all<Pages, sql.OneOwner, PageRecord> returned _
        and Tx.insert_all<PageRows, sql.OneOwner, RowRecord> returned _)
  }

  decoded = answer else return

  // This comes first because it locks the capture, so that a deletion waits for the pages.
  if not mark_decoded(archivist, edit tx, job.capture_id, decoded.counts) { return }

  _ = tx.insert_all(access.pages_to_save(archivist), decoded.pages)
  _ = tx.insert_all(access.page_rows_to_save(archivist), decoded.rows)
}
