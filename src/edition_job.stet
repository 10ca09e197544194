// The background job that makes an edition. Each request adds one, in its own transaction, and jobs
// may overlap or run in any order. An edition depends only on its capture, its places and its
// `min_showings`, so a job is wanted just while that capture's edition is waiting with the same.
import cores
import error
import json { Json }
import sql
import tasks
import server/auth { Owner }
import server/db { Tx }
import server/jobs
import server/jobs_sql
import ./access { EditionPages, EditionRows, Editions }
import ./background
import ./collation { MinShowings, Places }
import ./edition_records { PageRecord, Records, RowRecord }

// The default is for a job that was saved before there was a `min_showings`.
data ToMake { capture_id: Int, places: Places, min_showings: MinShowings = 1 }
ToMake is Json { is_saved = true }

data EditionJobs {}

EditionJobs is jobs_sql.Queue<Owner> {
  name = "editions"
  Value = ToMake
}

pub fn schedule(
  edit tx: Tx,
  archivist: Owner,
  capture_id: Int,
  places: Places,
  min_showings: MinShowings,
) {
  EditionJobs {}.add(edit tx, archivist, ToMake { capture_id, places, min_showings })
}

pub fn run() {
  options = jobs.Options { ..background.options, limits: tasks.Limits { cpu: :total(1m) } }
  EditionJobs {}.run_calls(:exact, make_and_save, options)
}

fn waiting_for(archivist: Owner, job: ToMake) -> sql.Writable<Editions> {
  access.editions(archivist).where("""
    capture_id = {job.capture_id} and pages is null
      and from_place = {job.places.from} and to_place = {job.places.to}
      and min_showings = {job.min_showings}
    """)
}

fn is_wanted(archivist: Owner, job: ToMake) -> Bool {
  db.one<Int>("select capture_id from {waiting_for(archivist, job)}") is not none
}

fn make_and_save(archivist: Owner, job: jobs.Job<ToMake>) {
  // What's saved is what was made from this job's capture, with its places and `min_showings`.
  claim before save(_, _, given, records) {
    given == job.value and any background.content_of(_, capture_id) returned some(bytes) {
      capture_id == given.capture_id
        and records == edition_records.of(
          capture_id,
          collation.edition_of(bytes, given.places, given.min_showings),
        )
    }
  }

  // The job ends only once that has been committed, unless it isn't wanted.
  claim if succeeds {
    is_wanted returned false
      or background.content_of returned none
      or (save returned _ and db.transaction returned _)
  }

  claim never uses db.Db.write except [save, db.transaction]

  if not is_wanted(archivist, job.value) { return }
  content = background.content_of(archivist, job.value.capture_id) else return

  // The core's requests shouldn't have to wait for this.
  made = cores.compute(() => Frozen.of(make(job.value, content)))
    else fail error.unavailable("making the edition was canceled")
  db.transaction(tx => save(archivist, edit tx, job.value, made))
}

fn make(job: ToMake, content: [u8]) -> Records {
  edition_records.of(job.capture_id, collation.edition_of(content, job.places, job.min_showings))
}

// Locks the capture, so that a deletion or another save waits for this one. Returns whether the job
// is still wanted then.
fn begin_save(archivist: Owner, edit tx: Tx, job: ToMake) -> Bool {
  locked = tx.one<Int>(
    "select id from {access.captures(archivist)} where id = {job.capture_id} for no key update"
  )
  locked is not none
    and tx.one<Int>("select capture_id from {waiting_for(archivist, job)}") is not none
}

fn delete_last_pages(archivist: Owner, edit tx: Tx, capture_id: Int) {
  tx.execute(
    "delete from {access.edition_pages_to_save(archivist)} where capture_id = {capture_id}"
  )
  tx.execute("delete from {access.edition_rows_to_save(archivist)} where capture_id = {capture_id}")
}

// If a different edition was asked for during the save, this changes nothing. That one is then
// still waiting, so nobody reads these pages, and its own job replaces them.
fn mark_ready(archivist: Owner, edit tx: Tx, job: ToMake, pages: Int, unlabeled: Int) {
  tx.execute("update {waiting_for(archivist, job)} set pages = {pages}, unlabeled = {unlabeled}")
}

fn save(archivist: Owner, edit tx: Tx, job: ToMake, made: Records) {
  // Nothing is written unless the job was still wanted under the lock.
  claim never uses db.Db.write except [delete_last_pages, Tx.insert_all, mark_ready]
  claim before delete_last_pages(_, _, capture_id) {
    capture_id == job.capture_id and begin_save returned true
  }

  claim Tx.insert_all.calls.size <= 2 and delete_last_pages.calls.size <= 1
  claim before Tx.insert_all<EditionPages, sql.OneOwner, PageRecord>(_, _, items, _) {
    delete_last_pages returned _ and items == made.pages
  }

  claim before Tx.insert_all<EditionRows, sql.OneOwner, RowRecord>(_, _, items, _) {
    delete_last_pages returned _ and items == made.rows
  }

  // It's marked as ready only once it's whole.
  claim before mark_ready(_, _, given, pages, unlabeled) {
    given == job
      and pages == made.pages.size
      and unlabeled == made.unlabeled
      and Tx.insert_all<EditionPages, sql.OneOwner, PageRecord> returned _
      and Tx.insert_all<EditionRows, sql.OneOwner, RowRecord> returned _
  }

  claim if succeeds { begin_save returned false or mark_ready returned _ }

  if not begin_save(archivist, edit tx, job) { return }

  delete_last_pages(archivist, edit tx, job.capture_id)
  _ = tx.insert_all(access.edition_pages_to_save(archivist), made.pages)
  _ = tx.insert_all(access.edition_rows_to_save(archivist), made.rows)

  // This comes last because it locks the edition, which a new request would have to wait for.
  mark_ready(archivist, edit tx, job, made.pages.size, made.unlabeled)
}
