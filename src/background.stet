// What's shared by the job that decodes a capture and the one that makes its edition.
import server/auth { Owner }
import server/db
import server/jobs
import ./access

// Any bytes can be decoded, so a failure is never the capture's fault, and is worth another try. A
// try may be slow, since the database may be.
pub const options = jobs.Options {
  give_up: :not_ever,
  try_timeout: 30m,
  max_concurrent: 2,
  max_concurrent_per_owner: 1,
}

// Returns the file that was uploaded, or none if the capture has been deleted.
pub fn content_of(archivist: Owner, capture_id: Int) -> List<u8>? {
  db.one<List<u8>>("select content from {access.captures(archivist)} where id = {capture_id}")
}
