// An archivist's captures: the files that they upload, and how far each has been decoded.
import error
import json { Json }
import multipart { UploadedFile }
import sql { Row }
import server/db { Tx }
import server/http { Accepted, Reply, SignedIn }
import server/owned
import server/row
import server/row_ids { Id }
import server/verbs { Verbs }
import ./access { Bearer, Captures }
import ./capture_job
import ./upload_keys { UploadKey }

const max_captures = 1_000  // for each archivist
const max_capture_bytes = 10_000_000
const max_form_overhead = 65_536  // for the form's boundaries and headers

type FileName = Text where it.char_count() <= 255

data UploadInputs { form: multipart.Form }

// This isn't a `change`, which would tell any upload under a used key that it's already done.
const upload_route = http.plan<http.Writes, Bearer, SignedIn<Bearer>>(
  "POST /captures",
  [],
  http.taken_by<UploadInputs>,
)

pub fn add_routes(edit router: http.Router<Bearer>) {
  // On a slow machine, reading and hashing the largest file passes the usual limit of 250 ms.
  uploads = http.Options { max_body: max_capture_bytes + max_form_overhead, cpu: 10s }
  router.with(uploads, group => group.writes(upload_route, upload))
  router.read("GET /captures", list)
  router.query("GET /captures/:id", show)
  router.change("DELETE /captures/:id", delete)
}

type Status = waiting | decoded
Status is Row

// The last five fields are none until it has been decoded.
data Capture is Row {
  id: Id<Captures>,
  file_name: Text,
  size: Int,
  uploaded_at: Moment,
  status: Status,
  decoded_at: Moment?,
  pages: Int?,
  discarded_rows: Int?,
  unreadable_packets: Int?,
  trailing_bytes: Int?,
}

Capture is Json

// This leaves out their content, which is large.
fn summaries(caller: SignedIn<Bearer>) -> sql.Rows<Capture> {
  """
    select id, file_name, size, uploaded_at,
      case when decoded_at is null then 'waiting' else 'decoded' end as status,
      decoded_at, pages, discarded_rows, unreadable_packets, trailing_bytes
    from {access.captures(caller.owner())}
    """
}

fn list(caller: SignedIn<Bearer>, paging: owned.Wanted<100>) -> db.Page<Capture> {
  db.page<Capture>(summaries(caller), "id", paging.page())
}

fn show(caller: SignedIn<Bearer>, edit tx: Tx, id: Id<Captures>) -> Capture {
  error.found(tx.find<Capture>(summaries(caller), id))
}

// An empty answer would look like a capture with no pages, so one that's still waiting gets 409.
pub fn check_decoded(caller: SignedIn<Bearer>, edit tx: Tx, id: Id<Captures>) {
  claim if succeeds { show(id: id) returned Capture { status: :decoded, .. } }

  if show(caller, edit tx, id).status is :waiting {
    fail error.conflict("The capture hasn't been decoded yet.", code: "not_decoded")
  }
}

// The lock makes an archivist's uploads take turns, so two can't share the last place.
fn check_quota(caller: SignedIn<Bearer>, edit tx: Tx) {
  tx.lock(caller.owner())
  kept = row.required(tx.one<Int>("select count(*) from {access.captures(caller.owner())}"))
  if kept >= max_captures {
    fail error.conflict("You have {max_captures} captures. Delete one first.", code: "quota")
  }
}

fn upload(call: http.Call<SignedIn<Bearer>>) -> http.Response {
  form = call.inputs<UploadInputs>().form
  file = form.file("capture") else fail error.bad_request("Send a file in the field `capture`.")
  key = upload_keys.sent_with(call, file)
  db.transaction(tx => save_once(call.by, edit tx, file, key).respond())
}

fn save_once(
  caller: SignedIn<Bearer>,
  edit tx: Tx,
  file: UploadedFile,
  key: UploadKey?,
) -> Accepted<Capture> {
  proved require key is none or key?.file_hash == upload_keys.hash_of(file)

  // A file is saved only under a key that's free, and a key is used up only by saving its file.
  claim before save(_, _, _) { key is none or UploadKey.reserve returned _ }
  claim before UploadKey.use_up(used, _) {
    any save(_, _, saved) returned _ { used.file_hash == upload_keys.hash_of(saved) }
  }

  claim if succeeds and key is not none { UploadKey.use_up returned _ }

  sent = key else return save(caller, edit tx, file)
  sent.reserve(edit tx)
  accepted = save(caller, edit tx, file)
  sent.use_up(edit tx)
  accepted
}

fn save(caller: SignedIn<Bearer>, edit tx: Tx, file: UploadedFile) -> Accepted<Capture> {
  file_name = FileName.of(copy file.header.client_file_name)
    else fail error.bad_request("The file's name is over 255 characters.")
  if file.content.size > max_capture_bytes { fail error.new(413, code: "too_large") }

  check_quota(caller, edit tx)
  id = row.required(tx.execute_one<Id<Captures>>("""
    insert into {access.captures(caller.owner())} (file_name, content)
    values ({file_name}, {file.content}) returning id
    """))
  capture_job.schedule(edit tx, caller.owner(), id.value)
  Accepted(show(caller, edit tx, id))
}

// The database deletes its pages with it. If it's still waiting, its job finds nothing to do.
fn delete(caller: SignedIn<Bearer>, edit tx: Tx, id: Id<Captures>) {
  tx.must_change("delete from {access.captures(caller.owner())} where id = {id}")
}
