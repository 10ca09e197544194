// An archivist's captures: the files that they upload, and how far each has been decoded.
import error
import json { Json }
import multipart
import sql { Row }
import server/db { Tx }
import server/http { Accepted, SignedIn }
import server/row
import server/row_ids { Id }
import server/verbs { Verbs }
import ./access { Captures }

const max_capture_bytes = 10_000_000
const max_form_overhead = 65_536  // for the form's boundaries and headers

type FileName = Text where it.char_count() <= 255

pub fn add_routes(edit router: http.Router<Text>) {
  uploads = http.Options { max_body: max_capture_bytes + max_form_overhead }
  router.with(uploads, group => group.change("POST /captures", upload))
}

data Capture is Json, Row { id: Id<Captures>, file_name: Text, size: Int, uploaded_at: Moment }

// Every column but the content, which is large.
const capture_columns: Sql = "id, file_name, size, uploaded_at"

fn upload(caller: SignedIn<Text>, edit tx: Tx, form: multipart.Form) -> Accepted<Capture> {
  file = form.file("capture") else fail error.bad_request("Send a file in the field `capture`.")
  file_name = FileName.of(copy file.header.client_file_name)
    else fail error.bad_request("The file's name is over 255 characters.")
  if file.content.size > max_capture_bytes { fail error.new(413, code: "too_large") }

  Accepted(row.required(tx.execute_one<Capture>("""
    insert into {access.captures(caller.owner())} (file_name, content)
    values ({file_name}, {file.content}) returning {capture_columns}
    """)))
}
