// Who is calling, and which rows they may reach. A statement takes each table from one of these
// functions, and the library adds the owner's condition, so a handler can't forget it.

import json { Json }
import keys
import sql { Row }
import server/auth
import server/http { Staff }
import server/row_ids
import server/tables

// ## Callers

// In order of rank, since the library knows a role by its number.
pub type Role = archivist | staff
pub Role is Json
pub Role is Row

// The first migration adds this account, which is staff.
const admin_id: Str = "1"

data TokenOwner is Row { id: Int, role: Role }

// The admin's token is a setting. Every other is stored, as its hash.
pub fn sign_in(request: http.SignInRequest, admin_token: keys.Key) -> auth.SignIn<Text> {
  proof = auth.verify_key("ADMIN_TOKEN", request.bearer(), admin_token) catch e {
    return auth.key_unavailable(e)
  }

  if proof is not none {
    return auth.by_proof_lookup(proof, _ => :found(copy admin_id, Int(Role.staff)))
  }

  auth.by_hash(request.bearer(), hash => {
    owner = Accounts.whole().find_by_token<TokenOwner>("token_hash", hash) else return :unknown
    :found("{owner.id}", Int(owner.role))
  })
}

// ## Tables

pub type Accounts {}

Accounts is tables.OfMember {
  name = "account"
  member_column = "id"
}

pub type Captures {}

Captures is tables.OfMember {
  name = "capture"
  member_column = "archivist_id"
}

pub Captures is row_ids.Table {
  Key = Int
  fn column() -> row_ids.Column { Captures.whole().ids_in("id") }
}

pub type Pages {}

Pages is tables.OfMember {
  name = "page"
  member_column = "archivist_id"
}

pub type PageRows {}

PageRows is tables.OfMember {
  name = "page_row"
  member_column = "archivist_id"
}

pub type UploadKeys {}

UploadKeys is tables.OfMember {
  name = "upload_key"
  member_column = "archivist_id"
}

pub fn accounts_for_staff(staff: Staff<Text>) -> sql.Writable<Accounts, sql.Everyone> {
  Accounts.whole().for_staff(staff)
}

pub fn captures(archivist: auth.Owner) -> sql.Writable<Captures> { Captures.writable(archivist) }

pub fn upload_keys(archivist: auth.Owner) -> sql.Writable<UploadKeys> {
  UploadKeys.writable(archivist)
}

// A capture's pages and rows, or none if it's someone else's.
//
// Read each by itself, and don't join it to anything. Until Postgres has statistics of a new
// capture, it expects about one row, and may read the other side of a join again for each of
// 238,095. tables.OfParent would be such a join, so each row names its archivist, and a foreign key
// makes that the capture's.
pub fn pages(archivist: auth.Owner, capture_id: Int) -> sql.Rows<Pages> {
  Pages.readable(archivist).where("capture_id = {capture_id}")
}

pub fn page_rows(archivist: auth.Owner, capture_id: Int) -> sql.Rows<PageRows> {
  PageRows.readable(archivist).where("capture_id = {capture_id}")
}

// package.stet keeps these two for the job that decodes a capture.
pub fn pages_to_save(archivist: auth.Owner) -> sql.Writable<Pages> { Pages.writable(archivist) }

pub fn page_rows_to_save(archivist: auth.Owner) -> sql.Writable<PageRows> {
  PageRows.writable(archivist)
}
