// Who is calling, and which rows they may reach. A statement takes each table from one of these
// functions, and the library adds the owner's condition, so a handler can't forget it.

import error
import json { Json }
import keys
import sql { Row }
import server/auth
import server/db { Tx }
import server/http { Staff }
import server/row_ids
import server/tables

// ## Callers

// In order of rank, since the library knows a role by its number.
pub type Role = archivist | staff
pub Role is Json
pub Role is Row

// The first migration adds this account, which is staff.
const admin_id: Str = "1"

// Whoever sent a request. `token_hash` is none if they used ADMIN_TOKEN.
pub type Bearer { pub readonly account_id: Text, token_hash: [u8; 32]? }

data TokenOwner is Row { id: Int, role: Role }

// The admin's token is a setting. Every other is stored, as its hash.
pub fn sign_in(request: http.SignInRequest, admin_token: keys.Key) -> auth.SignIn<Bearer> {
  proof = auth.verify_key("ADMIN_TOKEN", request.bearer(), admin_token) catch e {
    return auth.key_unavailable(e)
  }

  if proof is not none {
    admin = Bearer { account_id: admin_id, token_hash: none }
    return auth.by_proof_lookup_with_id(proof, _ => :found(admin, Int(Role.staff)), account_of)
  }

  auth.by_hash_with_id(request.bearer(), hash => {
    owner = Accounts.whole().find_by_token<TokenOwner>("token_hash", hash) else return :unknown
    :found(Bearer { account_id: "{owner.id}", token_hash: hash }, Int(owner.role))
  }, account_of)
}

fn account_of(bearer: Bearer) -> Text { bearer.account_id }

// ## Tables

pub type Accounts {}

Accounts is tables.OfMember {
  name = "account"
  member_column = "id"
}

pub type Captures {}

Captures is tables.OfMember {
  name = "capture"
  member_column = "archivist_id"
}

pub Captures is row_ids.Table {
  Key = Int
  fn column() -> row_ids.Column { Captures.whole().ids_in("id") }
}

pub type Pages {}

Pages is tables.OfMember {
  name = "page"
  member_column = "archivist_id"
}

pub type PageRows {}

PageRows is tables.OfMember {
  name = "page_row"
  member_column = "archivist_id"
}

pub type Editions {}

Editions is tables.OfMember {
  name = "edition"
  member_column = "archivist_id"
}

pub type EditionPages {}

EditionPages is tables.OfMember {
  name = "edition_page"
  member_column = "archivist_id"
}

pub type EditionRows {}

EditionRows is tables.OfMember {
  name = "edition_row"
  member_column = "archivist_id"
}

pub type UploadKeys {}

UploadKeys is tables.OfMember {
  name = "upload_key"
  member_column = "archivist_id"
}

fn accounts_for_staff(staff: Staff<Bearer>) -> sql.Writable<Accounts, sql.Everyone> {
  Accounts.whole().for_staff(staff)
}

pub fn accounts_to_read(staff: Staff<Bearer>) -> sql.Rows<Accounts> {
  accounts_for_staff(staff).read_only()
}

// A request is signed in before its body arrives, so its token may have been ended since. This
// checks it again, and the lock keeps it from being ended until the commit. Otherwise someone who
// has left could always have a request under way that issues them another.
pub fn accounts_to_change(
  staff: Staff<Bearer>,
  edit tx: Tx,
) -> sql.Writable<Accounts, sql.Everyone> {
  accounts = accounts_for_staff(staff)
  hash = staff.id.token_hash else return accounts
  own = tx.one<Int>("select id from {accounts} where token_hash = {hash} for no key update")
  if own is none { fail error.new(401, "sign in to do this") }
  accounts
}

pub fn captures(archivist: auth.Owner) -> sql.Writable<Captures> { Captures.writable(archivist) }

pub fn upload_keys(archivist: auth.Owner) -> sql.Writable<UploadKeys> {
  UploadKeys.writable(archivist)
}

// A capture's pages and rows, or none if it's someone else's.
//
// Read each by itself, and don't join it to anything. Until Postgres has statistics of a new
// capture, it expects about one row, and may read the other side of a join again for each of
// 238,095. tables.OfParent would be such a join, so each row names its archivist, and a foreign key
// makes that the capture's.
pub fn pages(archivist: auth.Owner, capture_id: Int) -> sql.Rows<Pages> {
  Pages.readable(archivist).where("capture_id = {capture_id}")
}

pub fn page_rows(archivist: auth.Owner, capture_id: Int) -> sql.Rows<PageRows> {
  PageRows.readable(archivist).where("capture_id = {capture_id}")
}

// package.stet keeps these two for the job that decodes a capture.
pub fn pages_to_save(archivist: auth.Owner) -> sql.Writable<Pages> { Pages.writable(archivist) }

pub fn page_rows_to_save(archivist: auth.Owner) -> sql.Writable<PageRows> {
  PageRows.writable(archivist)
}

pub fn editions(archivist: auth.Owner) -> sql.Writable<Editions> { Editions.writable(archivist) }

// Don't join these two to anything either.
pub fn edition_pages(archivist: auth.Owner, capture_id: Int) -> sql.Rows<EditionPages> {
  EditionPages.readable(archivist).where("capture_id = {capture_id}")
}

pub fn edition_rows(archivist: auth.Owner, capture_id: Int) -> sql.Rows<EditionRows> {
  EditionRows.readable(archivist).where("capture_id = {capture_id}")
}

// package.stet keeps these two for the job that makes an edition.
pub fn edition_pages_to_save(archivist: auth.Owner) -> sql.Writable<EditionPages> {
  EditionPages.writable(archivist)
}

pub fn edition_rows_to_save(archivist: auth.Owner) -> sql.Writable<EditionRows> {
  EditionRows.writable(archivist)
}
