// Staff add and list accounts, and hand out and end their tokens.
import json { Json }
import sql { Row }
import server/auth
import server/db { Tx }
import server/http { Created, Staff }
import server/owned
import server/row
import server/verbs { Verbs }
import ./access { Bearer, Role }

pub fn add_routes(edit router: http.Router<Bearer>) {
  router.read("GET /accounts", list)
  router.change("POST /accounts", add_account)

  // A token is never stored, so a retry can't be sent the same one. It gets a new one.
  router.change("POST /accounts/:id/token", replace_token, key: :ignored)

  // A repeat has to end any token that was issued in between.
  router.change("DELETE /accounts/:id/token", end_token, key: :ignored)
}

data Account is Json, Row { id: Int, name: Text, role: Role, has_token: Bool }

// ADMIN_TOKEN isn't an issued token, so it doesn't count.
fn list(staff: Staff<Bearer>, paging: owned.Wanted<100>) -> db.Page<Account> {
  accounts: sql.Rows<Account> = """
    select id, name, role, token_hash is not null as has_token
    from {access.accounts_to_read(staff)}
    """
  db.page<Account>(accounts, "id", paging.page())
}

type Name = Text where 1 <= it.char_count() <= 100

data NewAccount is Json { name: Name, role: Role }
data Added is Json, Row { id: Int }

fn add_account(staff: Staff<Bearer>, edit tx: Tx, new: NewAccount) -> Created<Added> {
  accounts = access.accounts_to_change(staff, edit tx)
  Created(row.required(tx.execute_one<Added>("""
    insert into {accounts} (name, role) values ({new.name}, {new.role})
    returning *
    """)))
}

// The account's last token stops working. `must_change` fails with 404 if no row matches.
fn replace_token(staff: Staff<Bearer>, edit tx: Tx, id: Int) -> http.Response {
  accounts = access.accounts_to_change(staff, edit tx)
  token = auth.new_token()
  tx.must_change("update {accounts} set token_hash = {token.hash} where id = {id}")
  http.json_with_token(201, "token", token)
}

fn end_token(staff: Staff<Bearer>, edit tx: Tx, id: Int) {
  accounts = access.accounts_to_change(staff, edit tx)
  tx.must_change("update {accounts} set token_hash = null where id = {id}")
}
