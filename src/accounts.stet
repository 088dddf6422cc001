// Technicians add accounts, and hand out and end their tokens.
import error
import json { Json }
import sql { Row }
import server/auth
import server/db { Page, Tx }
import server/http { Created }
import server/verbs { Verbs }
import ./access { Caller, Role, Technician }
import ./paging { Paging }

pub fn add_routes(edit router: http.Router<Caller>) {
  router.read("GET /accounts", list_accounts)
  router.change("POST /accounts", add_account)
  router.change("DELETE /accounts/:id/token", end_token)

  // A token is never stored, so a retry can't be sent the same one. It gets a new one.
  router.change("POST /accounts/:id/token", replace_token, key: :ignored)
}

pub type Name = Text
  where not it.is_blank() and it.char_count() <= 100, "must be 1 to 100 characters"

data Account is Json, Row { id: Int, name: Text, role: Role, has_token: Bool }

fn list_accounts(technician: Technician, paging: Paging) -> Page<Account> {
  rows: sql.Rows<Account> = """
    select id, name, role, token_hash is not null or id = {access.admin_id} as has_token
    from {access.accounts(technician)}
    """
  db.page<Account>(rows, "id", paging.page())
}

data NewAccount is Json { name: Name, role: Role }
data Added is Json, Row { id: Int }

fn add_account(technician: Technician, edit tx: Tx, new: NewAccount) -> Created<Added> {
  accounts = access.editable_accounts(technician, edit tx)
  added = tx.execute_one<Added>("""
    insert into {accounts} (name, role) values ({new.name}, {new.role})
    on conflict (name) do nothing returning id
    """)
  Created(added else fail error.conflict("another account has that name", code: "name_taken"))
}

// The account's last token stops working.
fn replace_token(technician: Technician, edit tx: Tx, id: Int) -> http.Response {
  token = auth.new_token()
  save_token(technician, edit tx, id, token.hash)
  http.json_with_token(201, "token", token)
}

fn end_token(technician: Technician, edit tx: Tx, id: Int) {
  save_token(technician, edit tx, id, none)
}

fn save_token(technician: Technician, edit tx: Tx, id: Int, hash: [u8; 32]?) {
  if id == access.admin_id {
    fail error.conflict("this account only signs in by ADMIN_TOKEN", code: "admin_token")
  }

  accounts = access.editable_accounts(technician, edit tx)
  tx.must_change("update {accounts} set token_hash = {hash} where id = {id}")
}
