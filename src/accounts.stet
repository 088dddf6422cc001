// Technicians add accounts, and hand out their tokens.
import error
import json { Json }
import sql { Row }
import server/auth
import server/db { Tx }
import server/http { Created }
import server/verbs { Verbs }
import ./access { Role, Technician }

pub fn add_routes(edit router: http.Router<Text>) {
  router.change("POST /accounts", add_account)

  // A token is never stored, so a retry can't be sent the same one. It gets a new one.
  router.change("POST /accounts/:id/token", replace_token, key: :ignored)
}

pub type Name = Text
  where not it.is_blank() and it.char_count() <= 100, "must be 1 to 100 characters"

data NewAccount is Json { name: Name, role: Role }
data Added is Json, Row { id: Int }

fn add_account(technician: Technician, edit tx: Tx, new: NewAccount) -> Created<Added> {
  added = tx.execute_one<Added>("""
    insert into {access.accounts(technician)} (name, role) values ({new.name}, {new.role})
    on conflict (name) do nothing returning id
    """)
  Created(added else fail error.conflict("another account has that name", code: "name_taken"))
}

// The account's last token stops working.
fn replace_token(technician: Technician, edit tx: Tx, id: Int) -> http.Response {
  token = auth.new_token()
  tx.must_change(
    "update {access.accounts(technician)} set token_hash = {token.hash} where id = {id}"
  )
  http.json_with_token(201, "token", token)
}
