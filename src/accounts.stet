// An admin adds accounts, and hands out their tokens.
import error
import json { Json }
import sql { Row }
import server/auth
import server/db { Tx }
import server/http { Created, Staff }
import server/row
import server/verbs { Verbs }
import ./access { Role }

pub fn add_routes(edit router: http.Router<Text>) {
  router.change("POST /accounts", add_account)

  // A token is never stored, so a retry can't be sent the same one. It gets a new one.
  router.change("POST /accounts/:id/token", replace_token, key: :ignored)
}

type Name = Text where 1 <= it.char_count() <= 100

data Profile is Json, Row { name: Name, role: Role, manager_id: Int? = none }
data Added is Json, Row { id: Int }

fn add_account(admin: Staff<Text>, edit tx: Tx, new: Profile) -> Created<Added> {
  accounts = access.accounts_for_admin(admin)
  if new.manager_id is some(manager_id) {
    _ = error.check_field("manager_id", tx.find<Added>(accounts, manager_id), "isn't an account")
  }

  Created(row.required(tx.execute_one<Added>("""
    insert into {accounts} (name, role, manager_id)
    values ({new.name}, {new.role}, {new.manager_id}) returning *
    """)))
}

// The account's last token stops working.
fn replace_token(admin: Staff<Text>, edit tx: Tx, id: Int) -> http.Response {
  token = auth.new_token()
  tx.must_change(
    "update {access.accounts_for_admin(admin)} set token_hash = {token.hash} where id = {id}"
  )
  http.json_with_token(201, "token", token)
}
