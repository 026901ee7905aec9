// An admin keeps the accounts, and hands out their tokens.
import error
import json { Json }
import sql { Row }
import server/auth
import server/db { Page, Tx }
import server/http { Created }
import server/owned
import server/row
import server/verbs { Verbs }
import ./access { Admin, Finance, Role }

pub fn add_routes(edit router: http.Router<access.Login>) {
  router.change("POST /accounts", add_account)
  router.change("PUT /accounts/:id", change_account)
  router.query("GET /accounts", list_accounts)

  // A token is never stored, so a retry can't be sent the same one. It gets a new one.
  router.change("POST /accounts/:id/token", replace_token, key: :ignored)
}

type Name = Text where 1 <= it.char_count() <= 100

data Profile is Json, Row { name: Name, role: Role, manager_id: Int? = none }
data Added is Json, Row { id: Int }

fn check_manager(admin: Admin, edit tx: Tx, profile: Profile) {
  manager_id = profile.manager_id else return
  manager = tx.find<Added>(access.accounts_for_admin(admin), manager_id)
  _ = error.check_field("manager_id", manager, "isn't an account")
}

fn add_account(admin: Admin, edit tx: Tx, new: Profile) -> Created<Added> {
  check_manager(admin, edit tx, new)
  Created(row.required(tx.execute_one<Added>("""
    insert into {access.accounts_for_admin(admin)} (name, role, manager_id)
    values ({new.name}, {new.role}, {new.manager_id}) returning *
    """)))
}

// A new manager sees all of the employee's trips, and the last one sees none.
fn change_account(admin: Admin, edit tx: Tx, id: Int, new: Profile) {
  if new.manager_id == some(id) { fail error.bad_request("nobody is their own manager") }
  if id == access.admin_id and new.role is not :admin {
    fail error.conflict("the first account is always an admin", code: "first_admin")
  }

  check_manager(admin, edit tx, new)
  tx.must_change("""
    update {access.accounts_for_admin(admin)}
    set name = {new.name}, role = {new.role}, manager_id = {new.manager_id} where id = {id}
    """)
}

data Account is Json, Row { id: Int, name: Text, role: Role, manager_id: Int? }

// Finance needs employees' ids for its card files.
fn list_accounts(finance: Finance, edit tx: Tx, paging: owned.Wanted<100>) -> Page<Account> {
  tx.page<Account>(access.accounts_for_finance(finance), "id", paging.page())
}

// The account's last token stops working.
fn replace_token(admin: Admin, edit tx: Tx, id: Int) -> http.Response {
  token = auth.new_token()
  tx.must_change(
    "update {access.accounts_for_admin(admin)} set token_hash = {token.hash} where id = {id}"
  )
  http.json_with_token(201, "token", token)
}
