// The coordinator adds the workshop's staff, and hands out everyone's tokens.
import error
import json { Json }
import sql { Row }
import server/auth
import server/db { Page, Tx }
import server/http { Created }
import server/row
import server/verbs { Verbs }
import ./access { Coordinator, Role }
import ./api { Added, Name, Paging }

pub fn add_routes(edit router: http.Router<Text>) {
  router.read("GET /accounts", list_accounts)
  router.change("POST /accounts", add_staff)

  // A token is never stored, so a retry can't be sent the same one. It gets a new one.
  router.change("POST /accounts/:id/token", replace_token, key: :ignored)
  router.change("DELETE /accounts/:id/token", revoke_token)
}

data Account is Json, Row { id: Int, name: Text, role: Role }

fn list_accounts(by: Coordinator, paging: Paging) -> Page<Account> {
  db.page<Account>(access.accounts(by.user), "id", paging.page())
}

type StaffRole = Role where it != :sewer, "must be checker, storekeeper or coordinator"
data NewStaff is Json { name: Name, role: StaffRole }

fn add_staff(by: Coordinator, edit tx: Tx, new: NewStaff) -> Created<Added> {
  Created(add_account(edit tx, by, new.name, new.role))
}

pub fn add_account(edit tx: Tx, by: Coordinator, name: Name, role: Role) -> Added {
  row.required(
    tx.execute_one<Added>(
      "insert into {access.accounts(by.user)} (name, role) values ({name}, {role}) returning id"
    )
  )
}

// The account's last token stops working.
fn replace_token(by: Coordinator, edit tx: Tx, id: Int, body: http.Body) -> http.Response {
  api.check_no_body(body)
  check_token_is_stored(id)
  token = auth.new_token()
  tx.must_change("update {access.accounts(by.user)} set token_hash = {token.hash} where id = {id}")
  http.json_with_token(201, "token", token)
}

fn revoke_token(by: Coordinator, edit tx: Tx, id: Int, body: http.Body) {
  api.check_no_body(body)
  check_token_is_stored(id)
  tx.must_change("update {access.accounts(by.user)} set token_hash = null where id = {id}")
}

fn check_token_is_stored(id: Int) {
  if id == access.admin_id {
    fail error.conflict(
      "That token is the ADMIN_TOKEN setting. Change it there, and restart the service.",
      code: "token_is_a_setting",
    )
  }
}
