// Admins add accounts, and hand out and revoke their tokens.
import error
import json { Json }
import sql { Row }
import server/auth
import server/db { Page, Tx }
import server/http { Created, Staff }
import server/owned
import server/row
import server/row_ids { Id }
import server/verbs { Verbs }
import ./access { Login, Accounts, Admin, Role }
import ./names { Name }

pub fn add_routes(edit router: http.Router<Login>) {
  router.read("GET /accounts", list_accounts)
  router.change("POST /accounts", add_account)

  // A token is never stored, so a retry can't be sent the same one. It gets a new one.
  router.change("POST /accounts/:id/token", replace_token, key: :ignored)
  router.change("DELETE /accounts/:id/token", revoke_token)
}

data NewAccount is Json { name: Name, role: Role }
data Account is Json, Row { id: Id<Accounts>, name: Text, role: Role }

fn list_accounts(admin: Staff<Login>, paging: owned.Wanted<500>) -> Page<Account> {
  db.page<Account>(access.accounts(admin), "id", paging.page())
}

fn add_account(admin: Admin, edit tx: Tx, new: NewAccount) -> Created<Account> {
  Created(row.required(tx.execute_one<Account>("""
    insert into {access.editable_accounts(admin)} (name, role) values ({new.name}, {new.role}) returning *
    """)))
}

// The account's last token stops working.
fn replace_token(admin: Admin, edit tx: Tx, id: Int) -> http.Response {
  refuse_first_admin(id)
  token = auth.new_token()
  tx.must_change(
    "update {access.editable_accounts(admin)} set token_hash = {token.hash} where id = {id}"
  )
  http.json_with_token(201, "token", token)
}

fn revoke_token(admin: Admin, edit tx: Tx, id: Int) {
  refuse_first_admin(id)
  tx.must_change("update {access.editable_accounts(admin)} set token_hash = null where id = {id}")
}

fn refuse_first_admin(id: Int) {
  if id == access.first_admin_id {
    fail error.conflict("this token is the ADMIN_TOKEN setting, so change that", code: "is_setting")
  }
}
