// Who is calling, and which rows they may reach. A statement takes each table from one of these
// functions, so a handler can't write to one without the caller that's allowed to.

import keys
import sql
import server/auth
import server/http { SignedIn }
import server/row_ids
import server/tables

// ## Callers

// The library knows a role by its position.
pub type Role = manager | buyer | admin

const admin_id: Str = "1"

pub fn sign_in(request: http.SignInRequest, admin_token: keys.Key) -> auth.SignIn<Text> {
  proof = auth.verify_key("ADMIN_TOKEN", request.bearer(), admin_token) catch e {
    return auth.key_unavailable(e)
  }

  auth.by_proof_lookup(proof, _ => :found(copy admin_id, Int(Role.admin)))
}

// ## Tables

pub type Products {}
Products is tables.Shared { name = "product" }

pub Products is row_ids.Table {
  Key = Int
  fn column() -> row_ids.Column { Products.whole().ids_in("id") }
}

pub fn editable_products(_: SignedIn<Text>) -> sql.Writable<Products, sql.Everyone> {
  Products.rows()
}
