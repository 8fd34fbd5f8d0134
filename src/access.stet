// Who is calling, and which rows they may reach. A statement takes each table from one of these
// functions, so a handler can't write to one without the caller that's allowed to.

import error
import json { Json }
import keys
import sql { Row }
import server/auth
import server/db { Tx }
import server/http { SignedIn, Staff }
import server/row_ids
import server/tables
import server/verbs

// ## Callers

// The library knows a role by its position, and its `Staff` is an admin. A buyer doesn't outrank a
// manager, so each role has a caller of its own below, which its routes need in order to write.
pub type Role = manager | buyer | admin
pub Role is Json
pub Role is Row

// A migration adds this account.
pub const first_admin_id = 1

// An account, and the stored token that it signed in with. `ADMIN_TOKEN` isn't stored, so has none.
pub type Login { account_id: Int, token_hash: List<u8>? }

fn Login.name(self) -> Text { "{@account_id}" }

data TokenOwner is Row { id: Int, role: Role }

// The first admin's token is a setting. Every other is stored, as its hash.
pub fn sign_in(request: http.SignInRequest, admin_token: keys.Key) -> auth.SignIn<Login> {
  proof = auth.verify_key("ADMIN_TOKEN", request.bearer(), admin_token) catch e {
    return auth.key_unavailable(e)
  }

  if proof is not none {
    return auth.by_proof_lookup_with_id(
      proof,
      _ => :found(Login { account_id: first_admin_id, token_hash: none }, Int(Role.admin)),
      login => login.name(),
    )
  }

  auth.by_hash_with_id(request.bearer(), find_login, login => login.name())
}

fn find_login(take hash: [u8; 32]) -> auth.LookupResult<Login> {
  owner = Accounts.whole().find_by_token<TokenOwner>("token_hash", hash) else return :unknown
  :found(Login { account_id: owner.id, token_hash: copy hash[..] }, Int(owner.role))
}

// A token can end between signing in and saving, as while a body arrives. So a write looks at it
// again, and locks it, which makes a revocation wait until that write is over. The lock isn't a
// shared one, since a stream of writes could then keep the revocation waiting for good.
fn hold_token(edit tx: Tx, login: Login) {
  hash = login.token_hash else return
  held = tx.one<Int>("select id from {Accounts.rows()} where token_hash = {hash} for no key update")
  if held is none { fail error.new(401, code: "token_ended") }
}

// An admin may do the work of any role.
fn refuse_unless(caller: SignedIn<Login>, role: Role) {
  if caller.role != Int(role) and caller.role != Int(Role.admin) {
    fail error.forbidden("this is for a {role} or an admin")
  }
}

pub check Admin {}

pub Admin is verbs.Caller<Login> {
  checks = ["admin"]
  fn admit(take by: Staff<Login>, _given: (), edit tx: Tx) -> Admin {
    claim succeeds == (hold_token(_, old by.id) returned _)

    hold_token(edit tx, by.id)
    Admin {}
  }
}

pub check Buyer {}

pub Buyer is verbs.Caller<Login> {
  checks = ["buyer"]
  fn admit(take by: SignedIn<Login>, _given: (), edit tx: Tx) -> Buyer {
    claim (hold_token called) == (old by.role == Int(Role.buyer) or old by.role == Int(Role.admin))
    claim succeeds == (hold_token(_, old by.id) returned _)

    refuse_unless(by, :buyer)
    hold_token(edit tx, by.id)
    Buyer {}
  }
}

pub check Manager { pub readonly account_id: Int, is_admin: Bool }

pub Manager is verbs.Caller<Login> {
  checks = ["manager"]
  fn admit(take by: SignedIn<Login>, _given: (), edit tx: Tx) -> Manager {
    claim (hold_token called)
      == (old by.role == Int(Role.manager) or old by.role == Int(Role.admin))
    claim succeeds == (hold_token(_, old by.id) returned _)
    claim if succeeds { result.is_admin == (old by.role == Int(Role.admin)) }
    claim if succeeds { result.account_id == old by.id.account_id }

    refuse_unless(by, :manager)
    hold_token(edit tx, by.id)
    Manager { account_id: by.id.account_id, is_admin: by.role == Int(Role.admin) }
  }
}

// ## Tables
// They belong to one company, so whoever is signed in may read any but the accounts.

pub type Accounts {}

Accounts is tables.Shared {
  name = "account"
  fixed = ["role"]
}

pub Accounts is row_ids.Table {
  Key = Int
  fn column() -> row_ids.Column { Accounts.whole().ids_in("id") }
}

pub fn accounts(_: Staff<Login>) -> sql.Rows<Accounts> { Accounts.rows().read_only() }
pub fn editable_accounts(_: Admin) -> sql.Writable<Accounts, sql.Everyone> { Accounts.rows() }

pub type Products {}
Products is tables.Shared { name = "product" }

pub Products is row_ids.Table {
  Key = Int
  fn column() -> row_ids.Column { Products.whole().ids_in("id") }
}

pub fn products() -> sql.Rows<Products> { Products.rows().read_only() }
pub fn editable_products(_: Buyer) -> sql.Writable<Products, sql.Everyone> { Products.rows() }

pub type Contracts {}
Contracts is tables.Shared { name = "contract" }

pub Contracts is row_ids.Table {
  Key = Int
  fn column() -> row_ids.Column { Contracts.whole().ids_in("id") }
}

pub fn contracts() -> sql.Rows<Contracts> { Contracts.rows().read_only() }
pub fn editable_contracts(_: Buyer) -> sql.Writable<Contracts, sql.Everyone> { Contracts.rows() }

pub type ContractProducts {}
ContractProducts is tables.Shared { name = "contract_product" }

pub fn contract_products() -> sql.Rows<ContractProducts> { ContractProducts.rows().read_only() }

pub fn editable_contract_products(_: Buyer) -> sql.Writable<ContractProducts, sql.Everyone> {
  ContractProducts.rows()
}

pub type People {}
People is tables.Shared { name = "person" }

pub People is row_ids.Table {
  Key = Int
  fn column() -> row_ids.Column { People.whole().ids_in("id") }
}

pub fn people() -> sql.Rows<People> { People.rows().read_only() }
pub fn editable_people(_: Manager) -> sql.Writable<People, sql.Everyone> { People.rows() }

pub type Assignments {}

Assignments is tables.Shared {
  name = "assignment"
  fixed = ["recorded_by"]
}

pub fn assignments() -> sql.Rows<Assignments> { Assignments.rows().read_only() }

// A manager changes only what they recorded, and an admin anything.
pub fn editable_assignments(manager: Manager) -> sql.Writable<Assignments, sql.Everyone> {
  if manager.is_admin { return Assignments.rows() }
  Assignments.rows().restrict_to("recorded_by = {manager.account_id}")
}
