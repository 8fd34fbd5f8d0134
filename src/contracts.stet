// The routes on which buyers record contracts.
import error
import format { Flat }
import json { Json }
import sql { Row }
import server/db { Page, Tx }
import server/http { Created, SignedIn }
import server/owned
import server/row
import server/row_ids { Id }
import server/verbs { Verbs }
import ./access { Login, Buyer, Contracts }
import ./calendar { CalendarDate }
import ./core/terms { Quantity, RestDays }
import ./names { Name }

pub fn add_routes(edit router: http.Router<Login>) {
  router.read("GET /contracts", list_contracts)
  router.query("GET /contracts/:id", show_contract)
  router.change("POST /contracts", add_contract)
  router.change("PATCH /contracts/:id", change_contract)
  router.change("DELETE /contracts/:id", delete_contract)
}

pub type ProductIds = List<Int> where 1 <= it.size <= 200, "must list 1 to 200 products"

// With no last day, the licenses are perpetual.
pub data Details {
  name: Name,
  product_ids: ProductIds,
  licenses: Quantity,
  first_day: CalendarDate,
  last_day: CalendarDate? = none,
  waiting_days: RestDays = 0,
} where first_day <= (last_day else first_day), "last_day can't be before first_day"

pub Details is Json { writes_null = true }
pub Details is Row

pub data Contract is Json, Row { id: Id<Contracts>, details: Flat<Details> }

pub fn rows() -> sql.Rows<Contract> {
  """
    select contract.*, array(
      select product_id from {access.contract_products()}
      where contract_product.contract_id = contract.id order by product_id) as product_ids
    from {access.contracts()}
    """
}

fn find(edit tx: Tx, id: Int) -> Contract { error.found(tx.find<Contract>(rows(), id)) }

fn list_contracts(_: SignedIn<Login>, paging: owned.Wanted<500>) -> Page<Contract> {
  db.page<Contract>(rows(), "id", paging.page())
}

fn show_contract(_: SignedIn<Login>, edit tx: Tx, id: Int) -> Contract { find(edit tx, id) }

fn add_contract(buyer: Buyer, edit tx: Tx, new: Details) -> Created<Contract> {
  id = row.required(tx.execute_one<Int>("""
    insert into {access.editable_contracts(buyer)} (name, licenses, first_day, last_day, waiting_days)
    values ({new.name}, {new.licenses}, {new.first_day}, {new.last_day}, {new.waiting_days})
    returning id
    """))
  set_products(buyer, edit tx, id, new.product_ids)
  Created(find(edit tx, id))
}

fn change_contract(buyer: Buyer, edit tx: Tx, id: Int, patch: http.Patch<Details>) -> Contract {
  new = patch.applied_to(find(edit tx, id).details.value)
  tx.must_change("""
    update {access.editable_contracts(buyer)}
    set name = {new.name}, licenses = {new.licenses}, first_day = {new.first_day},
      last_day = {new.last_day}, waiting_days = {new.waiting_days}
    where id = {id}
    """)
  set_products(buyer, edit tx, id, new.product_ids)
  find(edit tx, id)
}

fn delete_contract(buyer: Buyer, edit tx: Tx, id: Int) {
  tx.must_change("delete from {access.editable_contracts(buyer)} where id = {id}")
}

data Link is Row { contract_id: Int, product_id: Int }

fn set_products(buyer: Buyer, edit tx: Tx, contract_id: Int, product_ids: [Int]) {
  known = tx.all<Int>("select id from {access.products()} where id = any({product_ids})")
  if known.size != product_ids.size { fail bad_products("product_ids") }

  links = access.editable_contract_products(buyer)
  tx.execute("delete from {links} where contract_id = {contract_id}")
  _ = tx.insert_all(links, known.map(product_id => Link { contract_id, product_id }))
}

pub fn bad_products(field: Str) -> error.Error {
  error.with_field(error.bad_request("must list known products, once each"), field)
}
