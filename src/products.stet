// The routes for the catalog of software products, which buyers keep.
import error
import json { Json }
import sql { Row }
import unicode
import server/db { Page, Tx }
import server/http { Created, SignedIn }
import server/owned
import server/row_ids { Id }
import server/verbs { Verbs }
import ./access { Login, Buyer, Products }
import ./names { UniqueName }

pub fn add_routes(edit router: http.Router<Login>) {
  router.read("GET /products", list_products)
  router.change("POST /products", add_product)
  router.change("PUT /products/:id", rename_product)
}

data NewProduct is Json { name: UniqueName }
data Product is Json, Row { id: Id<Products>, name: Text }

fn list_products(_: SignedIn<Login>, paging: owned.Wanted<500>) -> Page<Product> {
  db.page<Product>(access.products(), "id", paging.page())
}

fn add_product(buyer: Buyer, edit tx: Tx, new: NewProduct) -> Created<Product> {
  added = tx.execute_one<Product>("""
    insert into {access.editable_products(buyer)} (name, name_key)
    values ({new.name}, {unicode.name_key(new.name)})
    on conflict (name_key) do nothing returning *
    """)
  Created(added else fail name_taken())
}

fn rename_product(buyer: Buyer, edit tx: Tx, id: Int, new: NewProduct) -> Product {
  renamed = tx.execute_one<Product>("""
    update {access.editable_products(buyer)}
    set name = {new.name}, name_key = {unicode.name_key(new.name)} where id = {id} returning *
    """) catch error.Error { cause: :duplicate(_), .. } {
    fail name_taken()
  }

  error.found(renamed)
}

fn name_taken() -> error.Error {
  error.conflict("another product has that name", code: "name_taken")
}
