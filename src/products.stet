// The routes for the catalog of software products.
import error
import json { Json }
import sql { Row }
import unicode
import server/db { Tx }
import server/http { Created, SignedIn }
import server/row_ids { Id }
import server/verbs { Verbs }
import ./access { Products }
import ./names { Name }

pub fn add_routes(edit router: http.Router<Text>) { router.change("POST /products", add_product) }

data NewProduct is Json { name: Name }
data Product is Json, Row { id: Id<Products>, name: Text }

fn add_product(caller: SignedIn<Text>, edit tx: Tx, new: NewProduct) -> Created<Product> {
  added = tx.execute_one<Product>("""
    insert into {access.editable_products(caller)} (name, name_key)
    values ({new.name}, {unicode.name_key(new.name)})
    on conflict (name_key) do nothing returning *
    """)
  Created(added else fail error.conflict("another product has that name", code: "name_taken"))
}
