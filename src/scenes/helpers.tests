// What the scenes share. A scene runs the real server beside an empty database, on a simulated
// network and clock.
//
// Each kind of record has two helpers. `add_…` saves one and returns its id, and `…_body` only
// writes its JSON, for a test that looks at the reply. Dates are in 2027, and contracts, use,
// reports and plans run for that whole year, unless a test says otherwise.
import json
import keys { FakeKeys }
import server/scenarios { TestClient, as_user }
import server/test_db
import /src/access { Role }
import /src/core/terms { ContractId, ProductId }
import /src/database
import /src/main

// ## The server and its callers

const admin_token: Str = "the admin's token for tests"

// The test database accepts any client, so its password is empty.
pub fn server_keys() -> FakeKeys {
  FakeKeys.with_keys([("DATABASE_URL", "".bytes), ("ADMIN_TOKEN", admin_token.bytes)])
}

pub fn with_server(scene: fn()) { test_db.run(main.main, database.Migrations.steps, scene) }

pub fn with_token(name: Str, token: Str) -> TestClient {
  as_user(name).with_header("authorization", "Bearer {token}")
}

// This is account 1, so the first that a scene adds is account 2.
pub fn admin() -> TestClient { with_token("admin", admin_token) }

pub fn add_account(name: Str, role: Role) -> TestClient {
  body = json.object().text("name", name).text("role", role.name).finish()
  id = admin().post("/accounts", body).int_at("id")
  with_token(name, admin().post("/accounts/{id}/token", "").text_at("token"))
}

// Every row of the accounts and the records, to show that a call saved nothing.
pub fn saved_rows() -> List<List<Text?>> {
  test_db.rows("""
    select account::text from account union all select product::text from product
    union all select contract::text from contract union all select person::text from person
    union all select contract_product::text from contract_product
    union all select assignment::text from assignment order by 1
    """)
}

// ## Records
// Each kind's ids count from 1, which a test relies on where it writes out a request or a reply.

fn add(client: TestClient, path: Str, body: Str) -> Int {
  reply = client.post(path, body)
  expect reply.status() == 201
  reply.int_at("id")
}

pub fn product_body(name: Str) -> Text { json.object().text("name", name).finish() }

pub fn add_product(name: Str, by: TestClient = admin()) -> ProductId {
  ProductId(add(by, "/products", product_body(name)))
}

pub fn contract_body(
  products: [ProductId],
  licenses: Int = 1,
  waiting_days: Int = 0,
  first: Str = "2027-01-01",
  last: Str? = "2027-12-31",
  name: Str = "contract",
) -> Text {
  json.object()
    .text("name", name)
    .put("product_ids", copy products)
    .int("licenses", licenses)
    .int("waiting_days", waiting_days)
    .text("first_day", first)
    .opt_text("last_day", last)
    .finish()
}

pub fn add_contract(
  products: [ProductId],
  licenses: Int = 1,
  waiting_days: Int = 0,
  first: Str = "2027-01-01",
  last: Str? = "2027-12-31",
  name: Str = "contract",
  by: TestClient = admin(),
) -> ContractId {
  body = contract_body(products, licenses, waiting_days, first, last, name)
  ContractId(add(by, "/contracts", body))
}
