// What the scenes share. A scene runs the real server beside an empty database, on a simulated
// network and clock.
//
// Each kind of record has two helpers. `add_…` saves one and returns its id, and `…_body` only
// writes its JSON, for a test that looks at the reply. Dates are in 2027, and contracts, use,
// reports and plans run for that whole year, unless a test says otherwise.
import json
import keys { FakeKeys }
import server/scenarios { Reply, TestClient, as_user }
import server/test_db
import /src/access { Role }
import /src/core/terms { ContractId, PersonId, ProductId }
import /src/database
import /src/main

// ## The server and its callers

const admin_token: Str = "the admin's token for tests"

// The test database accepts any client, so its password is empty.
pub fn server_keys() -> FakeKeys {
  FakeKeys.with_keys([("DATABASE_URL", "".bytes), ("ADMIN_TOKEN", admin_token.bytes)])
}

pub fn with_server(scene: fn()) { test_db.run(main.main, database.Migrations.steps, scene) }

pub fn with_token(name: Str, token: Str) -> TestClient {
  as_user(name).with_header("authorization", "Bearer {token}")
}

// This is account 1, so the first that a scene adds is account 2.
pub fn admin() -> TestClient { with_token("admin", admin_token) }

pub fn add_account(name: Str, role: Role) -> TestClient {
  body = json.object().text("name", name).text("role", role.name).finish()
  id = admin().post("/accounts", body).int_at("id")
  with_token(name, admin().post("/accounts/{id}/token", "").text_at("token"))
}

// Every row of the accounts and the records, to show that a call saved nothing.
pub fn saved_rows() -> List<List<Text?>> {
  test_db.rows("""
    select account::text from account union all select product::text from product
    union all select contract::text from contract union all select person::text from person
    union all select contract_product::text from contract_product
    union all select assignment::text from assignment order by 1
    """)
}

// ## Records
// Each kind's ids count from 1, which a test relies on where it writes out a request or a reply.

pub type AssignmentId = distinct Int

fn add(client: TestClient, path: Str, body: Str) -> Int {
  reply = client.post(path, body)
  expect reply.status() == 201
  reply.int_at("id")
}

pub fn product_body(name: Str) -> Text { json.object().text("name", name).finish() }

pub fn add_product(name: Str, by: TestClient = admin()) -> ignorable ProductId {
  ProductId(add(by, "/products", product_body(name)))
}

pub fn contract_body(
  products: [ProductId],
  licenses: Int = 1,
  waiting_days: Int = 0,
  first: Str = "2027-01-01",
  last: Str? = "2027-12-31",
  name: Str = "contract",
) -> Text {
  json.object()
    .text("name", name)
    .put("product_ids", copy products)
    .int("licenses", licenses)
    .int("waiting_days", waiting_days)
    .text("first_day", first)
    .opt_text("last_day", last)
    .finish()
}

pub fn add_contract(
  products: [ProductId],
  licenses: Int = 1,
  waiting_days: Int = 0,
  first: Str = "2027-01-01",
  last: Str? = "2027-12-31",
  name: Str = "contract",
  by: TestClient = admin(),
) -> ignorable ContractId {
  body = contract_body(products, licenses, waiting_days, first, last, name)
  ContractId(add(by, "/contracts", body))
}

pub fn person_body(name: Str, staff_number: Str) -> Text {
  json.object().text("name", name).text("staff_number", staff_number).finish()
}

// Their name is their staff number too.
pub fn add_person(name: Str, by: TestClient = admin()) -> ignorable PersonId {
  PersonId(add(by, "/people", person_body(name, name)))
}

pub fn assignment_body(
  person: PersonId,
  product: ProductId,
  first: Str = "2027-01-01",
  last: Str? = "2027-12-31",
) -> Text {
  json.object()
    .put("person_id", person)
    .put("product_id", product)
    .text("first_day", first)
    .opt_text("last_day", last)
    .finish()
}

pub fn add_assignment(
  person: PersonId,
  product: ProductId,
  first: Str = "2027-01-01",
  last: Str? = "2027-12-31",
  by: TestClient = admin(),
) -> ignorable AssignmentId {
  AssignmentId(add(by, "/assignments", assignment_body(person, product, first, last)))
}

// Adds a person, with an assignment to each of the products.
pub fn add_user(
  name: Str,
  products: [ProductId],
  first: Str = "2027-01-01",
  last: Str? = "2027-12-31",
) -> ignorable PersonId {
  person = add_person(name)
  for product in products { add_assignment(person, product, first, last) }
  person
}

// ## A small company

pub data Company { write: ProductId, ann: PersonId, suite: ContractId, cys_use: AssignmentId }

// Ann has the only suite until January 10. It then rests for three days, so Bo is short of Draw on
// the 12th and 13th. Cy has one of three licenses for Write, and is short once they end on the
// 30th.
pub fn set_up_company() -> ignorable Company {
  (write, draw) = (add_product("Write"), add_product("Draw"))
  suite = add_contract([draw, write], waiting_days: 3, last: none, name: "Office")
  add_contract([write], 3, first: "2026-01-31", last: "2027-01-30", name: "Write")
  ann = add_user("Ann", [write, draw], last: "2027-01-10")
  add_user("Bo", [draw], "2027-01-12", last: none)
  cys_use = add_assignment(add_person("Cy"), write, "2026-06-01", last: none)
  Company { write, ann, suite, cys_use }
}

// ## Reports

pub const january: Str = "first_day=2027-01-01&last_day=2027-01-31"
pub const year: Str = "first_day=2027-01-01&last_day=2027-12-31"

pub fn year_shortages() -> Reply { admin().get("/reports/shortages?{year}") }
pub fn year_summary() -> Reply { admin().get("/reports/summary?{year}") }

// Each product's, from a summary or a plan.
pub fn short_person_days(report: Reply) -> List<Int> {
  List.filled_by(
    report.int_at("products.size"),
    at => report.int_at("products.{at}.short_person_days"),
  )
}

// Who held the contract's licenses, each from one month and day to another.
pub fn holdings(contract: ContractId) -> List<(PersonId, Text, Text)> {
  report = admin().get("/reports/contracts/{contract}?{year}")
  List.filled_by(report.int_at("holdings.size"), at => {
    (
      PersonId(report.int_at("holdings.{at}.person_id")),
      copy report.text_at("holdings.{at}.first_day").trim_prefix("2027-"),
      copy report.text_at("holdings.{at}.last_day").trim_prefix("2027-"),
    )
  })
}

// ## Plans

// It's open unless it's given `licenses`.
pub fn quote(
  products: [ProductId],
  price: Int = 100,
  licenses: Int? = none,
  waiting_days: Int = 0,
) -> Text {
  var body =
    json.object().text("name", "quote").put("product_ids", copy products).int("price", price)
  if licenses is some(count) { body = body.int("licenses", count) }
  if waiting_days != 0 { body = body.int("waiting_days", waiting_days) }
  body.finish()
}

pub fn plan_body(
  quotes: [Text],
  without: [ContractId] = [],
  first: Str = "2027-01-01",
  last: Str = "2027-12-31",
) -> Text {
  var body =
    json.object().text("first_day", first).text("last_day", last).raw_list("quotes", quotes)
  if not without.is_empty() { body = body.put("without_contract_ids", copy without) }
  body.finish()
}

pub fn year_plan(quotes: [Text], without: [ContractId] = []) -> Reply {
  admin().post("/reports/plan", plan_body(quotes, without))
}

pub fn planned_counts(plan: Reply) -> List<Int> {
  List.filled_by(plan.int_at("quotes.size"), at => plan.int_at("quotes.{at}.licenses"))
}

// ## Leaving

pub fn leave(client: TestClient, person: PersonId, last_day: Str) -> Reply {
  client.post("/people/{person}/leave", json.object().text("last_day", last_day).finish())
}

pub fn expect_changed(reply: Reply, ended: [AssignmentId], deleted: [AssignmentId]) {
  expect reply.status() == 200
  expect reply.json_at("ended") == json.encode(ended)
  expect reply.json_at("deleted") == json.encode(deleted)
  expect List.filled_by(reply.int_at("before.size"), at => reply.int_at("before.{at}.id"))
    == (ended + deleted).map(id => Int(id)).sorted()
}

// The admin does what README.md says will put a mistaken leaving right, from its reply alone.
pub fn undo_leaving(reply: Reply) {
  ended = List.filled_by(reply.int_at("ended.size"), at => reply.int_at("ended.{at}"))
  for at in 0..reply.int_at("before.size") {
    id = reply.int_at("before.{at}.id")
    var body = json.object().raw("last_day", reply.json_at("before.{at}.last_day"))
    if ended.has(id) {
      expect admin().patch("/assignments/{id}", body.finish()).status() == 200
    } else {
      for field in ["person_id", "product_id", "first_day"] {
        body = body.raw(field, reply.json_at("before.{at}.{field}"))
      }

      expect admin().post("/assignments", body.finish()).status() == 201
    }
  }
}
