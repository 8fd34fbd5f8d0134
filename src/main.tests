// These tests run the real server beside an empty database, on a simulated network and clock.
import json
import tasks
import server/access_test { Customer }
import server/scenarios { Reply, TestClient, anonymous, kill, start }
import server/test_db
import server/two_worlds
import ./scenes/helpers { add_account, admin, saved_rows, server_keys, with_server, with_token }

with scenarios, Keys, KeyChecks = server_keys()

// ## Accounts

test "only admins hand out tokens, and a replaced or revoked token stops working" {
  with_server(() => {
    (bea, max) = (add_account("bea", :buyer), add_account("max", :manager))
    expect bea.get("/products").status() == 200 and max.get("/products").status() == 200
    expect bea.post("/accounts/3/token", "").status() == 403
    expect admin().get("/accounts").json_at("items.1") == `{"id":2,"name":"bea","role":"buyer"}`

    expect admin().post("/accounts/2/token", "").status() == 201
    expect admin().delete("/accounts/3/token").status() == 204
    expect bea.get("/products").status() == 401 and max.get("/products").status() == 401
  })
}

test "no route revokes or replaces ADMIN_TOKEN, and none says that it has" {
  with_server(() => {
    for method in ["DELETE", "POST"] {
      expect admin().call(method, "/accounts/1/token", "").status() == 409
    }

    expect admin().get("/accounts").status() == 200
  })
}

type TokenStep { account: Int where 1 <= it <= 4, replaces: Bool }
type TokenSteps = List<TokenStep> where it.size <= 6

test "an account's tokens work just as the replies about them say" (steps: TokenSteps) {
  set_time_limit(5m)
  with_server(() => {
    var holders = [admin()] + Role.all.map(role => add_account(role.name, role))
    var current = Map.of_pairs([(1, 0), (2, 1), (3, 2), (4, 3)])  // each account's place in holders
    boss = add_account("boss", :admin)
    for TokenStep { account, replaces } in steps {
      reply = boss.call(if replaces { "POST" } else { "DELETE" }, "/accounts/{account}/token", "")
      if reply.status() == 204 { _ = current.swap_remove(account) }
      if reply.status() == 201 {
        current[account] = holders.size
        holders.push(with_token("holder", reply.text_at("token")))
      }

      expect account == 1 or reply.status() == if replaces { 201 } else { 204 }
    }

    for at, holder in holders {
      expect holder.get("/products").status() == if current.values().has(at) { 200 } else { 401 }
    }
  })
}

test "an admin who's being revoked can't give themselves a new token" {
  with_server(() => {
    eve = add_account("eve", :admin)
    (renewed, revoked) = tasks.all(
      () => eve.with_slow_body(2s).post("/accounts/2/token", `{    }`),
      () => {
        _ = tasks.sleep(1s)
        admin().delete("/accounts/2/token")
      },
    )

    expect revoked.status() == 204 and renewed.status() == 401
  })
}

test "when an admin renews their token just as it's revoked, they're left with none" {
  with_server(() => {
    eve = add_account("eve", :admin)
    (renewed, revoked) = simulate(only: [], () => {
      tasks.all(() => eve.post("/accounts/2/token", ""), () => admin().delete("/accounts/2/token"))
    })

    expect revoked.status() == 204 and renewed.status() is 201 | 401
    expect test_db.rows("select id from account where token_hash is not null").is_empty()
  })
}

test "nobody but an admin can tell what an account is called, or what its role is" {
  set_time_limit(5m)
  two_worlds.run(with_server, worlds => {
    (bea, max) = (add_account("bea", :buyer), add_account("max", :manager))
    asked = plan_body([quote([new_product("Write")], licenses: 1)], last: "2027-01-01")
    for outsider in [bea, max] { _ = outsider.post("/reports/plan", asked) }
    _ = worlds.secretly_either(
      owner: admin(),
      outsiders: [bea, max],
      () => admin().post("/accounts", `{"name":"auditor","role":"admin"}`),
      () => admin().post("/accounts", `{"name":"temp","role":"manager"}`),
    )
  })
}

// ## Contracts

// Write is product 1, and Draw is product 2.
fn add_products() {
  for name in ["Write", "Draw"] {
    expect admin().post("/products", json.object().text("name", name).finish()).status() == 201
  }
}

const office: Str = `{"name":"Office","product_ids":[2,1],"licenses":1,"first_day":"2027-01-01"}`

// ## People and assignments

fn add_person(client: TestClient, name: Str, staff_number: Str) -> Reply {
  client.post(
    "/people",
    json.object().text("name", name).text("staff_number", staff_number).finish(),
  )
}

fn assign(client: TestClient, person: Int, product: Int, first: Str, last: Str? = none) -> Reply {
  var body =
    json.object().int("person_id", person).int("product_id", product).text("first_day", first)
  if last is some(day) { body = body.text("last_day", day) }
  client.post("/assignments", body.finish())
}

fn named(name: Str) -> Text { json.object().text("name", name).finish() }

// ## Reports

const january: Str = "first_day=2027-01-01&last_day=2027-01-31"

// Ann has the only suite until January 10. It then rests for three days, so Bo is short of Draw on
// the 12th and 13th. Cy has one of three licenses for Write, and is short once they end on the
// 30th.
fn set_up_company() {
  add_products()
  for name in ["Ann", "Bo", "Cy"] { _ = add_person(admin(), name, name) }
  _ = admin().post("/contracts", office.replace("}", `,"waiting_days":3}`))
  _ = admin().post(
    "/contracts",
    `{"name":"Write","product_ids":[1],"licenses":3,"first_day":"2026-01-31","last_day":"2027-01-30"}`,
  )
  for product in [1, 2] { _ = assign(admin(), 1, product, "2027-01-01", "2027-01-10") }
  _ = assign(admin(), 2, 2, "2027-01-12")
  _ = assign(admin(), 3, 1, "2026-06-01")
}

fn new_product(name: Str) -> Int { admin().post("/products", named(name)).int_at("id") }

fn quote(products: [Int], price: Int = 100, licenses: Int? = none, waiting_days: Int = 0) -> Text {
  var body = json.object().text("name", "quote").ints("product_ids", products).int("price", price)
  if licenses is some(count) { body = body.int("licenses", count) }
  if waiting_days != 0 { body = body.int("waiting_days", waiting_days) }
  body.finish()
}

fn plan_body(
  quotes: [Text],
  without: [Int] = [],
  first: Str = "2027-01-01",
  last: Str = "2027-12-31",
) -> Text {
  var body =
    json.object().text("first_day", first).text("last_day", last).raw_list("quotes", quotes)
  if not without.is_empty() { body = body.ints("without_contract_ids", without) }
  body.finish()
}

// ## The whole server

test "the records outlast a crash" {
  with_server(() => {
    set_up_company()
    before = admin().get("/reports/summary?{january}").body
    kill()
    start([])
    expect admin().get("/reports/summary?{january}").body == before
  })
}

// Every route that writes, with a request that would work for account 2. A slow body can't be
// empty.
const writes: List<(Role, Str, Str, Str)> = [
  (:admin, "POST", "/accounts", `{"name":"spare","role":"admin"}`),
  (:admin, "POST", "/accounts/3/token", `{    }`),
  (:admin, "DELETE", "/accounts/3/token", `{    }`),
  (:buyer, "POST", "/products", `{"name":"Plan"}`),
  (:buyer, "PUT", "/products/1", `{"name":"Plan"}`),
  (:buyer, "POST", "/contracts", office),
  (:buyer, "PATCH", "/contracts/1", `{"licenses":9}`),
  (:buyer, "DELETE", "/contracts/1", `{    }`),
  (:manager, "POST", "/people", `{"name":"Di","staff_number":"Di"}`),
  (:manager, "PUT", "/people/1", `{"name":"Di","staff_number":"Di"}`),
  (:manager, "POST", "/assignments", `{"person_id":2,"product_id":1,"first_day":"2027-01-01"}`),
  (:manager, "PATCH", "/assignments/5", `{"product_id":2}`),
  (:manager, "DELETE", "/assignments/5", `{    }`),
  (:manager, "POST", "/people/1/leave", `{"last_day":"2027-06-30"}`),
]

test "once a token has been revoked or replaced, nothing more is saved with it" {
  set_time_limit(5m)
  (role, method, path, body) = writes[each(0..writes.size)]
  ending = each("DELETE", "POST")
  with_server(() => {
    set_up_company()
    (leaver, _) = (add_account("leaver", role), add_account("colleague", role))
    if role == :manager { _ = assign(leaver, 1, 1, "2027-01-01") }

    (late, at_the_end) = tasks.all(
      () => leaver.with_slow_body(2s).call(method, path, body),
      () => {
        _ = tasks.sleep(1s)
        expect admin().call(ending, "/accounts/2/token", "").status() < 300
        saved_rows()
      },
    )

    expect late.status() == 401 and saved_rows() == at_the_end
    expect admin().with_slow_body(2s).call(method, path, body).status() < 300
  })
}

fn set_up_team(name: Str) -> Customer {
  (buyer, manager) = (add_account("{name} buyer", :buyer), add_account("{name} manager", :manager))
  colleague = add_account("{name} colleague", :manager)
  product = buyer.post("/products", json.object().text("name", name).finish()).int_at("id")
  _ = buyer.post("/contracts", office.replace("2,1", "{product}"))
  person = add_person(manager, name, name).int_at("id")
  recorder = assign(manager, person, product, "2026-12-31").int_at("recorded_by")
  for report in ["shortages", "summary", "contracts/1"] {
    _ = buyer.get("/reports/{report}?first_day=2026-12-31&last_day=2027-01-01")
  }

  _ = buyer.get("/reports/days/2027-01-01")
  _ = buyer.post("/reports/plan", plan_body([quote([product], licenses: 1)], last: "2027-01-02"))

  // A second row gives each list a second page.
  _ = buyer.post("/products", json.object().text("name", "{name} 2").finish())
  _ = buyer.post("/contracts", office.replace("2,1", "{product}"))
  _ = assign(manager, add_person(manager, name, "{name} 2").int_at("id"), product, "2027-01-01")
  for list in ["/products", "/contracts", "/people", "/assignments"] {
    _ = buyer.get("{list}?after={buyer.get("{list}?limit=1").text_at("next")}")
  }

  Customer {
    people: [buyer, manager, colleague],
    staff: [admin()],
    staff_only: ["/accounts/*"],
    never_changes: [
      ([manager, colleague], "select * from product"),
      ([manager, colleague], "select * from contract"),
      ([manager, colleague], "select * from contract_product"),
      ([buyer], "select * from person"),
      ([buyer, colleague], "select * from assignment where recorded_by = {recorder}"),
      ([buyer, manager], "select id, name, role, token_hash::text from account"),
    ],
  }
}

// This finds each route by itself, so it also covers those that are added later.
test "no route lets a role change what isn't theirs" {
  set_time_limit(5m)
  access_test.run(with_server, set_up_team, [:shared("/*")], read_rows: test_db.rows)
}
