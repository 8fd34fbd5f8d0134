// How many licenses a plan buys, and who may ask for one.
import json
import keys { KeyChecks }
import server/scenarios { anonymous }
import /src/core/terms { ContractId, ProductId }
import ./helpers {
  add_account, add_assignment, add_contract, add_person, add_product, add_user, admin, plan_body,
  planned_counts, quote, saved_rows, server_keys, short_person_days, with_server, year_plan,
  year_summary,
}

with scenarios, Keys, KeyChecks = server_keys()

// Three people use Write from February, and a contract has two licenses.
fn set_up_one_short() -> (ProductId, ContractId) {
  write = add_product("Write")
  for name in ["Ann", "Bo", "Cy"] { add_user(name, [write], "2027-02-01") }
  (write, add_contract([write], 2, first: "2026-07-01"))
}

// ## What a plan buys

test "a waiting period can call for more licenses than the peak demand" {
  with_server(() => {
    write = add_product("Write")
    add_user("Ann", [write], last: "2027-01-10")
    later_use = add_assignment(add_person("Bo"), write, "2027-02-09")
    found = year_plan([quote([write], waiting_days: 30)])
    expect planned_counts(found) == [2] and found.int_at("total_cost") == 200
    expect found.int_at("products.0.peak_demand.count") == 1

    _ = admin().patch("/assignments/{later_use}", `{"first_day":"2027-02-10"}`)
    expect planned_counts(year_plan([quote([write], waiting_days: 30)])) == [1]
  })
}

test "a plan buys only what the saved contracts leave short" {
  with_server(() => {
    (write, saved) = set_up_one_short()
    found = year_plan([quote([write])])
    expect planned_counts(found) == [1] and found.int_at("contracts.0.surplus") == 0

    _ = admin().patch("/contracts/{saved}", `{"last_day":"2027-06-30"}`)
    expect planned_counts(year_plan([quote([write])])) == [3]
  })
}

test "a plan frees a suite for a product that has no quote, and leaves what it can't cover" {
  with_server(() => {
    (write, draw, plan) = (add_product("Write"), add_product("Draw"), add_product("Plan"))
    add_contract([write, draw])
    add_user("Ann", [write])
    add_user("Bo", [draw], "2027-03-01")
    add_user("Cy", [plan])
    found = year_plan([quote([write])])
    expect planned_counts(found) == [1] and short_person_days(found) == [0, 0, 365]
  })
}

test "a plan allows for a license that's resting from before its period" {
  with_server(() => {
    write = add_product("Write")
    add_contract([write], 1, 90, "2026-01-01")
    ann = add_user("Ann", [write], "2026-01-01", "2026-12-31")
    later_use = add_assignment(add_person("Bo"), write, "2027-02-01")
    expect planned_counts(year_plan([quote([write])])) == [1]

    _ = admin().patch("/assignments/{later_use}", json.object().put("person_id", ann).finish())
    found = year_plan([quote([write])])
    expect planned_counts(found) == [0] and found.int_at("total_cost") == 0
  })
}

test "a plan shows a quote in place of a contract, and saves nothing" {
  with_server(() => {
    (write, saved) = set_up_one_short()
    before = (saved_rows(), admin().get("/contracts").body, year_summary().body)

    open = year_plan([quote([write])], [saved])
    expect planned_counts(open) == [3] and open.int_at("contracts.size") == 0
    expect year_plan([quote([write], licenses: 2)], [saved]).body
      == `{"quotes":[{"name":"quote","licenses":2,"cost":200,`
        + `"peak_in_use":{"count":2,"day":"2027-02-01"},"surplus":0}],"total_cost":200,`
        + `"products":[{"product_id":1,"name":"Write","peak_demand":{"count":3,"day":"2027-02-01"},`
        + `"peak_shortage":{"count":1,"day":"2027-02-01"},"short_days":334,"short_person_days":334}],`
        + `"contracts":[]}`

    five = year_plan([quote([write], licenses: 5)], [saved])
    expect five.int_at("total_cost") == 500 and five.int_at("quotes.0.surplus") == 2
    expect (saved_rows(), admin().get("/contracts").body, year_summary().body) == before
  })
}

test "a quote with no licenses has no peak, and leaves the summary as it is" {
  with_server(() => {
    (write, _) = set_up_one_short()
    found = year_plan([quote([write], licenses: 0)])
    expect found.json_at("quotes.0")
      == `{"name":"quote","licenses":0,"cost":0,"peak_in_use":{"count":0,"day":null},"surplus":0}`
    for list in ["products", "contracts"] {
      expect found.json_at(list) == year_summary().json_at(list)
    }
  })
}

// ## Suites and separate licenses

// Ten people use Write, ten use Write and Draw, and ten use all three. Returns the products.
fn set_up_three_teams() -> List<ProductId> {
  all: List<ProductId> = [add_product("Write"), add_product("Draw"), add_product("Plan")]
  for number in 0..30 { add_user("e{number}", all[..number / 10 + 1]) }
  all
}

fn suite_and_separate(all: [ProductId], suite_price: Int) -> List<Text> {
  [quote(all, suite_price)] + all.map(product => quote([product]))
}

test "the suite's price decides the mix of suites and separate licenses" {
  with_server(() => {
    all = set_up_three_teams()
    for (price, counts, total_cost) in [
      (90, [30, 0, 0, 0], 2700),
      (150, [20, 10, 0, 0], 4000),
      (250, [10, 20, 10, 0], 5500),
      (350, [0, 30, 20, 10], 6000),
    ] {
      found = year_plan(suite_and_separate(all, price))
      expect planned_counts(found) == counts and found.int_at("total_cost") == total_cost
      expect short_person_days(found) == [0, 0, 0]
    }
  })
}

test "once a plan is bought, the summary has its figures, and there's nothing more to buy" {
  with_server(() => {
    all = set_up_three_teams()
    found = year_plan(suite_and_separate(all, 250))
    add_contract(all, 10)
    add_contract([all[0]], 20)
    add_contract([all[1]], 10)

    summary = year_summary()
    expect summary.json_at("products") == found.json_at("products")
    for at in 0..3 {
      for field in ["peak_in_use", "surplus"] {
        expect summary.json_at("contracts.{at}.{field}") == found.json_at("quotes.{at}.{field}")
      }
    }

    expect planned_counts(year_plan(suite_and_separate(all, 250))) == [0, 0, 0, 0]
  })
}

test "README.md's plan buys a suite for Ann and a separate license for Bo" {
  with_server(() => {
    (write, draw) = (add_product("Write"), add_product("Draw"))
    saved = add_contract([write, draw], 1, 3)
    add_user("Ann", [write], last: "2027-01-10")
    add_user("Bo", [draw], "2027-01-12")
    found =
      year_plan([quote([write, draw], 15_000, waiting_days: 3), quote([draw], 10_000)], [saved])
    expect planned_counts(found) == [1, 1] and found.int_at("total_cost") == 25_000
    expect found.text_at("quotes.1.peak_in_use.day") == "2027-01-12"
  })
}

// ## Requests

test "anyone who's signed in may ask for a plan, up to the limits" {
  with_server(() => {
    largest = quote([add_product("Write")], 100_000_000, 1_000_000, 36_500)
    body = plan_body(List.filled(20, largest), last: "2036-12-31")
    found = add_account("max", :manager).post("/reports/plan", body)
    expect found.status() == 200 and found.int_at("total_cost") == 2_000_000_000_000_000
    expect anonymous().post("/reports/plan", body).status() == 401
  })
}

test "a plan's bad field is refused by its name, and by the quote that it's in" {
  with_server(() => {
    (write, saved) = set_up_one_short()
    good = quote([write], licenses: 1)
    for (field, body) in [
      ("quotes", plan_body([])),
      ("quotes", plan_body(List.filled(21, good))),
      ("quotes[1].price", plan_body([good, quote([write], -1, 1)])),
      ("quotes[1].price", plan_body([good, quote([write], 100_000_001, 1)])),
      ("quotes[1].price", plan_body([good, good.replace(`,"price":100`, "")])),
      ("quotes[1].name", plan_body([good, good.replace("quote", " ")])),
      ("quotes[0].licenses", plan_body([quote([write], licenses: 1_000_001)])),
      ("quotes[0].licenses", plan_body([quote([write], licenses: -1)])),
      ("quotes[0].waiting_days", plan_body([quote([write], 100, 1, 36_501)])),
      ("quotes[0].product_ids", plan_body([quote([], licenses: 1)])),
      ("quotes[1].product_ids", plan_body([good, quote([ProductId(2)], licenses: 1)])),
      ("quotes[0].product_ids", plan_body([quote([write, write], licenses: 1)])),
      ("without_contract_ids", plan_body([good], [ContractId(2)])),
      ("without_contract_ids", plan_body([good], [saved, saved])),
      ("last_day", plan_body([good], last: "2026-12-31")),
      ("last_day", plan_body([good], last: "2037-01-01")),
    ] {
      reply = admin().post("/reports/plan", body)
      expect reply.status() == 400 and reply.text_at("field") == field
    }
  })
}
