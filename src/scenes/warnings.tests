// What README.md warns of. These answers follow the rules, but could mislead someone.
import keys { KeyChecks }
import server/scenarios
import ./helpers {
  add_assignment, add_contract, add_product, add_user, admin, person_body, planned_counts,
  product_body, quote, server_keys, short_person_days, with_server, year_plan, year_summary,
}

with scenarios, Keys, KeyChecks = server_keys()

// ## Surpluses

// Ann and Bo change places through a license that's idle again at once.
test "cancelling a surplus license can still cause a shortage" {
  with_server(() => {
    (write, draw) = (add_product("Write"), add_product("Draw"))
    add_contract([write, draw])
    separate = add_contract([write], 2)
    ann = add_user("Ann", [write])
    add_user("Bo", [write, draw], "2027-01-15")
    add_assignment(ann, draw, last: "2027-01-31")
    expect year_summary().int_at("contracts.1.surplus") == 1
    expect short_person_days(year_summary()) == [0, 17]

    expect admin().patch("/contracts/{separate}", `{"licenses":1}`).status() == 200
    expect short_person_days(year_summary()) == [0, 351]
  })
}

test "two contracts that overlap can each show no surplus where one would do" {
  with_server(() => {
    write = add_product("Write")
    add_user("Ann", [write], last: "2027-06-30")
    add_user("Bo", [write], "2027-07-01")
    both = [add_contract([write]), add_contract([write], first: "2027-03-01")]
    for at in 0..2 { expect year_summary().int_at("contracts.{at}.surplus") == 0 }

    expect planned_counts(year_plan([quote([write])], without: both)) == [1]
  })
}

// ## Plans

test "a plan can cost a sixth more than it does with one suite fixed at 0" {
  with_server(() => {
    (a, b, c, d) = (add_product("A"), add_product("B"), add_product("C"), add_product("D"))
    for number in 0..10 { add_user("heavy {number}", [a, b, c, d]) }
    for number in 0..10 { add_user("light {number}", [b, c]) }
    others = [quote([a, c, d], 180)] + [a, b, c, d].map(product => quote([product]))
    expect year_plan([quote([a, b], 180)] + others).int_at("total_cost") == 5600

    cheaper = year_plan([quote([a, b], 180, licenses: 0)] + others)
    expect cheaper.int_at("total_cost") == 4800 and short_person_days(cheaper) == [0, 0, 0, 0]
  })
}

test "a plan ignores a product that it can't cover on one day, unless that has a quote too" {
  with_server(() => {
    (write, draw) = (add_product("Write"), add_product("Draw"))
    add_contract([write, draw])
    add_user("Ann", [write])
    add_user("Bo", [draw], "2027-03-01")
    add_user("Cy", [draw], "2027-12-31")

    found = year_plan([quote([write])])
    expect planned_counts(found) == [0] and short_person_days(found) == [0, 307]
    expect short_person_days(year_plan([quote([write]), quote([draw])])) == [0, 0]
  })
}

test "a plan's purchases can make another product's shortages worse, unless that has a quote too" {
  with_server(() => {
    (write, draw, plan) = (add_product("Write"), add_product("Draw"), add_product("Plan"))
    add_contract([write, draw, plan], waiting_days: 90)
    add_assignment(add_user("Ann", [write]), draw, "2027-02-01")
    add_user("Bo", [plan], "2027-01-15", "2027-01-15")
    add_user("Cy", [write], "2027-12-31")
    expect short_person_days(year_summary()) == [1, 0, 1]

    found = year_plan([quote([write])])
    expect planned_counts(found) == [1] and short_person_days(found) == [0, 74, 0]
    expect short_person_days(year_plan([quote([write]), quote([draw]), quote([plan])])) == [0, 0, 0]
  })
}

// ## Records

test "staff numbers and names that look alike may differ, and a blank or misspelled filter is ignored" {
  with_server(() => {
    for text in ["E 1", "E\u{a0}1", "E  1", "E 1\u{61c}"] {
      expect admin().post("/people", person_body("Ann", text)).status() == 201
      expect admin().post("/products", product_body(text)).status() == 201
    }

    for (query, count) in [
      ("staff_number=E%201", 1),
      ("staff_number=", 4),
      ("staff_numbr=E%201", 4),
    ] {
      expect admin().get("/people?{query}").int_at("items.size") == count
    }
  })
}
