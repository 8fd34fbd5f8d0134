// Who gets which license, as README.md's "How licenses are applied" states it.
import keys { KeyChecks }
import server/scenarios
import /src/core/terms { ContractId, PersonId, ProductId }
import ./helpers {
  add_assignment, add_contract, add_person, add_product, add_user, admin, holdings, planned_counts,
  quote, server_keys, short_person_days, with_server, year, year_plan, year_shortages, year_summary,
}

with scenarios, Keys, KeyChecks = server_keys()

// ## Contracts' dates

test "extending a contract leaves last year's reports as they were" {
  with_server(() => {
    write = add_product("Write")
    a = add_contract([write])
    b = add_contract([write], waiting_days: 90)
    add_user("Ann", [write], last: "2027-01-10")
    for name in ["Bo", "Cy"] { add_user(name, [write], first: "2027-01-11") }
    expect year_shortages().int_at("shortages.size") == 0

    reports: List<Text> = [
      "shortages",
      "summary",
      "contracts/{a}",
      "contracts/{b}",
      "days/2027-01-11",
    ]
    before = reports.map(report => copy admin().get("/reports/{report}?{year}").body)
    expect admin().patch("/contracts/{b}", `{"last_day":"2028-12-31"}`).status() == 200
    expect year_shortages().int_at("shortages.size") == 0
    expect reports.map(report => copy admin().get("/reports/{report}?{year}").body) == before
  })
}

test "the contract that began last is preferred, even if it ends first" {
  with_server(() => {
    write = add_product("Write")
    a = add_contract([write], first: "2026-07-01", last: "2028-06-30")
    b = add_contract([write])
    ann = add_user("Ann", [write], first: "2027-02-01")

    expect holdings(b) == [(ann, "02-01", "12-31")] and holdings(a).is_empty()
    expect year_summary().int_at("contracts.0.surplus") == 1
  })
}

test "a waiting period doesn't carry into a renewal" {
  with_server(() => {
    write = add_product("Write")
    add_user("Ann", [write], last: "2027-06-20")
    add_user("Bo", [write], "2027-06-25")
    first = add_contract([write], waiting_days: 90, last: "2027-06-30")
    renewal = add_contract([write], waiting_days: 90, first: "2027-07-01")
    expect short_person_days(year_summary()) == [6]

    expect admin().delete("/contracts/{renewal}").status() == 204
    expect admin().patch("/contracts/{first}", `{"last_day":"2027-12-31"}`).status() == 200
    expect short_person_days(year_summary()) == [86]
  })
}

// ## Moving to an idle license

test "someone moves to another suite to make room, and a license that they never used doesn't rest" {
  with_server(() => {
    (write, draw, plan) = (add_product("Write"), add_product("Draw"), add_product("Plan"))
    with_draw = add_contract([write, draw], waiting_days: 30)
    with_plan = add_contract([write, plan], waiting_days: 30)
    (ann, bo) = (add_user("Ann", [write]), add_user("Bo", [draw]))

    expect year_shortages().int_at("shortages.size") == 0
    expect holdings(with_plan) == [(ann, "01-01", "12-31")]
    expect holdings(with_draw) == [(bo, "01-01", "12-31")]
    for at in 0..2 {
      expect year_summary().int_at("contracts.{at}.surplus") == 0
      expect year_summary().int_at("contracts.{at}.resting_license_days") == 0
    }
  })
}

fn expect_short_from_march_1_to_30(product: ProductId) {
  report = year_shortages()
  expect report.int_at("shortages.size") == 30
  for at in 0..30 {
    expect report.text_at("shortages.{at}.day") == "2027-03-{(at + 1).zero_pad(2)}"
    expect report.int_at("shortages.{at}.product_id") == Int(product)
    expect report.int_at("shortages.{at}.short") == 1
  }
}

test "a suite that's given up to make room rests before it's passed on" {
  with_server(() => {
    (write, draw) = (add_product("Write"), add_product("Draw"))
    suite = add_contract([write, draw], waiting_days: 30)
    separate = add_contract([write], first: "2027-02-01")
    (ann, bo) = (add_user("Ann", [write]), add_user("Bo", [draw], first: "2027-03-01"))

    expect_short_from_march_1_to_30(draw)
    expect holdings(suite) == [(ann, "01-01", "02-28"), (bo, "03-31", "12-31")]
    expect holdings(separate) == [(ann, "03-01", "12-31")]
    expect year_summary().int_at("contracts.0.resting_license_days") == 30
  })
}

test "only as many people move as are short" {
  with_server(() => {
    (write, draw) = (add_product("Write"), add_product("Draw"))
    suite = add_contract([write, draw], 3, waiting_days: 30)
    separate = add_contract([write], 3, first: "2027-02-01")
    (ann, cy, di) = (add_user("Ann", [write]), add_user("Cy", [write]), add_user("Di", [write]))
    bo = add_user("Bo", [draw], first: "2027-03-01")

    expect_short_from_march_1_to_30(draw)
    expect holdings(suite) == [
      (ann, "01-01", "02-28"),
      (bo, "03-31", "12-31"),
      (cy, "01-01", "12-31"),
      (di, "01-01", "12-31"),
    ]
    expect holdings(separate) == [(ann, "03-01", "12-31")]
    expect year_summary().int_at("contracts.1.surplus") == 2
  })
}

test "nobody swaps one license for two" {
  with_server(() => {
    (write, plan, draw) = (add_product("Write"), add_product("Plan"), add_product("Draw"))
    suite = add_contract([write, plan, draw])
    for product in [write, plan] { add_contract([product]) }
    ann = add_user("Ann", [write, plan])
    add_user("Bo", [draw], first: "2027-03-01")

    expect holdings(suite) == [(ann, "01-01", "12-31")]
    expect year_shortages().int_at("shortages.size") == 306
    expect year_summary().int_at("products.2.short_person_days") == 306
  })
}

// ## Moving back to a resting license

data Resting {
  write: ProductId,
  suite: ContractId,
  separate: ContractId,
  ann: PersonId,
  bo: PersonId,
}

// Ann gives up her separate Write license for the only Write+Draw suite, to use Draw from February
// 1 to 10. The separate license then rests for 90 days, and Bo uses Draw from February 11.
fn set_up_resting_license(separate_licenses: Int, suite_waiting_days: Int = 0) -> Resting {
  (write, draw) = (add_product("Write"), add_product("Draw"))
  suite = add_contract([write, draw], waiting_days: suite_waiting_days)
  separate = add_contract([write], separate_licenses, waiting_days: 90)
  (ann, bo) = (add_user("Ann", [write]), add_user("Bo", [draw], "2027-02-11"))
  add_assignment(ann, draw, "2027-02-01", "2027-02-10")
  Resting { write, suite, separate, ann, bo }
}

test "someone moves back to their own resting license, so the surplus one can be cancelled" {
  with_server(() => {
    Resting { write, suite, separate, ann, bo } = set_up_resting_license(separate_licenses: 2)
    expect short_person_days(year_summary()) == [0, 0]
    expect year_summary().int_at("contracts.1.surplus") == 1

    expect admin().patch("/contracts/{separate}", `{"licenses":1}`).status() == 200
    expect short_person_days(year_summary()) == [0, 0]
    expect holdings(separate) == [(ann, "01-01", "01-31"), (ann, "02-11", "12-31")]
    expect holdings(suite) == [(ann, "02-01", "02-10"), (bo, "02-11", "12-31")]
    expect planned_counts(year_plan([quote([write], waiting_days: 90)], [separate])) == [1]
  })
}

test "nobody moves back to their own resting license while someone lacks its product" {
  with_server(() => {
    Resting { write, suite, separate, ann, bo } = set_up_resting_license(separate_licenses: 1)
    cy = add_person("Cy")
    cys_use = add_assignment(cy, write, "2027-02-05", "2027-02-20")
    expect holdings(separate) == [(ann, "01-01", "01-31"), (ann, "02-21", "12-31")]
    expect holdings(suite) == [(ann, "02-01", "02-20"), (bo, "02-21", "12-31")]
    expect short_person_days(year_summary()) == [16, 10]

    expect admin().patch("/assignments/{cys_use}", `{"last_day":"2027-12-31"}`).status() == 200
    expect holdings(separate) == [(ann, "01-01", "01-31"), (cy, "05-02", "12-31")]
    expect holdings(suite) == [(ann, "02-01", "12-31")]
    expect short_person_days(year_summary()) == [86, 324]
  })
}

test "a suite that's given up for a resting license rests in its turn" {
  with_server(() => {
    Resting { suite, separate, ann, bo, .. } =
      set_up_resting_license(separate_licenses: 1, suite_waiting_days: 10)
    expect holdings(separate) == [(ann, "01-01", "01-31"), (ann, "02-11", "12-31")]
    expect holdings(suite) == [(ann, "02-01", "02-10"), (bo, "02-21", "12-31")]
    expect short_person_days(year_summary()) == [0, 10]
  })
}
