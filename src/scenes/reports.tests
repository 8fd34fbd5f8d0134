// What each report says, mostly about the small company in helpers.tests.
import keys { KeyChecks }
import tasks
import server/scenarios
import ./helpers {
  add_account, add_contract, add_product, add_user, admin, january, server_keys, set_up_company,
  with_server,
}

with scenarios, Keys, KeyChecks = server_keys()

test "a waiting period and a contract's end each cause a shortage" {
  with_server(() => {
    set_up_company()
    expect add_account("max", :manager).get("/reports/shortages?{january}").json_at("shortages")
      == `[{"day":"2027-01-12","product_id":2,"demand":1,"short":1},`
        + `{"day":"2027-01-13","product_id":2,"demand":1,"short":1},`
        + `{"day":"2027-01-31","product_id":1,"demand":1,"short":1}]`

    // The suite is resting because of a day that's outside this period.
    one_day = admin().get("/reports/shortages?first_day=2027-01-12&last_day=2027-01-12")
    expect one_day.int_at("shortages.size") == 1
  })
}

test "a corrected record changes the report" {
  with_server(() => {
    company = set_up_company()
    _ = admin().patch("/contracts/{company.suite}", `{"waiting_days":1}`)
    _ = admin().patch("/assignments/{company.cys_use}", `{"last_day":"2027-01-30"}`)
    expect admin().get("/reports/shortages?{january}").body == `{"shortages":[]}`
  })
}

test "a report needs a period that's in order and not too long" {
  with_server(() => {
    for (query, status) in [
      ("first_day=2028-01-01&last_day=2028-12-31", 200),
      ("first_day=2028-01-01&last_day=2029-01-01", 400),
      ("first_day=2028-01-02&last_day=2028-01-01", 400),
      ("first_day=2028-01-01", 400),
      ("first_day=9999-12-31&last_day=9999-12-31", 200),
    ] {
      expect admin().get("/reports/shortages?{query}").status() == status
    }
  })
}

test "the summary has each product's peaks, and what sat idle in each contract" {
  with_server(() => {
    set_up_company()
    summary = admin().get("/reports/summary?{january}")
    expect summary.json_at("products.0")
      == `{"product_id":1,"name":"Write","peak_demand":{"count":2,"day":"2027-01-01"},`
        + `"peak_shortage":{"count":1,"day":"2027-01-31"},"short_days":1,"short_person_days":1}`
    expect summary.json_at("contracts.1")
      == `{"contract_id":2,"name":"Write","owned":3,"peak_in_use":{"count":1,"day":"2027-01-01"},`
        + `"surplus":2,"days_in_force":30,`
        + `"assigned_license_days":30,"resting_license_days":0,"idle_license_days":60}`
    expect summary.int_at("contracts.0.resting_license_days") == 3

    earlier = admin().get("/reports/summary?first_day=2017-01-01&last_day=2026-12-31")
    expect earlier.json_at("products.1.peak_demand") == `{"count":0,"day":null}`
    expect earlier.int_at("contracts.size") == 1
  })
}

test "a contract's report has each day's licenses, and who held them" {
  with_server(() => {
    company = set_up_company()
    history = admin().get("/reports/contracts/{company.suite}?{january}")
    expect history.json_at("days.12")
      == `{"day":"2027-01-13","owned":1,"assigned":0,"resting":1,"idle":0}`
    expect history.json_at("holdings")
      == `[{"license":1,"person_id":1,"first_day":"2027-01-01","last_day":"2027-01-10"},`
        + `{"license":1,"person_id":2,"first_day":"2027-01-14","last_day":"2027-01-31"}]`
    expect admin().get("/reports/contracts/3?{january}").status() == 404
  })
}

test "a contract's report has nothing after its last day, and its holdings are cut to the period" {
  with_server(() => {
    write = add_product("Write")
    path = "/reports/contracts/{add_contract([write], 2, waiting_days: 30, last: "2027-03-31")}"
    add_user("Ann", [write], last: "2027-03-20")
    add_user("Bo", [write])
    expect admin().get("{path}?first_day=2027-03-30&last_day=2027-04-02").body
      == `{"days":[{"day":"2027-03-30","owned":2,"assigned":1,"resting":1,"idle":0},`
        + `{"day":"2027-03-31","owned":2,"assigned":1,"resting":1,"idle":0},`
        + `{"day":"2027-04-01","owned":0,"assigned":0,"resting":0,"idle":0},`
        + `{"day":"2027-04-02","owned":0,"assigned":0,"resting":0,"idle":0}],`
        + `"holdings":[{"license":2,"person_id":2,"first_day":"2027-03-30","last_day":"2027-03-31"}]}`

    april = admin().get("{path}?first_day=2027-04-01&last_day=2027-04-30")
    expect april.int_at("days.size") == 30 and april.int_at("holdings.size") == 0
    for at in 0..30 { expect april.int_at("days.{at}.owned") == 0 }
  })
}

test "a day's report says who had which license, and who went short" {
  with_server(() => {
    set_up_company()
    expect admin().get("/reports/days/2027-01-12").json_at("people")
      == `[{"person_id":2,"product_ids":[2],"licenses":[],"short_of":[2]},`
        + `{"person_id":3,"product_ids":[1],"licenses":[{"contract_id":2,"license":1}],"short_of":[]}]`
    expect admin().get("/reports/days/2027-02-30").status() == 404
  })
}

test "a report that's made while a contract changes has all of the change or none" {
  with_server(() => {
    company = set_up_company()
    report = "/reports/summary?{january}"
    before = admin().get(report).body
    patch = `{"name":"Draw","product_ids":[2],"licenses":2}`
    seen = simulate(only: [], () => tasks.map_index(4, i => {
      if i == 0 { admin().patch("/contracts/{company.suite}", patch) } else { admin().get(report) }
    }))

    after = admin().get(report).body
    expect seen[0].status() == 200 and after != before
    expect seen[1..].all(reply => reply.body == before or reply.body == after)
  })
}
