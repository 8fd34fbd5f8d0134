// Tests of the server as a whole. Those for each subject are in scenes/, beside the helpers that
// they share.
import keys { KeyChecks }
import server/access_test { Customer }
import server/scenarios { kill, start }
import server/test_db
import ./scenes/helpers {
  add_account, add_assignment, add_contract, add_person, add_product, admin, assignment_body,
  january, plan_body, quote, server_keys, set_up_company, with_server,
}

with scenarios, Keys, KeyChecks = server_keys()

test "the records outlast a crash" {
  with_server(() => {
    set_up_company()
    before = admin().get("/reports/summary?{january}").body
    kill()
    start([])
    expect admin().get("/reports/summary?{january}").body == before
  })
}

fn set_up_team(name: Str) -> Customer {
  (buyer, manager) = (add_account("{name} buyer", :buyer), add_account("{name} manager", :manager))
  colleague = add_account("{name} colleague", :manager)
  product = add_product(name, by: buyer)
  add_contract([product], last: none, by: buyer)
  use = assignment_body(add_person(name, by: manager), product, "2026-12-31", last: none)
  recorder = manager.post("/assignments", use).int_at("recorded_by")
  for report in ["shortages", "summary", "contracts/1"] {
    _ = buyer.get("/reports/{report}?first_day=2026-12-31&last_day=2027-01-01")
  }

  _ = buyer.get("/reports/days/2027-01-01")
  _ = buyer.post("/reports/plan", plan_body([quote([product], licenses: 1)], last: "2027-01-02"))

  // A second row gives each list a second page.
  second = add_product("{name} 2", by: buyer)
  add_contract([product, second], last: none, by: buyer)
  add_assignment(add_person("{name} 2", by: manager), product, last: none, by: manager)
  for list in ["/products", "/contracts", "/people", "/assignments"] {
    _ = buyer.get("{list}?after={buyer.get("{list}?limit=1").text_at("next")}")
  }

  Customer {
    people: [buyer, manager, colleague],
    staff: [admin()],
    staff_only: ["/accounts/*"],
    never_changes: [
      ([manager, colleague], "select * from product"),
      ([manager, colleague], "select * from contract"),
      ([manager, colleague], "select * from contract_product"),
      ([buyer], "select * from person"),
      ([buyer, colleague], "select * from assignment where recorded_by = {recorder}"),
      ([buyer, manager], "select id, name, role, token_hash::text from account"),
    ],
  }
}

// This finds each route by itself, so it also covers those that are added later.
test "no route lets a role change what isn't theirs" {
  set_time_limit(5m)
  access_test.run(with_server, set_up_team, [:shared("/*")], read_rows: test_db.rows)
}
