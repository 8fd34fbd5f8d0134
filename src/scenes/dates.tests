// The ends of the calendar, and dates that don't exist.
import keys { KeyChecks }
import server/scenarios { Reply }
import ./helpers {
  add_contract, add_product, add_user, admin, assignment_body, server_keys, set_up_company,
  with_server,
}

with scenarios, Keys, KeyChecks = server_keys()

test "reports reach both ends of the calendar, with the largest contract" {
  with_server(() => {
    (write, draw) = (add_product("Write"), add_product("Draw"))
    suite = add_contract([write, draw], last: none)
    largest = `{"first_day":"0001-01-01","licenses":1000000000,"waiting_days":36500}`
    expect admin().patch("/contracts/{suite}", largest).status() == 200
    add_user("Ann", [write], "0001-01-01", "9999-12-30")
    add_user("Bo", [draw], "9999-12-31", last: none)

    expect admin().get("/reports/days/0001-01-01").int_at("people.0.licenses.size") == 1
    expect admin().get("/reports/days/0000-12-31").status() == 400  // There is no year 0.
    line = admin().get("/reports/summary?first_day=9990-01-01&last_day=9999-12-31")
    expect line.int_at("contracts.0.assigned_license_days") == 3652
    expect line.int_at("contracts.0.resting_license_days") == 1
    expect line.int_at("contracts.0.idle_license_days") == 3652 * 999_999_999 - 1
  })
}

test "a date in the year 0 is refused by its field's name" {
  with_server(() => {
    company = set_up_company()
    for reply in [
      admin().post("/assignments", assignment_body(company.ann, company.write, "0000-01-01", none)),
      admin().get("/reports/shortages?first_day=0000-12-31&last_day=0001-01-05"),
    ] {
      expect reply.status() == 400 and reply.contains(`"field":"first_day"`)
    }
  })
}

// Every date in a body or a query, with DATE in its place.
const dated_requests: List<(Str, Str, Str)> = [
  ("POST", "/contracts", `{"name":"A","product_ids":[1],"licenses":1,"first_day":"DATE"}`),
  (
    "POST",
    "/contracts",
    `{"name":"A","product_ids":[1],"licenses":1,"first_day":"0001-01-01","last_day":"DATE"}`,
  ),
  ("PATCH", "/contracts/1", `{"first_day":"DATE"}`),
  ("PATCH", "/contracts/1", `{"first_day":"0001-01-01","last_day":"DATE"}`),
  ("POST", "/assignments", `{"person_id":1,"product_id":1,"first_day":"DATE"}`),
  (
    "POST",
    "/assignments",
    `{"person_id":1,"product_id":1,"first_day":"0001-01-01","last_day":"DATE"}`,
  ),
  ("PATCH", "/assignments/1", `{"first_day":"DATE"}`),
  ("PATCH", "/assignments/1", `{"first_day":"0001-01-01","last_day":"DATE"}`),
  ("POST", "/people/1/leave", `{"last_day":"DATE"}`),
  ("GET", "/reports/shortages?first_day=DATE&last_day=0001-01-01", ""),
  ("GET", "/reports/shortages?first_day=0001-01-01&last_day=DATE", ""),
  ("GET", "/reports/summary?first_day=DATE&last_day=0001-01-01", ""),
  ("GET", "/reports/summary?first_day=0001-01-01&last_day=DATE", ""),
  ("GET", "/reports/contracts/1?first_day=DATE&last_day=0001-01-01", ""),
  ("GET", "/reports/contracts/1?first_day=0001-01-01&last_day=DATE", ""),
  (
    "POST",
    "/reports/plan",
    `{"first_day":"DATE","last_day":"0001-01-01","quotes":[{"name":"A","product_ids":[1],"price":1,"licenses":1}]}`,
  ),
  (
    "POST",
    "/reports/plan",
    `{"first_day":"0001-01-01","last_day":"DATE","quotes":[{"name":"A","product_ids":[1],"price":1,"licenses":1}]}`,
  ),
]

fn send_date(request: (Str, Str, Str), date: Str) -> Reply {
  (method, path, body) = request
  admin().call(method, path.replace("DATE", date), body.replace("DATE", date))
}

test "wherever a date is given, one in the year 0 is refused just as February 30 is" {
  with_server(() => {
    set_up_company()
    for request in dated_requests {
      impossible = send_date(request, "2027-02-30")
      for date in ["0000-01-01", "0000-02-29", "0000-12-31"] {
        reply = send_date(request, date)
        expect reply.status() == 400 and reply.body == impossible.body
      }

      expect send_date(request, "0001-01-01").status() < 300
    }

    // In a path, it's February 30 that differs, by getting 404.
    reply = admin().get("/reports/days/0000-12-31")
    expect reply.status() == 400 and reply.text_at("field") == "day"
  })
}
