// Accounts, and the tokens that they sign in with.
import keys { KeyChecks }
import tasks
import server/scenarios
import server/test_db
import server/two_worlds
import /src/access { Role }
import ./helpers {
  add_account, add_assignment, add_product, admin, plan_body, quote, saved_rows, server_keys,
  set_up_company, with_server, with_token,
}

with scenarios, Keys, KeyChecks = server_keys()

test "nobody but an admin can tell what an account is called, or what its role is" {
  set_time_limit(5m)
  two_worlds.run(with_server, worlds => {
    (bea, max) = (add_account("bea", :buyer), add_account("max", :manager))
    asked = plan_body([quote([add_product("Write")], licenses: 1)], last: "2027-01-01")
    for outsider in [bea, max] { _ = outsider.post("/reports/plan", asked) }
    _ = worlds.secretly_either(
      owner: admin(),
      outsiders: [bea, max],
      () => admin().post("/accounts", `{"name":"auditor","role":"admin"}`),
      () => admin().post("/accounts", `{"name":"temp","role":"manager"}`),
    )
  })
}

// ## Replacing and revoking tokens

test "only admins hand out tokens, and a replaced or revoked token stops working" {
  with_server(() => {
    (bea, max) = (add_account("bea", :buyer), add_account("max", :manager))
    expect bea.get("/products").status() == 200 and max.get("/products").status() == 200
    expect bea.post("/accounts/3/token", "").status() == 403
    expect admin().get("/accounts").json_at("items.1") == `{"id":2,"name":"bea","role":"buyer"}`

    expect admin().post("/accounts/2/token", "").status() == 201
    expect admin().delete("/accounts/3/token").status() == 204
    expect bea.get("/products").status() == 401 and max.get("/products").status() == 401
  })
}

test "no route revokes or replaces ADMIN_TOKEN, and none says that it has" {
  with_server(() => {
    for method in ["DELETE", "POST"] {
      expect admin().call(method, "/accounts/1/token", "").status() == 409
    }

    expect admin().get("/accounts").status() == 200
  })
}

type TokenStep { account: Int where 1 <= it <= 4, replaces: Bool }
type TokenSteps = List<TokenStep> where it.size <= 6

test "an account's tokens work just as the replies about them say" (steps: TokenSteps) {
  set_time_limit(5m)
  with_server(() => {
    var holders = [admin()] + Role.all.map(role => add_account(role.name, role))
    var current = Map.of_pairs([(1, 0), (2, 1), (3, 2), (4, 3)])  // each account's place in holders
    boss = add_account("boss", :admin)
    for TokenStep { account, replaces } in steps {
      reply = boss.call(if replaces { "POST" } else { "DELETE" }, "/accounts/{account}/token", "")
      if reply.status() == 204 { _ = current.swap_remove(account) }
      if reply.status() == 201 {
        current[account] = holders.size
        holders.push(with_token("holder", reply.text_at("token")))
      }

      expect account == 1 or reply.status() == if replaces { 201 } else { 204 }
    }

    for at, holder in holders {
      expect holder.get("/products").status() == if current.values().has(at) { 200 } else { 401 }
    }
  })
}

test "an admin who's being revoked can't give themselves a new token" {
  with_server(() => {
    eve = add_account("eve", :admin)
    (renewed, revoked) = tasks.all(
      () => eve.with_slow_body(2s).post("/accounts/2/token", `{    }`),
      () => {
        _ = tasks.sleep(1s)
        admin().delete("/accounts/2/token")
      },
    )

    expect revoked.status() == 204 and renewed.status() == 401
  })
}

test "when an admin renews their token just as it's revoked, they're left with none" {
  with_server(() => {
    eve = add_account("eve", :admin)
    (renewed, revoked) = simulate(only: [], () => {
      tasks.all(() => eve.post("/accounts/2/token", ""), () => admin().delete("/accounts/2/token"))
    })

    expect revoked.status() == 204 and renewed.status() is 201 | 401
    expect test_db.rows("select id from account where token_hash is not null").is_empty()
  })
}

// Every route that writes, with a request that would work for account 2 in the small company, if it
// had recorded assignment 5. A slow body can't be empty.
const writes: List<(Role, Str, Str, Str)> = [
  (:admin, "POST", "/accounts", `{"name":"spare","role":"admin"}`),
  (:admin, "POST", "/accounts/3/token", `{    }`),
  (:admin, "DELETE", "/accounts/3/token", `{    }`),
  (:buyer, "POST", "/products", `{"name":"Plan"}`),
  (:buyer, "PUT", "/products/1", `{"name":"Plan"}`),
  (
    :buyer,
    "POST",
    "/contracts",
    `{"name":"Office","product_ids":[2,1],"licenses":1,"first_day":"2027-01-01"}`,
  ),
  (:buyer, "PATCH", "/contracts/1", `{"licenses":9}`),
  (:buyer, "DELETE", "/contracts/1", `{    }`),
  (:manager, "POST", "/people", `{"name":"Di","staff_number":"Di"}`),
  (:manager, "PUT", "/people/1", `{"name":"Di","staff_number":"Di"}`),
  (:manager, "POST", "/assignments", `{"person_id":2,"product_id":1,"first_day":"2027-01-01"}`),
  (:manager, "PATCH", "/assignments/5", `{"product_id":2}`),
  (:manager, "DELETE", "/assignments/5", `{    }`),
  (:manager, "POST", "/people/1/leave", `{"last_day":"2027-06-30"}`),
]

test "once a token has been revoked or replaced, nothing more is saved with it" {
  set_time_limit(5m)
  (role, method, path, body) = writes[each(0..writes.size)]
  ending = each("DELETE", "POST")
  with_server(() => {
    company = set_up_company()
    (leaver, _) = (add_account("leaver", role), add_account("colleague", role))
    if role == :manager {
      add_assignment(company.ann, company.write, last: none, by: leaver)
    }

    (late, at_the_end) = tasks.all(
      () => leaver.with_slow_body(2s).call(method, path, body),
      () => {
        _ = tasks.sleep(1s)
        expect admin().call(ending, "/accounts/2/token", "").status() < 300
        saved_rows()
      },
    )

    expect late.status() == 401 and saved_rows() == at_the_end
    expect admin().with_slow_body(2s).call(method, path, body).status() < 300
  })
}
