// These tests run the real server beside an empty database, on a simulated network and clock.
import json
import keys { FakeKeys }
import server/db { Schema }
import server/scenarios { TestClient, anonymous, as_user }
import server/test_db

with scenarios

const admin_token: Str = "the admin's token for tests"

// The test database accepts any client, so its password is empty.
with Keys, KeyChecks =
  FakeKeys.with_keys([("DATABASE_URL", "".bytes), ("ADMIN_TOKEN", admin_token.bytes)])

fn with_server(scene: fn()) { test_db.run(main, database.Migrations.steps, scene) }

fn with_token(name: Str, token: Str) -> TestClient {
  as_user(name).with_header("authorization", "Bearer {token}")
}

fn admin() -> TestClient { with_token("admin", admin_token) }

fn add_account(name: Str, role: Role) -> TestClient {
  body = json.object().text("name", name).text("role", role.name).finish()
  id = admin().post("/accounts", body).int_at("id")
  with_token(name, admin().post("/accounts/{id}/token", "").text_at("token"))
}

// ## Accounts

test "only admins hand out tokens, and a replaced or revoked token stops working" {
  with_server(() => {
    (bea, max) = (add_account("bea", :buyer), add_account("max", :manager))
    expect bea.get("/products").status() == 200 and max.get("/products").status() == 200
    expect bea.post("/accounts/3/token", "").status() == 403
    expect admin().get("/accounts").json_at("items.1") == `{"id":2,"name":"bea","role":"buyer"}`

    expect admin().post("/accounts/2/token", "").status() == 201
    expect admin().delete("/accounts/3/token").status() == 204
    expect bea.get("/products").status() == 401 and max.get("/products").status() == 401
  })
}

// ## Products

test "a product's name is its own, however it's capitalized" {
  with_server(() => {
    expect anonymous().post("/products", `{"name":"Draw"}`).status() == 401
    expect admin().post("/products", `{"name":"Draw"}`).body == `{"id":1,"name":"Draw"}`
    expect admin().post("/products", `{"name":"DRAW "}`).text_at("code") == "name_taken"
    expect admin().post("/products", `{"name":" "}`).status() == 400
  })
}

test "buyers keep the catalog, and managers only read it" {
  with_server(() => {
    (bea, max) = (add_account("bea", :buyer), add_account("max", :manager))
    expect bea.post("/products", `{"name":"Draw"}`).status() == 201
    expect bea.post("/products", `{"name":"Wirte"}`).status() == 201
    expect bea.put("/products/2", `{"name":"Write"}`).status() == 200
    expect bea.put("/products/2", `{"name":"draw"}`).status() == 409
    expect bea.put("/products/3", `{"name":"Plan"}`).status() == 404

    expect max.post("/products", `{"name":"Plan"}`).status() == 403
    expect max.put("/products/2", `{"name":"Plan"}`).status() == 403
    expect max.get("/products").json_at("items")
      == `[{"id":1,"name":"Draw"},{"id":2,"name":"Write"}]`
  })
}
