// These tests run the real server beside an empty database, on a simulated network and clock.
import keys { FakeKeys }
import server/db { Schema }
import server/scenarios { TestClient, anonymous, as_user }
import server/test_db

with scenarios

const admin_token: Str = "the admin's token for tests"

// The test database accepts any client, so its password is empty.
with Keys, KeyChecks =
  FakeKeys.with_keys([("DATABASE_URL", "".bytes), ("ADMIN_TOKEN", admin_token.bytes)])

fn with_server(scene: fn()) { test_db.run(main, database.Migrations.steps, scene) }

fn with_token(name: Str, token: Str) -> TestClient {
  as_user(name).with_header("authorization", "Bearer {token}")
}

fn admin() -> TestClient { with_token("admin", admin_token) }

// ## Products

test "a product's name is its own, however it's capitalized" {
  with_server(() => {
    expect anonymous().post("/products", `{"name":"Draw"}`).status() == 401
    expect admin().post("/products", `{"name":"Draw"}`).body == `{"id":1,"name":"Draw"}`
    expect admin().post("/products", `{"name":"DRAW "}`).text_at("code") == "name_taken"
    expect admin().post("/products", `{"name":" "}`).status() == 400
  })
}
