// Recording, correcting and deleting contracts.
import keys { KeyChecks }
import tasks
import server/scenarios
import /src/core/terms { ProductId }
import ./helpers {
  add_account, add_contract, add_product, admin, contract_body, server_keys, with_server,
}

with scenarios, Keys, KeyChecks = server_keys()

fn add_write_and_draw() -> List<ProductId> { [add_product("Write"), add_product("Draw")] }

test "a buyer records, corrects and deletes a contract, which a manager may only read" {
  with_server(() => {
    (bea, max) = (add_account("bea", :buyer), add_account("max", :manager))
    _ = add_write_and_draw()

    // This leaves out the optional fields, and has its products out of order.
    body = `{"name":"Office","product_ids":[2,1],"licenses":1,"first_day":"2027-01-01"}`
    added = bea.post("/contracts", body)
    expect added.status() == 201
    expect added.body
      == `{"id":1,"name":"Office","product_ids":[1,2],"licenses":1,`
        + `"first_day":"2027-01-01","last_day":null,"waiting_days":0}`

    path = "/contracts/{added.int_at("id")}"
    expect max.post("/contracts", body).status() == 403
    expect max.patch(path, `{"licenses":9}`).status() == 403
    expect max.delete(path).status() == 403
    expect max.get("/contracts").json_at("items.0") == added.body

    changed = bea.patch(path, `{"product_ids":[2],"last_day":"2027-01-01"}`)
    expect changed.json_at("product_ids") == "[2]" and changed.text_at("last_day") == "2027-01-01"
    expect bea.patch(path, `{"last_day":null}`).json_at("last_day") == "null"

    expect bea.delete(path).status() == 204
    expect bea.get(path).status() == 404
  })
}

test "a contract that makes no sense is refused, and nothing of it is saved" {
  with_server(() => {
    added = admin().post("/contracts", contract_body(add_write_and_draw(), last: none))
    for bad in [
      `{"product_ids":[]}`,
      `{"product_ids":[1,1]}`,
      `{"product_ids":[1,3],"licenses":5}`,
      `{"licenses":0}`,
      `{"waiting_days":-1}`,
      `{"first_day":"2027-02-29"}`,
      `{"last_day":"2026-12-31"}`,
    ] {
      expect admin().patch("/contracts/{added.int_at("id")}", bad).status() == 400
    }

    unknown = ProductId(3)
    expect admin().post("/contracts", contract_body([unknown])).status() == 400
    expect admin().get("/contracts").json_at("items") == "[{added.body}]"
  })
}

test "when buyers change a contract at once, no change is lost" {
  with_server(() => {
    path = "/contracts/{add_contract(add_write_and_draw(), last: none)}"
    patches = [`{"licenses":7}`, `{"waiting_days":30}`, `{"product_ids":[2]}`]
    statuses = tasks.map_index(3, i => admin().patch(path, patches[i]).status())
    expect statuses.all(status => status == 200)

    saved = admin().get(path)
    expect saved.int_at("licenses") == 7 and saved.int_at("waiting_days") == 30
    expect saved.json_at("product_ids") == "[2]"
  })
}

test "a retry doesn't buy twice, even if a reply is lost" {
  with_server(() => {
    body = contract_body(add_write_and_draw())
    buyer = admin().with_header("idempotency-key", "k")
    _ = simulate(only: [:lost_reply], () => buyer.post("/contracts", body))
    expect buyer.post("/contracts", body).status() == 201
    expect buyer.get("/contracts").int_at("items.size") == 1
  })
}

test "an idempotency key is remembered for a day" {
  with_server(() => {
    body = contract_body(add_write_and_draw())
    buyer = admin().with_header("idempotency-key", "k")
    expect buyer.post("/contracts", body).int_at("id") == 1
    scenarios.wait(23h)
    expect buyer.post("/contracts", body).int_at("id") == 1
    scenarios.wait(2h)
    expect buyer.post("/contracts", body).int_at("id") == 2
  })
}

test "a contract may have the calendar's first and last dates" {
  with_server(() => {
    path = "/contracts/{add_contract(add_write_and_draw(), last: none)}"
    saved = admin().patch(path, `{"first_day":"0001-01-01","last_day":"9999-12-31"}`)
    expect saved.text_at("first_day") == "0001-01-01" and saved.text_at("last_day") == "9999-12-31"
    expect admin().patch(path, `{"first_day":"0000-01-01"}`).status() == 400
  })
}
