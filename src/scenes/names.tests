// Products and people, and the names and staff numbers that tell them apart.
import json
import keys { KeyChecks }
import tasks
import server/db { Db }
import server/scenarios { Reply, anonymous }
import server/test_db
import ./helpers {
  add_account, add_person, add_product, add_user, admin, contract_body, person_body, product_body,
  saved_rows, server_keys, set_up_company, with_server, year_summary,
}

with scenarios, Keys, KeyChecks = server_keys()

// ## Who keeps them

test "buyers keep the catalog, and managers only read it" {
  with_server(() => {
    (bea, max) = (add_account("bea", :buyer), add_account("max", :manager))
    add_product("Draw", by: bea)
    path = "/products/{add_product("Wirte", by: bea)}"
    expect bea.put(path, product_body("Write")).status() == 200
    expect bea.put(path, product_body("draw")).status() == 409
    expect bea.put("/products/3", product_body("Plan")).status() == 404

    expect max.post("/products", product_body("Plan")).status() == 403
    expect max.put(path, product_body("Plan")).status() == 403
    expect max.get("/products").json_at("items")
      == `[{"id":1,"name":"Draw"},{"id":2,"name":"Write"}]`
  })
}

test "when two managers add one person at once, the person is only added once" {
  with_server(() => {
    (max, mia) = (add_account("max", :manager), add_account("mia", :manager))
    replies = tasks.all(
      () => max.post("/people", person_body("Ann", "e1")),
      () => mia.post("/people", person_body("Ann", "E1")),
    )

    expect (replies.0.status(), replies.1.status()) is (201, 409) | (409, 201)

    path = "/people/{max.post("/people", person_body("Ann", "e2")).int_at("id")}"
    expect mia.put(path, person_body("Bo", "e1")).status() == 409
    expect mia.put(path, person_body("Bo", "e3")).status() == 200
    expect max.get("/people?staff_number=E3").text_at("items.0.name") == "Bo"
    expect add_account("bea", :buyer).post("/people", person_body("Cy", "e4")).status() == 403
  })
}

// ## Names that are taken

// Saves a product with this name, or a person with this staff number.
fn save_unique(method: Str, path: Str, field: Str, text: Str) -> Reply {
  admin()
    .call(method, path, if field == "name" { product_body(text) } else { person_body("Ann", text) })
}

test "a product's name is its own, however it's capitalized" {
  with_server(() => {
    expect anonymous().post("/products", product_body("Draw")).status() == 401
    expect admin().post("/products", product_body("Draw")).body == `{"id":1,"name":"Draw"}`
    expect admin().post("/products", product_body("DRAW ")).text_at("code") == "name_taken"
    expect admin().post("/products", product_body(" ")).status() == 400
  })
}

test "a rename to a name or a staff number that's taken says which" {
  with_server(() => {
    company = set_up_company()
    renamed = admin().put("/products/{company.write}", product_body("Draw"))
    expect renamed.status() == 409 and renamed.contains(`"code":"name_taken"`)
    renumbered = admin().put("/people/{company.ann}", person_body("Ann", "Bo"))
    expect renumbered.status() == 409 and renumbered.contains(`"code":"number_taken"`)
  })
}

test "of several who claim one name or number at once, all but one get the reply that adding gets" {
  (path, field) = each(("/products", "name"), ("/people", "staff_number"))
  with_server(() => {
    set_up_company()
    saves = [("PUT", "{path}/1", "X1"), ("PUT", "{path}/2", "x1 "), ("POST", "{path}", " X1")]
    seen = simulate(only: [], () => tasks.map_index(3, i => {
      save_unique(saves[i].0, saves[i].1, field, saves[i].2)
    }))

    taken = save_unique("POST", path, field, "x1")
    expect taken.status() == 409 and seen.count(reply => reply.status() < 300) == 1
    expect seen.count(reply => reply.status() == 409 and reply.body == taken.body) == 2
  })
}

// ## Invisible characters

fn expect_invisible(reply: Reply, field: Str) {
  expect reply.status() == 400 and reply.text_at("field") == field
  expect reply.contains("has an invisible character")
}

test "a pasted staff number doesn't make a second person, nor a hidden name a product" {
  with_server(() => {
    expect admin().post("/people", person_body("Ann", "E1")).status() == 201
    expect_invisible(admin().post("/people", person_body("Ann", "\u{feff}E1")), "staff_number")
    expect_invisible(admin().post("/products", product_body("\u{200b}")), "name")
    expect admin().get("/people").int_at("items.size") == 1
    expect admin().get("/products").int_at("items.size") == 0
    expect admin().post("/people", person_body("B\u{200c}o", "E2")).status() == 201
  })
}

// Each run of invisible characters, by its first and last.
const invisible: List<(u32, u32)> = [
  (0xad, 0xad),
  (0x200b, 0x200f),
  (0x202a, 0x202e),
  (0x2060, 0x2069),
  (0xfeff, 0xfeff),
]

// Every route that saves something that has to be unique, with its field.
const unique_fields: List<(Str, Str, Str)> = [
  ("POST", "/products", "name"),
  ("PUT", "/products/1", "name"),
  ("POST", "/people", "staff_number"),
  ("PUT", "/people/1", "staff_number"),
]

test "no route saves a product name or a staff number with an invisible character anywhere in it" {
  (method, path, field) = unique_fields[each(0..unique_fields.size)]
  with_server(() => {
    add_product("E1")
    add_person("E1")
    for (first, last) in invisible {
      before = saved_rows()
      for code in first..=last {
        hidden = Char.of(code) else panic("it's a character")
        for text in ["{hidden}E1", "E{hidden}1", "E1{hidden}"] {
          expect_invisible(save_unique(method, path, field, text), field)
        }
      }

      expect saved_rows() == before
      for code in [first - 1, last + 1] {
        neighbor = Char.of(code) else panic("it's a character")
        expect save_unique(method, path, field, "E{neighbor}{code}").status() < 300
      }
    }
  })
}

test "other names may have invisible characters" {
  with_server(() => {
    suite = contract_body([add_product("Write"), add_product("Draw")], name: "Of\u{ad}fice")
    expect admin().post("/contracts", suite).status() == 201
    expect admin().post("/accounts", `{"name":"b\u200cea","role":"buyer"}`).status() == 201
  })
}

test "a record that already has an invisible character can be found, reported on and corrected" {
  with_server(() => {
    write = add_product("Write")
    ann = add_user("E1", [write])
    with Db = test_db.of_scene() {
      _ = db.execute("update product set name = chr(8203), name_key = chr(8203)")
      _ = db.execute(
        "update person set staff_number = chr(65279) || 'E1', number_key = chr(65279) || 'e1'"
      )
    }

    expect admin().get("/products").text_at("items.0.name") == "\u{200b}"
    expect admin().get("/people?staff_number=%EF%BB%BFE1").int_at("items.0.id") == Int(ann)
    expect year_summary().text_at("products.0.name") == "\u{200b}"
    expect year_summary().int_at("products.0.short_days") == 365

    // A person's name can be corrected while their number stays as it is.
    expect admin().put("/people/{ann}", person_body("Ann", "\u{feff}E1")).status() == 200
    expect admin().put("/people/{ann}", person_body("Ann", "E1")).status() == 200
    expect admin().put("/products/{write}", product_body("Write")).status() == 200
  })
}
