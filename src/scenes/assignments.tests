// Recording, correcting and deleting assignments.
import keys { KeyChecks }
import server/scenarios
import /src/core/terms { PersonId, ProductId }
import ./helpers {
  add_account, add_assignment, add_person, add_product, admin, assignment_body, server_keys,
  with_server,
}

with scenarios, Keys, KeyChecks = server_keys()

test "an assignment is changed only by the manager who recorded it, or by an admin" {
  with_server(() => {
    (max, mia) = (add_account("max", :manager), add_account("mia", :manager))
    bea = add_account("bea", :buyer)
    _ = (add_product("Write"), add_product("Draw"), add_person("Ann", by: max))

    // This leaves out the optional last day.
    body = `{"person_id":1,"product_id":2,"first_day":"2027-01-04"}`
    added = max.post("/assignments", body)
    expect added.body
      == `{"id":1,"person_id":1,"product_id":2,"first_day":"2027-01-04","last_day":null,"recorded_by":2}`

    path = "/assignments/{added.int_at("id")}"
    expect bea.post("/assignments", body).status() == 403
    for other in [mia, bea] {
      expect other.patch(path, `{"last_day":"2027-01-05"}`).status() == 403
      expect other.delete(path).status() == 403
      expect other.get(path).body == added.body
    }

    expect max.patch(path, `{"recorded_by":3}`).status() == 400
    expect max.patch(path, `{"last_day":"2027-01-05"}`).text_at("last_day") == "2027-01-05"
    expect admin().patch(path, `{"product_id":1}`).int_at("recorded_by") == 2
    expect max.delete(path).status() == 204
    expect max.delete(path).status() == 404
  })
}

test "an assignment needs a known person and product, and dates in order" {
  with_server(() => {
    (write, draw, ann) = (add_product("Write"), add_product("Draw"), add_person("Ann"))
    (nobody, nothing) = (PersonId(2), ProductId(3))
    for (field, body) in [
      ("person_id", assignment_body(nobody, write)),
      ("product_id", assignment_body(ann, nothing)),
    ] {
      expect admin().post("/assignments", body).text_at("field") == field
    }

    backward = assignment_body(ann, write, "2027-01-04", "2027-01-03")
    expect admin().post("/assignments", backward).status() == 400
    path = "/assignments/{add_assignment(ann, write, "2027-01-04", "2027-01-04")}"
    expect admin().patch(path, `{"first_day":"2027-01-05"}`).status() == 400
    expect admin().patch(path, `{"person_id":2}`).status() == 400

    expect admin().get("/assignments?person_id={ann}&product_id={write}").int_at("items.size") == 1
    expect admin().get("/assignments?product_id={draw}").int_at("items.size") == 0
    expect admin().get("/assignments?person_id={nobody}").int_at("items.size") == 0
  })
}
