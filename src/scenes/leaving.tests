// Recording that someone has left. drawn.tests tries it on generated records too.
import keys { KeyChecks }
import tasks
import server/db { Db }
import server/scenarios { TestClient, anonymous }
import server/test_db
import /src/access { Role }
import /src/core/terms { PersonId, ProductId }
import ./helpers {
  AssignmentId, add_account, add_assignment, add_contract, add_person, add_product, admin,
  expect_changed, holdings, leave, saved_rows, server_keys, undo_leaving, with_server, year_summary,
}

with scenarios, Keys, KeyChecks = server_keys()

// Max is a manager, with account 2. Nobody has an assignment yet.
data Staff {
  max: TestClient,
  write: ProductId,
  draw: ProductId,
  ann: PersonId,
  bo: PersonId,
  cy: PersonId,
}

fn set_up_staff() -> Staff {
  max = add_account("max", :manager)
  (write, draw) = (add_product("Write"), add_product("Draw"))
  (ann, bo, cy) = (add_person("Ann", by: max), add_person("Bo", by: max), add_person("Cy", by: max))
  Staff { max, write, draw, ann, bo, cy }
}

// An assignment's days, as in "01-01 to 06-30", or "01-01 on" if it has no end.
fn days_of(assignment: AssignmentId) -> Text {
  found = admin().get("/assignments/{assignment}")
  end = if found.json_at("last_day") == "null" { "on" } else { "to {found.text_at("last_day")}" }
  "{found.text_at("first_day")} {end}".replace("2027-", "")
}

fn is_deleted(assignment: AssignmentId) -> Bool {
  admin().get("/assignments/{assignment}").status() == 404
}

// ## What a leaving changes

test "leaving ends what someone uses and deletes what's to come, and a later day restores nothing" {
  with_server(() => {
    Staff { max, write, draw, ann, .. } = set_up_staff()
    writing = add_assignment(ann, write, last: none, by: max)
    drawing = add_assignment(ann, draw, "2027-02-01", by: max)
    planning = add_assignment(ann, add_product("Plan"), "2027-09-01", last: none, by: max)

    expect_changed(leave(max, ann, "2027-06-30"), ended: [writing, drawing], deleted: [planning])
    expect days_of(writing) == "01-01 to 06-30" and days_of(drawing) == "02-01 to 06-30"
    expect is_deleted(planning)
    expect max.get("/reports/days/2027-06-30").int_at("people.0.person_id") == Int(ann)
    expect max.get("/reports/days/2027-07-01").int_at("people.size") == 0

    before = saved_rows()
    for day in ["2027-06-30", "2027-07-31"] {
      expect_changed(leave(max, ann, day), ended: [], deleted: [])
      expect saved_rows() == before
    }

    expect_changed(leave(max, ann, "2027-01-31"), ended: [writing], deleted: [drawing])
    expect days_of(writing) == "01-01 to 01-31" and is_deleted(drawing)
  })
}

test "a leaver keeps their last day, and nobody else's assignments change" {
  with_server(() => {
    Staff { max, write, ann, bo, .. } = set_up_staff()
    ends_before = add_assignment(ann, write, last: "2027-06-29", by: max)
    ends_on = add_assignment(ann, write, last: "2027-06-30", by: max)
    begins_on = add_assignment(ann, write, "2027-06-30", "2027-07-01", by: max)
    begins_after = add_assignment(ann, write, "2027-07-01", "2027-07-01", by: max)
    bos_use = add_assignment(bo, write, last: none, by: max)

    expect_changed(leave(max, ann, "2027-06-30"), ended: [begins_on], deleted: [begins_after])
    expect days_of(begins_on) == "06-30 to 06-30" and is_deleted(begins_after)
    expect days_of(ends_before) == "01-01 to 06-29" and days_of(ends_on) == "01-01 to 06-30"
    expect days_of(bos_use) == "01-01 on"
  })
}

test "someone with no assignments can leave" {
  with_server(() => {
    Staff { max, cy, .. } = set_up_staff()
    for caller in [max, admin()] {
      expect_changed(leave(caller, cy, "2027-06-30"), ended: [], deleted: [])
    }
  })
}

test "a leaver's license rests, and then passes on" {
  with_server(() => {
    Staff { max, write, ann, bo, .. } = set_up_staff()
    contract = add_contract([write], waiting_days: 30)
    anns_use = add_assignment(ann, write, last: none, by: max)
    add_assignment(bo, write, "2027-07-01", last: none, by: max)
    first_half = "/reports/summary?first_day=2027-01-01&last_day=2027-06-30"
    before = max.get(first_half).body
    expect year_summary().int_at("products.0.short_person_days") == 184

    expect_changed(leave(max, ann, "2027-06-30"), ended: [anns_use], deleted: [])
    expect year_summary().int_at("products.0.short_person_days") == 30
    expect holdings(contract) == [(ann, "01-01", "06-30"), (bo, "07-31", "12-31")]
    expect max.get(first_half).body == before
  })
}

test "a leaver can come back, and a retry of their leaving spares the new assignment" {
  with_server(() => {
    Staff { max, write, ann, .. } = set_up_staff()
    first_stay = add_assignment(ann, write, last: none, by: max)
    (with_key, listed) = (max.with_header("idempotency-key", "k"), max.get("/people").body)
    expect_changed(leave(with_key, ann, "2027-06-30"), ended: [first_stay], deleted: [])
    expect max.get("/people").body == listed
    second_stay = add_assignment(ann, write, "2027-10-01", last: none, by: max)

    expect_changed(leave(with_key, ann, "2027-06-30"), ended: [first_stay], deleted: [])
    expect days_of(second_stay) == "10-01 on"
  })
}

// ## Putting a mistake right

test "a leaving's reply shows what it ended or deleted, as that was before" {
  with_server(() => {
    Staff { max, write, draw, ann, .. } = set_up_staff()
    add_assignment(ann, write, last: "2027-01-31", by: max)
    add_assignment(ann, write, "2027-03-01", last: none, by: max)
    add_assignment(ann, draw, "2027-09-01", by: max)
    with_key = max.with_header("idempotency-key", "k")
    reply = leave(with_key, ann, "2027-06-30")
    expect reply.body
      == `{"ended":[2],"deleted":[3],"before":[`
        + `{"id":2,"person_id":1,"product_id":1,"first_day":"2027-03-01","last_day":null,"recorded_by":2},`
        + `{"id":3,"person_id":1,"product_id":2,"first_day":"2027-09-01","last_day":"2027-12-31","recorded_by":2}]}`
    expect leave(with_key, ann, "2027-06-30").body == reply.body
    expect leave(max, ann, "2027-06-30").body == `{"ended":[],"deleted":[],"before":[]}`

    expect leave(max, ann, "0026-06-30").body
      == `{"ended":[],"deleted":[1,2],"before":[`
        + `{"id":1,"person_id":1,"product_id":1,"first_day":"2027-01-01","last_day":"2027-01-31","recorded_by":2},`
        + `{"id":2,"person_id":1,"product_id":1,"first_day":"2027-03-01","last_day":"2027-06-30","recorded_by":2}]}`
  })
}

test "a deleted assignment that an admin enters again is the admin's, and an ended one isn't" {
  with_server(() => {
    Staff { max, write, ann, .. } = set_up_staff()
    first = add_assignment(ann, write, last: "2027-01-31", by: max)
    second = add_assignment(ann, write, "2027-03-01", last: none, by: max)
    mistake = leave(max, ann, "2027-01-15")
    expect_changed(mistake, ended: [first], deleted: [second])

    undo_leaving(mistake)
    listed = max.get("/assignments")
    again = AssignmentId(listed.int_at("items.1.id"))
    expect again != second and days_of(first) == "01-01 to 01-31" and days_of(again) == "03-01 on"
    expect listed.int_at("items.0.recorded_by") == 2 and listed.int_at("items.1.recorded_by") == 1

    expect leave(max, ann, "2027-06-30").status() == 403
    expect_changed(leave(admin(), ann, "2027-06-30"), ended: [again], deleted: [])
  })
}

// ## Who may record one

test "leaving needs a manager, a real day and a known person" {
  with_server(() => {
    Staff { max, write, ann, .. } = set_up_staff()
    bea = add_account("bea", :buyer)
    writing = add_assignment(ann, write, last: none, by: max)
    expect leave(anonymous(), ann, "2027-06-30").status() == 401
    expect leave(bea, ann, "2027-06-30").status() == 403
    for body in [`{}`, `{"last_day":null}`, `{"last_day":"2027-02-30"}`] {
      reply = max.post("/people/{ann}/leave", body)
      expect reply.status() == 400 and reply.text_at("field") == "last_day"
    }

    nobody = PersonId(4)
    expect leave(max, nobody, "2027-06-30").status() == 404
    expect days_of(writing) == "01-01 on"
  })
}

test "a leaving that would change someone else's record is refused whole, unless an admin asks" {
  (role, first) = (each(Role.manager, Role.admin), each("2027-06-30", "2027-07-01"))
  with_server(() => {
    Staff { max, write, draw, ann, .. } = set_up_staff()
    other = add_account("other", role)
    current = add_assignment(ann, write, last: none, by: max)
    future = add_assignment(ann, write, "2027-09-01", last: none, by: max)
    others = add_assignment(ann, draw, first, "2027-07-01", by: other)
    before = saved_rows()
    refused = leave(max, ann, "2027-06-30")
    expect refused.status() == 403 and refused.contains("ask an admin")
    expect saved_rows() == before

    done = leave(admin(), ann, "2027-06-30")
    if first == "2027-06-30" {
      expect_changed(done, ended: [current, others], deleted: [future])
    } else {
      expect_changed(done, ended: [current], deleted: [future, others])
    }

    expect max.get("/assignments/{current}").int_at("recorded_by") == 2
  })
}

test "another manager's records don't stop a leaving that leaves them alone" {
  with_server(() => {
    Staff { max, write, draw, ann, bo, .. } = set_up_staff()
    mia = add_account("mia", :manager)
    writing = add_assignment(ann, write, last: none, by: max)
    add_assignment(ann, draw, last: "2027-06-30", by: mia)
    add_assignment(bo, draw, last: none, by: mia)
    expect_changed(leave(max, ann, "2027-06-30"), ended: [writing], deleted: [])
  })
}

// ## Failures and races

// Gives Ann one assignment that a leaving in the summer would end, and one that it would delete.
fn Staff.assign_now_and_later(self) -> (AssignmentId, AssignmentId) {
  current = add_assignment(@ann, @write, last: none, by: @max)
  (current, add_assignment(@ann, @draw, "2027-09-01", last: none, by: @max))
}

test "whatever fails, a leaving is saved whole or not at all, and a retry gets its reply" {
  set_time_limit(5m)
  with_server(() => {
    staff = set_up_staff()
    (current, future) = staff.assign_now_and_later()
    (with_key, before) = (staff.max.with_header("idempotency-key", "k"), saved_rows())
    reply = simulate(() => leave(with_key, staff.ann, "2027-06-30"))
    after = saved_rows()

    expect_changed(leave(with_key, staff.ann, "2027-06-30"), ended: [current], deleted: [future])
    expect days_of(current) == "01-01 to 06-30" and is_deleted(future)
    expect after == saved_rows() or (after == before and reply.end is not :status(200))
  })
}

test "if the database rejects part of a leaving, the rest is undone" {
  with_server(() => {
    staff = set_up_staff()
    _ = staff.assign_now_and_later()
    with Db = test_db.of_scene() {
      _ = db.execute("alter table assignment add check (last_day is null)")
    }

    before = saved_rows()
    refused = leave(staff.max, staff.ann, "2027-06-30")
    expect refused.status() == 400  // as for any constraint that's broken
    expect saved_rows() == before
  })
}

test "of two leavings and a correction at once, none is lost" {
  set_time_limit(5m)
  with_server(() => {
    (staff, boss) = (set_up_staff(), add_account("boss", :admin))
    (current, _) = staff.assign_now_and_later()
    path = "/assignments/{current}"
    seen = simulate(only: [], () => tasks.map_index(3, i => match i {
      0 => leave(staff.max, staff.ann, "2027-06-30")
      1 => leave(boss, staff.ann, "2027-07-31")
      else => admin().patch(path, `{"product_id":2}`)
    }))

    expect seen.all(reply => reply.status() == 200)
    expect seen[..2].sum(reply => reply.int_at("deleted.size")) == 1

    // Only the first leaving saw the assignment with no end.
    expect seen[..2].count(reply => reply.json_at("before").contains(`"last_day":null`)) == 1
    expect days_of(current) == "01-01 to 06-30" and staff.max.get(path).int_at("product_id") == 2
  })
}
