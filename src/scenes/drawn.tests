// Generated records, which the server has to report on just as the plain model does.
import keys { KeyChecks }
import random
import server/scenarios
import server/test_db
import /src/core/model { Model }
import /src/core/terms { ContractId, Terms, Usage }
import ./helpers {
  AssignmentId, add_person, add_product, admin, assignment_body, contract_body, expect_changed,
  leave, server_keys, undo_leaving, with_server,
}
import ./replies { Replies }

with scenarios, Keys, KeyChecks = server_keys()

// ## Saving them

fn last_date(day: Int) -> Text? {
  if day == terms.end_of_time { none } else { replies.date(day) }
}

// Saves each of the records, and returns their ids. Some are first saved as another of them, and
// that mistake is then either corrected, or deleted and saved again.
fn save_with_mistakes(path: Str, bodies: [Text], edit rng: random.Rng) -> List<Int> {
  var ids = List<Int>()
  for body in bodies {
    if rng.below(2) == 0 {
      wrong = admin().post(path, bodies[rng.below(bodies.size)]).int_at("id")
      if rng.below(2) == 0 {
        ids.push(admin().patch("{path}/{wrong}", body).int_at("id"))
        continue
      }

      expect admin().delete("{path}/{wrong}").status() == 204
    }

    ids.push(admin().post(path, body).int_at("id"))
  }

  ids
}

fn add_model_products_and_people() {
  for product in model.products { expect add_product(replies.product_name(product)) == product }

  for person in model.people { expect add_person("e{person}") == person }
}

// Returns them with the ids that the server gave them.
fn save_contracts(drawn: [Terms], edit rng: random.Rng) -> List<Terms> {
  bodies = drawn.map(
    bought => contract_body(
      bought.products,
      bought.quantity,
      bought.rest_days,
      replies.date(bought.first),
      last_date(bought.last),
      replies.contract_name(bought),
    )
  )

  ids = save_with_mistakes("/contracts", bodies, edit rng)
  List.filled_by(drawn.size, at => Terms { ..copy drawn[at], id: ContractId(ids[at]) })
}

fn save_assignments(usages: [Usage], edit rng: random.Rng) -> ignorable List<AssignmentId> {
  bodies = usages.map(usage => {
    assignment_body(usage.person, usage.product, replies.date(usage.first), last_date(usage.last))
  })

  save_with_mistakes("/assignments", bodies, edit rng).map(id => AssignmentId(id))
}

// ## Reports

fn expect_reports(expected: Replies) {
  dates = "first_day={replies.date(expected.first)}&last_day={replies.date(expected.last)}"
  expect admin().get("/reports/shortages?{dates}").body == expected.shortages()
  expect admin().get("/reports/summary?{dates}").body == expected.summary()
  for bought in expected.contracts {
    expect admin().get("/reports/contracts/{Int(bought.id)}?{dates}").body
      == expected.contract(bought)
  }

  for day in [expected.first, expected.last] {
    expect admin().get("/reports/days/{replies.date(day)}").body == expected.people_on(day)
  }
}

test "every report on drawn records is the plain model's, after corrections" (seed: u64) {
  set_time_limit(5m)
  with_server(() => {
    (drawn, usages) = model.random_records(seed)
    var rng = random.new(~seed)
    add_model_products_and_people()
    save_assignments(usages, edit rng)
    saved = save_contracts(drawn, edit rng)
    plain = Model(saved, usages)

    // One period is all of the model's days, and the others begin and end among the records.
    expect_reports(Replies { plain, contracts: saved, first: 0, last: model.last_day })
    for _ in 0..2 {
      (a, b) = (rng.below(model.last_day + 1), rng.below(model.last_day + 1))
      expect_reports(Replies { plain, contracts: saved, first: min(a, b), last: max(a, b) })
    }
  })
}

// ## Leaving

test "on drawn records, leaving ends just that person's later use, and changes no earlier day" (
  seed: u64,
) {
  set_time_limit(5m)
  with_server(() => {
    (drawn, usages) = if seed % 2 == 0 {
      model.random_records(seed)
    } else {
      model.crowded_records(seed)
    }

    var rng = random.new(~seed)
    add_model_products_and_people()
    saved = save_contracts(drawn, edit rng)
    ids = save_assignments(usages, edit rng)
    (leaver, day) = (model.people[rng.below(model.people.size)], rng.below(model.last_day))

    var kept = List<Usage>(), ended = List<AssignmentId>(), deleted = List<AssignmentId>()
    for at, usage in usages {
      if usage.person != leaver or usage.last <= day {
        kept.push(usage)
      } else if usage.first <= day {
        kept.push(Usage { ..usage, last: day })
        ended.push(ids[at])
      } else {
        deleted.push(ids[at])
      }
    }

    expect_changed(leave(admin(), leaver, replies.date(day)), ended, deleted)

    // Up to that day, the reports are those of the records as they were.
    expect_reports(Replies { plain: Model(saved, usages), contracts: saved, first: 0, last: day })
    plain = Model(saved, kept)
    expect_reports(Replies { plain, contracts: saved, first: day + 1, last: model.last_day })
  })
}

fn saved_use() -> List<List<Text?>> {
  test_db.rows(
    "select (person_id, product_id, first_day, last_day)::text from assignment order by 1"
  )
}

test "on drawn records, a leaving's reply has just what it changed, and is enough to undo it" (
  seed: u64,
) {
  set_time_limit(5m)
  with_server(() => {
    (_, usages) = model.random_records(seed)
    var rng = random.new(~seed)
    add_model_products_and_people()
    ids = save_assignments(usages, edit rng)
    (use, fetched) = (saved_use(), ids.map(id => copy admin().get("/assignments/{id}").body))

    day = if rng.below(4) == 0 { "0026-06-30" } else { replies.date(rng.below(model.last_day)) }
    reply = leave(admin(), model.people[rng.below(model.people.size)], day)
    var changed = List<Text>()
    for at, id in ids {
      if admin().get("/assignments/{id}").body != fetched[at] { changed.push(fetched[at]) }
    }

    expect reply.json_at("before") == "[{changed.join(",")}]"
    undo_leaving(reply)
    expect saved_use() == use
  })
}
