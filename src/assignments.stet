// The routes on which managers record who used which product between which dates. A record is
// accepted whether or not there was a license for it, since finding that out is the reports' job.
import error
import format { Flat }
import json { Json }
import sql { Row }
import server/db { Page, Tx }
import server/http { Created, SignedIn }
import server/owned
import server/row
import server/verbs { Verbs }
import ./access { Login, Manager }
import ./calendar { CalendarDate }

pub fn add_routes(edit router: http.Router<Login>) {
  router.read("GET /assignments", list_assignments)
  router.query("GET /assignments/:id", show_assignment)
  router.change("POST /assignments", add_assignment)
  router.change("PATCH /assignments/:id", change_assignment)
  router.change("DELETE /assignments/:id", delete_assignment)
  router.change("POST /people/:id/leave", record_leaving)
}

// With no last day, the person still uses the product.
pub data Details {
  person_id: Int,
  product_id: Int,
  first_day: CalendarDate,
  last_day: CalendarDate? = none,
} where first_day <= (last_day else first_day), "last_day can't be before first_day"

pub Details is Json { writes_null = true }
pub Details is Row

data Assignment is Json, Row { id: Int, details: Flat<Details>, recorded_by: Int }
data Filter is http.Query { person_id: Int? = none, product_id: Int? = none }

fn list_assignments(
  _: SignedIn<Login>,
  filter: Filter,
  paging: owned.Wanted<500>,
) -> Page<Assignment> {
  var rows = access.assignments()
  if filter.person_id is some(id) { rows = rows.where("person_id = {id}") }
  if filter.product_id is some(id) { rows = rows.where("product_id = {id}") }
  db.page<Assignment>(rows, "id", paging.page())
}

fn show_assignment(_: SignedIn<Login>, edit tx: Tx, id: Int) -> Assignment {
  error.found(tx.find<Assignment>(access.assignments(), id))
}

fn add_assignment(manager: Manager, edit tx: Tx, new: Details) -> Created<Assignment> {
  check_references(edit tx, new)
  Created(row.required(tx.execute_one<Assignment>("""
    insert into {access.editable_assignments(manager)}
      (person_id, product_id, first_day, last_day, recorded_by)
    values ({new.person_id}, {new.product_id}, {new.first_day}, {new.last_day}, {manager.account_id})
    returning *
    """)))
}

fn change_assignment(
  manager: Manager,
  edit tx: Tx,
  id: Int,
  patch: http.Patch<Details>,
) -> Assignment {
  new = patch.applied_to(find_editable(manager, edit tx, id).details.value)
  check_references(edit tx, new)
  row.required(tx.execute_one<Assignment>("""
    update {access.editable_assignments(manager)}
    set person_id = {new.person_id}, product_id = {new.product_id},
      first_day = {new.first_day}, last_day = {new.last_day}
    where id = {id} returning *
    """))
}

fn delete_assignment(manager: Manager, edit tx: Tx, id: Int) {
  tx.delete(access.editable_assignments(manager), find_editable(manager, edit tx, id))
}

// Anyone may read another manager's record, so it gets 403 and not 404.
fn find_editable(manager: Manager, edit tx: Tx, id: Int) -> Assignment {
  if tx.find<Assignment>(access.editable_assignments(manager), id) is some(found) { return found }
  _ = error.found(tx.find<Assignment>(access.assignments(), id))
  fail error.forbidden("someone else recorded this assignment")
}

fn check_references(edit tx: Tx, new: Details) {
  person = tx.one<Int>("select id from {access.people()} where id = {new.person_id}")
  _ = error.check_field("person_id", person, "isn't a known person")
  product = tx.one<Int>("select id from {access.products()} where id = {new.product_id}")
  _ = error.check_field("product_id", product, "isn't a known product")
}

// ## Leaving

data Leaving is Json { last_day: CalendarDate }

// `before` has those assignments as they were, so that a mistaken day can be put right.
data Changes is Json { ended: List<Int>, deleted: List<Int>, before: List<Assignment> }

fn record_leaving(manager: Manager, edit tx: Tx, id: Int, leaving: Leaving) -> Changes {
  _ = error.found(tx.one<Int>("select id from {access.people()} where id = {id}"))
  runs_past = includes_day_after(id, leaving.last_day)
  before = tx.all<Assignment>("select * from {access.assignments()} where {runs_past} order by id")
  editable = access.editable_assignments(manager)
  deleted = tx.execute_all<Int>("""
    delete from {editable} where person_id = {id} and first_day > {leaving.last_day} returning id
    """)
  ended = tx.execute_all<Int>("""
    update {editable} set last_day = {leaving.last_day} where {runs_past} returning id
    """)

  // Any that's left isn't the caller's to change. Failing rolls back the changes above.
  if tx.one<Int>("select id from {access.assignments()} where {runs_past} limit 1") is not none {
    fail error.forbidden("someone else recorded an assignment that has to change, so ask an admin")
  }

  Changes { ended: ended.sorted(), deleted: deleted.sorted(), before }
}

fn includes_day_after(person_id: Int, day: CalendarDate) -> sql.Fragment<Assignment> {
  "person_id = {person_id} and (last_day is null or last_day > {day})"
}
