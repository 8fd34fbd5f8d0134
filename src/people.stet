// The routes for the staff who use software. They need no account.
import error
import json { Json }
import sql { Row }
import unicode
import server/db { Page, Tx }
import server/http { Created, SignedIn }
import server/owned
import server/row_ids { Id }
import server/verbs { Verbs }
import ./access { Login, Manager, People }
import ./names { Name, UniqueName }

pub fn add_routes(edit router: http.Router<Login>) {
  router.read("GET /people", list_people)
  router.change("POST /people", add_person)
  router.change("PUT /people/:id", change_person)
}

// Names repeat, so it's the staff number that stops one person from being counted as two.
data NewPerson is Json { name: Name, staff_number: UniqueName }
data Correction is Json { name: Name, staff_number: Name }
data Person is Json, Row { id: Id<People>, name: Text, staff_number: Text }
data Filter is http.Query { staff_number: Name? = none }

fn list_people(_: SignedIn<Login>, filter: Filter, paging: owned.Wanted<500>) -> Page<Person> {
  var rows = access.people()
  if filter.staff_number is some(number) {
    rows = rows.where("number_key = {unicode.name_key(number)}")
  }

  db.page<Person>(rows, "id", paging.page())
}

fn add_person(manager: Manager, edit tx: Tx, new: NewPerson) -> Created<Person> {
  added = tx.execute_one<Person>("""
    insert into {access.editable_people(manager)} (name, staff_number, number_key)
    values ({new.name}, {new.staff_number}, {unicode.name_key(new.staff_number)})
    on conflict (number_key) do nothing returning *
    """)
  Created(added else fail number_taken())
}

fn change_person(manager: Manager, edit tx: Tx, id: Int, new: Correction) -> Person {
  // A saved number may have an invisible character, and can stay while the name is corrected.
  if tx.find<Person>(access.people(), id)?.staff_number != new.staff_number {
    names.check_unique_name("staff_number", new.staff_number)
  }

  changed = tx.execute_one<Person>("""
    update {access.editable_people(manager)}
    set name = {new.name}, staff_number = {new.staff_number},
      number_key = {unicode.name_key(new.staff_number)}
    where id = {id} returning *
    """) catch error.Error { cause: :duplicate(_), .. } {
    fail number_taken()
  }

  error.found(changed)
}

fn number_taken() -> error.Error {
  error.conflict("someone has that staff number", code: "number_taken")
}
