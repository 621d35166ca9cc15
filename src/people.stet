// Poets, teachers and reciters. They needn't have an account or a recording.
import error
import json { Json }
import sql { Row }
import server/db { Page, Tx }
import server/http { Created }
import server/row
import server/verbs { Verbs }
import ./access { Contributor, Listener }
import ./in_use
import ./wire { Added, Name, NewName, Paging }

pub fn add_routes(edit router: http.Router<Text>) {
  router.change("POST /people", add_person)
  router.read("GET /people", list_people)
  router.query("GET /people/:id", find)
  router.change("PATCH /people/:id", correct_person)
}

pub type Status = living | deceased | unknown
pub Status is Json
pub Status is Row

pub data Person { id: Int, name: Text, status: Status }
pub Person is Json
pub Person is Row

data NewPerson is Json { name: NewName, status: Status = :unknown }

fn add_person(by: Contributor, edit tx: Tx, new: NewPerson) -> Created<Added> {
  Created(row.required(tx.execute_one<Added>("""
    insert into {access.people_to_write(by)} (name, status, entered_by)
    values ({new.name}, {new.status}, {access.account_id(by)}) returning id
    """)))
}

data Search is http.Query { name: Name? = none }

fn list_people(by: Listener, search: Search, paging: Paging) -> Page<Person> {
  var rows = access.people(by)
  if search.name is some(part) {
    rows = rows.where("name ilike '%' || {db.escape_like(part)} || '%'")
  }

  db.page<Person>(rows, "id", paging.page())
}

pub fn find(by: Listener, edit tx: Tx, id: Int) -> Person {
  error.found(tx.find<Person>(access.people(by), id))
}

data Details is Json, Row { name: Name, status: Status = :unknown }
data Editable is Row { id: Int, details: Details, entered_by: Int }

fn correct_person(by: Contributor, edit tx: Tx, id: Int, patch: http.Patch<Details>) {
  _ = find(by.caller, edit tx, id)
  own = access.people_to_write(by)
  before = tx.find<Editable>(own, id) else fail access.not_yours()
  details = patch.applied_to(before.details)
  if details.name != before.details.name {
    wire.check_new_name("name", details.name)
    in_use.check_person(by, edit tx, id)
  }

  tx.save(own, before, Editable { id, details, entered_by: access.account_id(by) })
}

// Fails with 400 if a request's field names nobody.
pub fn check_named(by: Listener, edit tx: Tx, field: Str, id: Int) {
  _ = error.check_field(field, tx.find<Person>(access.people(by), id), "isn't a known person")
}
