// Who taught a poem to whom. The database refuses a link that would close a circle.
import error
import json { Json }
import server/db { Tx }
import server/http
import server/verbs { Verbs }
import ./access { Contributor, Listener }
import ./people
import ./poems
import ./wire

pub fn add_routes(edit router: http.Router<Text>) {
  router.change("PUT /poems/:poem_id/people/:learner_id/teacher", put_teacher)
  router.change("DELETE /poems/:poem_id/people/:learner_id/teacher", delete_teacher)
}

fn teacher_of(by: Listener, edit tx: Tx, poem_id: Int, learner_id: Int) -> Int? {
  tx.one<Int>("""
    select teacher_id from {access.teachings(by)}
    where poem_id = {poem_id} and learner_id = {learner_id}
    """)
}

data NewTeacher is Json { teacher_id: Int }

fn put_teacher(by: Contributor, edit tx: Tx, poem_id: Int, learner_id: Int, new: NewTeacher) {
  _ = poems.find(by.caller, edit tx, poem_id)
  _ = people.find(by.caller, edit tx, learner_id)
  people.check_named(by.caller, edit tx, "teacher_id", new.teacher_id)
  match teacher_of(by.caller, edit tx, poem_id, learner_id) {
    none => add_link(by, edit tx, poem_id, learner_id, new.teacher_id)
    some(known) if known != new.teacher_id =>
      replace_link(by, edit tx, poem_id, learner_id, new.teacher_id)
    some(known) if access.may_confirm_links(by) =>
      confirm_link(by, edit tx, poem_id, learner_id, known)
    some(_) => {}  // A contributor who repeats a link leaves it as it is.
  }
}

fn replace_link(by: Contributor, edit tx: Tx, poem_id: Int, learner_id: Int, teacher_id: Int) {
  delete_and_bar_if_curator(by, edit tx, poem_id, learner_id)
  add_link(by, edit tx, poem_id, learner_id, teacher_id)
}

// Makes the link the caller's. A link can't be edited, so it's entered afresh.
fn confirm_link(by: Contributor, edit tx: Tx, poem_id: Int, learner_id: Int, teacher_id: Int) {
  _ = delete_without_barring(by, edit tx, poem_id, learner_id)
  add_link(by, edit tx, poem_id, learner_id, teacher_id)
}

// Adds the link if they have no teacher, and fails if they have another.
pub fn add_if_missing(
  by: Contributor,
  edit tx: Tx,
  poem_id: Int,
  learner_id: Int,
  teacher_id: Int,
) {
  people.check_named(by.caller, edit tx, "teacher_id", teacher_id)
  known = teacher_of(by.caller, edit tx, poem_id, learner_id)
    else return add_link(by, edit tx, poem_id, learner_id, teacher_id)
  if known != teacher_id {
    fail wire.naming(
      error.conflict("That reciter has another teacher.", code: "other_teacher"),
      `That reciter's teacher for this poem is already {name}, and a recording can't change that.`,
      people.find(by.caller, edit tx, known).name,
    )
  }
}

fn add_link(by: Contributor, edit tx: Tx, poem_id: Int, learner_id: Int, teacher_id: Int) {
  barred = tx.one<Int>("""
    select teacher_id from {access.barred_teachings(by)}
    where poem_id = {poem_id} and learner_id = {learner_id} and teacher_id = {teacher_id}
    """)
  if barred is not none {
    fail error.forbidden(
      "A curator took that link away, so only a curator can put it back.",
      code: "overruled",
    )
  }

  tx.execute("""
    insert into {access.teachings_to_write(by)} (poem_id, learner_id, teacher_id, entered_by)
    values ({poem_id}, {learner_id}, {teacher_id}, {access.account_id(by)})
    """)
}

fn delete_teacher(by: Contributor, edit tx: Tx, poem_id: Int, learner_id: Int) {
  _ = error.found(teacher_of(by.caller, edit tx, poem_id, learner_id))
  delete_and_bar_if_curator(by, edit tx, poem_id, learner_id)
}

// Once a curator has taken a link away, only a curator can put it back.
fn delete_and_bar_if_curator(by: Contributor, edit tx: Tx, poem_id: Int, learner_id: Int) {
  teacher_id = delete_without_barring(by, edit tx, poem_id, learner_id)
  access.overrule_if_curator(by, edit tx, poem_id, learner_id, teacher_id)
}

// Returns the teacher that they had. `add_recording`'s claim relies on nothing else deleting a
// link.
pub fn delete_without_barring(by: Contributor, edit tx: Tx, poem_id: Int, learner_id: Int) -> Int {
  tx.execute_one<Int>("""
    delete from {access.teachings_to_write(by)}
    where poem_id = {poem_id} and learner_id = {learner_id} returning teacher_id
    """)
    else fail access.not_yours()
}
