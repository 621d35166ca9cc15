// Once someone else has built on a person or a poem, only a curator may change its name, title or
// poet. The database keeps that rule too, and these checks tell a contributor why they're refused.
import error
import sql
import server/db { Tx }
import ./access { Contributor }

// The poems that someone else entered, or that have someone else's work or a reading.
fn poems_in_use(by: Contributor) -> sql.Rows<access.Poems> {
  (caller, me) = (by.caller, access.account_id(by))
  access.poems(caller).where("""
    poem.entered_by <> {me}
      or exists (
        select 1 from {access.recordings(caller)}
        where recording.poem_id = poem.id and recording.entered_by <> {me})
      or exists (
        select 1 from {access.teachings(caller)}
        where teaching.poem_id = poem.id and teaching.entered_by <> {me})
      or exists (select 1 from {access.readings(caller)} where reading.poem_id = poem.id)
    """)
}

// Call this before changing the title or the poet of a poem that the caller may write.
pub fn check_poem(by: Contributor, edit tx: Tx, id: Int) {
  if access.may_change_what_is_in_use(by) { return }
  if tx.one<Int>("select id from {poems_in_use(by)} where id = {id}") is not none {
    fail error.forbidden(
      "That poem is in use, so only a curator can change its title or poet.",
      code: "in_use",
    )
  }
}

// Call this before changing the name of a person that the caller may write.
pub fn check_person(by: Contributor, edit tx: Tx, id: Int) {
  if access.may_change_what_is_in_use(by) { return }
  (caller, me) = (by.caller, access.account_id(by))
  work = tx.one<Int>("""
    select 1 from {access.recordings(caller)}
    where (reciter_id = {id} or teacher_id = {id}) and (recording.entered_by <> {me}
      or exists (select 1 from {access.readings(caller)} where reading.recording_id = recording.id))
    union all
    select 1 from {access.teachings(caller)}
    where (learner_id = {id} or teacher_id = {id}) and entered_by <> {me}
    union all
    select 1 from {poems_in_use(by)} where poet_id = {id}
    limit 1
    """)
  if work is not none {
    fail error.forbidden(
      "That person is in use, so only a curator can change their name.",
      code: "in_use",
    )
  }
}
