// A poem is a title and a poet. Its words are only in its recordings.
import error
import json { Json }
import sql { Row }
import server/db { Page, Tx }
import server/http { Created }
import server/row
import server/verbs { Verbs }
import ./access { Contributor, Listener }
import ./in_use
import ./people
import ./wire { Added, Name, NewName, Paging }

pub fn add_routes(edit router: http.Router<Text>) {
  router.change("POST /poems", add_poem)
  router.read("GET /poems", list_poems)
  router.query("GET /poems/:id", find)
  router.change("PATCH /poems/:id", correct_poem)
}

// The poet may not be known.
data NewPoem is Json { title: NewName, poet_id: Int? = none }

fn add_poem(by: Contributor, edit tx: Tx, new: NewPoem) -> Created<Added> {
  if new.poet_id is some(poet_id) { people.check_named(by.caller, edit tx, "poet_id", poet_id) }
  Created(row.required(tx.execute_one<Added>("""
    insert into {access.poems_to_write(by)} (title, poet_id, entered_by)
    values ({new.title}, {new.poet_id}, {access.account_id(by)}) returning id
    """)))
}

pub data Poem { id: Int, title: Text, poet_id: Int?, poet: Text? }
pub Poem is Json { writes_null = true }
pub Poem is Row

fn with_poets(by: Listener) -> sql.Rows<Poem> {
  """
    select poem.id, poem.title, poem.poet_id, person.name as poet
    from {access.poems(by)} left join {access.people(by)} on person.id = poem.poet_id
    """
}

fn list_poems(by: Listener, paging: Paging) -> Page<Poem> {
  db.page<Poem>(with_poets(by), "id", paging.page())
}

pub fn find(by: Listener, edit tx: Tx, id: Int) -> Poem {
  error.found(tx.find<Poem>(with_poets(by), id))
}

data Details is Json, Row { title: Name, poet_id: Int? = none }
data Editable is Row { id: Int, details: Details, entered_by: Int }

fn correct_poem(by: Contributor, edit tx: Tx, id: Int, patch: http.Patch<Details>) {
  _ = find(by.caller, edit tx, id)
  own = access.poems_to_write(by)
  before = tx.find<Editable>(own, id) else fail access.not_yours()
  details = patch.applied_to(before.details)
  if details.title != before.details.title { wire.check_new_name("title", details.title) }
  if details.poet_id is some(poet_id) { people.check_named(by.caller, edit tx, "poet_id", poet_id) }
  if details != before.details { in_use.check_poem(by, edit tx, id) }
  tx.save(own, before, Editable { id, details, entered_by: access.account_id(by) })
}
