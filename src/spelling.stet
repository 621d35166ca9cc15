// A curator says which differences are only spelling. That's kept apart from the poem and its
// recordings, and changes neither.
import json { Json }
import server/db { Tx }
import server/http
import server/verbs { Verbs }
import ./access { Curator, Listener }
import ./matching { Habit }
import ./poems

pub fn add_routes(edit router: http.Router<Text>) {
  router.change("PUT /poems/:poem_id/spelling", put_ignored)
  router.query("GET /poems/:poem_id/spelling", show_ignored)
}

type Habits = List<Habit> where Set.of(it).size == it.size, "can't repeat an item"
data Ignored is Json { ignore: Habits }

fn put_ignored(by: Curator, edit tx: Tx, poem_id: Int, ignored: Ignored) {
  _ = poems.find(by.caller, edit tx, poem_id)
  tx.execute("""
    insert into {access.spellings_to_write(by)} (poem_id, ignored)
    values ({poem_id}, {ignored.ignore}::text[])
    on conflict (poem_id) do update set ignored = excluded.ignored
    """)
}

pub fn load_ignored(by: Listener, edit tx: Tx, poem_id: Int) -> List<Habit> {
  tx.one<List<Habit>>("select ignored from {access.spellings(by)} where poem_id = {poem_id}")
    else []
}

fn show_ignored(by: Listener, edit tx: Tx, poem_id: Int) -> Ignored {
  _ = poems.find(by, edit tx, poem_id)
  Ignored { ignore: load_ignored(by, edit tx, poem_id) }
}
