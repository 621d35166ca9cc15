// A curator says which differences are only spelling. That's kept apart from the poem and its
// recordings, and changes neither.
import error
import json { Json }
import sql { Row }
import server/db { Tx }
import server/http
import server/verbs { Verbs }
import ./access { Curator, Listener }
import ./alignment { LineNumber }
import ./matching { Group, Habit }
import ./poems
import ./recordings { RecordedLine }

pub fn add_routes(edit router: http.Router<Text>) {
  router.change("PUT /poems/:poem_id/spelling", put_ignored)
  router.query("GET /poems/:poem_id/spelling", show_ignored)

  // This has room for the most and longest texts, even if JSON escapes every byte.
  router.with(http.Options { max_body: 2 << 20 }, group => {
    group.change("PUT /poems/:poem_id/lines/:line/spellings", put_groups)
  })

  router.query("GET /poems/:poem_id/lines/:line/spellings", show_groups)
}

// ## For a whole poem

data Ignored is Json { ignore: List<Habit> }

fn put_ignored(by: Curator, edit tx: Tx, poem_id: Int, ignored: Ignored) {
  if Set.of(ignored.ignore).size != ignored.ignore.size {
    fail error.bad_request("An item of `ignore` can only be listed once.")
  }

  _ = poems.find(by.caller, edit tx, poem_id)
  tx.execute("""
    insert into {access.spellings_to_write(by)} (poem_id, ignored)
    values ({poem_id}, {ignored.ignore}::text[])
    on conflict (poem_id) do update set ignored = excluded.ignored
    """)
}

pub fn load_ignored(by: Listener, edit tx: Tx, poem_id: Int) -> List<Habit> {
  tx.one<List<Habit>>("select ignored from {access.spellings(by)} where poem_id = {poem_id}")
    else []
}

fn show_ignored(by: Listener, edit tx: Tx, poem_id: Int) -> Ignored {
  _ = poems.find(by, edit tx, poem_id)
  Ignored { ignore: load_ignored(by, edit tx, poem_id) }
}

// ## For one line

const max_grouped_texts = 200

data Same is Json { same: List<Group> }

fn Same.check(self) {
  texts = @same.flat_map(group => group)
  if texts.size > max_grouped_texts {
    fail error.bad_request("A line's groups can have at most {max_grouped_texts} texts in all.")
  }

  if Set.of(texts).size != texts.size { fail error.bad_request("A text can only be listed once.") }
}

// Returns the recorded lines that are present readings of this line, or already in its groups.
fn load_groupable(by: Listener, edit tx: Tx, poem_id: Int, line: Int) -> List<RecordedLine> {
  tx.all<RecordedLine>("""
    select * from {access.recorded_lines(by)} where (recording_id, position) in (
      select reading.recording_id, reading.position from {access.readings(by)}
      where reading.poem_id = {poem_id} and reading.line = {line}
      union
      select grouped_text.recording_id, grouped_text.position from {access.grouped_texts(by)}
      where grouped_text.poem_id = {poem_id} and grouped_text.line = {line})
    """)
}

data GroupedText is Row {
  poem_id: Int,
  line: Int,
  place: Int,
  group_number: Int,
  recording_id: Int,
  position: Int,
}

fn put_groups(by: Curator, edit tx: Tx, poem_id: Int, line: LineNumber, groups: Same) {
  groups.check()
  _ = poems.find(by.caller, edit tx, poem_id)
  groupable = load_groupable(by.caller, edit tx, poem_id, line)

  var grouped = List<GroupedText>()
  for group_at, group in groups.same {
    for at, text in group {
      found = groupable.first_where(one => one.text == text) else fail error.conflict(
        "No reading of this line has text {at + 1} of group {group_at + 1}.",
        code: "not_recorded",
      )
      grouped.push(GroupedText {
        poem_id,
        line,
        place: grouped.size + 1,
        group_number: group_at + 1,
        recording_id: found.recording_id,
        position: found.position,
      })
    }
  }

  rows = access.grouped_texts_to_write(by)
  tx.execute("delete from {rows} where poem_id = {poem_id} and line = {line}")
  _ = tx.insert_all(rows, grouped)
}

data StoredGroup is Row { line: Int, texts: Group }

// Returns the groups of those of these lines that have any, by line, as they were sent.
pub fn load_groups(by: Listener, edit tx: Tx, poem_id: Int, lines: [Int]) -> Map<Int, List<Group>> {
  stored = tx.all<StoredGroup>("""
    select line, array_agg(text order by place) as texts
    from {access.grouped_texts(by)} join {access.recorded_lines(by)} using (recording_id, position)
    where poem_id = {poem_id} and line = any({lines})
    group by line, group_number order by line, group_number
    """)

  var groups = Map<Int, List<Group>>()
  for group in take stored { groups.get_or_insert(group.line, []).push(take group.texts) }
  groups
}

fn show_groups(by: Listener, edit tx: Tx, poem_id: Int, line: LineNumber) -> Same {
  _ = poems.find(by, edit tx, poem_id)
  Same { same: load_groups(by, edit tx, poem_id, [line]).get(line) else [] }
}
