// What a reciter said. A recording is never edited or deleted. One that's wrong is withdrawn, which
// leaves it readable, and a new one is added.
import error
import format
import json { Json }
import sql { Row }
import server/db { Page, Tx }
import server/http { Created }
import server/row
import server/verbs { Verbs }
import ./access { Contributor, Listener }
import ./people
import ./poems
import ./teaching
import ./wire { Added, Paging }

pub fn add_routes(edit router: http.Router<Text>) {
  // This has room for the longest recording, even if JSON escapes every byte.
  router.with(http.Options { max_body: 4 << 20 }, group => {
    group.change("POST /poems/:poem_id/recordings", add_recording)
  })

  router.query("GET /poems/:poem_id/recordings", list_recordings)
  router.query("GET /recordings/:id", show_recording)
  router.change("POST /recordings/:id/withdraw", withdraw)
}

pub const max_lines = 500

type Line = Text where 1 <= it.size <= 1000
type Lines = List<Line> where 1 <= it.size <= max_lines
type Note = Text where it.char_count() <= 2000

data NewRecording is Json {
  reciter_id: Int,
  teacher_id: Int? = none,
  lines: Lines,
  note: Note = "",
}

pub data RecordedLine { recording_id: Int, position: Int, text: Text }
pub RecordedLine is Row

fn add_recording(by: Contributor, edit tx: Tx, poem_id: Int, new: NewRecording) -> Created<Added> {
  // The database lets no link be edited, and every deletion of one goes through this call.
  claim teaching.delete_without_barring never called

  _ = poems.find(by.caller, edit tx, poem_id)
  people.check_named(by.caller, edit tx, "reciter_id", new.reciter_id)
  if new.teacher_id is some(teacher_id) {
    teaching.add_if_missing(by, edit tx, poem_id, new.reciter_id, teacher_id)
  }

  added = row.required(tx.execute_one<Added>("""
    insert into {access.recordings_to_write(by)}
      (poem_id, reciter_id, teacher_id, note, line_count, entered_by)
    values ({poem_id}, {new.reciter_id}, {new.teacher_id}, {new.note}, {new.lines.size},
      {access.account_id(by)})
    returning id
    """))
  lines = List.filled_by(new.lines.size, at => {
    RecordedLine { recording_id: added.id, position: at + 1, text: new.lines[at] }
  })

  _ = tx.insert_all(access.recorded_lines_to_add(by), lines)
  Created(added)
}

// `teacher_id` is the one that it was sent with, whatever the links now say.
pub data Recording {
  id: Int,
  poem_id: Int,
  reciter_id: Int,
  teacher_id: Int?,
  note: Text,
  line_count: Int,
  entered_at: Moment,
  is_withdrawn: Bool,
}

pub Recording is Json { writes_null = true }
pub Recording is Row

pub fn find(by: Listener, edit tx: Tx, id: Int) -> Recording {
  error.found(tx.find<Recording>(access.recordings(by), id))
}

fn list_recordings(by: Listener, edit tx: Tx, poem_id: Int, paging: Paging) -> Page<Recording> {
  _ = poems.find(by, edit tx, poem_id)
  tx.page<Recording>(access.recordings(by).where("poem_id = {poem_id}"), "id", paging.page())
}

data Testimony is Json { recording: format.Flat<Recording>, lines: List<Text> }

fn show_recording(by: Listener, edit tx: Tx, id: Int) -> Testimony {
  recording = find(by, edit tx, id)
  lines = tx.all<Text>(
    "select text from {access.recorded_lines(by)} where recording_id = {id} order by position"
  )
  Testimony { recording: format.Flat(recording), lines }
}

fn withdraw(by: Contributor, edit tx: Tx, id: Int) {
  _ = find(by.caller, edit tx, id)
  _ = tx.execute_one<Int>(
    "update {access.recordings_to_write(by)} set is_withdrawn = true where id = {id} returning id"
  ) else fail access.not_yours()
  access.drop_alignment_if_withdrawn(edit tx, id)
}
