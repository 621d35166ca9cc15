// A curator lines up the versions, by saying which of the poem's lines each recorded line is.
import error
import json { Json }
import sql { Row }
import server/db { Tx }
import server/http
import server/verbs { Verbs }
import ./access { Curator, Listener }
import ./omissions { Complete }
import ./recordings { Recording, max_lines }

pub fn add_routes(edit router: http.Router<Text>) {
  router.change("PUT /recordings/:id/alignment", put_alignment)
  router.query("GET /recordings/:id/alignment", show_alignment)
}

// The curator chooses these, and may leave gaps for lines that turn up later.
pub type LineNumber = Int where 1 <= it <= 1_000_000

type Placements = List<LineNumber?> where it.size <= max_lines
type Omissions = List<LineNumber> where it.size <= max_lines

// `lines` has an item for each recorded line, which is none if that isn't placed. `left_out` lists
// the lines that this version is known to lack. Unless it's complete, the recording says nothing of
// any other line.
data Alignment is Json { lines: Placements, left_out: Omissions = [], is_complete: Bool = false }

// A placed line has its `position` in the recording, and an omission its `place` in `left_out`.
data StoredReading is Row {
  poem_id: Int,
  line: LineNumber,
  reciter_id: Int,
  recording_id: Int,
  position: Int?,
  place: Int?,
}

fn StoredReading.new(
  recording: Recording,
  line: LineNumber,
  position: Int?,
  place: Int?,
) -> StoredReading {
  StoredReading {
    poem_id: recording.poem_id,
    line,
    reciter_id: recording.reciter_id,
    recording_id: recording.id,
    position,
    place,
  }
}

fn Alignment.readings(self, recording: Recording) -> List<StoredReading> {
  if @lines.size != recording.line_count {
    fail error.bad_request(
      "`lines` needs one item for each of the {recording.line_count} recorded lines."
    )
  }

  if @is_complete and @lines.all(placement => placement is none) {
    fail error.bad_request("A complete recording has to have a line placed.")
  }

  var readings = List<StoredReading>()
  for at, line in @left_out { readings.push(StoredReading(recording, line, none, at + 1)) }
  for at, placement in @lines {
    if placement is some(line) { readings.push(StoredReading(recording, line, at + 1, none)) }
  }

  if Set.of(readings.map(reading => reading.line)).size != readings.size {
    fail error.bad_request("A line of the poem can only be named once.")
  }

  readings
}

// Replaces the recording's whole alignment.
fn put_alignment(by: Curator, edit tx: Tx, id: Int, alignment: Alignment) {
  recording = recordings.find(by.caller, edit tx, id)
  if recording.is_withdrawn {
    fail error.conflict("That recording was withdrawn.", code: "withdrawn")
  }

  readings = alignment.readings(recording)
  set_complete(by, edit tx, recording, alignment.is_complete)
  rows = access.readings_to_write(by)
  tx.execute("delete from {rows} where recording_id = {id}")

  clash = tx.one<StoredReading>("""
    select * from {rows}
    where poem_id = {recording.poem_id} and reciter_id = {recording.reciter_id}
      and line = any({readings.map(reading => Int(reading.line))})
    order by line limit 1
    """)
  if clash is some(other) {
    fail error.conflict(
      "Recording {other.recording_id} already gives this reciter's line {other.line}.",
      code: "line_taken",
    )
  }

  _ = tx.insert_all(rows, readings)
}

fn set_complete(by: Curator, edit tx: Tx, recording: Recording, is_complete: Bool) {
  rows = access.complete_recordings_to_write(by)
  tx.execute("delete from {rows} where recording_id = {recording.id}")
  if not is_complete { return }

  other = tx.one<Int>("""
    select recording_id from {rows}
    where poem_id = {recording.poem_id} and reciter_id = {recording.reciter_id}
    """)
  if other is some(other_id) {
    fail error.conflict(
      "Recording {other_id} is already this reciter's complete one.",
      code: "already_complete",
    )
  }

  tx.execute("""
    insert into {rows} (poem_id, reciter_id, recording_id)
    values ({recording.poem_id}, {recording.reciter_id}, {recording.id})
    """)
}

pub fn load_complete(by: Listener, edit tx: Tx, poem_id: Int) -> List<Complete> {
  tx.all<Complete>("select * from {access.complete_recordings(by)} where poem_id = {poem_id}")
}

// Returns the ids of a reciter's recordings that aren't withdrawn and have no line placed.
pub fn load_waiting(by: Listener, edit tx: Tx, poem_id: Int, reciter_id: Int) -> List<Int> {
  tx.all<Int>("""
    select id from {access.recordings(by)}
    where poem_id = {poem_id} and reciter_id = {reciter_id} and not is_withdrawn and not exists (
      select 1 from {access.readings(by)}
      where reading.recording_id = recording.id and reading.position is not null)
    order by id
    """)
}

fn show_alignment(by: Listener, edit tx: Tx, id: Int) -> Alignment {
  recording = recordings.find(by, edit tx, id)
  var lines = List<LineNumber?>.filled(recording.line_count, none), left_out = List<LineNumber>()
  readings = tx.all<StoredReading>(
    "select * from {access.readings(by)} where recording_id = {id} order by place, line"
  )
  for reading in readings {
    if reading.position is some(position) {
      lines[position - 1] = reading.line
    } else {
      left_out.push(reading.line)
    }
  }

  complete = tx.one<Int>("select 1 from {access.complete_recordings(by)} where recording_id = {id}")
  Alignment { lines, left_out, is_complete: complete is not none }
}
