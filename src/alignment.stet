// A curator lines up the versions, by saying which of the poem's lines each recorded line is.
import error
import json { Json }
import sql { Row }
import server/db { Tx }
import server/http
import server/verbs { Verbs }
import ./access { Curator, Listener }
import ./omissions { Complete }
import ./recordings { Recording, max_lines }

pub fn add_routes(edit router: http.Router<Text>) {
  router.change("PUT /recordings/:id/alignment", put_alignment)
  router.query("GET /recordings/:id/alignment", show_alignment)
}

// The curator chooses these, and may leave gaps for lines that turn up later.
pub type LineNumber = Int where 1 <= it <= 1_000_000

type Placements = List<LineNumber?> where it.size <= max_lines
type Omissions = List<LineNumber> where it.size <= max_lines

// `lines` has an item for each recorded line, which is none if that isn't placed. `left_out` lists
// the lines that this version is known to lack. Unless it's complete, the recording says nothing of
// any other line.
data Alignment is Json { lines: Placements, left_out: Omissions = [], is_complete: Bool = false }

fn Alignment.named_lines(self) -> List<Int> {
  @lines.filter_map(placement => placement.map(line => Int(line)))
    + @left_out.map(line => Int(line))
}

// Fails with 400 unless this could be that recording's alignment.
fn Alignment.check_fits(self, recording: Recording) {
  if @lines.size != recording.line_count {
    fail error.bad_request(
      "`lines` needs one item for each of the {recording.line_count} recorded lines."
    )
  }

  if @is_complete and @lines.all(placement => placement is none) {
    fail error.bad_request("A complete recording has to have a line placed.")
  }

  named = @named_lines()
  if Set.of(named).size != named.size {
    fail error.bad_request("A line of the poem can only be named once.")
  }
}

// A placed line has its `position` in the recording, and an omission its `place` in `left_out`.
data StoredReading is Row {
  poem_id: Int,
  line: LineNumber,
  reciter_id: Int,
  recording_id: Int,
  position: Int?,
  place: Int?,
}

fn StoredReading.new(
  recording: Recording,
  line: LineNumber,
  position: Int? = none,
  place: Int? = none,
) -> StoredReading {
  StoredReading {
    poem_id: recording.poem_id,
    line,
    reciter_id: recording.reciter_id,
    recording_id: recording.id,
    position,
    place,
  }
}

fn Alignment.to_rows(self, recording: Recording) -> List<StoredReading> {
  var rows = List<StoredReading>()
  for at, line in @left_out { rows.push(StoredReading(recording, line, place: at + 1)) }
  for at, placement in @lines {
    if placement is some(line) { rows.push(StoredReading(recording, line, position: at + 1)) }
  }

  rows
}

// Replaces the recording's whole alignment.
fn put_alignment(by: Curator, edit tx: Tx, id: Int, alignment: Alignment) {
  recording = recordings.find(by.caller, edit tx, id)
  if recording.is_withdrawn {
    fail error.conflict("That recording was withdrawn.", code: "withdrawn")
  }

  alignment.check_fits(recording)

  // A second complete recording gets `already_complete` even if it also names a line that's taken,
  // so these two checks have to stay in this order.
  if alignment.is_complete { check_no_other_is_complete(by.caller, edit tx, recording) }
  check_no_line_is_taken(by.caller, edit tx, recording, alignment.named_lines())

  save(by, edit tx, recording, alignment)
}

fn check_no_other_is_complete(by: Listener, edit tx: Tx, recording: Recording) {
  other = tx.one<Int>("""
    select recording_id from {access.complete_recordings(by)}
    where poem_id = {recording.poem_id} and reciter_id = {recording.reciter_id}
      and recording_id <> {recording.id}
    """)
  if other is some(other_id) {
    fail error.conflict(
      "Recording {other_id} is already this reciter's complete one.",
      code: "already_complete",
    )
  }
}

// Only one of a reciter's recordings may name each line.
fn check_no_line_is_taken(by: Listener, edit tx: Tx, recording: Recording, lines: [Int]) {
  clash = tx.one<StoredReading>("""
    select * from {access.readings(by)}
    where poem_id = {recording.poem_id} and reciter_id = {recording.reciter_id}
      and recording_id <> {recording.id} and line = any({lines})
    order by line limit 1
    """)
  if clash is some(other) {
    fail error.conflict(
      "Recording {other.recording_id} already gives this reciter's line {other.line}.",
      code: "line_taken",
    )
  }
}

fn save(by: Curator, edit tx: Tx, recording: Recording, alignment: Alignment) {
  complete = access.complete_recordings_to_write(by)
  tx.execute("delete from {complete} where recording_id = {recording.id}")
  if alignment.is_complete {
    tx.execute("""
      insert into {complete} (poem_id, reciter_id, recording_id)
      values ({recording.poem_id}, {recording.reciter_id}, {recording.id})
      """)
  }

  readings = access.readings_to_write(by)
  tx.execute("delete from {readings} where recording_id = {recording.id}")
  _ = tx.insert_all(readings, alignment.to_rows(recording))
}

pub fn load_complete(by: Listener, edit tx: Tx, poem_id: Int) -> List<Complete> {
  tx.all<Complete>("select * from {access.complete_recordings(by)} where poem_id = {poem_id}")
}

// Returns the ids of a reciter's recordings that aren't withdrawn and have no line placed.
pub fn load_waiting(by: Listener, edit tx: Tx, poem_id: Int, reciter_id: Int) -> List<Int> {
  tx.all<Int>("""
    select id from {access.recordings(by)}
    where poem_id = {poem_id} and reciter_id = {reciter_id} and not is_withdrawn and not exists (
      select 1 from {access.readings(by)}
      where reading.recording_id = recording.id and reading.position is not null)
    order by id
    """)
}

fn show_alignment(by: Listener, edit tx: Tx, id: Int) -> Alignment {
  recording = recordings.find(by, edit tx, id)
  var lines = List<LineNumber?>.filled(recording.line_count, none), left_out = List<LineNumber>()
  readings = tx.all<StoredReading>(
    "select * from {access.readings(by)} where recording_id = {id} order by place, line"
  )
  for reading in readings {
    if reading.position is some(position) {
      lines[position - 1] = reading.line
    } else {
      left_out.push(reading.line)
    }
  }

  complete = tx.one<Int>("select 1 from {access.complete_recordings(by)} where recording_id = {id}")
  Alignment { lines, left_out, is_complete: complete is not none }
}
