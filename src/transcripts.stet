// Loads what's stored about a poem's lines, and turns it into readings. Only the loading needs the
// database, so a route can do the rest once its transaction has ended.
import sql { Row }
import server/db { Tx }
import ./access { Listener }
import ./alignment
import ./matching { Group, Habit }
import ./omissions { Complete }
import ./readings { Reading, Spelled }
import ./spelling

// Some of a poem's lines as they were typed, in order of line and then of recording, and what the
// curator has called complete or spelling. `groups` is by line.
pub data Transcript {
  spelled: List<Spelled>,
  complete: List<Complete>,
  ignore: List<Habit>,
  groups: Map<Int, List<Group>>,
}

pub fn Transcript.readings(self) -> List<Reading> {
  @spelled.chunks_by(one => one.line).flat_map(same_line => {
    line = same_line[0].line
    listed = matching.compare_line(same_line, @ignore, @groups.get(line) else [])
    omissions.add_to(listed, line, @complete)
  })
}

pub fn load_lines(by: Listener, edit tx: Tx, poem_id: Int, lines: [Int]) -> Transcript {
  spelled = tx.all<Spelled>("""
    select reading.line, reading.reciter_id, recording_id, position, recorded_line.text
    from {access.readings(by)} left join {access.recorded_lines(by)} using (recording_id, position)
    where reading.poem_id = {poem_id} and reading.line = any({lines})
    order by reading.line, recording_id
    """)
  Transcript {
    spelled,
    complete: alignment.load_complete(by, edit tx, poem_id),
    ignore: spelling.load_ignored(by, edit tx, poem_id),
    groups: spelling.load_groups(by, edit tx, poem_id, lines),
  }
}

pub data Numbered { line: Int }
pub Numbered is Row

pub fn numbered_lines(by: Listener, poem_id: Int) -> sql.Rows<Numbered> {
  "select distinct line from {access.readings(by)} where poem_id = {poem_id}"
}

pub fn load_all_lines(by: Listener, edit tx: Tx, poem_id: Int) -> Transcript {
  lines = tx.all<Int>("select line from {numbered_lines(by, poem_id)} as numbered")
  load_lines(by, edit tx, poem_id, lines)
}
