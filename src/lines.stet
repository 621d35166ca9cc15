// The routes that explain a poem's lines. Each reads the poem as it was at one moment, and works
// its answer out afresh, so nothing that's inferred is ever stored.
import error
import server/db { Tx }
import server/http
import server/verbs { Verbs }
import ./access { Listener }
import ./alignment { LineNumber }
import ./collation { Reading }
import ./lineage
import ./report { Report }

pub fn add_routes(edit router: http.Router<Text>) {
  router.read("GET /poems/:poem_id/lines/:line", show_line)
}

// Returns the readings of these lines, in order of line and then of recording.
fn load_readings(by: Listener, edit tx: Tx, poem_id: Int, lines: [Int]) -> List<Reading> {
  tx.all<Reading>("""
    select reading.line, reading.reciter_id, recording_id, position, recorded_line.text
    from {access.readings(by)} left join {access.recorded_lines(by)} using (recording_id, position)
    where reading.poem_id = {poem_id} and reading.line = any({lines})
    order by reading.line, recording_id
    """)
}

fn show_line(by: Listener, request: http.Request, poem_id: Int, line: LineNumber) -> Report {
  (poem, readings) = db.snapshot(tx => {
    (lineage.load(by, edit tx, poem_id), load_readings(by, edit tx, poem_id, [line]))
  })

  if readings.is_empty() { fail error.not_found() }
  request.compute(() => report.of_line(poem, line, readings))
}
