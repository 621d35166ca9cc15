// The routes that explain a poem's lines, and say whom to ask about them. Each reads the poem as it
// was at one moment, and works its answer out afresh, so nothing that's inferred is ever stored.
import error
import server/db { Page }
import server/http
import server/owned
import server/verbs { Verbs }
import ./access { Curator, Listener }
import ./advice { Advice }
import ./alignment { LineNumber }
import ./lineage
import ./report { Report, Summary }
import ./transcripts { Numbered, load_all_lines, load_lines, numbered_lines }

pub fn add_routes(edit router: http.Router<Text>) {
  // The largest page is 120 MB of JSON, which can take longer to write than the usual limit allows.
  router.with(http.Options { cpu: 2s }, group => {
    group.read("GET /poems/:poem_id/lines", list_lines)
  })

  router.read("GET /poems/:poem_id/lines/:line", show_line)
  router.read("GET /poems/:poem_id/whom-to-ask", whom_to_ask)
}

fn list_lines(
  by: Listener,
  request: http.Request,
  poem_id: Int,
  paging: owned.Wanted<50>,
) -> Page<Summary> {
  (poem, transcript, next) = db.snapshot(tx => {
    page = tx.page<Numbered>(numbered_lines(by, poem_id), "line", paging.page())
    lines = page.items.map(item => item.line)
    (lineage.load(by, edit tx, poem_id), load_lines(by, edit tx, poem_id, lines), page.next)
  })

  items = request.compute(() => {
    transcript.readings()
      .chunks_by(reading => reading.line)
      .map(same => report.summary(poem, same[0].line, same))
  })

  Page { items, next }
}

fn show_line(by: Listener, request: http.Request, poem_id: Int, line: LineNumber) -> Report {
  (poem, transcript) = db.snapshot(tx => {
    (lineage.load(by, edit tx, poem_id), load_lines(by, edit tx, poem_id, [line]))
  })

  if transcript.spelled.is_empty() { fail error.not_found() }
  request.compute(() => report.in_full(poem, line, transcript.readings()))
}

fn whom_to_ask(by: Curator, request: http.Request, poem_id: Int) -> Advice {
  (poem, transcript) = db.snapshot(tx => {
    (lineage.load(by.caller, edit tx, poem_id), load_all_lines(by.caller, edit tx, poem_id))
  })

  request.compute(() => advice.whom_to_ask(poem, transcript.readings()))
}
