// The routes that explain a poem's lines. Each reads the poem as it was at one moment, and works
// its answer out afresh, so nothing that's inferred is ever stored.
import error
import json { Json }
import tasks
import server/db { Page, Tx }
import server/http
import server/owned
import server/verbs { Verbs }
import ./access { Curator, Listener }
import ./advice { Advice }
import ./alignment { LineNumber }
import ./lineage
import ./report { Report, Summary }
import ./transcripts { Numbered, load_all_lines, load_lines, numbered_lines }
import ./version

pub fn add_routes(edit router: http.Router<Text>) {
  // The largest page is 120 MB of JSON, which can take longer to write than the usual limit allows.
  router.with(http.Options { cpu: 2s }, group => {
    group.read("GET /poems/:poem_id/lines", list_lines)
  })

  router.read("GET /poems/:poem_id/lines/:line", show_line)
  router.read("GET /poems/:poem_id/whom-to-ask", whom_to_ask)

  // The largest poem loads 200 MB of text, and a version in which it all ties copies half of that.
  // A stream's `compute` can't run past the CPU limit as a read's can, so that's raised too.
  router.with(http.Options { memory: 512 << 20, cpu: 30s }, group => {
    group.stream("GET /poems/:poem_id/people/:person_id/version", send_version)
  })
}

fn list_lines(
  by: Listener,
  request: http.Request,
  poem_id: Int,
  paging: owned.Wanted<50>,
) -> Page<Summary> {
  (poem, transcript, next) = db.snapshot(tx => {
    page = tx.page<Numbered>(numbered_lines(by, poem_id), "line", paging.page())
    lines = page.items.map(item => item.line)
    (lineage.load(by, edit tx, poem_id), load_lines(by, edit tx, poem_id, lines), page.next)
  })

  items = request.compute(() => {
    transcript.readings()
      .chunks_by(reading => reading.line)
      .map(same => report.summary(poem, same[0].line, same))
  })

  Page { items, next }
}

fn show_line(by: Listener, request: http.Request, poem_id: Int, line: LineNumber) -> Report {
  (poem, transcript) = db.snapshot(tx => {
    (lineage.load(by, edit tx, poem_id), load_lines(by, edit tx, poem_id, [line]))
  })

  if transcript.spelled.is_empty() { fail error.not_found() }
  request.compute(() => report.in_full(poem, line, transcript.readings()))
}

fn whom_to_ask(by: Curator, request: http.Request, poem_id: Int) -> Advice {
  (poem, transcript) = db.snapshot(tx => {
    (lineage.load(by.caller, edit tx, poem_id), load_all_lines(by.caller, edit tx, poem_id))
  })

  request.compute(() => advice.whom_to_ask(poem, transcript.readings()))
}

data Named is Json { id: Int, name: Text }
data Version { person: Named, waiting_recording_ids: List<Int>, lines: Frozen<List<version.Item>> }

fn find_version(by: Listener, request: http.Request, poem_id: Int, person_id: Int) -> Version {
  (poem, person, waiting_recording_ids, transcript) = db.snapshot(tx => {
    carriers = lineage.load(by, edit tx, poem_id)
    found =
      carriers.members.first_where(member => member.id == person_id) else fail error.not_found()
    named = Named { id: found.id, name: found.name }
    waiting = alignment.load_waiting(by, edit tx, poem_id, person_id)
    (carriers, named, waiting, load_all_lines(by, edit tx, poem_id))
  })

  lines =
    request.compute(() => Frozen.of(version.items_for(poem, person_id, transcript.readings())))
  Version { person, waiting_recording_ids, lines }
}

// The largest version is 600 MB of JSON, so it's written a line at a time. It's all worked out
// first, so a slow reader doesn't hold up the database.
fn send_version(
  by: Listener,
  edit out: http.Stream,
  request: http.Request,
  poem_id: Int,
  person_id: Int,
) {
  // A stream has no time limit of its own, so this has that of any other read.
  found = tasks.limit_waits(30s, () => find_version(by, request, poem_id, person_id))
  out.send_with(http.json(200, ""), to => {
    to.add(`{"person":` + json.encode(found.person))
    to.add(`,"waiting_recording_ids":` + json.encode(found.waiting_recording_ids) + `,"lines":[`)
    for at, item in found.lines {
      if at > 0 { to.add(",") }
      to.add(json.encode(item))
    }

    to.add("]}")
  })
}
