// The whole poem as one person had it. Only their own reading is ever called `text`.
part version_terms

import error
import format { Flat }
import json { Json }
import tasks
import server/db
import server/http
import server/verbs { Verbs }
import ./access { Listener }
import ./alignment
import ./collation { Collation, doubts_agree, only_recorded_wordings_are_best }
import ./lineage { Lineage }
import ./meaning { Line, line_to_explain }
import ./readings { Reading, WordingId, is_heard, readings_at, runs_are_lines, runs_ascend }
import ./report { is_text_of }
import ./transcripts

pub fn add_routes(edit router: http.Router<Text>) {
  // The largest poem loads 200 MB of text, and a version in which it all ties copies half of that.
  // A stream's `compute` can't run past the CPU limit as a read's can, so that's raised too.
  router.with(http.Options { memory: 512 << 20, cpu: 30s }, group => {
    group.stream("GET /poems/:poem_id/people/:person_id/version", send_version)
  })
}

data Recorded { text: Text, recording_id: Int }
data LeftOut { recording_id: Int }

// Has `likely_text` if the fewest changes give them one wording, and `possible_texts` if several
// tie. The other field isn't sent, since a null text is an omission. `other_chain_texts` has the
// wordings that other chains have instead, if there are any.
data Inferred {
  likely_text: Text?? = none,
  possible_texts: List<Text?>? = none,
  other_chain_texts: List<Text?>? = none,
}

type Basis = recorded(Recorded) | left_out(LeftOut) | inferred(Inferred) | unknown
Basis is Json { tag = :member("basis") }

data Item is Json { line: Int, basis: Flat<Basis> }

data Named is Json { id: Int, name: Text }
data Version { person: Named, waiting_recording_ids: List<Int>, lines: Frozen<List<Item>> }

// ## The route

fn find_version(by: Listener, request: http.Request, poem_id: Int, person_id: Int) -> Version {
  (poem, person, waiting_recording_ids, transcript) = db.snapshot(tx => {
    carriers = lineage.load(by, edit tx, poem_id)
    found =
      carriers.members.first_where(member => member.id == person_id) else fail error.not_found()
    named = Named { id: found.id, name: found.name }
    waiting = alignment.load_waiting(by, edit tx, poem_id, person_id)
    (carriers, named, waiting, transcripts.load_all_lines(by, edit tx, poem_id))
  })

  lines = request.compute(() => Frozen.of(items_for(poem, person_id, transcript.readings())))
  Version { person, waiting_recording_ids, lines }
}

// The largest version is 600 MB of JSON, so it's written a line at a time. It's all worked out
// first, so a slow reader doesn't hold up the database.
fn send_version(
  by: Listener,
  edit out: http.Stream,
  request: http.Request,
  poem_id: Int,
  person_id: Int,
) {
  // A stream has no time limit of its own, so this has that of any other read.
  found = tasks.limit_waits(30s, () => find_version(by, request, poem_id, person_id))
  out.send_with(http.json(200, ""), to => {
    to.add(`{"person":` + json.encode(found.person))
    to.add(`,"waiting_recording_ids":` + json.encode(found.waiting_recording_ids) + `,"lines":[`)
    for at, item in found.lines {
      if at > 0 { to.add(",") }
      to.add(json.encode(item))
    }

    to.add("]}")
  })
}

// ## Working out the lines

// Takes all of a poem's readings, in order of line.
fn items_for(poem: Lineage, person_id: Int, readings: [Reading]) -> List<Item> {
  require every at in 1..readings.size { readings[at - 1].line <= readings[at].line }

  // There's one item for each line that has a reading, in ascending order.
  claim every at in 1..result.size { result[at - 1].line < result[at].line }
  claim every line: Int {
    result.any(item => item.line == line) == readings.any(reading => reading.line == line)
  }

  claim every item in result {
    same_line = readings_at(readings, item.line)
    is_honest(item.basis.value, person_id, same_line)
      and is_well_inferred(item.basis.value, person_id, poem, line_to_explain(poem, same_line))
  }

  proof runs_are_lines(readings)
  proof runs_ascend(readings)
  readings.chunks_by(reading => reading.line).map(same_line => Item {
    line: same_line[0].line,
    basis: Flat(basis(poem, person_id, same_line)),
  })
}

fn basis(poem: Lineage, person_id: Int, same_line: [Reading]) -> Basis {
  claim is_honest(result, person_id, same_line)
  claim is_well_inferred(result, person_id, poem, line_to_explain(poem, same_line))

  if same_line.first_where(reading => reading.reciter_id == person_id) is some(own) {
    text = own.text else return :left_out(LeftOut { recording_id: own.recording_id })
    return :recorded(Recorded { text, recording_id: own.recording_id })
  }

  collated = collation.collate(poem, same_line)
  person = collated.ids.find(person_id) else return :unknown
  :inferred(infer(poem, collated, person, same_line))
}

fn infer(poem: Lineage, collated: Collation, person: Int, same_line: [Reading]) -> Inferred {
  proved require 0 <= person < collated.ids.size and collated.line.readings == same_line
  claim is_fair(result, collated.line, person)
  claim are_rivals(result.other_chain_texts, poem, collated.line, person)

  proof only_recorded_wordings_are_best(collated)
  proof doubts_agree(collated)
  possible = collated.possible_wordings(person).map(at => collated.wordings[at])
  texts = possible.map(id => report.text_of(id, same_line))
  prove are_possible(texts, collated.line, person)
  other_chain_texts = rival_texts(poem, collated, person, possible, same_line)
  if collated.findings.is_in_doubt(person) {
    return Inferred { possible_texts: texts, other_chain_texts }
  }

  [only] = texts else panic("someone who isn't in doubt has one possible wording")
  Inferred { likely_text: some(only), other_chain_texts }
}

// Returns the texts of the wordings that other chains have, apart from this person's possible ones.
fn rival_texts(
  poem: Lineage,
  collated: Collation,
  person: Int,
  possible: [WordingId],
  same_line: [Reading],
) -> List<Text?>? {
  proved require 0 <= person < collated.ids.size and collated.line.readings == same_line
  proved require every id in collated.wordings {
    possible.has(id) == collated.line.may_have(person, id)
  }

  claim are_rivals(result, poem, collated.line, person)

  own_head = poem.head_of(collated.ids[person])
  elsewhere = same_line.filter(reading => poem.head_of(reading.reciter_id) != own_head)
  rivals = collated.wordings.filter(id => {
    elsewhere.any(reading => reading.wording == id) and not possible.has(id)
  })

  prove every reading in same_line {
    is_rival(reading, poem, collated.line, person)
      == (elsewhere.has(reading) and not possible.has(reading.wording))
  }

  prove every id in rivals {
    any reading in same_line {
      reading.wording == id and is_rival(reading, poem, collated.line, person)
    }
  }

  if rivals.is_empty() { return none }
  rivals.map(id => report.text_of(id, same_line))
}
