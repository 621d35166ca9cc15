// Tells the curator which living reciters to ask about which lines, and whose teacher to look for.
part proofs/advice

import json { Json }
import ./collation { Collation, doubts_agree }
import ./lineage { Lineage, Member }
import ./meaning { line_to_explain }
import ./missing_teachers { MissingTeacher }
import ./readings { Reading, readings_at, runs_are_lines }
import ./settling

// If they have recordings, one that isn't lined up yet may already have the answer.
data Candidate { person: Member, could_settle: List<Int> = [], could_narrow: List<Int> = [] }

// `nobody_to_ask` has the uncertain lines on which no living person's wording is in doubt.
pub data Advice {
  ask: List<Candidate>,
  nobody_to_ask: List<Int>,
  missing_teachers: List<MissingTeacher>,
}

pub Advice is Json

// Whether two of the line's best explanations give this person different wordings.
spec fn could_help(poem: Lineage, readings: [Reading], line: Int, person_id: Int) -> Bool {
  opaque
  heard = line_to_explain(poem, readings_at(readings, line))
  any person, member in heard.people { member.id == person_id and heard.varies(person) }
}

spec fn has_nobody_to_ask(poem: Lineage, readings: [Reading], line: Int) -> Bool {
  line_to_explain(poem, readings_at(readings, line)).has_tie() and every member in poem.members {
    member.status != :living or not could_help(poem, readings, line, member.id)
  }
}

spec fn is_asked_about(one: Candidate, line: Int) -> Bool {
  one.could_settle.has(line) or one.could_narrow.has(line)
}

// Takes all of a poem's readings, in order of line. The most useful person comes first.
pub fn whom_to_ask(poem: Lineage, readings: [Reading]) -> Advice {
  require every at in 1..readings.size { readings[at - 1].line <= readings[at].line }
  claim every one in result.ask {
    one.person.status == :living and poem.members.has(one.person)
  }

  // Each is asked about some line, and only where their answer could tell explanations apart.
  claim every one in result.ask {
    one.could_settle.size + one.could_narrow.size > 0 and every line: Int {
      if is_asked_about(one, line) { could_help(poem, readings, line, one.person.id) }
    }
  }

  // Nobody living who could is left out.
  claim every reading in readings {
    every member in poem.members {
      if member.status == :living and could_help(poem, readings, reading.line, member.id) {
        any one in result.ask { one.person == member and is_asked_about(one, reading.line) }
      }
    }
  }

  claim every line: Int {
    result.nobody_to_ask.has(line)
      == (readings.any(reading => reading.line == line) and has_nobody_to_ask(poem, readings, line))
  }

  claim missing_teachers.are_listed(result.missing_teachers, poem, readings)

  living = poem.members.filter(member => member.status == :living)
  var candidates = Map.of(living, member => (member.id, Candidate { person: member }))
  var nobody_to_ask = List<Int>()
  runs = readings.chunks_by(reading => reading.line)
  proof runs_are_lines(readings)
  spec lines = runs.map(run => run[0].line)
  for at, same_line in runs {
    invariant are_candidates(candidates, poem, readings, lines[..at])
    invariant every line: Int {
      nobody_to_ask.has(line) == (lines[..at].has(line) and has_nobody_to_ask(poem, readings, line))
    }

    line = same_line[0].line
    collated = collation.collate(poem, same_line)
    prove collated.line == line_to_explain(poem, readings_at(readings, line))
    prove lines[..at + 1] == lines[..at] + [line]
    prove every id: Int {
      could_help(poem, readings, line, id) == is_in_doubt(collated, collated.ids.size, id)
    }

    if not collated.is_uncertain() { continue }
    has_helper = ask_about(edit candidates, collated, line)
    if not has_helper { nobody_to_ask.push(line) }
  }

  prove every reading in readings { lines.has(reading.line) }
  prove every line in lines { readings.any(reading => reading.line == line) }
  useful = candidates.values().filter(one => one.could_settle.size + one.could_narrow.size > 0)
  ask = useful.sorted_by(one => (-one.could_settle.size, -one.could_narrow.size, one.person.id))
  prove every _, one in candidates {
    if one.could_settle.size + one.could_narrow.size > 0 { ask.has(one) }
  }

  prove every member in poem.members {
    if member.status == :living {
      candidates.get(member.id) is some(one) and one.person == member
    }
  }

  prove every _, one in candidates {
    every line in lines {
      if could_help(poem, readings, line, one.person.id) {
        is_asked_about(one, line) and ask.has(one)
      }
    }
  }

  Advice { ask, nobody_to_ask, missing_teachers: missing_teachers.find(poem, readings) }
}

// Adds the line for each candidate who could help with it. Returns whether there was one.
fn ask_about(edit candidates: Map<Int, Candidate>, collated: Collation, line: Int) -> Bool {
  claim has_line_added(old candidates, candidates, collated, collated.ids.size, line)
  claim result == any id, _ in old candidates { is_in_doubt(collated, collated.ids.size, id) }

  proof doubts_agree(collated)

  var has_helper = false
  for person, help in settling.help_from_each(collated.findings) {
    invariant has_line_added(old candidates, candidates, collated, person, line)
    invariant has_helper == any earlier in 0..person {
      (old candidates).has(collated.ids[earlier]) and collated.line.varies(earlier)
    }

    edit candidate = candidates.get(collated.ids[person]) else continue
    match help {
      :nothing => continue
      :narrows => candidate.could_narrow.push(line)
      :settles => candidate.could_settle.push(line)
    }

    has_helper = true
  }

  has_helper
}
