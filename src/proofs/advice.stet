// What `whom_to_ask` knows as it goes from line to line.
part of advice

// In readings that are in order of line, each run is all of one line's readings.
pub proof fn runs_are_lines(readings: [Reading]) {
  require are_in_order(readings)
  decreases readings.size

  spec runs = readings.chunks_by(reading => reading.line)
  claim every run in runs { run == of_line(readings, run[0].line) }
  claim every reading in readings {
    any run in runs { run[0].line == reading.line }
  }

  if readings.size > 0 {
    first = runs[0]
    rest = readings[first.size..]
    line = readings[0].line
    prove readings == first + rest and runs == [first] + rest.chunks_by(reading => reading.line)
    prove every later in 0..readings.size {
      every earlier in 0..later { readings[earlier].line <= readings[later].line }
    }

    prove every reading in rest { reading.line > line }
    runs_are_lines(rest)
    prove every run in runs { run == of_line(readings, run[0].line) } by {
      number = run[0].line
      if number == line {
        filter_all(first, reading => reading.line == number)
        filter_none(rest, reading => reading.line == number)
      } else {
        filter_none(first, reading => reading.line == number)
      }
    }
  }
}

// Each of those runs is of a later line than the one before.
pub proof fn runs_ascend(readings: [Reading]) {
  require are_in_order(readings)
  decreases readings.size

  spec runs = readings.chunks_by(reading => reading.line)
  claim every at in 1..runs.size { runs[at - 1][0].line < runs[at][0].line }

  if readings.size > 0 {
    first = runs[0]
    rest = readings[first.size..]
    prove if rest.size > 0 { runs[1][0] == rest[0] and first[0].line < rest[0].line }
    runs_ascend(rest)
  }
}

// Whether each living person is a candidate, for just those of these lines that they could help
// with.
spec fn are_candidates(
  candidates: Map<Int, Candidate>,
  poem: Lineage,
  readings: [Reading],
  lines: [Int],
) -> Bool {
  (every member in poem.members { member.status != :living or candidates.has(member.id) })
    and every id, one in candidates {
      one.person.id == id
        and one.person.status == :living
        and poem.members.has(one.person)
        and every line: Int {
          is_asked_about(one, line) == (lines.has(line) and could_help(poem, readings, line, id))
        }
    }
}

// Whether this is the id of one of the first `count` people, whose wording varies.
spec fn is_in_doubt(collated: Collation, count: Int, id: Int) -> Bool {
  any person, known in collated.ids {
    person < count and known == id and collated.line.varies(person)
  }
}

// What `ask_about` has done, once it has looked at the first `count` people.
spec fn has_line_added(
  before: Map<Int, Candidate>,
  after: Map<Int, Candidate>,
  collated: Collation,
  count: Int,
  line: Int,
) -> Bool {
  (every id, _ in before { after.has(id) }) and every id, now in after {
    before.get(id) is some(was) and now.person == was.person and every other: Int {
      is_asked_about(now, other)
        == (is_asked_about(was, other) or (other == line and is_in_doubt(collated, count, id)))
    }
  }
}
