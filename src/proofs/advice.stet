// What `whom_to_ask` knows as it goes from line to line.
part of advice

// Whether each living person is a candidate, for just those of these lines that they could help
// with.
spec fn are_candidates(
  candidates: Map<Int, Candidate>,
  poem: Lineage,
  readings: [Reading],
  lines: [Int],
) -> Bool {
  (every member in poem.members { member.status != :living or candidates.has(member.id) })
    and every id, one in candidates {
      one.person.id == id
        and one.person.status == :living
        and poem.members.has(one.person)
        and every line: Int {
          is_asked_about(one, line) == (lines.has(line) and could_help(poem, readings, line, id))
        }
    }
}

// Whether this is the id of one of the first `count` people, whose wording varies.
spec fn is_in_doubt(collated: Collation, count: Int, id: Int) -> Bool {
  any person, known in collated.ids {
    person < count and known == id and collated.line.varies(person)
  }
}

// What `ask_about` has done, once it has looked at the first `count` people.
spec fn has_line_added(
  before: Map<Int, Candidate>,
  after: Map<Int, Candidate>,
  collated: Collation,
  count: Int,
  line: Int,
) -> Bool {
  (every id, _ in before { after.has(id) }) and every id, now in after {
    before.get(id) is some(was) and now.person == was.person and every other: Int {
      is_asked_about(now, other)
        == (is_asked_about(was, other) or (other == line and is_in_doubt(collated, count, id)))
    }
  }
}
