// Finds the people whose teacher should be looked for. No link is invented, so nothing explains a
// difference between two chains until one joins them.
import ./lineage { Lineage, Member }
import ./readings { Reading, are_in_order, readings_at, runs_are_lines }

// The head of a chain, and the split lines that their chain has a reading of.
pub data MissingTeacher { person: Member, lines: List<Int> }

// A line is split if it has readings in two or more chains, and two or more wordings.
spec fn is_split(poem: Lineage, same_line: [Reading]) -> Bool {
  (any one in same_line {
    any other in same_line {
      poem.head_id(one.reciter_id) != poem.head_id(other.reciter_id)
    }
  })
    and any one in same_line {
      any other in same_line { one.wording != other.wording }
    }
}

// Whether the line is split, and this person heads a chain that has a reading of it.
spec fn heads_a_side(poem: Lineage, same_line: [Reading], id: Int) -> Bool {
  is_split(poem, same_line) and any reading in same_line { poem.head_id(reading.reciter_id) == id }
}

// Whether `listed` has just those people, other than the poet, with just those lines.
pub spec fn are_listed(listed: [MissingTeacher], poem: Lineage, readings: [Reading]) -> Bool {
  (every one in listed {
    poem.members.has(one.person)
      and one.person.id != poem.poem.poet_id
      and one.lines.size > 0
      and every line: Int {
        one.lines.has(line) == heads_a_side(poem, readings_at(readings, line), one.person.id)
      }
  })
    and every person in poem.members {
      every line: Int {
        if person.id != poem.poem.poet_id
            and heads_a_side(poem, readings_at(readings, line), person.id) {
          any one in listed { one.person == person }
        }
      }
    }
}

// Returns the ids of the heads of the chains that have a reading of this line, if it's split.
fn heads_if_split(poem: Lineage, same_line: [Reading]) -> Set<Int> {
  claim every id: Int { result.has(id) == heads_a_side(poem, same_line, id) }

  head_ids = same_line.map(reading => poem.head_of(reading.reciter_id))
  has_two_chains = head_ids.any(id => id != head_ids[0])
  has_two_wordings = same_line.any(reading => reading.wording != same_line[0].wording)
  prove every at, reading in same_line { poem.head_id(reading.reciter_id) == head_ids[at] }
  if has_two_chains and has_two_wordings { Set.of(head_ids) } else { Set() }
}

// `head_ids` is empty if the line isn't split.
data Sides { line: Int, head_ids: Set<Int> }

fn sides_of_each_line(poem: Lineage, readings: [Reading]) -> List<Sides> {
  proved require are_in_order(readings)
  claim every sides in result {
    every id: Int {
      sides.head_ids.has(id) == heads_a_side(poem, readings_at(readings, sides.line), id)
    }
  }

  claim every reading in readings {
    any sides in result { sides.line == reading.line }
  }

  proof runs_are_lines(readings)
  runs = readings.chunks_by(reading => reading.line)
  var found = List<Sides>()
  for at, same_line in runs {
    invariant found.size == at and every place, sides in found { sides.line == runs[place][0].line }

    head_ids = heads_if_split(poem, same_line)
    found.push(Sides { line: same_line[0].line, head_ids })
  }

  found
}

fn lines_headed_by(id: Int, each_line: [Sides]) -> List<Int> {
  claim every line: Int {
    result.has(line) == any sides in each_line { sides.line == line and sides.head_ids.has(id) }
  }

  each_line.filter_map(sides => if sides.head_ids.has(id) { some(sides.line) } else { none })
}

// Takes all of a poem's readings, in order of line. Whoever has most lines comes first.
pub fn find(poem: Lineage, readings: [Reading]) -> List<MissingTeacher> {
  proved require are_in_order(readings)
  claim are_listed(result, poem, readings)

  each_line = sides_of_each_line(poem, readings)
  prove every id: Int {
    every line: Int {
      heads_a_side(poem, readings_at(readings, line), id)
        == any sides in each_line { sides.line == line and sides.head_ids.has(id) }
    }
  }

  everyone = poem.members.map(person => MissingTeacher {
    person,
    lines: lines_headed_by(person.id, each_line),
  })

  missing = everyone.filter(one => one.person.id != poem.poem.poet_id and one.lines.size > 0)
  missing.sorted_by(one => (-one.lines.size, one.person.id))
}
