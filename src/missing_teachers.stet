// Finds the people whose teacher should be looked for. No link is invented, so nothing explains a
// difference between two chains until one joins them.
import ./collation { Reading }
import ./lineage { Lineage, Member }

// The head of a chain, and the split lines that their chain has a reading of.
pub data MissingTeacher { person: Member, lines: List<Int> }

data SplitLine { line: Int, head_ids: Set<Int> }

// A line is split if it has readings in two or more chains, and two or more wordings.
fn split_lines(poem: Lineage, readings: [Reading]) -> List<SplitLine> {
  head_of = poem.head_ids()
  var split = List<SplitLine>()
  for same_line in readings.chunks_by(reading => reading.line) {
    first = same_line[0]
    head_ids = Set.of(same_line.map(reading => head_of[reading.reciter_id]))
    if head_ids.size > 1 and same_line.any(reading => reading.text != first.text) {
      split.push(SplitLine { line: first.line, head_ids })
    }
  }

  split
}

// Takes all of a poem's readings, in order of line. Whoever has most lines comes first.
pub fn find(poem: Lineage, readings: [Reading]) -> List<MissingTeacher> {
  split = split_lines(poem, readings)
  var found = List<MissingTeacher>()
  for person in poem.members {
    lines = split.filter_map(one => if one.head_ids.has(person.id) { some(one.line) } else { none })
    if person.id != poem.poem.poet_id and not lines.is_empty() {
      found.push(MissingTeacher { person, lines })
    }
  }

  found.sorted_by(one => (-one.lines.size, one.person.id))
}
