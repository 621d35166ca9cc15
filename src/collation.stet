// Sets the readings of one line beside the teaching tree, as evidence to be explained.
import sql { Row }
import ./lineage { Lineage }
import ./parsimony { Evidence }
import ./tree
import ./uncertainty { Findings }

// How one reciter has a line. `position` and `text` are none if the curator says that they lack it.
pub data Reading { line: Int, reciter_id: Int, recording_id: Int, position: Int?, text: Text? }
pub Reading is Row

// `wordings` and `ids` say what the numbers in `findings` stand for.
pub data Collation { wordings: List<Text?>, ids: List<Int>, findings: Findings }

// Whether these are just the wordings that the readings have, each listed once.
pub spec fn are_wordings_of(wordings: [Text?], readings: [Reading]) -> Bool {
  wordings.all_distinct(text => text)
    and (every reading in readings { wordings.has(reading.text) })
    and every text in wordings {
      any reading in readings { reading.text == text }
    }
}

// Whether `recorded` has the number of each reciter's wording, and nothing for anyone else.
spec fn are_numbered(recorded: Map<Int, Int>, wordings: [Text?], readings: [Reading]) -> Bool {
  (every reading in readings {
    recorded.get(reading.reciter_id) is some(number) and wordings.get(number) == some(reading.text)
  })
    and every id, _ in recorded {
      any reading in readings { reading.reciter_id == id }
    }
}

// Returns the wordings in the order that they first appear, and the number of each reciter's.
fn number_wordings(readings: [Reading]) -> (List<Text?>, Map<Int, Int>) {
  claim are_wordings_of(result.0, readings) and are_numbered(result.1, result.0, readings)

  var numbers = Map<Text?, Int>(), recorded = Map<Int, Int>()
  for at, reading in readings {
    invariant every place, entry in numbers.entry_list() { entry.value == place }
    invariant every text, _ in numbers {
      any earlier in readings { earlier.text == text }
    }

    invariant every earlier in readings[..at] {
      numbers.has(earlier.text) and recorded.get(earlier.reciter_id) == numbers.get(earlier.text)
    }

    invariant every id, _ in recorded {
      any earlier in readings { earlier.reciter_id == id }
    }

    next = numbers.size
    replaced = recorded.put(reading.reciter_id, numbers.get_or_insert(reading.text, next))
    if replaced is not none {
      panic("the database keeps one reading of a line for each reciter")
    }
  }

  (numbers.keys(), recorded)
}

// Takes the readings of one line, in the order that their wordings are to be numbered.
pub fn collate(poem: Lineage, readings: [Reading]) -> Collation {
  require not readings.is_empty()
  claim are_wordings_of(result.wordings, readings)

  (wordings, recorded) = number_wordings(readings)
  (heard, ids) = tree.arrange(chains_with_evidence(poem, recorded))
    else panic("whole chains of a tree are a tree")
  evidence = Evidence {
    tree: heard,
    wording_count: wordings.size,
    recorded: ids.map(id => recorded.get(id)),
  }

  Collation { wordings, ids, findings: uncertainty.findings(evidence) }
}

// Nothing can be inferred in a chain where nobody has a reading, so it's left out. Returns the id
// of everyone else, with their teacher's.
fn chains_with_evidence(poem: Lineage, recorded: Map<Int, Int>) -> Map<Int, Int?> {
  heads = poem.tree.heads()
  var has_evidence = List.filled(heads.size, false)
  for person, member in poem.members {
    if recorded.has(member.id) { has_evidence[heads[person]] = true }
  }

  var teacher_ids = Map<Int, Int?>()
  for person, member in poem.members {
    if has_evidence[heads[person]] { teacher_ids[member.id] = member.teacher_id }
  }

  teacher_ids
}
