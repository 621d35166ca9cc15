// Sets the readings of one line beside the teaching tree, as evidence to be explained.
import sql { Row }
import ./lineage { Lineage }
import ./parsimony { Evidence }
import ./tree
import ./uncertainty { Findings }

// How one reciter has a line. `position` and `text` are none if the curator says that they lack it.
pub data Reading { line: Int, reciter_id: Int, recording_id: Int, position: Int?, text: Text? }
pub Reading is Row

// `wordings` and `ids` say what the numbers in `findings` stand for.
pub data Collation { wordings: List<Text?>, ids: List<Int>, findings: Findings }

// Takes the readings of one line, in the order that their wordings are to be numbered.
pub fn collate(poem: Lineage, readings: [Reading]) -> Collation {
  require not readings.is_empty()

  var numbers = Map<Text?, Int>(), recorded = Map<Int, Int>()
  for reading in readings {
    next = numbers.size
    recorded[reading.reciter_id] = numbers.get_or_insert(reading.text, next)
  }

  (heard, ids) = tree.arrange(chains_with_evidence(poem, recorded))
    else panic("whole chains of a tree are a tree")
  evidence = Evidence {
    tree: heard,
    wording_count: numbers.size,
    recorded: ids.map(id => recorded.get(id)),
  }

  Collation { wordings: numbers.keys(), ids, findings: uncertainty.findings(evidence) }
}

// Nothing can be inferred in a chain where nobody has a reading, so it's left out. Returns the id
// of everyone else, with their teacher's.
fn chains_with_evidence(poem: Lineage, recorded: Map<Int, Int>) -> Map<Int, Int?> {
  heads = poem.tree.heads()
  var has_evidence = List.filled(heads.size, false)
  for person, member in poem.members {
    if recorded.has(member.id) { has_evidence[heads[person]] = true }
  }

  var teacher_ids = Map<Int, Int?>()
  for person, member in poem.members {
    if has_evidence[heads[person]] { teacher_ids[member.id] = member.teacher_id }
  }

  teacher_ids
}
