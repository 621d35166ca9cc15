// Sets the readings of one line beside the teaching tree, as evidence to be explained.
part proofs/collation

import ./lineage { Lineage, is_tree_of }
import ./meaning { Line, line_to_explain }
import ./parsimony { Evidence, changes, is_explanation, taught_to }
import ./readings { Reading, WordingId, is_heard }
import ./tree { head, marks_are_kept }
import ./uncertainty {
  Entry, Findings, enters, finished, may_enter, may_have, may_not_enter, varies,
}

// `wordings` and `ids` say what the numbers in `findings` stand for.
pub type Collation {
  pub readonly line: ProofOnly<Line>,
  pub readonly wordings: List<WordingId>,
  pub readonly ids: List<Int>,
  pub readonly findings: Findings,
}
  claim @ids == @line.people.map(member => member.id)
  claim is_tree_of(@findings.solution.evidence.tree.teachers, @line.people)
  claim are_wordings_of(@wordings, @line.readings)
  claim is_evidence_of(@findings.solution.evidence, @wordings, @line)
  claim has_recording_in_each_chain(@findings.solution.evidence)

// Whether the evidence has each person's reading, by its number, and nothing more.
spec fn is_evidence_of(evidence: Evidence, wordings: [WordingId], line: Line) -> Bool {
  evidence.wording_count == wordings.size
    and evidence.recorded.size == line.people.size
    and every person, known in evidence.recorded {
      (known is not none) == is_heard(line.readings, line.people[person].id)
        and every reading in line.readings {
          if reading.reciter_id == line.people[person].id {
            known is some(number) and wordings[number] == reading.wording
          }
        }
    }
}

spec fn has_recording_in_each_chain(evidence: Evidence) -> Bool {
  teachers = evidence.tree.teachers
  every person in 0..teachers.size {
    any other in 0..teachers.size {
      evidence.recorded[other] is not none and head(teachers, other) == head(teachers, person)
    }
  }
}

// Whether these are just the wordings that the readings have, each listed once.
pub spec fn are_wordings_of(wordings: [WordingId], readings: [Reading]) -> Bool {
  wordings.all_distinct(wording => wording)
    and (every reading in readings { wordings.has(reading.wording) })
    and every wording in wordings {
      any reading in readings { reading.wording == wording }
    }
}

// The readings' wordings, in the order that they first appear.
pub spec fn wordings_of(readings: [Reading]) -> [WordingId] {
  last = readings.last() else return []
  earlier = wordings_of(readings[..readings.size - 1])
  if earlier.has(last.wording) { earlier } else { earlier + [last.wording] }
}

// Whether `recorded` has the number of each reciter's wording, and nothing for anyone else.
spec fn are_numbered(recorded: Map<Int, Int>, wordings: [WordingId], readings: [Reading]) -> Bool {
  (every reading in readings {
    recorded.get(reading.reciter_id) is some(number)
      and wordings.get(number) == some(reading.wording)
  })
    and every id, _ in recorded {
      any reading in readings { reading.reciter_id == id }
    }
}

// Returns the wordings in the order that they first appear, and the number of each reciter's.
fn number_wordings(readings: [Reading]) -> (List<WordingId>, Map<Int, Int>) {
  claim are_wordings_of(result.0, readings) and are_numbered(result.1, result.0, readings)
  claim result.0 == wordings_of(readings)

  var numbers = Map<WordingId, Int>(), recorded = Map<Int, Int>()
  for at, reading in readings {
    invariant numbers.keys() == wordings_of(readings[..at])
    invariant every place, entry in numbers.entry_list() { entry.value == place }
    invariant every wording, _ in numbers {
      any earlier in readings { earlier.wording == wording }
    }

    invariant every earlier in readings[..at] {
      numbers.has(earlier.wording)
        and recorded.get(earlier.reciter_id) == numbers.get(earlier.wording)
    }

    invariant every id, _ in recorded {
      any earlier in readings { earlier.reciter_id == id }
    }

    next = numbers.size
    replaced = recorded.put(reading.reciter_id, numbers.get_or_insert(reading.wording, next))
    if replaced is not none {
      panic("the database keeps one reading of a line for each reciter")
    }
  }

  (numbers.keys(), recorded)
}

// Takes the readings of one line, in the order that their wordings are to be numbered.
pub fn collate(poem: Lineage, readings: [Reading]) -> Collation {
  require not readings.is_empty()
  claim result.line == line_to_explain(poem, readings) and result.wordings == wordings_of(readings)

  (wordings, recorded) = number_wordings(readings)
  are_heard = poem.members.map(member => recorded.has(member.id))
  if are_heard.count(has_reading => has_reading) != readings.size {
    panic("each reading's reciter is one of the poem's people")
  }

  prove are_heard == poem.members.map(member => is_heard(readings, member.id))

  // Nothing can be inferred in a chain where nobody has a reading, so it's left out.
  (chains, places) = poem.tree.marked_chains(are_heard)
  ids = places.map(place => poem.members[place].id)
  evidence = Evidence {
    tree: chains,
    wording_count: wordings.size,
    recorded: ids.map(id => recorded.get(id)),
  }

  proof marks_are_kept(evidence.tree.teachers, places, poem.tree.teachers, are_heard)
  spec line = line_to_explain(poem, readings)
  Collation { line: proof_only(line), wordings, ids, findings: uncertainty.findings(evidence) }
}

pub fn Collation.fewest_changes(self) -> Int {
  claim @line.needs(result)

  proof best_in_words(self, finished(@findings.solution, []))
  @findings.solution.fewest_changes
}

pub fn Collation.is_uncertain(self) -> Bool {
  claim result == @line.has_tie()

  proof doubts_agree(self)
  @findings.is_uncertain()
}

pub fn Collation.chain_count(self) -> Int {
  claim result == @line.chain_count()

  @findings.solution.evidence.tree.chain_count()
}

pub fn Collation.possible_wordings(self, person: Int) -> List<Int> {
  proved require 0 <= person < @ids.size
  claim every number in result { 0 <= number < @wordings.size }
  claim every number, wording in @wordings { result.has(number) == @line.may_have(person, wording) }

  proof wordings_agree(self, person)
  @findings.possible_wordings(person)
}

pub fn Collation.entries(self, person: Int) -> List<Entry> {
  proved require 0 <= person < @ids.size
  claim every entry in result {
    @wordings.get(entry.wording) is some(wording)
      and @line.may_enter(person, wording)
      and (entry.certainty is :certain) == @line.must_enter(person, wording)
  }

  claim every number, wording in @wordings {
    if @line.may_enter(person, wording) {
      any entry in result { entry.wording == number }
    }
  }

  proof entries_agree(self, person)
  @findings.entries(person)
}
