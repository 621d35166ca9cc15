// What a listener is told about one line. Words only ever appear beside the recording that they
// come from. What's inferred refers to a wording by its number, which counts from 1.
part report_terms, proofs/report

import json { Json }
import ./collation {
  Collation, Reading, are_wordings_of, best_in_words, bests_agree, only_recorded_wordings_are_best,
  spreads_from_recordings, teachers_agree,
}
import ./lineage { Lineage }
import ./meaning { Line, line_of }
import ./uncertainty { Certainty }

const max_explanations = 10

// `text` is the reciter's own spelling, or none if they lack the line.
data Source { reciter_id: Int, recording_id: Int, position: Int?, text: Text? }
Source is Json { writes_null = true }

// `teacher_id` is none if the wording is already there at the head of a chain.
data Entry { person_id: Int, teacher_id: Int?, certainty: Certainty }
Entry is Json { writes_null = true }

// `text` is none for the versions that lack the line.
data Wording { number: Int, text: Text?, sources: List<Source>, inferred_entries: List<Entry> }
Wording is Json { writes_null = true }

data Recorded { wording: Int, text: Text, recording_id: Int, position: Int }
data LeftOut { wording: Int, recording_id: Int }
data Inferred { possible_wordings: List<Int> }

// How a person's wording is known. Only `recorded` is their testimony, since it's the curator who
// judges that a line was left out.
type Basis = recorded(Recorded) | left_out(LeftOut) | inferred(Inferred) | unknown
Basis is Json { tag = :member("basis") }

data Person { id: Int, name: Text, teacher_id: Int?, line: Basis }
Person is Json { writes_null = true }

data Change { teacher_id: Int, learner_id: Int, from: Int, to: Int }
data Explanation { inferred_changes: List<Change> }

// Changes are only counted within a chain, so `chain_count` says how many have evidence.
pub data Report {
  line: Int,
  fewest_changes: Int,
  chain_count: Int,
  is_uncertain: Bool,
  wordings: List<Wording>,
  people: List<Person>,
  explanations: List<Explanation>,
  has_more_explanations: Bool,
}

pub Report is Json

pub fn of_line(poem: Lineage, line: Int, readings: [Reading]) -> Report {
  spec heard = line_of(poem, readings)
  claim result.line == line and result.chain_count == heard.chain_count()
  claim heard.needs(result.fewest_changes)
  claim result.is_uncertain == heard.has_tie()

  // Each recorded wording is listed once, letter for letter, with all of its sources.
  claim are_wordings_of(texts_of(result.wordings), readings)
  claim every at, wording in result.wordings {
    wording.number == at + 1 and are_sources(wording.sources, wording.text, readings)
  }

  // No best explanation has any other wording, so what's said of those covers them all.
  claim every said: List<Text?> {
    every text in said {
      if heard.is_best(said) { texts_of(result.wordings).has(text) }
    }
  }

  claim every wording in result.wordings { has_its_entries(wording, heard, heard.people.size) }

  // Each of the poem's people is shown, under their own teacher.
  claim result.people.map(person => (person.id, person.name, person.teacher_id))
    == poem.members.map(member => (member.id, member.name, member.teacher_id))
  claim every person in result.people {
    is_honest(person.line, person.id, texts_of(result.wordings), readings)
      and is_well_inferred(person.line, person.id, texts_of(result.wordings), heard)
  }

  // The explanations are different best ones. They're all there, unless it says that there are more
  // and lists ten.
  claim are_best(result.explanations, texts_of(result.wordings), heard)
  claim result.has_more_explanations
    != has_every_best(result.explanations, texts_of(result.wordings), heard)
  claim result.explanations.size == 10
    or (result.explanations.size < 10 and not result.has_more_explanations)

  collated = collation.collate(poem, readings)
  proof only_recorded_wordings_are_best(collated)
  (explanations, has_more_explanations) = first_explanations(collated)
  Report {
    line,
    fewest_changes: collated.fewest_changes(),
    chain_count: collated.chain_count(),
    is_uncertain: collated.is_uncertain(),
    wordings: wordings(collated, readings),
    people: poem.members.map(member => Person {
      id: member.id,
      name: member.name,
      teacher_id: member.teacher_id,
      line: basis(member.id, collated, readings),
    }),
    explanations,
    has_more_explanations,
  }
}

fn sources(readings: [Reading], text: Text?) -> List<Source> {
  claim are_sources(result, text, readings)

  readings.filter(reading => reading.text == text).map(reading => Source {
    reciter_id: reading.reciter_id,
    recording_id: reading.recording_id,
    position: reading.position,
    text: reading.text,
  })
}

fn wordings(collated: Collation, readings: [Reading]) -> List<Wording> {
  claim texts_of(result) == collated.wordings
  claim every at, wording in result {
    wording.number == at + 1 and are_sources(wording.sources, wording.text, readings)
  }

  claim every wording in result { has_its_entries(wording, collated.line, collated.ids.size) }

  var all = List.filled_by(collated.wordings.size, at => {
    text = collated.wordings[at]
    Wording { number: at + 1, text, sources: sources(readings, text), inferred_entries: [] }
  })

  for person in 0..collated.ids.size { add_entries(edit all, collated, person) }

  all
}

fn add_entries(edit all: List<Wording>, collated: Collation, person: Int) {
  proved require 0 <= person < collated.ids.size and texts_of(all) == collated.wordings
  proved require every wording in all { has_its_entries(wording, collated.line, person) }
  claim differ_only_in_entries(all, old all)
  claim every wording in all { has_its_entries(wording, collated.line, person + 1) }

  person_id = collated.ids[person]
  teacher_id = collated.findings.teacher(person).map(teacher => collated.ids[teacher])
  entries = collated.entries(person)
  for at, found in entries {
    invariant every wording in all { has_its_entries(wording, collated.line, person) }
    invariant every earlier in entries[..at] {
      names(all[earlier.wording].inferred_entries, person_id)
    }

    entry = Entry { person_id, teacher_id, certainty: found.certainty }
    all[found.wording].inferred_entries.push(entry)
  }
}

fn basis(person_id: Int, collated: Collation, readings: [Reading]) -> Basis {
  claim is_honest(result, person_id, collated.wordings, readings)
  claim is_well_inferred(result, person_id, collated.wordings, collated.line)

  if readings.first_where(reading => reading.reciter_id == person_id) is some(own) {
    wording = 1 + (collated.wordings.find(own.text) else panic("every reading has a wording"))
    text = own.text else return :left_out(LeftOut { wording, recording_id: own.recording_id })
    position = own.position else panic("a text comes from a recorded line")
    return :recorded(Recorded { wording, text, recording_id: own.recording_id, position })
  }

  person = collated.ids.find(person_id) else return :unknown
  :inferred(Inferred { possible_wordings: collated.possible_wordings(person).map(at => at + 1) })
}

// Returns the explanations that there's room for, and whether there are more.
fn first_explanations(collated: Collation) -> (List<Explanation>, Bool) {
  claim are_best(result.0, collated.wordings, collated.line)
  claim result.1 != has_every_best(result.0, collated.wordings, collated.line)
  claim result.0.size <= max_explanations and if result.1 { result.0.size == max_explanations }

  found = collated.findings.solution.explanations(max_explanations + 1)
  listed = found.first_items(max_explanations).map(chosen => explanation(collated, chosen))
  proof bests_agree(collated)
  prove every at, one in listed { stands_for(one, found[at], collated) }
  prove every chosen in found {
    collated.line.is_best(collated.in_words(chosen))
      and collated.in_numbers(collated.in_words(chosen), 0) == chosen
  }

  (listed, found.size > max_explanations)
}

fn explanation(collated: Collation, chosen: [Int]) -> Explanation {
  proved require collated.findings.solution.is_best(chosen)
  claim stands_for(result, chosen, collated)

  spec said = collated.in_words(chosen)
  spec line = collated.line
  proof teachers_agree(collated)

  var changes = List<Change>()
  for learner, wording in chosen {
    invariant changes.size == range_list(0, learner).count(person => line.is_change(said, person))
    invariant every earlier in 0..learner {
      if line.is_change(said, earlier) {
        any change in changes { change.learner_id == line.people[earlier].id }
      }
    }

    teacher = collated.findings.teacher(learner) else continue
    if chosen[teacher] == wording { continue }
    changes.push(Change {
      teacher_id: collated.ids[teacher],
      learner_id: collated.ids[learner],
      from: chosen[teacher] + 1,
      to: wording + 1,
    })
  }

  listed = Explanation { inferred_changes: changes }
  proof stands_for_one(collated, listed, chosen)
  listed
}

data Heard { text: Text?, sources: List<Source> }
Heard is Json { writes_null = true }

// The part of a report that a list of the poem's lines shows.
pub data Summary {
  line: Int,
  fewest_changes: Int,
  chain_count: Int,
  is_uncertain: Bool,
  wordings: List<Heard>,
}

pub Summary is Json

pub fn summary(poem: Lineage, line: Int, readings: [Reading]) -> Summary {
  spec heard = line_of(poem, readings)
  claim result.line == line and result.chain_count == heard.chain_count()
  claim heard.needs(result.fewest_changes)
  claim result.is_uncertain == heard.has_tie()
  claim are_wordings_of(result.wordings.map(wording => wording.text), readings)
  claim every wording in result.wordings { are_sources(wording.sources, wording.text, readings) }

  collated = collation.collate(poem, readings)
  Summary {
    line,
    fewest_changes: collated.fewest_changes(),
    chain_count: collated.chain_count(),
    is_uncertain: collated.is_uncertain(),
    wordings: collated.wordings.map(text => Heard { text, sources: sources(readings, text) }),
  }
}
