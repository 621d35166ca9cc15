// What a listener is told about one line. Words only ever appear beside the recording that they
// come from. What's inferred refers to a wording by its number, which counts from 1.
part report_terms, proofs/report

import json { Json }
import ./collation {
  Collation, are_wordings_of, best_in_words, bests_agree, only_recorded_wordings_are_best,
  spreads_from_recordings, teachers_agree, wordings_of,
}
import ./lineage { Lineage }
import ./meaning { Line, line_to_explain }
import ./readings { Reading, WordingId }
import ./uncertainty { Certainty }

const max_explanations = 10

// `text` is the reciter's own spelling, or none if they lack the line.
data Source { reciter_id: Int, recording_id: Int, position: Int?, text: Text? }
Source is Json { writes_null = true }

// `teacher_id` is none if the wording is already there at the head of a chain.
data Entry { person_id: Int, teacher_id: Int?, certainty: Certainty }
Entry is Json { writes_null = true }

// `text` is the commonest of its spellings, or none for the versions that lack the line.
data Wording { number: Int, text: Text?, sources: List<Source>, inferred_entries: List<Entry> }
Wording is Json { writes_null = true }

data Recorded { wording: Int, text: Text, recording_id: Int, position: Int }
data LeftOut { wording: Int, recording_id: Int }
data Inferred { possible_wordings: List<Int> }

// How a person's wording is known. Only `recorded` is their testimony, since it's the curator who
// judges that a line was left out.
type Basis = recorded(Recorded) | left_out(LeftOut) | inferred(Inferred) | unknown
Basis is Json { tag = :member("basis") }

data Person { id: Int, name: Text, teacher_id: Int?, line: Basis }
Person is Json { writes_null = true }

data Change { teacher_id: Int, learner_id: Int, from: Int, to: Int }
data Explanation { inferred_changes: List<Change> }

// Changes are only counted within a chain, so `chain_count` says how many have evidence.
pub data Report {
  line: Int,
  fewest_changes: Int,
  chain_count: Int,
  is_uncertain: Bool,
  wordings: List<Wording>,
  people: List<Person>,
  explanations: List<Explanation>,
  has_more_explanations: Bool,
}

pub Report is Json

pub fn in_full(poem: Lineage, line: Int, readings: [Reading]) -> Report {
  spec heard = line_to_explain(poem, readings)
  spec ids = wordings_of(readings)
  claim result.line == line and result.chain_count == heard.chain_count()
  claim heard.needs(result.fewest_changes)
  claim result.is_uncertain == heard.has_tie()

  // Each recorded wording is listed once, with all of its sources, and as most of them spell it.
  claim are_wordings_of(ids, readings) and are_listed(result.wordings, ids, readings)

  // No best explanation has any other wording, so what's said of those covers them all.
  claim every said: List<WordingId> {
    every id in said {
      if heard.is_best(said) { ids.has(id) }
    }
  }

  claim have_their_entries(result.wordings, ids, heard, heard.people.size)

  // Each of the poem's people is shown, under their own teacher.
  claim result.people.map(person => (person.id, person.name, person.teacher_id))
    == poem.members.map(member => (member.id, member.name, member.teacher_id))
  claim every person in result.people {
    is_honest(person.line, person.id, ids, readings)
      and is_well_inferred(person.line, person.id, ids, heard)
  }

  // The explanations are different best ones. They're all there, unless it says that there are more
  // and lists ten.
  claim are_best(result.explanations, ids, heard)
  claim result.has_more_explanations != has_every_best(result.explanations, ids, heard)
  claim result.explanations.size == 10
    or (result.explanations.size < 10 and not result.has_more_explanations)

  collated = collation.collate(poem, readings)
  proof only_recorded_wordings_are_best(collated)
  (explanations, has_more_explanations) = first_explanations(collated)
  Report {
    line,
    fewest_changes: collated.fewest_changes(),
    chain_count: collated.chain_count(),
    is_uncertain: collated.is_uncertain(),
    wordings: wordings(collated, readings),
    people: poem.members.map(member => Person {
      id: member.id,
      name: member.name,
      teacher_id: member.teacher_id,
      line: basis(member.id, collated, readings),
    }),
    explanations,
    has_more_explanations,
  }
}

fn sources_of(id: WordingId, readings: [Reading]) -> List<Source> {
  claim are_sources(result, id, readings)

  readings.filter(reading => reading.wording == id).map(reading => Source {
    reciter_id: reading.reciter_id,
    recording_id: reading.recording_id,
    position: reading.position,
    text: reading.text,
  })
}

fn commonest_text(sources: [Source]) -> Text? {
  claim is_commonest(result, sources)

  var counts = Map<Text?, Int>()
  for at, source in sources {
    invariant every text: Text? {
      (counts.get(text) else 0) == sources[..at].count(earlier => earlier.text == text)
    }

    counts.increment(source.text)
  }

  chosen = sources.min_by(source => (-counts[source.text], source.recording_id))
    else panic("every wording has a reading")
  chosen.text
}

// Returns the `text` that a line's report gives this wording.
pub fn text_of(id: WordingId, readings: [Reading]) -> Text? {
  claim is_text_of(result, id, readings)

  commonest_text(sources_of(id, readings))
}

fn wordings(collated: Collation, readings: [Reading]) -> List<Wording> {
  claim are_listed(result, collated.wordings, readings)
  claim have_their_entries(result, collated.wordings, collated.line, collated.ids.size)

  var all = List.filled_by(collated.wordings.size, at => {
    sources = sources_of(collated.wordings[at], readings)
    Wording { number: at + 1, text: commonest_text(sources), sources, inferred_entries: [] }
  })

  for person in 0..collated.ids.size { add_entries(edit all, collated, person) }

  all
}

fn add_entries(edit all: List<Wording>, collated: Collation, person: Int) {
  proved require 0 <= person < collated.ids.size
  proved require have_their_entries(all, collated.wordings, collated.line, person)
  claim differ_only_in_entries(all, old all)
  claim have_their_entries(all, collated.wordings, collated.line, person + 1)

  person_id = collated.ids[person]
  teacher_id = collated.findings.teacher(person).map(teacher => collated.ids[teacher])
  entries = collated.entries(person)
  for at, found in entries {
    invariant have_their_entries(all, collated.wordings, collated.line, person)
    invariant every earlier in entries[..at] {
      names(all[earlier.wording].inferred_entries, person_id)
    }

    entry = Entry { person_id, teacher_id, certainty: found.certainty }
    all[found.wording].inferred_entries.push(entry)
  }
}

fn basis(person_id: Int, collated: Collation, readings: [Reading]) -> Basis {
  claim is_honest(result, person_id, collated.wordings, readings)
  claim is_well_inferred(result, person_id, collated.wordings, collated.line)

  if readings.first_where(reading => reading.reciter_id == person_id) is some(own) {
    wording = 1 + (collated.wordings.find(own.wording) else panic("every reading has a wording"))
    text = own.text else return :left_out(LeftOut { wording, recording_id: own.recording_id })
    position = own.position else panic("a text comes from a recorded line")
    return :recorded(Recorded { wording, text, recording_id: own.recording_id, position })
  }

  person = collated.ids.find(person_id) else return :unknown
  :inferred(Inferred { possible_wordings: collated.possible_wordings(person).map(at => at + 1) })
}

// Returns the explanations that there's room for, and whether there are more.
fn first_explanations(collated: Collation) -> (List<Explanation>, Bool) {
  claim are_best(result.0, collated.wordings, collated.line)
  claim result.1 != has_every_best(result.0, collated.wordings, collated.line)
  claim result.0.size <= max_explanations and if result.1 { result.0.size == max_explanations }

  found = collated.findings.solution.explanations(max_explanations + 1)
  listed = found.first_items(max_explanations).map(chosen => explanation(collated, chosen))
  proof bests_agree(collated)
  prove every at, one in listed { stands_for(one, found[at], collated) }
  prove every chosen in found {
    collated.line.is_best(collated.in_words(chosen))
      and collated.in_numbers(collated.in_words(chosen), 0) == chosen
  }

  (listed, found.size > max_explanations)
}

fn explanation(collated: Collation, chosen: [Int]) -> Explanation {
  proved require collated.findings.solution.is_best(chosen)
  claim stands_for(result, chosen, collated)

  spec said = collated.in_words(chosen)
  spec line = collated.line
  proof teachers_agree(collated)

  var changes = List<Change>()
  for learner, wording in chosen {
    invariant changes.size == range_list(0, learner).count(person => line.is_change(said, person))
    invariant every earlier in 0..learner {
      if line.is_change(said, earlier) {
        any change in changes { change.learner_id == line.people[earlier].id }
      }
    }

    teacher = collated.findings.teacher(learner) else continue
    if chosen[teacher] == wording { continue }
    changes.push(Change {
      teacher_id: collated.ids[teacher],
      learner_id: collated.ids[learner],
      from: chosen[teacher] + 1,
      to: wording + 1,
    })
  }

  listed = Explanation { inferred_changes: changes }
  proof stands_for_one(collated, listed, chosen)
  listed
}

data Heard { text: Text?, sources: List<Source> }
Heard is Json { writes_null = true }

// The part of a report that a list of the poem's lines shows.
pub data Summary {
  line: Int,
  fewest_changes: Int,
  chain_count: Int,
  is_uncertain: Bool,
  wordings: List<Heard>,
}

pub Summary is Json

pub fn summary(poem: Lineage, line: Int, readings: [Reading]) -> Summary {
  spec heard = line_to_explain(poem, readings)
  spec ids = wordings_of(readings)
  claim result.line == line and result.chain_count == heard.chain_count()
  claim heard.needs(result.fewest_changes)
  claim result.is_uncertain == heard.has_tie()
  claim are_wordings_of(ids, readings) and result.wordings.size == ids.size
  claim every at, wording in result.wordings {
    are_sources(wording.sources, ids[at], readings) and is_commonest(wording.text, wording.sources)
  }

  collated = collation.collate(poem, readings)
  Summary {
    line,
    fewest_changes: collated.fewest_changes(),
    chain_count: collated.chain_count(),
    is_uncertain: collated.is_uncertain(),
    wordings: collated.wordings.map(id => {
      sources = sources_of(id, readings)
      Heard { text: commonest_text(sources), sources }
    }),
  }
}
