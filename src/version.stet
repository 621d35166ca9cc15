// The whole poem as one person had it. Only their own reading is ever called `text`.
import format { Flat }
import json { Json }
import ./collation { Collation, doubts_agree, only_recorded_wordings_are_best }
import ./lineage { Lineage }
import ./meaning { Line, line_to_explain }
import ./readings { Reading, WordingId, is_heard, readings_at, runs_are_lines, runs_ascend }
import ./report { is_text_of }

data Recorded { text: Text, recording_id: Int }
data LeftOut { recording_id: Int }

// Has `likely_text` if the fewest changes give them one wording, and `possible_texts` if several
// tie. The other field isn't sent, since a null text is an omission. `other_chain_texts` has the
// wordings that other chains have instead, if there are any.
data Inferred {
  likely_text: Text?? = none,
  possible_texts: List<Text?>? = none,
  other_chain_texts: List<Text?>? = none,
}

type Basis = recorded(Recorded) | left_out(LeftOut) | inferred(Inferred) | unknown
Basis is Json { tag = :member("basis") }

pub data Item { line: Int, basis: Flat<Basis> }
pub Item is Json

// A person is only quoted from their own reading, and a reading is never replaced by a guess.
spec fn is_honest(basis: Basis, person_id: Int, same_line: [Reading]) -> Bool {
  match basis {
    :recorded(said) => any reading in same_line {
      reading.reciter_id == person_id
        and reading.recording_id == said.recording_id
        and reading.text == said.text
    }
    :left_out(gap) => any reading in same_line {
      reading.reciter_id == person_id
        and reading.recording_id == gap.recording_id
        and reading.text is none
    }
    :inferred(_) | :unknown => not is_heard(same_line, person_id)
  }
}

// Whether these are the texts of just the wordings that a best explanation gives this person.
spec fn are_possible(texts: [Text?], line: Line, person: Int) -> Bool {
  (every text in texts {
    any id: WordingId {
      line.may_have(person, id) and is_text_of(text, id, line.readings)
    }
  })
    and every id: WordingId {
      if line.may_have(person, id) {
        any text in texts { is_text_of(text, id, line.readings) }
      }
    }
}

// A text is called likely just if all of the best explanations give them its wording.
spec fn is_fair(guess: Inferred, line: Line, person: Int) -> Bool {
  if line.varies(person) {
    guess.likely_text is none
      and guess.possible_texts is some(texts)
      and are_possible(texts, line, person)
  } else {
    guess.possible_texts is none
      and guess.likely_text is some(text)
      and are_possible([text], line, person)
  }
}

// Whether this reading is from another chain, and no best explanation gives this person its
// wording.
spec fn is_rival(reading: Reading, poem: Lineage, line: Line, person: Int) -> Bool {
  line.people.get(person) is some(member)
    and poem.head_id(reading.reciter_id) != poem.head_id(member.id)
    and not line.may_have(person, reading.wording)
}

// Whether these are the texts of just those readings' wordings, and none if there aren't any.
spec fn are_rivals(listed: List<Text?>?, poem: Lineage, line: Line, person: Int) -> Bool {
  texts = listed
    else return every reading in line.readings { not is_rival(reading, poem, line, person) }
  texts.size > 0
    and (every text in texts {
      any reading in line.readings {
        is_rival(reading, poem, line, person) and is_text_of(text, reading.wording, line.readings)
      }
    })
    and every reading in line.readings {
      if is_rival(reading, poem, line, person) {
        any text in texts { is_text_of(text, reading.wording, line.readings) }
      }
    }
}

spec fn is_well_inferred(basis: Basis, person_id: Int, poem: Lineage, line: Line) -> Bool {
  match basis {
    :recorded(_) | :left_out(_) => true
    :unknown => every member in line.people { member.id != person_id }
    :inferred(guess) => any person, member in line.people {
      member.id == person_id
        and is_fair(guess, line, person)
        and are_rivals(guess.other_chain_texts, poem, line, person)
    }
  }
}

// Takes all of a poem's readings, in order of line.
pub fn items_for(poem: Lineage, person_id: Int, readings: [Reading]) -> List<Item> {
  require every at in 1..readings.size { readings[at - 1].line <= readings[at].line }

  // There's one item for each line that has a reading, in ascending order.
  claim every at in 1..result.size { result[at - 1].line < result[at].line }
  claim every line: Int {
    result.any(item => item.line == line) == readings.any(reading => reading.line == line)
  }

  claim every item in result {
    same_line = readings_at(readings, item.line)
    is_honest(item.basis.value, person_id, same_line)
      and is_well_inferred(item.basis.value, person_id, poem, line_to_explain(poem, same_line))
  }

  proof runs_are_lines(readings)
  proof runs_ascend(readings)
  head_of = poem.head_ids()
  readings.chunks_by(reading => reading.line).map(same_line => Item {
    line: same_line[0].line,
    basis: Flat(basis(poem, head_of, person_id, same_line)),
  })
}

fn basis(poem: Lineage, head_of: Map<Int, Int>, person_id: Int, same_line: [Reading]) -> Basis {
  proved require every id, head_id in head_of { poem.head_id(id) == head_id }
  claim is_honest(result, person_id, same_line)
  claim is_well_inferred(result, person_id, poem, line_to_explain(poem, same_line))

  if same_line.first_where(reading => reading.reciter_id == person_id) is some(own) {
    text = own.text else return :left_out(LeftOut { recording_id: own.recording_id })
    return :recorded(Recorded { text, recording_id: own.recording_id })
  }

  collated = collation.collate(poem, same_line)
  person = collated.ids.find(person_id) else return :unknown
  var guess = infer(collated, person, same_line)
  guess.other_chain_texts = other_chain_texts(poem, head_of, collated, person, same_line)
  :inferred(guess)
}

fn infer(collated: Collation, person: Int, same_line: [Reading]) -> Inferred {
  proved require 0 <= person < collated.ids.size and collated.line.readings == same_line
  claim is_fair(result, collated.line, person)

  proof only_recorded_wordings_are_best(collated)
  proof doubts_agree(collated)
  texts =
    collated.possible_wordings(person).map(at => report.text_of(collated.wordings[at], same_line))
  prove are_possible(texts, collated.line, person)
  if collated.findings.is_in_doubt(person) { return Inferred { possible_texts: texts } }
  [only] = texts else panic("someone who isn't in doubt has one possible wording")
  Inferred { likely_text: some(only) }
}

fn other_chain_texts(
  poem: Lineage,
  head_of: Map<Int, Int>,
  collated: Collation,
  person: Int,
  same_line: [Reading],
) -> List<Text?>? {
  proved require every id, head_id in head_of { poem.head_id(id) == head_id }
  proved require 0 <= person < collated.ids.size and collated.line.readings == same_line
  claim are_rivals(result, poem, collated.line, person)

  own_head = head_of[collated.ids[person]]
  elsewhere = same_line.filter(reading => head_of[reading.reciter_id] != own_head)
  possible = collated.possible_wordings(person).map(at => collated.wordings[at])
  rivals = collated.wordings.filter(id => {
    elsewhere.any(reading => reading.wording == id) and not possible.has(id)
  })

  if rivals.is_empty() { return none }
  rivals.map(id => report.text_of(id, same_line))
}
