// The terms of the claims in version.stet, which tie each item to meaning.stet. None of this runs.
part of version

// A person is only quoted from their own reading, and a reading is never replaced by a guess.
spec fn is_honest(basis: Basis, person_id: Int, same_line: [Reading]) -> Bool {
  match basis {
    :recorded(said) => any reading in same_line {
      reading.reciter_id == person_id
        and reading.recording_id == said.recording_id
        and reading.text == said.text
    }
    :left_out(gap) => any reading in same_line {
      reading.reciter_id == person_id
        and reading.recording_id == gap.recording_id
        and reading.text is none
    }
    :inferred(_) | :unknown => not is_heard(same_line, person_id)
  }
}

// Whether these are the texts of just the wordings that a best explanation gives this person.
spec fn are_possible(texts: [Text?], line: Line, person: Int) -> Bool {
  (every text in texts {
    any id: WordingId {
      line.may_have(person, id) and is_text_of(text, id, line.readings)
    }
  })
    and every id: WordingId {
      if line.may_have(person, id) {
        any text in texts { is_text_of(text, id, line.readings) }
      }
    }
}

// A text is called likely just if all of the best explanations give them its wording.
spec fn is_fair(guess: Inferred, line: Line, person: Int) -> Bool {
  if line.varies(person) {
    guess.likely_text is none
      and guess.possible_texts is some(texts)
      and are_possible(texts, line, person)
  } else {
    guess.possible_texts is none
      and guess.likely_text is some(text)
      and are_possible([text], line, person)
  }
}

// Whether this reading is from another chain, and no best explanation gives this person its
// wording.
spec fn is_rival(reading: Reading, poem: Lineage, line: Line, person: Int) -> Bool {
  line.people.get(person) is some(member)
    and poem.head_id(reading.reciter_id) != poem.head_id(member.id)
    and not line.may_have(person, reading.wording)
}

// Whether these are the texts of just those readings' wordings, and none if there aren't any.
spec fn are_rivals(listed: List<Text?>?, poem: Lineage, line: Line, person: Int) -> Bool {
  texts = listed
    else return every reading in line.readings { not is_rival(reading, poem, line, person) }
  texts.size > 0
    and (every text in texts {
      any reading in line.readings {
        is_rival(reading, poem, line, person) and is_text_of(text, reading.wording, line.readings)
      }
    })
    and every reading in line.readings {
      if is_rival(reading, poem, line, person) {
        any text in texts { is_text_of(text, reading.wording, line.readings) }
      }
    }
}

spec fn is_well_inferred(basis: Basis, person_id: Int, poem: Lineage, line: Line) -> Bool {
  match basis {
    :recorded(_) | :left_out(_) => true
    :unknown => every member in line.people { member.id != person_id }
    :inferred(guess) => any person, member in line.people {
      member.id == person_id
        and is_fair(guess, line, person)
        and are_rivals(guess.other_chain_texts, poem, line, person)
    }
  }
}
