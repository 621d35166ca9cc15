// The terms of the claims in report.stet, which tie each part of a reply to meaning.stet.
part of report

spec fn has_reading(
  readings: [Reading],
  reciter_id: Int,
  recording_id: Int,
  position: Int?,
  text: Text?,
) -> Bool {
  any reading in readings {
    reading.reciter_id == reciter_id
      and reading.recording_id == recording_id
      and reading.position == position
      and reading.text == text
  }
}

// Whether `number` stands for this wording, in a report whose wordings have these texts.
spec fn is_number_of(number: Int, text: Text?, texts: [Text?]) -> Bool {
  1 <= number <= texts.size and texts[number - 1] == text
}

// A person is only quoted from their own reading, and a reading is never replaced by a guess.
spec fn is_honest(basis: Basis, person_id: Int, texts: [Text?], readings: [Reading]) -> Bool {
  match basis {
    :recorded(said) => has_reading(readings, person_id, said.recording_id, said.position, said.text)
      and is_number_of(said.wording, said.text, texts)
    :left_out(gap) => is_number_of(gap.wording, none, texts) and any reading in readings {
      reading.reciter_id == person_id
        and reading.recording_id == gap.recording_id
        and reading.text is none
    }
    :inferred(_) | :unknown => every reading in readings { reading.reciter_id != person_id }
  }
}

// Whether there's one source for each reading that has this text, and no other.
spec fn are_sources(sources: [Source], text: Text?, readings: [Reading]) -> Bool {
  sources.size == readings.count(reading => reading.text == text)
    and (every source in sources {
      source.text == text
        and has_reading(readings, source.reciter_id, source.recording_id, source.position, text)
    })
    and every reading in readings {
      reading.text != text or any source in sources {
        source.reciter_id == reading.reciter_id
          and source.recording_id == reading.recording_id
          and source.position == reading.position
      }
    }
}

// Whether someone with no reading is given just the wordings that a best explanation gives them.
spec fn is_well_inferred(basis: Basis, person_id: Int, texts: [Text?], line: Line) -> Bool {
  match basis {
    :recorded(_) | :left_out(_) => true
    :unknown => every member in line.people { member.id != person_id }
    :inferred(guess) => any person, member in line.people {
      member.id == person_id
        and (every number in guess.possible_wordings { 1 <= number <= texts.size })
        and every at, text in texts {
          guess.possible_wordings.has(at + 1) == line.may_have(person, text)
        }
    }
  }
}

// Whether the wording may enter there, and that's called certain just if it must.
spec fn is_entry(entry: Entry, text: Text?, line: Line) -> Bool {
  opaque
  any person, member in line.people {
    entry.person_id == member.id
      and entry.teacher_id == member.teacher_id
      and line.may_enter(person, text)
      and (entry.certainty is :certain) == line.must_enter(person, text)
  }
}

spec fn names(entries: [Entry], person_id: Int) -> Bool {
  any entry in entries { entry.person_id == person_id }
}

// Whether each of a wording's entries is right, and none is missing for the first `count` people.
spec fn has_its_entries(wording: Wording, line: Line, count: Int) -> Bool {
  (every entry in wording.inferred_entries { is_entry(entry, wording.text, line) })
    and every person, member in line.people {
      if person < count and line.may_enter(person, wording.text) {
        names(wording.inferred_entries, member.id)
      }
    }
}

// Whether `said` has this change, from the teacher's wording to the learner's.
spec fn is_change_in(change: Change, said: [Text?], texts: [Text?], line: Line) -> Bool {
  said.size == line.people.size and any learner, member in line.people {
    change.learner_id == member.id
      and change.teacher_id == member.teacher_id
      and line.is_change(said, learner)
      and is_number_of(change.to, said[learner], texts)
      and line.teacher(learner) is some(teacher)
      and is_number_of(change.from, said[teacher], texts)
  }
}

// Whether `listed` has each change that `said` has, once, and no other.
spec fn describes(listed: Explanation, said: [Text?], texts: [Text?], line: Line) -> Bool {
  listed.inferred_changes.size == line.changes(said)
    and (every change in listed.inferred_changes { is_change_in(change, said, texts, line) })
    and every learner, member in line.people {
      if line.is_change(said, learner) {
        any change in listed.inferred_changes { change.learner_id == member.id }
      }
    }
}

spec fn are_best(listed: [Explanation], texts: [Text?], line: Line) -> Bool {
  listed.all_distinct(one => one) and every one in listed {
    any said: List<Text?> { line.is_best(said) and describes(one, said, texts, line) }
  }
}

spec fn has_every_best(listed: [Explanation], texts: [Text?], line: Line) -> Bool {
  every said: List<Text?> {
    if line.is_best(said) {
      any one in listed { describes(one, said, texts, line) }
    }
  }
}

spec fn texts_of(wordings: [Wording]) -> [Text?] { wordings.map(wording => wording.text) }
