// The terms of the claims in report.stet, which tie each part of a reply to meaning.stet.
part of report

// Whether `number` stands for this wording, in a report whose wordings have these ids.
spec fn is_number_of(number: Int, id: WordingId, ids: [WordingId]) -> Bool {
  1 <= number <= ids.size and ids[number - 1] == id
}

// A person is only quoted from their own reading, in their own spelling, and a reading is never
// replaced by a guess.
spec fn is_honest(basis: Basis, person_id: Int, ids: [WordingId], readings: [Reading]) -> Bool {
  match basis {
    :recorded(said) => any reading in readings {
      reading.reciter_id == person_id
        and reading.recording_id == said.recording_id
        and reading.position == said.position
        and reading.text == said.text
        and is_number_of(said.wording, reading.wording, ids)
    }
    :left_out(gap) => any reading in readings {
      reading.reciter_id == person_id
        and reading.recording_id == gap.recording_id
        and reading.text is none
        and is_number_of(gap.wording, reading.wording, ids)
    }
    :inferred(_) | :unknown => every reading in readings { reading.reciter_id != person_id }
  }
}

spec fn quotes(source: Source, reading: Reading) -> Bool {
  source.reciter_id == reading.reciter_id
    and source.recording_id == reading.recording_id
    and source.position == reading.position
    and source.text == reading.text
}

// Whether there's one source for each reading that has this wording, and no other.
spec fn are_sources(sources: [Source], id: WordingId, readings: [Reading]) -> Bool {
  sources.size == readings.count(reading => reading.wording == id)
    and (every source in sources {
      any reading in readings { reading.wording == id and quotes(source, reading) }
    })
    and every reading in readings {
      reading.wording != id or any source in sources { quotes(source, reading) }
    }
}

// Whether a source has this text, no text is commoner, and none that's as common is in a recording
// with a lower id.
spec fn is_commonest(text: Text?, sources: [Source]) -> Bool {
  most = sources.count(source => source.text == text)
  any first in sources {
    first.text == text and every other in sources {
      count = sources.count(source => source.text == other.text)
      count < most or (count == most and first.recording_id <= other.recording_id)
    }
  }
}

// Whether this is the commonest text among the sources of that wording.
pub spec fn is_text_of(text: Text?, id: WordingId, readings: [Reading]) -> Bool {
  any sources: List<Source> {
    are_sources(sources, id, readings) and is_commonest(text, sources)
  }
}

// Whether these are the wordings with those ids, in the same order.
spec fn are_listed(all: [Wording], ids: [WordingId], readings: [Reading]) -> Bool {
  all.size == ids.size and every at, wording in all {
    wording.number == at + 1
      and are_sources(wording.sources, ids[at], readings)
      and is_commonest(wording.text, wording.sources)
  }
}

// Whether someone with no reading is given just the wordings that a best explanation gives them.
spec fn is_well_inferred(basis: Basis, person_id: Int, ids: [WordingId], line: Line) -> Bool {
  match basis {
    :recorded(_) | :left_out(_) => true
    :unknown => every member in line.people { member.id != person_id }
    :inferred(guess) => any person, member in line.people {
      member.id == person_id
        and (every number in guess.possible_wordings { 1 <= number <= ids.size })
        and every at, id in ids {
          guess.possible_wordings.has(at + 1) == line.may_have(person, id)
        }
    }
  }
}

// Whether the wording may enter there, and that's called certain just if it must.
spec fn is_entry(entry: Entry, id: WordingId, line: Line) -> Bool {
  opaque
  any person, member in line.people {
    entry.person_id == member.id
      and entry.teacher_id == member.teacher_id
      and line.may_enter(person, id)
      and (entry.certainty is :certain) == line.must_enter(person, id)
  }
}

spec fn names(entries: [Entry], person_id: Int) -> Bool {
  any entry in entries { entry.person_id == person_id }
}

// Whether each of a wording's entries is right, and none is missing for the first `count` people.
spec fn has_its_entries(wording: Wording, id: WordingId, line: Line, count: Int) -> Bool {
  (every entry in wording.inferred_entries { is_entry(entry, id, line) })
    and every person, member in line.people {
      if person < count and line.may_enter(person, id) {
        names(wording.inferred_entries, member.id)
      }
    }
}

spec fn have_their_entries(all: [Wording], ids: [WordingId], line: Line, count: Int) -> Bool {
  all.size == ids.size
    and every at, wording in all { has_its_entries(wording, ids[at], line, count) }
}

// Whether `said` has this change, from the teacher's wording to the learner's.
spec fn is_change_in(change: Change, said: [WordingId], ids: [WordingId], line: Line) -> Bool {
  said.size == line.people.size and any learner, member in line.people {
    change.learner_id == member.id
      and change.teacher_id == member.teacher_id
      and line.is_change(said, learner)
      and is_number_of(change.to, said[learner], ids)
      and line.teacher(learner) is some(teacher)
      and is_number_of(change.from, said[teacher], ids)
  }
}

// Whether `listed` has each change that `said` has, once, and no other.
spec fn describes(listed: Explanation, said: [WordingId], ids: [WordingId], line: Line) -> Bool {
  listed.inferred_changes.size == line.changes(said)
    and (every change in listed.inferred_changes { is_change_in(change, said, ids, line) })
    and every learner, member in line.people {
      if line.is_change(said, learner) {
        any change in listed.inferred_changes { change.learner_id == member.id }
      }
    }
}

spec fn are_best(listed: [Explanation], ids: [WordingId], line: Line) -> Bool {
  listed.all_distinct(one => one) and every one in listed {
    any said: List<WordingId> { line.is_best(said) and describes(one, said, ids, line) }
  }
}

spec fn has_every_best(listed: [Explanation], ids: [WordingId], line: Line) -> Bool {
  every said: List<WordingId> {
    if line.is_best(said) {
      any one in listed { describes(one, said, ids, line) }
    }
  }
}
