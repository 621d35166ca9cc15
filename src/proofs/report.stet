// Why a list of changes stands for just one explanation. Two explanations with the same changes
// agree on a pupil just if they agree on the teacher, and they agree on everyone who was recorded.
part of report

proof fn describes_one(
  collated: Collation,
  listed: Explanation,
  one: [WordingId],
  other: [WordingId],
) {
  require collated.line.is_explanation(one), collated.line.is_explanation(other)
  require describes(listed, one, collated.wordings, collated.line)
  require describes(listed, other, collated.wordings, collated.line)
  claim one == other

  line = collated.line
  prove every person in 0..one.size {
    if line.teacher(person) is some(teacher)
        and (line.is_change(one, person) or line.is_change(other, person)) {
      one[person] == other[person] and one[teacher] == other[teacher]
    }
  }

  do_agree = range_list(0, one.size).map(person => one[person] == other[person])
  spreads_from_recordings(collated, do_agree)
}

// Whether `listed` describes this numbered explanation, and no other.
spec fn stands_for(listed: Explanation, chosen: [Int], collated: Collation) -> Bool {
  describes(listed, collated.in_words(chosen), collated.wordings, collated.line)
    and every said: List<WordingId> {
      if collated.line.is_best(said) and describes(listed, said, collated.wordings, collated.line) {
        collated.in_numbers(said, 0) == chosen
      }
    }
}

proof fn stands_for_one(collated: Collation, listed: Explanation, chosen: [Int]) {
  require collated.findings.solution.is_best(chosen)
  require describes(listed, collated.in_words(chosen), collated.wordings, collated.line)
  claim stands_for(listed, chosen, collated)

  prove collated.in_numbers(collated.in_words(chosen), 0) == chosen
  prove every said: List<WordingId> {
    if collated.line.is_best(said) and describes(listed, said, collated.wordings, collated.line) {
      said == collated.in_words(chosen)
    }
  } by {
    if collated.line.is_best(said) and describes(listed, said, collated.wordings, collated.line) {
      describes_one(collated, listed, said, collated.in_words(chosen))
    }
  }
}

// What `add_entries` leaves alone.
spec fn differ_only_in_entries(one: [Wording], other: [Wording]) -> Bool {
  one.size == other.size and every at, wording in one {
    wording.number == other[at].number
      and wording.text == other[at].text
      and wording.sources == other[at].sources
  }
}
