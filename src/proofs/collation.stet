// Why the best explanations in numbers are just the best in words. Putting numbers into words keeps
// each change. Numbering words adds none, and saves one wherever a wording that nobody recorded
// meets one that somebody did, so no best explanation has such a wording.
part of collation

pub spec fn Collation.in_words(self, chosen: [Int]) -> [WordingId] {
  claim result.size == chosen.size

  chosen.map(number => @wordings.get(number) else none)
}

// Any wording that nobody recorded gets the number `spare`.
pub spec fn Collation.in_numbers(self, said: [WordingId], spare: Int) -> [Int] {
  claim result.size == said.size

  said.map(wording => @wordings.find(wording) else spare)
}

pub proof fn teachers_agree(collated: Collation) {
  claim every person, teacher in collated.findings.solution.evidence.tree.teachers {
    collated.line.teacher(person) == teacher
  }
}

spec fn is_numbered_change(teachers: [Int?], chosen: [Int], person: Int) -> Bool {
  taught_to(teachers, chosen, person) is some(taught) and chosen.get(person) != taught
}

// Compares the two counts of the changes from `first` on.
proof fn compare_counts(
  line: Line,
  said: [WordingId],
  teachers: [Int?],
  chosen: [Int],
  first: Int,
) {
  require 0 <= first <= chosen.size
  require every person in 0..chosen.size {
    if is_numbered_change(teachers, chosen, person) { line.is_change(said, person) }
  }

  decreases chosen.size - first

  spec in_words = range_list(first, chosen.size).count(person => line.is_change(said, person))
  claim changes(teachers, chosen, first) <= in_words
  claim (changes(teachers, chosen, first) == in_words) == every person in first..chosen.size {
    is_numbered_change(teachers, chosen, person) == line.is_change(said, person)
  }

  if first < chosen.size { compare_counts(line, said, teachers, chosen, first + 1) }
}

proof fn words_keep_changes(collated: Collation, chosen: [Int]) {
  require is_explanation(collated.findings.solution.evidence, chosen)
  claim collated.line.is_explanation(collated.in_words(chosen))
  claim collated.line.changes(collated.in_words(chosen))
    == changes(collated.findings.solution.evidence.tree.teachers, chosen, 0)

  teachers = collated.findings.solution.evidence.tree.teachers
  said = collated.in_words(chosen)
  prove every person in 0..chosen.size {
    is_numbered_change(teachers, chosen, person) == collated.line.is_change(said, person)
  }
}

proof fn numbers_add_no_change(collated: Collation, said: [WordingId], spare: Int) {
  require collated.line.is_explanation(said), 0 <= spare < collated.wordings.size

  spec solution = collated.findings.solution
  spec chosen = collated.in_numbers(said, spare)
  claim is_explanation(solution.evidence, chosen)
  claim collated.line.changes(said) >= solution.fewest_changes
  claim if collated.line.changes(said) == solution.fewest_changes {
    solution.is_best(chosen) and every person, teacher in solution.evidence.tree.teachers {
      if teacher is some(at) and chosen[at] == chosen[person] { said[at] == said[person] }
    }
  }

  teachers = solution.evidence.tree.teachers
  prove is_explanation(solution.evidence, chosen)
  compare_counts(collated.line, said, teachers, chosen, 0)
}

// What's so of a pupil just if it's so of their teacher, and is so of everyone who was recorded, is
// so of everyone.
pub proof fn spreads_from_recordings(collated: Collation, is_so: [Bool]) {
  spec evidence = collated.findings.solution.evidence

  require is_so.size == collated.ids.size
  require every person, teacher in collated.findings.solution.evidence.tree.teachers {
    (if teacher is some(at) { is_so[at] == is_so[person] })
      and if collated.findings.solution.evidence.recorded[person] is not none { is_so[person] }
  }

  claim every person in 0..is_so.size { is_so[person] }

  prove every person in 0..is_so.size {
    is_so.get(head(evidence.tree.teachers, person)) == is_so[person]
  }
}

proof fn wastes_no_wording(collated: Collation, said: [WordingId]) {
  require collated.line.is_explanation(said)
  require collated.line.changes(said) == collated.findings.solution.fewest_changes
  claim every wording in said { collated.wordings.has(wording) }

  is_recorded = said.map(wording => collated.wordings.has(wording))
  prove every person, teacher in collated.findings.solution.evidence.tree.teachers {
    if teacher is some(at) { is_recorded[at] == is_recorded[person] }
  } by {
    if teacher is some(at) {
      spare = collated.wordings.find(said[at]) else collated.wordings.find(said[person]) else 0
      numbers_add_no_change(collated, said, spare)
    }
  }

  spreads_from_recordings(collated, is_recorded)
}

pub proof fn best_in_words(collated: Collation, chosen: [Int]) {
  require collated.findings.solution.is_best(chosen)
  claim collated.line.is_best(collated.in_words(chosen))
  claim collated.line.changes(collated.in_words(chosen))
    == collated.findings.solution.fewest_changes

  words_keep_changes(collated, chosen)
  prove every other: List<WordingId> {
    if collated.line.is_explanation(other) {
      collated.line.changes(other) >= collated.findings.solution.fewest_changes
    }
  } by {
    if collated.line.is_explanation(other) { numbers_add_no_change(collated, other, 0) }
  }
}

pub proof fn best_in_numbers(collated: Collation, said: [WordingId]) {
  require collated.line.is_best(said)
  claim collated.findings.solution.is_best(collated.in_numbers(said, 0))
  claim collated.in_words(collated.in_numbers(said, 0)) == said

  first = finished(collated.findings.solution, [])
  best_in_words(collated, first)
  numbers_add_no_change(collated, said, 0)
  wastes_no_wording(collated, said)
}

// The last two lemmas, for all explanations at once.
pub proof fn bests_agree(collated: Collation) {
  claim every chosen: List<Int> {
    if collated.findings.solution.is_best(chosen) {
      collated.line.is_best(collated.in_words(chosen))
    }
  } by {
    if collated.findings.solution.is_best(chosen) { best_in_words(collated, chosen) }
  }

  claim every said: List<WordingId> {
    if collated.line.is_best(said) {
      collated.findings.solution.is_best(collated.in_numbers(said, 0))
        and collated.in_words(collated.in_numbers(said, 0)) == said
    }
  } by {
    if collated.line.is_best(said) { best_in_numbers(collated, said) }
  }
}

pub proof fn only_recorded_wordings_are_best(collated: Collation) {
  claim every said: List<WordingId> {
    every wording in said {
      if collated.line.is_best(said) { collated.wordings.has(wording) }
    }
  }

  bests_agree(collated)
}

pub proof fn doubts_agree(collated: Collation) {
  claim every person in 0..collated.ids.size {
    varies(collated.findings.solution, person) == collated.line.varies(person)
  }

  bests_agree(collated)
}

pub proof fn wordings_agree(collated: Collation, person: Int) {
  require 0 <= person < collated.ids.size
  claim every number, wording in collated.wordings {
    may_have(collated.findings.solution, person, number) == collated.line.may_have(person, wording)
  }

  claim every wording: WordingId {
    if collated.line.may_have(person, wording) { collated.wordings.has(wording) }
  }

  bests_agree(collated)
}

pub proof fn entries_agree(collated: Collation, person: Int) {
  require 0 <= person < collated.ids.size

  spec solution = collated.findings.solution
  claim every number, wording in collated.wordings {
    may_enter(solution, person, number) == collated.line.may_enter(person, wording)
      and may_not_enter(solution, person, number) != collated.line.must_enter(person, wording)
  }

  bests_agree(collated)
  prove every number, wording in collated.wordings {
    every chosen: List<Int> {
      if solution.is_best(chosen) {
        enters(solution, chosen, person, number)
          == collated.line.enters(collated.in_words(chosen), person, wording)
      }
    }
  }
}
