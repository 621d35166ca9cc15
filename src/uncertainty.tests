import ./model

fn check_against_model(line: Evidence) {
  (found, best) = (findings(line), model.best_explanations(line))
  expect found.is_uncertain() == (best.size > 1)
  for person, teacher in line.tree.teachers {
    possible = Set.of(best.map(wordings => wordings[person])).keys().sorted()
    expect found.possible_wordings(person) == possible
    expect found.is_in_doubt(person) == (possible.size > 1)

    var entries = List<Entry>()
    for wording in 0..line.wording_count {
      count = best.count(wordings => {
        wordings[person] == wording and teacher.map(at => wordings[at]) != wording
      })

      certainty: Certainty = if count == best.size { :certain } else { :possible }
      if count > 0 { entries.push(Entry { wording, certainty }) }
    }

    expect found.entries(person) == entries
  }
}

test "every small line has the model's findings" { model.each_small_line(check_against_model) }

test "larger lines have the model's findings" { model.each_larger_line(check_against_model) }

test "a change between two recordings may have come at any link between them" {
  found = findings(model.evidence([none, 0, 1, 2], [0, none, none, 1], 2))
  expect found.entries(0) == [Entry { wording: 0, certainty: :certain }]
  for person in 1..4 {
    expect found.entries(person) == [Entry { wording: 1, certainty: :possible }]
  }
}
