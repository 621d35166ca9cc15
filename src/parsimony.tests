import ./model

fn check_against_model(line: Evidence) {
  (solution, best) = (solve(line), model.best_explanations(line))
  expect solution.fewest_changes == model.changes(line, best[0])
  expect solution.explanations(best.size + 1) == best
  expect solution.explanations(2) == best.first_items(2)
}

test "every small line has the model's explanations" { model.each_small_line(check_against_model) }

test "larger lines have the model's explanations" { model.each_larger_line(check_against_model) }

test "two pupils who agree put the change at their unrecorded teacher" {
  solution = solve(model.evidence([none, 0, 1, 1], [0, none, 1, 1], 2))
  expect solution.fewest_changes == 1 and solution.explanations(9) == [[0, 1, 1, 1]]
}

test "a recording stands even if its teacher and all of its pupils disagree" {
  solution = solve(model.evidence([none, 0, 1, 1, 1], [0, 1, 0, 0, 0], 2))
  expect solution.fewest_changes == 4 and solution.explanations(9) == [[0, 1, 0, 0, 0]]
}

test "a wording that nobody in a chain recorded is in none of its best explanations" {
  model.each_larger_line(line => {
    for wordings in solve(line).explanations(1000) {
      is_silent = line.recorded.all(known => known is none)
      expect is_silent or wordings.all(wording => line.recorded.has(wording))
    }
  })
}
