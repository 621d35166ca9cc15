import ./model
import ./parsimony { Evidence }

fn varies(explanations: [List<Int>], person: Int) -> Bool {
  explanations.any(wordings => wordings[person] != explanations[0][person])
}

// Everyone who can be reached from this person through people whose wordings vary.
fn doubt_around(line: Evidence, best: [List<Int>], person: Int) -> List<Int> {
  var doubt: List<Int> = [person]
  for _ in line.tree.teachers {
    for other, teacher in line.tree.teachers {
      touches = doubt.any(member => teacher == member or line.tree.teachers[member] == other)
      if touches and varies(best, other) { doubt.push_unique(other) }
    }
  }

  doubt
}

// Records each answer that the person might give, and explains the line again.
fn help_by_asking(line: Evidence, best: [List<Int>], person: Int) -> Help {
  if not varies(best, person) { return :nothing }
  doubt = doubt_around(line, best, person)
  for answer in Set.of(best.map(wordings => wordings[person])) {
    var recorded = copy line.recorded
    recorded[person] = answer
    left = model.best_explanations(Evidence { ..line, recorded })
    expect left.size < best.size
    if not doubt.any(member => varies(left, member)) { return :settles }
  }

  :narrows
}

fn help_with(line: Evidence) -> List<Help> { help_from_each(uncertainty.findings(line)) }

fn check_against_model(line: Evidence) {
  best = model.best_explanations(line)
  expect help_with(line) == List.filled_by(line.tree.size(), at => help_by_asking(line, best, at))
}

test "on every small line, asking does what was promised" {
  model.each_small_line(check_against_model)
}

test "on larger lines, asking does what was promised" {
  model.each_larger_line(check_against_model)
}

test "someone in the middle of a long gap can only narrow it" {
  line = model.evidence([none, 0, 1, 2, 3], [0, none, none, none, 1], 2)
  expect help_with(line) == [:nothing, :settles, :narrows, :settles, :nothing]
}

test "a doubt can be settled while another on the same line stays open" {
  line = model.evidence([none, 0, 0, 1, 2], [0, none, none, 1, 2], 3)
  expect help_with(line) == [:nothing, :settles, :settles, :nothing, :nothing]
}
