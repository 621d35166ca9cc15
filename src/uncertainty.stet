// What a line's best explanations agree on, and what they leave open. There may be far too many to
// list, so this works it out in one pass down the tree.
part proofs/uncertainty, proofs/examples

import json { Json }
import ./parsimony { Evidence, Solution, allows, ruled_out, taught_to }

// `is_possible[person][wording]` says whether any best explanation gives them that wording.
pub type Findings { pub readonly solution: Solution, pub readonly is_possible: List<List<Bool>> }
  claim @is_possible.size == @solution.extra.size and are_worked_out(@solution, @is_possible)

pub fn findings(evidence: Evidence) -> Findings {
  claim result.solution.evidence == evidence

  solution = parsimony.solve(evidence)
  var is_possible = List<List<Bool>>()
  for person, extra in solution.extra {
    row = match evidence.tree.teachers[person] {
      some(teacher) => passed_on(is_possible[teacher], extra)
      none => extra.map(cost => cost == 0)
    }

    is_possible.push(row)
  }

  Findings { solution, is_possible }
}

// Whether a pupil may have changed the line. They only do if what they're taught doesn't suit their
// branch, and they then take a wording that does.
fn may_change(may_be_taught: [Bool], extra: [Int]) -> Bool {
  require may_be_taught.size == extra.size
  claim result == has_misfit(may_be_taught, extra)

  for wording, cost in extra {
    if may_be_taught[wording] and cost > 0 { return true }
  }

  false
}

// Returns a pupil's possible wordings, given their teacher's.
fn passed_on(may_be_taught: [Bool], extra: [Int]) -> List<Bool> {
  require may_be_taught.size == extra.size
  claim is_passed_on(may_be_taught, extra, result)

  can_change = may_change(may_be_taught, extra)
  List.filled_by(extra.size, wording => {
    (may_be_taught[wording] and extra[wording] < ruled_out) or (can_change and extra[wording] == 0)
  })
}

pub fn Findings.teacher(self, person: Int) -> Int? { @solution.evidence.tree.teachers[person] }

pub spec fn may_have(solution: Solution, person: Int, wording: Int) -> Bool {
  any best: List<Int> { solution.is_best(best) and best.get(person) == wording }
}

pub fn Findings.possible_wordings(self, person: Int) -> List<Int> {
  // No best explanation's wording is left off the list, and no other is on it.
  claim every best: List<Int> {
    if @solution.is_best(best) { result.has(best[person]) }
  }

  claim every wording in result { may_have(@solution, person, wording) }
  claim result.size > 0 and result.all_distinct(wording => wording)

  proof covers_all(self)

  row = @is_possible[person]
  proof is_real(self, person)
  prove @solution.is_best(finished(@solution, []))

  var wordings = List<Int>()
  for wording, is_possible in row {
    invariant every earlier in 0..wording {
      if @is_possible[person][earlier] { wordings.has(earlier) }
    }

    invariant wordings.all_distinct(listed => listed)
      and every listed in wordings { listed < wording }

    if is_possible { wordings.push(wording) }
  }

  wordings
}

// Whether two best explanations give this person different wordings.
pub spec fn varies(solution: Solution, person: Int) -> Bool {
  any one: List<Int> {
    any other: List<Int> {
      solution.is_best(one) and solution.is_best(other) and one.get(person) != other.get(person)
    }
  }
}

pub fn Findings.is_in_doubt(self, person: Int) -> Bool {
  require 0 <= person < @is_possible.size
  claim result == not has_at_most_one(@is_possible[person])
  claim result == varies(@solution, person)

  proof covers_all(self)
  proof doubt_is_real(self, person)

  @is_possible[person].count(is_possible => is_possible) > 1
}

pub fn Findings.is_uncertain(self) -> Bool {
  // A tie is never hidden, and never made up.
  claim every one: List<Int> {
    every other: List<Int> {
      if @solution.is_best(one) and @solution.is_best(other) and one != other { result }
    }
  }

  claim result == any person in 0..@is_possible.size { varies(@solution, person) }

  for person in 0..@is_possible.size {
    if @is_in_doubt(person) { return true }
  }

  false
}

// Whether something is so in every best explanation, or only in some.
pub type Certainty = certain | possible
pub Certainty is Json

// A wording enters with someone who has it, and either heads a chain or was taught another.
pub data Entry { wording: Int, certainty: Certainty }

pub spec fn enters(solution: Solution, wordings: [Int], person: Int, wording: Int) -> Bool {
  wordings.get(person) == wording
    and taught_to(solution.evidence.tree.teachers, wordings, person) != wording
}

pub spec fn may_enter(solution: Solution, person: Int, wording: Int) -> Bool {
  any best: List<Int> {
    solution.is_best(best) and enters(solution, best, person, wording)
  }
}

pub spec fn may_not_enter(solution: Solution, person: Int, wording: Int) -> Bool {
  any best: List<Int> {
    solution.is_best(best) and not enters(solution, best, person, wording)
  }
}

// Returns the wordings that enter with this person in any best explanation.
pub fn Findings.entries(self, person: Int) -> List<Entry> {
  // Nowhere that a wording may have entered is left out.
  claim every best: List<Int> {
    if @solution.is_best(best) and enters(@solution, best, person, best[person]) {
      any entry in result { entry.wording == best[person] }
    }
  }

  // What's called certain is so in every best explanation.
  claim every best: List<Int> {
    every entry in result {
      if @solution.is_best(best) and entry.certainty is :certain {
        enters(@solution, best, person, entry.wording)
      }
    }
  }

  // Every entry is in some best explanation, and one that's only possible is missing from another.
  claim every entry in result {
    may_enter(@solution, person, entry.wording)
      and if entry.certainty is :possible { may_not_enter(@solution, person, entry.wording) }
  }

  proof covers_all(self)

  extra = @solution.extra[person]
  teacher = @teacher(person)
  if teacher is some(at) and not may_change(@is_possible[at], extra) { return [] }

  is_in_doubt = @is_in_doubt(person)
  var entries = List<Entry>()
  for wording, cost in extra {
    invariant every earlier in 0..wording {
      if extra[earlier] == 0 {
        any entry in entries { entry.wording == earlier }
      }
    }

    if cost != 0 { continue }
    proof entry_is_real(self, person, wording)
    may_be_taught = teacher is some(at) and @is_possible[at][wording]
    certainty: Certainty = if is_in_doubt or may_be_taught { :possible } else { :certain }
    entries.push(Entry { wording, certainty })
  }

  entries
}
