// What a line's best explanations agree on, and what they leave open. There may be far too many to
// list, so this works it out in one pass down the tree.
import json { Json }
import ./parsimony { Evidence, Solution, ruled_out }

// `is_possible[person][wording]` says whether any best explanation gives them that wording.
pub type Findings { pub readonly solution: Solution, pub readonly is_possible: List<List<Bool>> }

pub fn findings(evidence: Evidence) -> Findings {
  solution = parsimony.solve(evidence)
  var is_possible = List<List<Bool>>()
  for person, extra in solution.extra {
    row = match evidence.tree.teachers[person] {
      some(teacher) => passed_on(is_possible[teacher], extra)
      none => extra.map(cost => cost == 0)
    }

    is_possible.push(row)
  }

  Findings { solution, is_possible }
}

// Whether a pupil may have changed the line. They only do if what they're taught doesn't suit their
// branch, and they then take a wording that does.
fn may_change(may_be_taught: [Bool], extra: [Int]) -> Bool {
  for wording, cost in extra {
    if may_be_taught[wording] and cost > 0 { return true }
  }

  false
}

// Returns a pupil's possible wordings, given their teacher's.
fn passed_on(may_be_taught: [Bool], extra: [Int]) -> List<Bool> {
  can_change = may_change(may_be_taught, extra)
  List.filled_by(extra.size, wording => {
    (may_be_taught[wording] and extra[wording] < ruled_out) or (can_change and extra[wording] == 0)
  })
}

pub fn Findings.teacher(self, person: Int) -> Int? { @solution.evidence.tree.teachers[person] }

pub fn Findings.possible_wordings(self, person: Int) -> List<Int> {
  var wordings = List<Int>()
  for wording, is_possible in @is_possible[person] {
    if is_possible { wordings.push(wording) }
  }

  wordings
}

pub fn Findings.is_in_doubt(self, person: Int) -> Bool {
  @is_possible[person].count(is_possible => is_possible) > 1
}

pub fn Findings.is_uncertain(self) -> Bool {
  for person in 0..@is_possible.size {
    if @is_in_doubt(person) { return true }
  }

  false
}

// Whether something is so in every best explanation, or only in some.
pub type Certainty = certain | possible
pub Certainty is Json

// A wording enters with someone who has it, and either heads a chain or was taught another.
pub data Entry { wording: Int, certainty: Certainty }

// Returns the wordings that enter with this person in any best explanation.
pub fn Findings.entries(self, person: Int) -> List<Entry> {
  extra = @solution.extra[person]
  teacher = @teacher(person)
  if teacher is some(at) and not may_change(@is_possible[at], extra) { return [] }

  is_in_doubt = @is_in_doubt(person)
  var entries = List<Entry>()
  for wording, cost in extra {
    if cost != 0 { continue }
    may_be_taught = teacher is some(at) and @is_possible[at][wording]
    certainty: Certainty = if is_in_doubt or may_be_taught { :possible } else { :certain }
    entries.push(Entry { wording, certainty })
  }

  entries
}
