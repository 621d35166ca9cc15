// Finds the fewest changes that explain one line, by Hartigan's method for small parsimony.
//
// The line's wordings are numbered from 0. An explanation gives everyone in the tree a wording, and
// agrees with every recording. A change is a pupil whose wording isn't their teacher's. A best
// explanation is one with the fewest changes.
part proofs/parsimony, proofs/listing

import ./tree { Tree, teachers_come_first }

// `recorded` has the wording of each person who was recorded. Wordings that nobody recorded needn't
// be counted: if a chain has any recording, giving someone in it such a wording wastes a change.
pub data Evidence { tree: Tree, wording_count: Size, recorded: List<Int?> }
  where wording_count > 0 and recorded.size == tree.teachers.size and every known in recorded {
    if known is some(wording) { 0 <= wording < wording_count }
  }

pub spec fn is_explanation(evidence: Evidence, wordings: [Int]) -> Bool {
  wordings.size == evidence.recorded.size and every person, wording in wordings {
    0 <= wording < evidence.wording_count
      and if evidence.recorded[person] is some(known) { wording == known }
  }
}

// Returns the wording of a person's teacher, if they have one.
pub spec fn taught_to(teachers: [Int?], wordings: [Int], person: Int) -> Int? {
  teacher = try try teachers.get(person)
  wordings.get(teacher)
}

// Counts the changes at the people from `first` on.
pub spec fn changes(teachers: [Int?], wordings: [Int], first: Int) -> Int {
  decreases wordings.size - first

  if not (0 <= first < wordings.size) { return 0 }
  is_change = taught_to(teachers, wordings, first) is some(taught) and taught != wordings[first]
  changes(teachers, wordings, first + 1) + if is_change { 1 } else { 0 }
}

// A person's branch is them and everyone who has the poem through them. `extra[person][wording]` is
// how many more changes that branch needs if they have that wording, than if they have one that
// suits it best.
pub type Solution {
  pub readonly evidence: Evidence,
  pub readonly fewest_changes: Int,
  pub readonly extra: List<List<Int>>,
}
  claim @extra.size == @evidence.recorded.size
  claim every person, row in @extra {
    is_row(row, @evidence.wording_count, @evidence.recorded[person])
  }

  // No explanation has fewer changes, and the best are just those that `is_choice` allows.
  claim every wordings: List<Int> {
    if is_explanation(@evidence, wordings) {
      changes(@evidence.tree.teachers, wordings, 0) >= @fewest_changes
        and (changes(@evidence.tree.teachers, wordings, 0) == @fewest_changes)
          == are_choices(@evidence.tree.teachers, @extra, wordings, 0)
    }
  }

pub spec fn Solution.is_best(self, wordings: [Int]) -> Bool {
  is_explanation(@evidence, wordings)
    and changes(@evidence.tree.teachers, wordings, 0) == @fewest_changes
}

// One change always gets from a teacher's wording to one that suits the branch, so no best
// explanation pays this much. It's the price of a wording that contradicts a recording.
pub const ruled_out = 2

// Takes the number of a person's pupils that each wording suits. Returns the most that the person
// can suit, and their row of `extra`.
fn weigh(votes: [Int], recorded: Int?) -> (Int, List<Int>) {
  claim is_row(result.1, votes.size, recorded)
  claim every wording, cost in result.1 {
    if recorded is none or recorded == wording { cost == result.0 - votes[wording] }
  }

  if recorded is some(known) {
    row = List.filled_by(votes.size, wording => if wording == known { 0 } else { ruled_out })
    prove if 0 <= known < row.size { row[known] == 0 }
    return (votes[known], row)
  }

  most = votes.max() else panic("a line has at least one wording")
  (most, votes.map(count => most - count))
}

pub fn solve(evidence: Evidence) -> Solution {
  claim result.evidence == evidence

  size = evidence.tree.size()
  var votes = List.filled(size, List.filled(evidence.wording_count, 0))
  var extra = List.filled(size, List<Int>())

  // Each link is a change, apart from those whose pupil is suited by their teacher's wording.
  var fewest_changes = 0
  for person in reverse 0..size {
    invariant is_shaped(evidence, votes, extra, person)

    // This is the heart of the proof, which proofs/parsimony.stet explains.
    invariant every wordings: List<Int> {
      if is_explanation(evidence, wordings) {
        is_accounted(evidence.tree.teachers, votes, extra, fewest_changes, wordings, person)
      }
    }

    spec before = Pass { votes, extra, fewest_changes }
    (suited, row) = weigh(votes[person], evidence.recorded[person])
    fewest_changes -= suited
    if evidence.tree.teachers[person] is some(teacher) {
      fewest_changes += 1
      add_votes(edit votes[teacher], row)
    }

    extra[person] = row
    proof step(evidence, before, Pass { votes, extra, fewest_changes }, person, suited)
  }

  Solution { evidence, fewest_changes, extra }
}

fn add_votes(edit votes: List<Int>, extra: [Int]) {
  require votes.size == extra.size
  claim has_votes_added(old votes, extra, votes)

  for wording in 0..votes.size {
    if extra[wording] == 0 { votes[wording] += 1 }
  }
}

// Whether a best explanation can give a person this wording, if it gives their teacher `taught`.
fn is_choice(extra: [Int], taught: Int?, wording: Int) -> Bool {
  claim result == allows(extra, taught, wording)

  from = taught else return extra[wording] == 0
  if wording == from { extra[wording] < ruled_out } else { extra[wording] == 0 and extra[from] > 0 }
}

// Returns the next person's first choice from `start` on, given the wordings of those before them.
fn Solution.next_choice(self, chosen: [Int], start: Int) -> Int? {
  claim if result is some(wording) and @is_start(chosen) { @is_start(chosen + [wording]) }
  claim if result is some(wording) { wording >= start }
  claim every best: List<Int> {
    if @is_best(best)
        and chosen.size < best.size
        and chosen.is_prefix_of(best)
        and best[chosen.size] >= start {
      result is some(wording) and wording <= best[chosen.size]
    }
  }

  person = chosen.size
  taught = @evidence.tree.teachers[person].map(teacher => chosen[teacher])
  for wording in start..@evidence.wording_count {
    if is_choice(@extra[person], taught, wording) { return wording }
  }

  none
}

// Gives everyone who's left their first choice.
fn Solution.complete(self, edit chosen: List<Int>) {
  proved require @is_start(chosen)
  claim @is_start(chosen) and chosen.size == @extra.size
  claim (old chosen).is_prefix_of(chosen)
  claim every best: List<Int> {
    if @is_best(best) and is_before(best, chosen) { is_before(best, old chosen) }
  }

  while chosen.size < @evidence.tree.size() {
    // Taking the first choice steps over no best explanation.
    invariant every best: List<Int> {
      if @is_best(best) and is_before(best, chosen) { is_before(best, old chosen) }
    }

    chosen.push(@next_choice(chosen, 0) else panic("there's a choice for anything that's taught"))
  }
}

// Takes choices off the end until one can be made differently. Returns false if none can.
fn Solution.advance(self, edit chosen: List<Int>) -> Bool {
  proved require @is_start(chosen)
  claim @is_start(chosen)
  claim if result { is_before(old chosen, chosen) }
  claim every best: List<Int> {
    if @is_best(best) and is_before(old chosen, best) { result and not is_before(best, chosen) }
  }

  while chosen.pop() is some(last) {
    invariant every best: List<Int> {
      if @is_best(best) and is_before(old chosen, best) { is_before(chosen, best) }
    }

    if @next_choice(chosen, last + 1) is some(next) {
      chosen.push(next)
      return true
    }
  }

  false
}

// Returns the first `limit` best explanations. There can be exponentially many.
pub fn Solution.explanations(self, limit: Size) -> List<List<Int>> {
  claim every wordings in result { @is_best(wordings) }
  claim result.is_empty() == (limit == 0) and result.size <= limit

  // None is listed twice, and none is left out unless the list is full.
  claim result.all_distinct(wordings => wordings)
  claim every best: List<Int> {
    if @is_best(best) and result.size < limit { result.has(best) }
  }

  var found = List<List<Int>>(), chosen = List<Int>()
  while found.size < limit {
    invariant @is_start(chosen) and found.size <= limit
    invariant found.all_distinct(wordings => wordings)
    invariant every wordings in found { @is_best(wordings) and is_before(wordings, chosen) }
    invariant every best: List<Int> {
      if @is_best(best) and is_before(best, chosen) { found.has(best) }
    }

    @complete(edit chosen)
    found.push(chosen)
    if not @advance(edit chosen) { break }
  }

  found
}
