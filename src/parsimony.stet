// Finds the fewest changes that explain one line, by Hartigan's method for small parsimony.
//
// The line's wordings are numbered from 0. An explanation gives everyone in the tree a wording, and
// agrees with every recording. A change is a pupil whose wording isn't their teacher's. A best
// explanation is one with the fewest changes.
import ./tree { Tree }

// `recorded` has the wording of each person who was recorded. Wordings that nobody recorded needn't
// be counted: if a chain has any recording, giving someone in it such a wording wastes a change.
pub data Evidence { tree: Tree, wording_count: Size, recorded: List<Int?> }
  where wording_count > 0 and recorded.size == tree.teachers.size and every known in recorded {
    if known is some(wording) { 0 <= wording < wording_count }
  }

// A person's branch is them and everyone who has the poem through them. `extra[person][wording]` is
// how many more changes that branch needs if they have that wording, than if they have one that
// suits it best.
pub type Solution {
  pub readonly evidence: Evidence,
  pub readonly fewest_changes: Int,
  pub readonly extra: List<List<Int>>,
}

// One change always gets from a teacher's wording to one that suits the branch, so no best
// explanation pays this much. It's the price of a wording that contradicts a recording.
pub const ruled_out = 2

// Takes the number of a person's pupils that each wording suits. Returns the most that the person
// can suit, and their row of `extra`.
fn weigh(votes: [Int], recorded: Int?) -> (Int, List<Int>) {
  if recorded is some(known) {
    row = List.filled_by(votes.size, wording => if wording == known { 0 } else { ruled_out })
    return (votes[known], row)
  }

  most = votes.max() else panic("a line has at least one wording")
  (most, votes.map(count => most - count))
}

pub fn solve(evidence: Evidence) -> Solution {
  size = evidence.tree.size()
  var votes = List.filled(size, List.filled(evidence.wording_count, 0))
  var extra = List.filled(size, List<Int>())

  // Each link is a change, apart from those whose pupil is suited by their teacher's wording.
  var fewest_changes = 0
  for person in reverse 0..size {
    (suited, row) = weigh(votes[person], evidence.recorded[person])
    fewest_changes -= suited
    if evidence.tree.teachers[person] is some(teacher) {
      fewest_changes += 1
      add_votes(edit votes[teacher], row)
    }

    extra[person] = row
  }

  Solution { evidence, fewest_changes, extra }
}

fn add_votes(edit votes: List<Int>, extra: [Int]) {
  for wording in 0..votes.size {
    if extra[wording] == 0 { votes[wording] += 1 }
  }
}

// Whether a best explanation can give a person this wording, if it gives their teacher `taught`.
fn is_choice(extra: [Int], taught: Int?, wording: Int) -> Bool {
  from = taught else return extra[wording] == 0
  if wording == from { extra[wording] < ruled_out } else { extra[wording] == 0 and extra[from] > 0 }
}

// Returns the next person's first choice from `start` on, given the wordings of those before them.
fn Solution.next_choice(self, chosen: [Int], start: Int) -> Int? {
  person = chosen.size
  taught = @evidence.tree.teachers[person].map(teacher => chosen[teacher])
  for wording in start..@evidence.wording_count {
    if is_choice(@extra[person], taught, wording) { return wording }
  }

  none
}

fn Solution.complete(self, edit chosen: List<Int>) {
  while chosen.size < @evidence.tree.size() {
    chosen.push(@next_choice(chosen, 0) else panic("there's a choice for anything that's taught"))
  }
}

// Takes choices off the end until one can be made differently. Returns false if none can.
fn Solution.advance(self, edit chosen: List<Int>) -> Bool {
  while chosen.pop() is some(last) {
    if @next_choice(chosen, last + 1) is some(next) {
      chosen.push(next)
      return true
    }
  }

  false
}

// Returns the first `limit` best explanations. There can be exponentially many.
pub fn Solution.explanations(self, limit: Size) -> List<List<Int>> {
  var found = List<List<Int>>(), chosen = List<Int>()
  while found.size < limit {
    @complete(edit chosen)
    found.push(chosen)
    if not @advance(edit chosen) { break }
  }

  found
}
