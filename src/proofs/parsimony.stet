// Why `solve` is right. Take any explanation. At each point of the pass, its changes among the
// people who are done exceed the running count by some amount, once it's credited with the votes
// that it will collect from them. That excess never falls, and stays 0 just as long as it makes
// choices.
part of parsimony

pub spec fn is_row(extra: [Int], wording_count: Int, recorded: Int?) -> Bool {
  extra.size == wording_count and extra.has(0) and every wording, cost in extra {
    cost >= 0 and if recorded is some(known) and known != wording { cost >= ruled_out }
  }
}

pub spec fn allows(extra: [Int], taught: Int?, wording: Int) -> Bool {
  if not (0 <= wording < extra.size) { return false }
  from = taught else return extra[wording] == 0
  if wording == from { return extra[wording] < ruled_out }
  extra[wording] == 0 and 0 <= from < extra.size and extra[from] > 0
}

pub spec fn are_choices(teachers: [Int?], extra: [List<Int>], wordings: [Int], first: Int) -> Bool {
  every person in 0..wordings.size {
    if person >= first {
      person < extra.size
        and allows(extra[person], taught_to(teachers, wordings, person), wordings[person])
    }
  }
}

spec fn has_votes_added(before: [Int], extra: [Int], after: [Int]) -> Bool {
  after.size == before.size and extra.size == before.size and every wording in 0..after.size {
    after[wording] == before[wording] + if extra[wording] == 0 { 1 } else { 0 }
  }
}

spec fn vote(votes: [List<Int>], wordings: [Int], person: Int) -> Int {
  if 0 <= person < votes.size
      and person < wordings.size
      and 0 <= wordings[person] < votes[person].size {
    votes[person][wordings[person]]
  } else {
    0
  }
}

// Adds up the votes for the wordings of the first `count` people.
spec fn support(votes: [List<Int>], wordings: [Int], count: Int) -> Int {
  if count <= 0 {
    0
  } else {
    support(votes, wordings, count - 1) + vote(votes, wordings, count - 1)
  }
}

proof fn support_moves(
  before: [List<Int>],
  after: [List<Int>],
  wordings: [Int],
  count: Int,
  at: Int,
) {
  require at >= 0
  require every person in 0..count {
    if person != at {
      vote(after, wordings, person) == vote(before, wordings, person)
    }
  }

  claim support(after, wordings, count)
    == support(before, wordings, count)
      + if at < count { vote(after, wordings, at) - vote(before, wordings, at) } else { 0 }

  if count > 0 { support_moves(before, after, wordings, count - 1, at) }
}

// The variables of `solve`.
data Pass { votes: List<List<Int>>, extra: List<List<Int>>, fewest_changes: Int }

spec fn is_shaped(evidence: Evidence, votes: [List<Int>], extra: [List<Int>], done: Int) -> Bool {
  votes.size == evidence.recorded.size
    and extra.size == votes.size
    and (every row in votes { row.size == evidence.wording_count })
    and every person, row in extra {
      if person >= done {
        is_row(row, evidence.wording_count, evidence.recorded[person])
      }
    }
}

spec fn is_accounted(
  teachers: [Int?],
  votes: [List<Int>],
  extra: [List<Int>],
  fewest: Int,
  wordings: [Int],
  done: Int,
) -> Bool {
  excess = changes(teachers, wordings, done) + support(votes, wordings, done) - fewest
  excess >= 0 and (excess == 0) == are_choices(teachers, extra, wordings, done)
}

// What one turn of the loop in `solve` does.
spec fn is_step(evidence: Evidence, before: Pass, after: Pass, person: Int, suited: Int) -> Bool {
  if not (0 <= person < evidence.recorded.size) { return false }
  if not is_shaped(evidence, before.votes, before.extra, person + 1) { return false }
  if not is_shaped(evidence, after.votes, after.extra, person) { return false }
  teacher = evidence.tree.teachers[person]
  recorded = evidence.recorded[person]
  after.fewest_changes == before.fewest_changes - suited + (if teacher is none { 0 } else { 1 })
    and (every other in 0..after.extra.size {
      if other != person { after.extra[other] == before.extra[other] }
    })
    and (every other in 0..after.votes.size {
      if teacher == other {
        has_votes_added(before.votes[other], after.extra[person], after.votes[other])
      } else {
        after.votes[other] == before.votes[other]
      }
    })
    and every wording, cost in after.extra[person] {
      if recorded is none or recorded == wording { cost == suited - before.votes[person][wording] }
    }
}

proof fn step_for(
  evidence: Evidence,
  before: Pass,
  after: Pass,
  person: Int,
  suited: Int,
  wordings: [Int],
) {
  require is_step(evidence, before, after, person, suited), is_explanation(evidence, wordings)
  require is_accounted(
    evidence.tree.teachers,
    before.votes,
    before.extra,
    before.fewest_changes,
    wordings,
    person + 1,
  )
  claim is_accounted(
    evidence.tree.teachers, after.votes, after.extra, after.fewest_changes, wordings, person,
  )

  teachers = evidence.tree.teachers
  support_moves(before.votes, after.votes, wordings, person, teachers[person] else person)
}

proof fn step(evidence: Evidence, before: Pass, after: Pass, person: Int, suited: Int) {
  require is_step(evidence, before, after, person, suited)
  require every wordings: List<Int> {
    if is_explanation(evidence, wordings) {
      is_accounted(
        evidence.tree.teachers,
        before.votes,
        before.extra,
        before.fewest_changes,
        wordings,
        person + 1,
      )
    }
  }

  claim every wordings: List<Int> {
    if is_explanation(evidence, wordings) {
      is_accounted(
        evidence.tree.teachers, after.votes, after.extra, after.fewest_changes, wordings, person,
      )
    }
  } by {
    if is_explanation(evidence, wordings) {
      step_for(evidence, before, after, person, suited, wordings)
    }
  }
}

// Whether these wordings of the first few people are all choices.
pub spec fn Solution.is_start(self, chosen: [Int]) -> Bool {
  chosen.size <= @extra.size and are_choices(@evidence.tree.teachers, @extra, chosen, 0)
}
