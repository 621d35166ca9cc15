// Why nothing is called possible unless it is. For each possible wording, this builds a best
// explanation that has it, since any start that's made of choices can be finished.
part of uncertainty

// Gives a wording to everyone after the people in `start`.
pub spec fn finished(solution: Solution, start: [Int]) -> [Int] {
  require solution.is_start(start)
  decreases solution.extra.size - start.size
  claim solution.is_start(result) and result.size == solution.extra.size
  claim start.is_prefix_of(result)

  if start.size == solution.extra.size { return start }
  extra = solution.extra[start.size]
  suited = extra.find(0) else 0
  taught = solution.evidence.tree.teachers[start.size].map(teacher => start[teacher]) else suited
  finished(solution, start + [if extra[taught] == 0 { taught } else { suited }])
}

// Keeps a best explanation as far as this person, and makes another choice for them.
spec fn turned(solution: Solution, best: [Int], person: Int, wording: Int) -> [Int] {
  require solution.is_best(best), 0 <= person < best.size
  require allows(
    solution.extra[person],
    taught_to(solution.evidence.tree.teachers, best, person),
    wording,
  )
  claim solution.is_best(result) and result[person] == wording
  claim every earlier in 0..person { result[earlier] == best[earlier] }

  finished(solution, best[..person] + [wording])
}

// Returns a possible wording of the teacher's that doesn't suit the pupil's branch.
spec fn misfit(may_be_taught: [Bool], extra: [Int]) -> Int {
  require may_be_taught.size == extra.size, has_misfit(may_be_taught, extra)
  claim 0 <= result < extra.size and may_be_taught[result] and extra[result] > 0

  range_list(0, extra.size).first_where(wording => may_be_taught[wording] and extra[wording] > 0)
    else 0
}

// Returns a best explanation that gives this person this wording.
spec fn example(found: Findings, person: Int, wording: Int) -> [Int] {
  require 0 <= person < found.is_possible.size, 0 <= wording < found.is_possible[person].size
  require found.is_possible[person][wording]
  decreases person
  claim found.solution.is_best(result) and result[person] == wording

  solution = found.solution
  teacher = solution.evidence.tree.teachers[person]
    else return turned(solution, finished(solution, []), person, wording)
  extra = solution.extra[person]
  is_kept = found.is_possible[teacher][wording] and extra[wording] < ruled_out
  taught = if is_kept { wording } else { misfit(found.is_possible[teacher], extra) }
  turned(solution, example(found, teacher, taught), person, wording)
}

proof fn is_real(found: Findings, person: Int) {
  require 0 <= person < found.is_possible.size
  claim every wording, is_possible in found.is_possible[person] {
    if is_possible { may_have(found.solution, person, wording) }
  } by {
    if is_possible { prove example(found, person, wording)[person] == wording }
  }
}

proof fn doubt_is_real(found: Findings, person: Int) {
  require 0 <= person < found.is_possible.size
  claim if not has_at_most_one(found.is_possible[person]) { varies(found.solution, person) }

  row = found.is_possible[person]
  prove every one in 0..row.size {
    every other in 0..row.size {
      if row[one] and row[other] and one != other { varies(found.solution, person) }
    }
  } by {
    if row[one] and row[other] and one != other {
      prove example(found, person, one)[person] != example(found, person, other)[person]
    }
  }
}

proof fn entry_is_real(found: Findings, person: Int, wording: Int) {
  require 0 <= person < found.is_possible.size, 0 <= wording < found.solution.extra[person].size
  require found.solution.extra[person][wording] == 0
  require if found.solution.evidence.tree.teachers[person] is some(teacher) {
    has_misfit(found.is_possible[teacher], found.solution.extra[person])
  }

  claim may_enter(found.solution, person, wording)
  claim if not has_at_most_one(found.is_possible[person]) {
    may_not_enter(found.solution, person, wording)
  }

  claim if found.solution.evidence.tree.teachers[person] is some(teacher)
      and found.is_possible[teacher][wording] {
    may_not_enter(found.solution, person, wording)
  }

  solution = found.solution
  doubt_is_real(found, person)
  if solution.evidence.tree.teachers[person] is some(teacher) {
    taught = misfit(found.is_possible[teacher], solution.extra[person])
    changed = turned(solution, example(found, teacher, taught), person, wording)
    prove enters(solution, changed, person, wording)
    if found.is_possible[teacher][wording] {
      prove not enters(solution, example(found, teacher, wording), person, wording)
    }
  } else {
    prove enters(solution, example(found, person, wording), person, wording)
  }
}
