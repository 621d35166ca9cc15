// Why no best explanation is missed. Its head's wording is possible, and a choice that follows from
// a possible wording is possible too.
part of uncertainty

spec fn has_misfit(may_be_taught: [Bool], extra: [Int]) -> Bool {
  any wording in 0..extra.size {
    wording < may_be_taught.size and may_be_taught[wording] and extra[wording] > 0
  }
}

spec fn is_passed_on(may_be_taught: [Bool], extra: [Int], row: [Bool]) -> Bool {
  may_be_taught.size == extra.size and row.size == extra.size and every wording in 0..extra.size {
    row[wording]
      == ((may_be_taught[wording] and extra[wording] < ruled_out)
        or (has_misfit(may_be_taught, extra) and extra[wording] == 0))
  }
}

spec fn are_worked_out(solution: Solution, rows: [List<Bool>]) -> Bool {
  rows.size <= solution.extra.size and every person, row in rows {
    row.size == solution.evidence.wording_count and match solution.evidence.tree.teachers[person] {
      some(teacher) => is_passed_on(rows[teacher], solution.extra[person], row)
      none => every wording in 0..row.size {
        row[wording] == (solution.extra[person][wording] == 0)
      }
    }
  }
}

proof fn covers(found: Findings, best: List<Int>, person: Int) {
  require found.solution.is_best(best), 0 <= person < best.size
  claim found.is_possible[person][best[person]]
  decreases person

  if found.solution.evidence.tree.teachers[person] is some(teacher) { covers(found, best, teacher) }
}

proof fn covers_all(found: Findings) {
  claim every best: List<Int> {
    every person in 0..best.size {
      if found.solution.is_best(best) { found.is_possible[person][best[person]] }
    }
  } by {
    if found.solution.is_best(best) { covers(found, best, person) }
  }
}

spec fn has_at_most_one(row: [Bool]) -> Bool {
  every one in 0..row.size {
    every other in 0..row.size {
      if row[one] and row[other] { one == other }
    }
  }
}
