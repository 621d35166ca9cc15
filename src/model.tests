// A slow model of a line's explanations, which tries every way of giving people wordings.
import random
import ./parsimony { Evidence }
import ./tree

pub fn evidence(teachers: [Int?], recorded: [Int?], wording_count: Size) -> Evidence {
  links = Map.of_pairs(List.filled_by(teachers.size, person => (person, teachers[person])))
  (arranged, ids) = tree.arrange(links) else panic("these tests have no circles")
  Evidence { tree: arranged, wording_count, recorded: ids.map(id => recorded[id]) }
}

pub fn changes(line: Evidence, wordings: [Int]) -> Int {
  var count = 0
  for person, teacher in line.tree.teachers {
    if teacher is some(at) and wordings[at] != wordings[person] { count += 1 }
  }

  count
}

pub fn best_explanations(line: Evidence) -> List<List<Int>> {
  var all: List<List<Int>> = [[]]
  for recorded in line.recorded {
    var longer = List<List<Int>>()
    for start in all {
      for wording in 0..line.wording_count {
        if recorded is none or recorded == wording { longer.push(start + [wording]) }
      }
    }

    all = longer
  }

  fewest = all.map(wordings => changes(line, wordings)).min()
  all.filter(wordings => changes(line, wordings) == fewest)
}

// Takes the next digit of a mixed-radix number, whose highest value stands for none.
fn next_digit(edit code: Int, values: Int) -> Int? {
  digit = code % (values + 1)
  code /= values + 1
  if digit == values { none } else { digit }
}

// Calls `check` on every forest of four people, with every way of recording three wordings.
pub fn each_small_line(check: fn(Evidence)) {
  for number in 0..4 * 3 * 2 * 4.pow(4) {
    var code = number, teachers = List<Int?>(), recorded = List<Int?>()
    for person in 0..4 {
      teachers.push(next_digit(edit code, person))
      recorded.push(next_digit(edit code, 3))
    }

    check(evidence(teachers, recorded, 3))
  }
}

// Calls `check` on trees of up to 14 people. Most of the recorded ones taught nobody, since that's
// what leaves room for ties.
pub fn each_larger_line(check: fn(Evidence)) {
  var rng = random.new(1)
  for _ in 0..1500 {
    (inner, leaves, wording_count) = (2 + rng.below(4), 3 + rng.below(7), 2 + rng.below(3))
    var teachers: List<Int?> = [none], recorded: List<Int?> = [none]
    for person in 1..inner + leaves {
      teachers.push(rng.below(min(person, inner)))
      is_recorded = (rng.below(8) == 0) == (person < inner)
      recorded.push(if is_recorded { rng.below(wording_count) } else { none })
    }

    check(evidence(teachers, recorded, wording_count))
  }
}
