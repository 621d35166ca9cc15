// A slow model of a line's explanations, which tries every way of giving people wordings, and
// one of which texts are one wording, which tries every step.
import random
import ./matching { Habit }
import ./parsimony { Evidence }
import ./readings { Reading, Spelled }
import ./tree

pub fn evidence(teachers: [Int?], recorded: [Int?], wording_count: Size) -> Evidence {
  links = Map.of_pairs(List.filled_by(teachers.size, person => (person, teachers[person])))
  (arranged, ids) = tree.arrange(links) else panic("these tests have no circles")
  Evidence { tree: arranged, wording_count, recorded: ids.map(id => recorded[id]) }
}

pub fn changes(line: Evidence, wordings: [Int]) -> Int {
  var count = 0
  for person, teacher in line.tree.teachers {
    if teacher is some(at) and wordings[at] != wordings[person] { count += 1 }
  }

  count
}

pub fn best_explanations(line: Evidence) -> List<List<Int>> {
  var all: List<List<Int>> = [[]]
  for recorded in line.recorded {
    var longer = List<List<Int>>()
    for start in all {
      for wording in 0..line.wording_count {
        if recorded is none or recorded == wording { longer.push(start + [wording]) }
      }
    }

    all = longer
  }

  fewest = all.map(wordings => changes(line, wordings)).min()
  all.filter(wordings => changes(line, wordings) == fewest)
}

// Takes the next digit of a mixed-radix number, whose highest value stands for none.
fn next_digit(edit code: Int, values: Int) -> Int? {
  digit = code % (values + 1)
  code /= values + 1
  if digit == values { none } else { digit }
}

// Calls `check` on every forest of four people, with every way of recording three wordings.
pub fn each_small_line(check: fn(Evidence)) {
  for number in 0..4 * 3 * 2 * 4.pow(4) {
    var code = number, teachers = List<Int?>(), recorded = List<Int?>()
    for person in 0..4 {
      teachers.push(next_digit(edit code, person))
      recorded.push(next_digit(edit code, 3))
    }

    check(evidence(teachers, recorded, 3))
  }
}

// Calls `check` on trees of up to 14 people. Most of the recorded ones taught nobody, since that's
// what leaves room for ties.
pub fn each_larger_line(check: fn(Evidence)) {
  var rng = random.new(1)
  for _ in 0..1500 {
    (inner, leaves, wording_count) = (2 + rng.below(4), 3 + rng.below(7), 2 + rng.below(3))
    var teachers: List<Int?> = [none], recorded: List<Int?> = [none]
    for person in 1..inner + leaves {
      teachers.push(rng.below(min(person, inner)))
      is_recorded = (rng.below(8) == 0) == (person < inner)
      recorded.push(if is_recorded { rng.below(wording_count) } else { none })
    }

    check(evidence(teachers, recorded, wording_count))
  }
}

pub fn evened_out(text: Str, ignore: [Habit]) -> Text {
  var even = copy text
  for habit in ignore {
    (these, become) = match habit {
      :case => ("ABCDEFGHIJKLMNOPQRSTUVWXYZ", "abcdefghijklmnopqrstuvwxyz")
      :apostrophes => ("‘’ʼ`", "''''")
      :punctuation => (`.,;:!?-"“”`, "")
      :spaces => (" \t\u{a0}", "")
    }

    for at, c in these.char_list() {
      even = even.replace("{c}", if become.is_empty() { "" } else { become[at..at + 1] })
    }
  }

  even
}

// Returns every text that a series of steps leads to from `start`.
fn reached(start: Str, texts: [Text], ignore: [Habit], groups: [List<Text>]) -> List<Text> {
  var found: List<Text> = [start], next = 0
  while next < found.size {
    one = found[next]
    for other in texts {
      if evened_out(one, ignore) == evened_out(other, ignore)
          or groups.any(group => group.has(one) and group.has(other)) {
        found.push_unique(other)
      }
    }

    next += 1
  }

  found
}

// A wording's id here is the place of its first reading.
pub fn compared(same_line: [Spelled], ignore: [Habit], groups: [List<Text>]) -> List<Reading> {
  from same_line

  texts = same_line.filter_map(one => one.text) + groups.flat_map(group => group)
  same_line.map(one => Reading {
    line: one.line,
    reciter_id: one.reciter_id,
    recording_id: one.recording_id,
    position: one.position,
    text: one.text,
    wording: if one.text is some(text) {
      joined = reached(text, texts, ignore, groups)
      same_line.find_where(other => other.text is some(other_text) and joined.has(other_text))
    } else {
      none
    },
  })
}

pub fn random_habits(edit rng: random.Rng) -> List<Habit> {
  var habits = Habit.all.filter(_ => rng.below(2) == 0)
  rng.shuffle(edit habits)
  habits
}

// Puts some of the texts into groups of two or three.
pub fn random_groups(edit rng: random.Rng, texts: [Text]) -> List<List<Text>> {
  var left = Set.of(texts).keys(), groups = List<List<Text>>()
  rng.shuffle(edit left)
  while left.size >= 2 and rng.below(5) != 0 {
    groups.push(left.split_off(left.size - min(2 + rng.below(2), left.size)))
  }

  groups
}
