// A poem's teaching tree. Its people are numbered from 0, with each teacher before their pupils, so
// one pass forward goes down the tree and one pass back goes up it. Someone with no known teacher
// is the head of a chain, and there may be several.

pub type Tree { pub readonly teachers: List<Int?> }
  // Going from pupil to teacher always lowers the number, so it never leads back to the start.
  claim teachers_come_first(@teachers)

pub spec fn teachers_come_first(teachers: [Int?]) -> Bool {
  every person, teacher in teachers {
    if teacher is some(earlier) { 0 <= earlier < person }
  }
}

pub fn Tree.size(self) -> Size { @teachers.size }

pub fn Tree.chain_count(self) -> Int { @teachers.count(teacher => teacher is none) }

// Takes each person's id and their teacher's. Returns their tree, and the id of each person in it.
// Returns none if someone can't be traced to the head of a chain.
pub fn arrange(teacher_ids: Map<Int, Int?>) -> (Tree, List<Int>)? {
  var pupil_ids = Map<Int, List<Int>>()
  var ids = List<Int>(), teachers = List<Int?>()
  for id, teacher_id in teacher_ids {
    invariant teachers_come_first(teachers) and teachers.size == ids.size

    if teacher_id is some(known) {
      pupil_ids.get_or_insert(known, []).push(id)
    } else {
      ids.push(id)
      teachers.push(none)
    }
  }

  var teacher = 0
  while teacher < ids.size {
    invariant teachers_come_first(teachers) and teachers.size == ids.size

    for id in pupil_ids.swap_remove(ids[teacher]) else [] {
      ids.push(id)
      teachers.push(teacher)
    }

    teacher += 1
  }

  if ids.size != teacher_ids.size { return none }
  (Tree { teachers }, ids)
}

// Returns the head of each person's chain.
pub fn Tree.heads(self) -> List<Int> {
  var heads = List<Int>()
  for person, teacher in @teachers {
    heads.push(if teacher is some(at) { heads[at] } else { person })
  }

  heads
}
