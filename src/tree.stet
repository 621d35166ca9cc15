// A poem's teaching tree. Its people are numbered from 0, with each teacher before their pupils, so
// one pass forward goes down the tree and one pass back goes up it. Someone with no known teacher
// is the head of a chain, and there may be several.

pub type Tree { pub readonly teachers: List<Int?> }
  // Going from pupil to teacher always lowers the number, so it never leads back to the start.
  claim teachers_come_first(@teachers)

pub spec fn teachers_come_first(teachers: [Int?]) -> Bool {
  every person, teacher in teachers {
    if teacher is some(earlier) { 0 <= earlier < person }
  }
}

pub fn Tree.size(self) -> Size { @teachers.size }

pub fn Tree.chain_count(self) -> Int { @teachers.count(teacher => teacher is none) }

// Whether everyone in the tree is there once, and under the teacher that they were given.
spec fn is_faithful(teachers: [Int?], ids: [Int], teacher_ids: Map<Int, Int?>) -> Bool {
  teachers.size == ids.size
    and teachers_come_first(teachers)
    and ids.all_distinct(id => id)
    and every person, id in ids {
      teacher_ids.get(id) == some(teachers[person].map(teacher => ids[teacher]))
    }
}

// Whether these are some of a teacher's pupils, and none of them is in `ids` yet.
spec fn are_waiting(
  pupils: [Int],
  teacher_id: Int,
  ids: [Int],
  teacher_ids: Map<Int, Int?>,
) -> Bool {
  pupils.all_distinct(id => id) and every id in pupils {
    teacher_ids.get(id) == some(some(teacher_id)) and not ids.has(id)
  }
}

// Takes each person's id and their teacher's. Returns their tree, and the id of each person in it.
// Returns none if someone can't be traced to the head of a chain.
pub fn arrange(teacher_ids: Map<Int, Int?>) -> (Tree, List<Int>)? {
  claim if result is some((tree, ids)) {
    is_faithful(tree.teachers, ids, teacher_ids) and every id, _ in teacher_ids { ids.has(id) }
  }

  var pupil_ids = Map<Int, List<Int>>()
  var ids = List<Int>(), teachers = List<Int?>()
  for id, teacher_id in teacher_ids {
    invariant is_faithful(teachers, ids, teacher_ids)
    invariant every placed in ids { not _rest.has(placed) }
    invariant every key, pupils in pupil_ids {
      are_waiting(pupils, key, ids, teacher_ids) and every pupil in pupils { not _rest.has(pupil) }
    }

    if teacher_id is some(known) {
      pupil_ids.get_or_insert(known, []).push(id)
    } else {
      ids.push(id)
      teachers.push(none)
    }
  }

  var teacher = 0
  while teacher < ids.size {
    invariant is_faithful(teachers, ids, teacher_ids)
    invariant every key, pupils in pupil_ids { are_waiting(pupils, key, ids, teacher_ids) }

    taught = pupil_ids.swap_remove(ids[teacher]) else []
    for at, id in taught {
      invariant is_faithful(teachers, ids, teacher_ids) and 0 <= teacher < ids.size
      invariant not pupil_ids.has(ids[teacher])
      invariant are_waiting(taught[at..], ids[teacher], ids, teacher_ids)
      invariant every key, pupils in pupil_ids { are_waiting(pupils, key, ids, teacher_ids) }

      ids.push(id)
      teachers.push(teacher)
    }

    teacher += 1
  }

  if ids.size != teacher_ids.size { return none }
  proof pigeonhole(ids, id => id, teacher_ids.keys())
  (Tree { teachers }, ids)
}

// Returns the head of each person's chain.
pub fn Tree.heads(self) -> List<Int> {
  var heads = List<Int>()
  for person, teacher in @teachers {
    heads.push(if teacher is some(at) { heads[at] } else { person })
  }

  heads
}
