// A poem's teaching tree. Its people are numbered from 0, with each teacher before their pupils, so
// one pass forward goes down the tree and one pass back goes up it. Someone with no known teacher
// is the head of a chain, and there may be several.

pub type Tree { pub readonly teachers: List<Int?> }
  // Going from pupil to teacher always lowers the number, so it never leads back to the start.
  claim teachers_come_first(@teachers)

pub spec fn teachers_come_first(teachers: [Int?]) -> Bool {
  every person, teacher in teachers {
    if teacher is some(earlier) { 0 <= earlier < person }
  }
}

pub fn Tree.size(self) -> Size { @teachers.size }

pub fn Tree.chain_count(self) -> Int { @teachers.count(teacher => teacher is none) }

// Whether everyone in the tree is there once, and under the teacher that they were given.
spec fn is_faithful(teachers: [Int?], ids: [Int], teacher_ids: Map<Int, Int?>) -> Bool {
  teachers.size == ids.size
    and teachers_come_first(teachers)
    and ids.all_distinct(id => id)
    and every person, id in ids {
      teacher_ids.get(id) == some(teachers[person].map(teacher => ids[teacher]))
    }
}

// Whether these are some of a teacher's pupils, and none of them is in `ids` yet.
spec fn are_waiting(
  pupils: [Int],
  teacher_id: Int,
  ids: [Int],
  teacher_ids: Map<Int, Int?>,
) -> Bool {
  pupils.all_distinct(id => id) and every id in pupils {
    teacher_ids.get(id) == some(some(teacher_id)) and not ids.has(id)
  }
}

// Takes each person's id and their teacher's. Returns their tree, and the id of each person in it.
// Returns none if someone can't be traced to the head of a chain.
pub fn arrange(teacher_ids: Map<Int, Int?>) -> (Tree, List<Int>)? {
  claim if result is some((tree, ids)) {
    is_faithful(tree.teachers, ids, teacher_ids) and every id, _ in teacher_ids { ids.has(id) }
  }

  var pupil_ids = Map<Int, List<Int>>()
  var ids = List<Int>(), teachers = List<Int?>()
  for id, teacher_id in teacher_ids {
    invariant is_faithful(teachers, ids, teacher_ids)
    invariant every placed in ids { not _rest.has(placed) }
    invariant every key, pupils in pupil_ids {
      are_waiting(pupils, key, ids, teacher_ids) and every pupil in pupils { not _rest.has(pupil) }
    }

    if teacher_id is some(known) {
      pupil_ids.get_or_insert(known, []).push(id)
    } else {
      ids.push(id)
      teachers.push(none)
    }
  }

  var teacher = 0
  while teacher < ids.size {
    invariant is_faithful(teachers, ids, teacher_ids)
    invariant every key, pupils in pupil_ids { are_waiting(pupils, key, ids, teacher_ids) }

    taught = pupil_ids.swap_remove(ids[teacher]) else []
    for id in taught {
      ids.push(id)
      teachers.push(teacher)
    }

    teacher += 1
  }

  if ids.size != teacher_ids.size { return none }
  proof pigeonhole(ids, id => id, teacher_ids.keys())
  (Tree { teachers }, ids)
}

pub spec fn head(teachers: [Int?], person: Int) -> Int {
  decreases person

  if teachers.get(person) is some(some(teacher)) and 0 <= teacher < person {
    head(teachers, teacher)
  } else {
    person
  }
}

// Returns the head of each person's chain.
pub fn Tree.heads(self) -> List<Int> {
  claim result.size == @teachers.size
  claim every person, at in result { at == head(@teachers, person) and 0 <= at <= person }

  var heads = List<Int>()
  for person, teacher in @teachers {
    heads.push(if teacher is some(at) { heads[at] } else { person })
  }

  heads
}

pub spec fn is_in_marked_chain(teachers: [Int?], is_marked: [Bool], person: Int) -> Bool {
  any other in 0..is_marked.size {
    is_marked[other] and head(teachers, other) == head(teachers, person)
  }
}

// Whether `kept` has the links that `whole` has among these of its people.
pub spec fn is_part(kept: [Int?], places: [Int], whole: [Int?]) -> Bool {
  kept.size == places.size
    and teachers_come_first(kept)
    and (every later in 0..places.size {
      every earlier in 0..later { places[earlier] < places[later] }
    })
    and every person, place in places {
      0 <= place < whole.size and match kept[person] {
        some(teacher) => whole[place] == places[teacher]
        none => whole[place] is none
      }
    }
}

// Returns a tree of just the chains that have a marked person, and where its people are in this
// one.
pub fn Tree.marked_chains(self, is_marked: [Bool]) -> (Tree, List<Int>) {
  require is_marked.size == @teachers.size
  claim is_part(result.0.teachers, result.1, @teachers)
  claim result.1
    == range_list(0, @teachers.size).filter(at => is_in_marked_chain(@teachers, is_marked, at))

  heads = @heads()
  var has_mark = List.filled(heads.size, false)
  for person, at in heads {
    invariant has_mark.size == heads.size and every first in 0..heads.size {
      has_mark[first] == any other in 0..person { is_marked[other] and heads[other] == first }
    }

    if is_marked[person] { has_mark[at] = true }
  }

  prove every person, at in heads {
    has_mark[at] == is_in_marked_chain(@teachers, is_marked, person)
  }

  var teachers = List<Int?>(), places = List<Int>(), new_numbers = List<Int>()
  for person, teacher in @teachers {
    invariant is_part(teachers, places, @teachers) and every place in places { place < person }
    invariant new_numbers.size == person and every earlier, number in new_numbers {
      if has_mark[heads[earlier]] { places.get(number) == earlier }
    }

    new_numbers.push(places.size)
    if not has_mark[heads[person]] { continue }
    teachers.push(teacher.map(at => new_numbers[at]))
    places.push(person)
  }

  (Tree { teachers }, places)
}

// If the part is the whole of each marked chain, each of its own chains has a marked person.
pub proof fn marks_are_kept(kept: [Int?], places: [Int], whole: [Int?], is_marked: [Bool]) {
  require is_part(kept, places, whole), teachers_come_first(whole), is_marked.size == whole.size
  require places == range_list(0, whole.size).filter(at => is_in_marked_chain(whole, is_marked, at))
  claim every person in 0..kept.size {
    any other in 0..kept.size {
      is_marked[places[other]] and head(kept, other) == head(kept, person)
    }
  }

  prove every person, place in places { places.get(head(kept, person)) == head(whole, place) }
  prove every place in places { is_in_marked_chain(whole, is_marked, place) }
  prove every at in 0..whole.size {
    if is_marked[at] { places.has(at) }
  }
}
