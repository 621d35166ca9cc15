fn has_circle(teacher_ids: Map<Int, Int?>) -> Bool {
  teacher_ids.any((id, _) => {
    var above = id
    for _ in 0..teacher_ids.size { above = teacher_ids[above] else return false }
    true
  })
}

test "every way of linking five people is arranged faithfully, unless it has a circle" {
  for code in 0..6.pow(5) {
    var teacher_ids = Map<Int, Int?>()
    for id in 0..5 {
      digit = code / 6.pow(id) % 6
      teacher_ids[id] = if digit == 5 { none } else { digit }
    }

    arranged = arrange(teacher_ids)
    expect (arranged is none) == has_circle(teacher_ids)
    (tree, ids) = arranged else continue
    expect ids.sorted() == [0, 1, 2, 3, 4] and tree.size() == 5
    for person, teacher in tree.teachers {
      expect teacher.map(at => ids[at]) == teacher_ids[ids[person]]
    }
  }
}

test "a poem may have no people yet" {
  expect arrange(Map()) is some((tree, _)) and tree.size() == 0
}
