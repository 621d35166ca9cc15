import keys
import tasks
import server/db
import server/scenarios
import server/test_db
import ./scenes {
  account, new_person, new_poem, record_with_teacher, roob, teach, test_keys, with_server,
}

with scenarios
with Keys, keys.KeyChecks = test_keys()

// Adds people with the ids 1 to 5, and poem 1, whose poet is person 5.
fn set_up() -> scenarios.TestClient {
  ayaan = account("ayaan", "contributor")
  for name in ["Asli", "Bile", "Cali", "Deeqa", "Warsame"] { _ = new_person(ayaan, name) }
  _ = new_poem(ayaan, 5)
  ayaan
}

fn link_count() -> Int { test_db.rows("select * from teaching").size }

test "nobody can be among their own teachers, by a new link or a changed one" {
  with_server(() => {
    ayaan = set_up()
    expect teach(ayaan, 1, 1, 1).status() == 409
    for teacher in 1..4 { expect teach(ayaan, 1, teacher, teacher + 1).status() == 204 }
    for teacher in 1..=4 {
      for learner in 1..=teacher {
        refusal = teach(ayaan, 1, teacher, learner)
        expect refusal.status() == 409 and refusal.contains("among their own teachers")
      }
    }

    expect link_count() == 3
  })
}

test "two people can each teach the other a different poem" {
  with_server(() => {
    ayaan = set_up()
    expect teach(ayaan, 1, 1, 2).status() == 204
    expect teach(ayaan, new_poem(ayaan, 5), 2, 1).status() == 204
  })
}

test "links that are sent at once can't close a circle" {
  with_server(() => {
    ayaan = set_up()
    statuses = simulate(only: [], () => {
      tasks.map_index(3, at => teach(ayaan, 1, at + 1, (at + 1) % 3 + 1).status())
    })

    expect statuses.sorted() == [204, 204, 409] and link_count() == 2
  })
}

test "a poet has no teacher for their own poem" {
  with_server(() => {
    ayaan = set_up()
    expect teach(ayaan, 1, 1, 5).status() == 409
    expect teach(ayaan, 1, 1, 2).status() == 204
    expect ayaan.patch("/poems/1", `{"poet_id":2}`).status() == 409
  })
}

test "a link is changed by whoever entered it, or by a curator" {
  with_server(() => {
    (ayaan, bile, hodan) = (set_up(), account("bile", "contributor"), account("hodan", "curator"))
    path = "/poems/1/people/2/teacher"
    expect teach(ayaan, 1, 1, 2).status() == 204
    expect teach(bile, 1, 1, 2).status() == 204  // This only agrees.
    expect teach(bile, 1, 3, 2).status() == 403 and bile.delete(path).status() == 403
    expect teach(ayaan, 1, 3, 2).status() == 204
    expect teach(hodan, 1, 4, 2).status() == 204
    expect ayaan.delete(path).status() == 403
    expect hodan.delete(path).status() == 204 and hodan.delete(path).status() == 404
  })
}

test "a link names a known poem and known people" {
  with_server(() => {
    ayaan = set_up()
    expect teach(ayaan, 9, 1, 2).status() == 404 and teach(ayaan, 1, 1, 9).status() == 404
    expect teach(ayaan, 1, 9, 2).status() == 400
  })
}

test "a link that a curator took away can only be put back by a curator" {
  with_server(() => {
    (ayaan, bile, hodan) = (set_up(), account("bile", "contributor"), account("hodan", "curator"))
    path = "/poems/1/people/2/teacher"
    expect teach(ayaan, 1, 1, 2).status() == 204 and hodan.delete(path).status() == 204
    for by in [ayaan, bile] {
      refusal = teach(by, 1, 1, 2)
      expect refusal.status() == 403 and refusal.text_at("code") == "overruled"
      recording = `{"reciter_id":2,"teacher_id":1,"lines":["kow"]}`
      expect by.post("/poems/1/recordings", recording).status() == 403
    }

    expect link_count() == 0

    // Nor does it come back in place of another link, which stays as it was.
    expect teach(ayaan, 1, 3, 2).status() == 204 and teach(ayaan, 1, 1, 2).status() == 403
    expect test_db.rows("select teacher_id from teaching") == [["3"]]

    // Replacing a link takes it away too.
    expect teach(hodan, 1, 1, 2).status() == 204
    expect teach(ayaan, 1, 1, 2).status() == 204  // This only agrees.
    expect hodan.delete(path).status() == 204
    expect teach(ayaan, 1, 3, 2).status() == 403 and link_count() == 0
  })
}

test "taking a link away bars no other link, and bars nothing if a contributor does it" {
  with_server(() => {
    (ayaan, hodan) = (set_up(), account("hodan", "curator"))
    path = "/poems/1/people/2/teacher"
    for by in [ayaan, hodan] {
      expect teach(ayaan, 1, 1, 2).status() == 204 and by.delete(path).status() == 204
    }

    expect teach(ayaan, new_poem(ayaan, 5), 1, 2).status() == 204
    expect teach(ayaan, 1, 1, 3).status() == 204 and teach(ayaan, 1, 4, 2).status() == 204
  })
}

test "the database itself refuses to edit a link, or to let a contributor put one back" {
  with_server(() => {
    (ayaan, hodan) = (set_up(), account("hodan", "curator"))
    _ = teach(ayaan, 1, 1, 2)
    _ = hodan.delete("/poems/1/people/2/teacher")
    with db.Pool = db.new_pool(), db.Db = test_db.of_scene() {
      // The columns are the poem, the learner, the teacher and the account. Ayaan's is 2.
      expect db.execute("insert into teaching values (1, 2, 1, 2)") fails _
      _ = db.execute("insert into teaching values (1, 2, 1, 3)")
      expect db.execute("update teaching set teacher_id = 2") fails _
    }
  })
}

test "a curator's PUT makes a link theirs, and their recording doesn't" {
  with_server(() => {
    (ayaan, _, hodan) = roob()
    for learner in [2, 3] { expect teach(ayaan, 1, 1, learner).status() == 204 }
    expect teach(hodan, 1, 1, 2).status() == 204
    expect record_with_teacher(hodan, 1, 3, 1, ["a"]).status() == 201
    expect test_db.rows("select * from overruled_teaching").is_empty()

    // Repeating it doesn't win it back.
    expect teach(ayaan, 1, 1, 2).status() == 204
    expect record_with_teacher(ayaan, 1, 2, 1, ["a"]).status() == 201
    expect ayaan.delete("/poems/1/people/2/teacher").status() == 403
    expect teach(ayaan, 1, 4, 2).status() == 403
    expect ayaan.delete("/poems/1/people/3/teacher").status() == 204
  })
}
