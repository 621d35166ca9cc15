import keys
import tasks
import server/db
import server/scenarios
import server/test_db
import ./cast {
  asli, ayaan, ayaan_account, bile, cali, deeqa, hodan, hodan_account, idil, roob, unknown_id,
  warsame, with_roob,
}
import ./scenes { new_poem, record, teach, test_keys, unlink }

with scenarios
with Keys, keys.KeyChecks = test_keys()

fn link_count() -> Int { test_db.rows("select * from teaching").size }

test "nobody can be among their own teachers, by a new link or a changed one" {
  with_roob(() => {
    expect teach(ayaan, roob, asli, asli).status() == 409
    chain = [asli, bile, cali, deeqa]
    for at in 1..chain.size {
      expect teach(ayaan, roob, chain[at - 1], chain[at]).status() == 204
    }

    for at, teacher in chain {
      for learner in chain[..at + 1] {
        refusal = teach(ayaan, roob, teacher, learner)
        expect refusal.status() == 409 and refusal.contains("among their own teachers")
      }
    }

    expect link_count() == 3
  })
}

test "two people can each teach the other a different poem" {
  with_roob(() => {
    expect teach(ayaan, roob, asli, bile).status() == 204
    expect teach(ayaan, new_poem(ayaan, warsame), bile, asli).status() == 204
  })
}

test "links that are sent at once can't close a circle" {
  with_roob(() => {
    circle = [(asli, bile), (bile, cali), (cali, asli)]
    statuses = simulate(only: [], () => {
      tasks.map(circle, ((teacher, learner)) => teach(ayaan, roob, teacher, learner).status())
    })

    expect statuses.sorted() == [204, 204, 409] and link_count() == 2
  })
}

test "a poet has no teacher for their own poem" {
  with_roob(() => {
    expect teach(ayaan, roob, asli, warsame).status() == 409
    expect teach(ayaan, roob, asli, bile).status() == 204
    expect ayaan.patch("/poems/{roob}", json.object().put("poet_id", bile).finish()).status() == 409
  })
}

test "a link is changed by whoever entered it, or by a curator" {
  with_roob(() => {
    expect teach(ayaan, roob, asli, bile).status() == 204
    expect teach(idil, roob, asli, bile).status() == 204  // This only agrees.
    expect teach(idil, roob, cali, bile).status() == 403
      and unlink(idil, roob, bile).status() == 403
    expect teach(ayaan, roob, cali, bile).status() == 204
    expect teach(hodan, roob, deeqa, bile).status() == 204
    expect unlink(ayaan, roob, bile).status() == 403
    expect unlink(hodan, roob, bile).status() == 204 and unlink(hodan, roob, bile).status() == 404
  })
}

test "a link names a known poem and known people" {
  with_roob(() => {
    expect teach(ayaan, unknown_id, asli, bile).status() == 404
    expect teach(ayaan, roob, asli, unknown_id).status() == 404
    expect teach(ayaan, roob, unknown_id, bile).status() == 400
  })
}

test "a link that a curator took away can only be put back by a curator" {
  with_roob(() => {
    expect teach(ayaan, roob, asli, bile).status() == 204
    expect unlink(hodan, roob, bile).status() == 204
    for by in [ayaan, idil] {
      refusal = teach(by, roob, asli, bile)
      expect refusal.status() == 403 and refusal.text_at("code") == "overruled"
      expect record(by, roob, bile, ["kow"], teacher_id: asli).status() == 403
    }

    expect link_count() == 0

    // Nor does it come back in place of another link, which stays as it was.
    expect teach(ayaan, roob, cali, bile).status() == 204
    expect teach(ayaan, roob, asli, bile).status() == 403
    expect test_db.rows("select teacher_id from teaching") == [["{cali}"]]

    // Replacing a link takes it away too.
    expect teach(hodan, roob, asli, bile).status() == 204
    expect teach(ayaan, roob, asli, bile).status() == 204  // This only agrees.
    expect unlink(hodan, roob, bile).status() == 204
    expect teach(ayaan, roob, cali, bile).status() == 403 and link_count() == 0
  })
}

test "taking a link away bars no other link, and bars nothing if a contributor does it" {
  with_roob(() => {
    for by in [ayaan, hodan] {
      expect teach(ayaan, roob, asli, bile).status() == 204
      expect unlink(by, roob, bile).status() == 204
    }

    expect teach(ayaan, new_poem(ayaan, warsame), asli, bile).status() == 204
    expect teach(ayaan, roob, asli, cali).status() == 204
    expect teach(ayaan, roob, deeqa, bile).status() == 204
  })
}

test "the database itself refuses to edit a link, or to let a contributor put one back" {
  with_roob(() => {
    _ = teach(ayaan, roob, asli, bile)
    _ = unlink(hodan, roob, bile)
    with db.Pool = db.new_pool(), db.Db = test_db.of_scene() {
      // The columns are the poem, the learner, the teacher and the account.
      expect db.execute(
        "insert into teaching values ({roob}, {bile}, {asli}, {ayaan_account})"
      ) fails _
      _ = db.execute("insert into teaching values ({roob}, {bile}, {asli}, {hodan_account})")
      expect db.execute("update teaching set teacher_id = {bile}") fails _
    }
  })
}

test "a curator's PUT makes a link theirs, and their recording doesn't" {
  with_roob(() => {
    for learner in [asli, bile] { expect teach(ayaan, roob, warsame, learner).status() == 204 }
    expect teach(hodan, roob, warsame, asli).status() == 204
    expect record(hodan, roob, bile, ["a"], teacher_id: warsame).status() == 201
    expect test_db.rows("select * from overruled_teaching").is_empty()

    // Repeating it doesn't win it back.
    expect teach(ayaan, roob, warsame, asli).status() == 204
    expect record(ayaan, roob, asli, ["a"], teacher_id: warsame).status() == 201
    expect unlink(ayaan, roob, asli).status() == 403
    expect teach(ayaan, roob, cali, asli).status() == 403
    expect unlink(ayaan, roob, bile).status() == 204
  })
}
