import json
import keys
import tasks
import server/db { Schema }
import server/scenarios
import server/test_db
import ./database { Migrations }
import ./main
import ./scenes {
  account, added, new_person, new_poem, record, record_with_teacher, refusal_of, roob, teach,
  test_keys, with_server,
}

with scenarios
with Keys, keys.KeyChecks = test_keys()

// Adds people with the ids 1 to 3, and poem 1, whose poet is person 3.
fn set_up() -> scenarios.TestClient {
  ayaan = account("ayaan", "contributor")
  for name in ["Asli", "Bile", "Warsame"] { _ = new_person(ayaan, name) }
  _ = new_poem(ayaan, 3)
  ayaan
}

fn recorded_lines(by: scenarios.TestClient, id: Int) -> List<Text> {
  json.decode<List<Text>>(by.get("/recordings/{id}").json_at("lines"))
}

test "a wording is kept letter for letter" {
  lines: List<Text> = [
    "  Roobku waa DA'AY ",
    "Roobku waa da’ay",
    "𐒈𐒝𐒁 روب",
    "e\u{301} \u{e9} \u{feff}\u{200f}",
    "\t\r\n",
    `"a", {b}, \N, \\ and '; --`,
    "NULL",
    "NULL",
  ]

  with_server(() => {
    ayaan = set_up()
    id = added(record(ayaan, 1, 1, lines))
    scenarios.kill()
    scenarios.start([])
    expect recorded_lines(ayaan, id) == lines
  })
}

test "a line that can't be kept exactly is refused, and never mended" {
  with_server(() => {
    ayaan = set_up()
    for lines in [`["a\u0000b"]`, `["\ud800"]`, `[""]`, `[]`] {
      expect ayaan.post("/poems/1/recordings", "\{\"reciter_id\":1,\"lines\":{lines}}").status()
        == 400
    }

    expect record(ayaan, 1, 1, ["a".repeat(1001)]).status() == 400
    expect ayaan.get("/poems/1/recordings").int_at("items.size") == 0
  })
}

test "the database itself refuses to alter a recording" {
  with_server(() => {
    ayaan = set_up()
    id = added(record(ayaan, 1, 1, ["kow", "laba"]))
    with db.Pool = db.new_pool(), db.Db = test_db.of_scene() {
      expect db.execute("update recorded_line set text = 'saddex'") fails _
      expect db.execute("delete from recorded_line where position = 2") fails _
      expect db.execute("insert into recorded_line values ({id}, 3, 'saddex')") fails _
      expect db.execute("update recording set reciter_id = 2, is_withdrawn = true") fails _
      expect db.execute("update recording set teacher_id = 2, is_withdrawn = true") fails _
      expect db.execute("delete from recording") fails _
      _ = db.execute("update recording set is_withdrawn = true")
    }

    expect recorded_lines(ayaan, id) == ["kow", "laba"]
  })
}

test "a recording and its teacher are saved together or not at all" {
  with_server(() => {
    (ayaan, path) = (set_up(), "/poems/1/recordings")
    expect ayaan.post(path, `{"reciter_id":2,"teacher_id":1,"lines":["kow"]}`).status() == 201
    expect ayaan.post(path, `{"reciter_id":1,"teacher_id":2,"lines":["kow"]}`).status() == 409
    expect ayaan.post(path, `{"reciter_id":9,"lines":["kow"]}`).status() == 400
    expect ayaan.get(path).int_at("items.size") == 1
    expect test_db.rows("select learner_id, teacher_id from teaching") == [["2", "1"]]
  })
}

test "a recording is withdrawn by its contributor or a curator, and can still be read" {
  with_server(() => {
    (ayaan, bile, hodan) = (set_up(), account("bile", "contributor"), account("hodan", "curator"))
    for by in [ayaan, hodan] {
      id = added(record(ayaan, 1, 1, ["kow"]))
      expect bile.post("/recordings/{id}/withdraw", "").status() == 403
      expect by.post("/recordings/{id}/withdraw", "").status() == 204
      expect bile.get("/recordings/{id}").json_at("is_withdrawn") == "true"
      expect recorded_lines(bile, id) == ["kow"]
    }
  })
}

test "a retry doesn't add a recording twice, even if a reply is lost" {
  with_server(() => {
    ayaan = set_up().with_header("idempotency-key", "k")
    _ = simulate(only: [:lost_reply], () => record(ayaan, 1, 1, ["kow", "laba"]))
    expect recorded_lines(ayaan, added(record(ayaan, 1, 1, ["kow", "laba"]))) == ["kow", "laba"]
    expect ayaan.get("/poems/1/recordings").int_at("items.size") == 1
  })
}

test "a recording that names another teacher is refused, whoever sends it" {
  with_server(() => {
    (ayaan, idil, hodan) = roob()
    _ = added(record_with_teacher(ayaan, 1, 3, 1, ["a"]))
    for by in [ayaan, idil, hodan] {
      reply = record_with_teacher(by, 1, 3, 4, ["a"])
      expect refusal_of(reply) is some((409, "other_teacher"))
      expect reply.text_at("error").contains("Warsame")
    }

    expect ayaan.get("/poems/1/recordings").int_at("items.size") == 1
    expect test_db.rows("select learner_id, teacher_id from teaching") == [["3", "1"]]
    expect test_db.rows("select * from overruled_teaching").is_empty()
    expect record_with_teacher(ayaan, 1, 3, 1, ["a"]).status() == 201
    expect record(ayaan, 1, 3, ["a"]).status() == 201
  })
}

test "the refusal names the present teacher letter for letter, even if the other link is barred" {
  with_server(() => {
    (ayaan, _, hodan) = roob()
    expect teach(ayaan, 1, 4, 3).status() == 204 and teach(hodan, 1, 1, 3).status() == 204
    names: List<Text> = [`Sa'iid "Dheere" \ {teacher}`, " روب\n\u{200f}", "𐒈".repeat(200)]
    for name in names {
      expect hodan.patch("/people/1", json.object().put("name", name).finish()).status() == 204
      reply =
        record_with_teacher(ayaan.with_header("idempotency-key", "{name.size}"), 1, 3, 4, ["a"])
      expect refusal_of(reply) is some((409, "other_teacher"))
      expect reply.text_at("error").contains(name)
    }
  })
}

test "of recordings that are sent at once with different teachers, just one is saved" {
  with_server(() => {
    (ayaan, _, _) = roob()
    teacher_ids = [1, 2, 4]
    refusals = simulate(only: [], () => {
      tasks.map_index(3, at => refusal_of(record_with_teacher(ayaan, 1, 3, teacher_ids[at], ["a"])))
    })

    expect refusals.count(refusal => refusal is some((409, "other_teacher"))) == 2
    saved = refusals.find_where(refusal => refusal is none) else panic("all were refused")
    expect test_db.rows("select teacher_id from teaching") == [["{teacher_ids[saved]}"]]
    expect ayaan.get("/poems/1/recordings").int_at("items.size") == 1
  })
}

test "a recording that was saved before teachers were kept has none, even if its reciter does" {
  inserts: List<Sql> = [
    "insert into person values (1, 'Warsame', 'deceased', 1), (2, 'Asli', 'living', 1)",
    "insert into poem (title, entered_by) values ('Roob', 1)",
    "insert into teaching values (1, 2, 1, 1)",
    "insert into recording values (1, 1, 2, '', 1, 1)",
    "insert into recorded_line values (1, 1, 'kow')",
  ]

  // These are the migrations of the last release that only kept the link.
  test_db.run(main.main, Migrations.steps[..27], inserts: inserts, () => {
    admin = scenes.admin()
    expect admin.get("/recordings/1").json_at("teacher_id") == "null"
    expect admin.post("/recordings/1/withdraw", "").status() == 204
  })
}
