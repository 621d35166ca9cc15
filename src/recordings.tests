import json
import keys
import tasks
import server/db
import server/scenarios
import server/test_db
import ./cast {
  asli, ayaan, ayaan_account, bile, cali, hodan, idil, roob, unknown_id, warsame, with_old_data,
  with_roob,
}
import ./scenes { added, record, refusal_of, teach, test_keys }

with scenarios
with Keys, keys.KeyChecks = test_keys()

fn recorded_lines(by: scenarios.TestClient, id: Int) -> List<Text> {
  json.decode<List<Text>>(by.get("/recordings/{id}").json_at("lines"))
}

test "a wording is kept letter for letter" {
  lines: List<Text> = [
    "  Roobku waa DA'AY ",
    "Roobku waa da’ay",
    "𐒈𐒝𐒁 روب",
    "e\u{301} \u{e9} \u{feff}\u{200f}",
    "\t\r\n",
    `"a", {b}, \N, \\ and '; --`,
    "NULL",
    "NULL",
  ]

  with_roob(() => {
    id = added(record(ayaan, roob, asli, lines))
    scenarios.kill()
    scenarios.start([])
    expect recorded_lines(ayaan, id) == lines
  })
}

test "a line that can't be kept exactly is refused, and never mended" {
  with_roob(() => {
    for lines in [`["a\u0000b"]`, `["\ud800"]`, `[""]`, `[]`] {
      body = "\{\"reciter_id\":{asli},\"lines\":{lines}}"
      expect ayaan.post("/poems/{roob}/recordings", body).status() == 400
    }

    expect record(ayaan, roob, asli, ["a".repeat(1001)]).status() == 400
    expect ayaan.get("/poems/{roob}/recordings").int_at("items.size") == 0
  })
}

test "the database itself refuses to alter a recording" {
  with_roob(() => {
    id = added(record(ayaan, roob, asli, ["kow", "laba"]))
    with db.Pool = db.new_pool(), db.Db = test_db.of_scene() {
      expect db.execute("update recorded_line set text = 'saddex'") fails _
      expect db.execute("delete from recorded_line where position = 2") fails _
      expect db.execute("insert into recorded_line values ({id}, 3, 'saddex')") fails _
      expect db.execute("update recording set reciter_id = {bile}, is_withdrawn = true") fails _
      expect db.execute("update recording set teacher_id = {bile}, is_withdrawn = true") fails _
      expect db.execute("delete from recording") fails _
      _ = db.execute("update recording set is_withdrawn = true")
    }

    expect recorded_lines(ayaan, id) == ["kow", "laba"]
  })
}

test "a recording and its teacher are saved together or not at all" {
  with_roob(() => {
    expect record(ayaan, roob, bile, ["kow"], teacher_id: asli).status() == 201
    expect record(ayaan, roob, asli, ["kow"], teacher_id: bile).status() == 409
    expect record(ayaan, roob, unknown_id, ["kow"]).status() == 400
    expect ayaan.get("/poems/{roob}/recordings").int_at("items.size") == 1
    expect test_db.rows("select learner_id, teacher_id from teaching") == [["{bile}", "{asli}"]]
  })
}

test "a null teacher is the same as none, whether or not the reciter has one" {
  with_roob(() => {
    expect teach(ayaan, roob, warsame, bile).status() == 204
    for reciter in [asli, bile] {
      body = "\{\"reciter_id\":{reciter},\"teacher_id\":null,\"lines\":[\"kow\"]}"
      id = added(ayaan.post("/poems/{roob}/recordings", body))
      expect ayaan.get("/recordings/{id}").json_at("teacher_id") == "null"
    }

    expect test_db.rows("select learner_id, teacher_id from teaching") == [["{bile}", "{warsame}"]]
  })
}

test "a recording is withdrawn by its contributor or a curator, and can still be read" {
  with_roob(() => {
    for by in [ayaan, hodan] {
      id = added(record(ayaan, roob, asli, ["kow"]))
      expect idil.post("/recordings/{id}/withdraw", "").status() == 403
      expect by.post("/recordings/{id}/withdraw", "").status() == 204
      expect idil.get("/recordings/{id}").json_at("is_withdrawn") == "true"
      expect recorded_lines(idil, id) == ["kow"]
    }
  })
}

test "a retry doesn't add a recording twice, even if a reply is lost" {
  with_roob(() => {
    retrying = ayaan.with_header("idempotency-key", "k")
    _ = simulate(only: [:lost_reply], () => record(retrying, roob, asli, ["kow", "laba"]))
    id = added(record(retrying, roob, asli, ["kow", "laba"]))
    expect recorded_lines(retrying, id) == ["kow", "laba"]
    expect retrying.get("/poems/{roob}/recordings").int_at("items.size") == 1
  })
}

test "a recording that names another teacher is refused, whoever sends it" {
  with_roob(() => {
    _ = added(record(ayaan, roob, bile, ["a"], teacher_id: warsame))
    for by in [ayaan, idil, hodan] {
      reply = record(by, roob, bile, ["a"], teacher_id: cali)
      expect refusal_of(reply) is some((409, "other_teacher"))
      expect reply.text_at("error").contains("Warsame")
    }

    expect ayaan.get("/poems/{roob}/recordings").int_at("items.size") == 1
    expect test_db.rows("select learner_id, teacher_id from teaching") == [["{bile}", "{warsame}"]]
    expect test_db.rows("select * from overruled_teaching").is_empty()
    expect record(ayaan, roob, bile, ["a"], teacher_id: warsame).status() == 201
    expect record(ayaan, roob, bile, ["a"]).status() == 201
  })
}

test "the refusal names the present teacher letter for letter, even if the other link is barred" {
  with_roob(() => {
    expect teach(ayaan, roob, cali, bile).status() == 204
    expect teach(hodan, roob, warsame, bile).status() == 204
    names: List<Text> = [`Sa'iid "Dheere" \ {teacher}`, " روب\n\u{200f}", "𐒈".repeat(200)]
    for name in names {
      expect hodan.patch("/people/{warsame}", json.object().put("name", name).finish()).status()
        == 204
      keyed = ayaan.with_header("idempotency-key", "{name.size}")
      reply = record(keyed, roob, bile, ["a"], teacher_id: cali)
      expect refusal_of(reply) is some((409, "other_teacher"))
      expect reply.text_at("error").contains(name)
    }
  })
}

test "of recordings that are sent at once with different teachers, just one is saved" {
  with_roob(() => {
    teacher_ids = [warsame, asli, cali]
    refusals = simulate(only: [], () => {
      tasks.map(teacher_ids, teacher_id => refusal_of(record(ayaan, roob, bile, ["a"], teacher_id)))
    })

    expect refusals.count(refusal => refusal is some((409, "other_teacher"))) == 2
    saved = refusals.find_where(refusal => refusal is none) else panic("all were refused")
    expect test_db.rows("select teacher_id from teaching") == [["{teacher_ids[saved]}"]]
    expect ayaan.get("/poems/{roob}/recordings").int_at("items.size") == 1
  })
}

test "a recording that was saved before teachers were kept has none, even if its reciter does" {
  inserts: List<Sql> = [
    "insert into teaching values ({roob}, {asli}, {warsame}, {ayaan_account})",
    "insert into recording values (1, {roob}, {asli}, '', 1, {ayaan_account})",
    "insert into recorded_line values (1, 1, 'kow')",
  ]

  // This is the last release that only kept the link.
  with_old_data(next_migration: "create table complete_recording", inserts, () => {
    expect ayaan.get("/recordings/1").json_at("teacher_id") == "null"
    expect ayaan.post("/recordings/1/withdraw", "").status() == 204
  })
}
