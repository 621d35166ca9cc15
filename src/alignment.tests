import keys
import tasks
import server/db
import server/scenarios
import server/test_db
import ./cast {
  asli, ayaan, ayaan_account, bile, entries, hear, hodan, liban, roob, teach_pupils, unknown_id,
  version_of, warsame, with_old_data, with_roob,
}
import ./scenes { added, line_up, record, refusal_of, test_keys }

with scenarios
with Keys, keys.KeyChecks = test_keys()

// Returns the ids of two recordings of Asli, which have three lines and one.
fn record_twice() -> (Int, Int) {
  long = added(record(hodan, roob, asli, ["kow", "laba", "saddex"]))
  (long, added(record(hodan, roob, asli, ["afar"])))
}

test "only a curator lines up a recording, and each alignment replaces the last" {
  with_roob(() => {
    (long, _) = record_twice()
    expect ayaan.get("/recordings/{long}/alignment").body
      == `{"lines":[null,null,null],"left_out":[],"is_complete":false}`
    expect line_up(ayaan, long, `{"lines":[1,2,3]}`).status() == 403
    for sent in [
      `{"lines":[30,null,10],"left_out":[20],"is_complete":false}`,
      `{"lines":[30,null,10],"left_out":[40,5,20],"is_complete":true}`,
      `{"lines":[null,20,null],"left_out":[],"is_complete":false}`,
    ] {
      expect line_up(hodan, long, sent).status() == 204
      expect ayaan.get("/recordings/{long}/alignment").body == sent
    }
  })
}

test "an alignment has to fit its recording, and name each line once" {
  with_roob(() => {
    (long, _) = record_twice()
    for sent in [
      `{"lines":[1,2]}`,
      `{"lines":[1,2,3,4]}`,
      `{"lines":[0,1,2]}`,
      `{"lines":[1,2,2]}`,
      `{"lines":[1,2,3],"left_out":[3]}`,
      `{"lines":[null,null,null],"left_out":[3],"is_complete":true}`,
    ] {
      expect line_up(hodan, long, sent).status() == 400
    }

    expect line_up(hodan, unknown_id, `{"lines":[1]}`).status() == 404
  })
}

test "only one of a reciter's recordings speaks for each line" {
  with_roob(() => {
    (long, short) = record_twice()
    expect line_up(hodan, long, `{"lines":[1,2,3]}`).status() == 204
    expect line_up(hodan, short, `{"lines":[4]}`).status() == 204
    expect line_up(hodan, short, `{"lines":[2]}`).text_at("code") == "line_taken"
    expect hodan.get("/recordings/{short}/alignment").json_at("lines") == "[4]"

    expect hodan.post("/recordings/{long}/withdraw", "").status() == 204
    expect line_up(hodan, short, `{"lines":[2]}`).status() == 204
    expect line_up(hodan, long, `{"lines":[5,6,7]}`).text_at("code") == "withdrawn"
  })
}

test "a recording that's withdrawn while it's being lined up isn't left as evidence" {
  with_roob(() => {
    (long, _) = record_twice()
    statuses = simulate(only: [], () => tasks.map_index(2, at => {
      if at == 0 {
        return hodan.post("/recordings/{long}/withdraw", "").status()
      }

      line_up(hodan, long, `{"lines":[1,2,3]}`).status()
    }))

    expect statuses == [204, 204] or statuses == [204, 409]
    expect test_db.rows("select * from reading").is_empty()
  })
}

test "the database itself refuses a reading that isn't from the reciter's own recording" {
  with_roob(() => {
    (long, _) = record_twice()
    with db.Pool = db.new_pool(), db.Db = test_db.of_scene() {
      // The columns are the poem, its line, the reciter, the recording and the position.
      expect db.execute("insert into reading values ({roob}, 1, {bile}, {long}, 1)") fails _
      expect db.execute("insert into reading values ({roob}, 1, {asli}, {long}, 4)") fails _
      _ = db.execute("insert into reading values ({roob}, 1, {asli}, {long}, 3)")
    }
  })
}

// ## Complete recordings

// Recording 1 is the whole of Warsame's poem. In recording 2, his pupil Asli adds a third line.
fn hear_an_added_line() {
  teach_pupils()
  hear(warsame, ["kow", "laba"], `{"lines":[1,2],"is_complete":true}`)
  hear(asli, ["kow", "laba", "saddex"], `{"lines":[1,2,3]}`)
}

fn third_line(person_id: Int) -> Text { version_of(person_id).json_at("lines.2") }

test "a poet whose recording is complete isn't credited with a line that a pupil added" {
  with_roob(() => {
    hear_an_added_line()
    expect third_line(warsame) == `{"basis":"left_out","line":3,"recording_id":1}`
    expect third_line(bile) == `{"basis":"inferred","line":3,"likely_text":null}`
    line = hodan.get("/poems/{roob}/lines/3")
    expect line.int_at("fewest_changes") == 1 and line.json_at("is_uncertain") == "false"
    expect line.text_at("wordings.1.text") == "saddex"
    expect line.json_at("wordings.1.inferred_entries") == entries([(asli, warsame, "certain")])
    expect hodan.get("/recordings/1/alignment").body
      == `{"lines":[1,2],"left_out":[],"is_complete":true}`

    expect line_up(hodan, 1, `{"lines":[1,2]}`).status() == 204
    expect third_line(warsame) == `{"basis":"inferred","line":3,"likely_text":"saddex"}`
    expect hodan.get("/poems/{roob}/lines/3").int_at("fewest_changes") == 0
  })
}

test "a complete recording gives way to the reciter's others, and only lacks lines that are named" {
  with_roob(() => {
    hear_an_added_line()
    second = added(record(hodan, roob, warsame, ["afar"]))
    expect refusal_of(line_up(hodan, second, `{"lines":[3],"is_complete":true}`))
      == (409, "already_complete")
    expect line_up(hodan, second, `{"lines":[3]}`).status() == 204
    expect third_line(warsame) == `{"basis":"recorded","line":3,"text":"afar","recording_id":3}`

    _ = hodan.post("/recordings/{second}/withdraw", "")
    expect third_line(warsame) == `{"basis":"left_out","line":3,"recording_id":1}`

    _ = hodan.post("/recordings/2/withdraw", "")
    for (path, list) in [
      ("/poems/{roob}/lines", "items"),
      ("/poems/{roob}/people/{warsame}/version", "lines"),
    ] {
      reply = hodan.get(path)
      expect reply.int_at("{list}.size") == 2
      expect reply.int_at("{list}.0.line") == 1 and reply.int_at("{list}.1.line") == 2
    }

    unplaced = added(record(hodan, roob, bile, ["hees"]))
    expect line_up(hodan, unplaced, `{"lines":[null],"is_complete":true}`).status() == 400
  })
}

test "`already_complete` comes before `line_taken`, and a listed omission takes its line" {
  with_roob(() => {
    teach_pupils()
    first = added(record(hodan, roob, asli, ["kow"]))
    expect line_up(hodan, first, `{"lines":[1],"is_complete":true}`).status() == 204
    second = added(record(hodan, roob, asli, ["hal"]))
    expect refusal_of(line_up(hodan, second, `{"lines":[1],"is_complete":true}`))
      == (409, "already_complete")
    expect refusal_of(line_up(hodan, second, `{"lines":[1]}`)) == (409, "line_taken")

    expect line_up(hodan, first, `{"lines":[1],"left_out":[2],"is_complete":true}`).status() == 204
    expect refusal_of(line_up(hodan, second, `{"lines":[2]}`)) == (409, "line_taken")
    expect version_of(asli).json_at("waiting_recording_ids") == "[{second}]"
  })
}

test "a recording stays complete when a new alignment is refused, but not once it's withdrawn" {
  with_roob(() => {
    teach_pupils()
    first = added(record(hodan, roob, asli, ["kow"]))
    expect line_up(hodan, first, `{"lines":[1],"is_complete":true}`).status() == 204
    second = added(record(hodan, roob, asli, ["laba"]))
    expect line_up(hodan, second, `{"lines":[2]}`).status() == 204

    expect refusal_of(line_up(hodan, first, `{"lines":[2]}`)) == (409, "line_taken")
    expect hodan.get("/recordings/{first}/alignment").body
      == `{"lines":[1],"left_out":[],"is_complete":true}`

    expect hodan.post("/recordings/{first}/withdraw", "").status() == 204
    expect hodan.get("/recordings/{first}/alignment").body
      == `{"lines":[null],"left_out":[],"is_complete":false}`
    expect line_up(hodan, second, `{"lines":[2],"is_complete":true}`).status() == 204
  })
}

test "of a reciter's recordings that are called complete at once, just one is" {
  with_roob(() => {
    (long, short) = record_twice()
    ids = [long, short]
    sent = [`{"lines":[1,2,3],"is_complete":true}`, `{"lines":[1],"is_complete":true}`]
    refusals = simulate(only: [], () => {
      tasks.map_index(2, at => refusal_of(line_up(hodan, ids[at], sent[at])))
    })

    saved = refusals.find_where(refusal => refusal is none) else panic("both were refused")
    expect refusals[1 - saved] == (409, "already_complete")
    expect test_db.rows("select recording_id from complete_recording") == [["{ids[saved]}"]]
  })
}

test "the database itself keeps a reciter to one complete recording, which has a line placed" {
  with_roob(() => {
    (long, short) = record_twice()
    _ = line_up(hodan, long, `{"lines":[1,2,3]}`)
    _ = line_up(hodan, short, `{"lines":[4]}`)
    with db.Pool = db.new_pool(), db.Db = test_db.of_scene() {
      // The columns are the poem, the reciter and the recording.
      _ = db.execute("insert into complete_recording values ({roob}, {asli}, {long})")
      expect db.execute("insert into complete_recording values ({roob}, {asli}, {short})") fails _
      expect db.execute("update reading set position = null where recording_id = {long}") fails _
    }
  })
}

test "an alignment that was saved before any could be complete isn't" {
  inserts: List<Sql> = [
    "insert into recording values (1, {roob}, {asli}, '', 1, {ayaan_account})",
    "insert into recorded_line values (1, 1, 'kow')",
    "insert into reading values ({roob}, 3, {asli}, 1, null), ({roob}, 2, {asli}, 1, null)",
    "insert into reading values ({roob}, 1, {asli}, 1, 1)",
  ]

  // This is the last release that took every recording for a fragment.
  with_old_data(next_migration: "create table complete_recording", inserts, () => {
    expect liban.get("/recordings/1/alignment").body
      == `{"lines":[1],"left_out":[2,3],"is_complete":false}`
  })
}
