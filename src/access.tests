import keys
import server/access_test { Customer }
import server/scenarios
import server/test_db
import ./scenes {
  account, added, admin, line_up, new_person, new_poem, record, teach, test_keys, with_server,
}

with scenarios
with Keys, keys.KeyChecks = test_keys()

// The routes ask for a role by its number.
expect Int(Role.contributor) == 1 and Int(Role.curator) == 2

fn set_up_team(name: Str) -> Customer {
  curator = account("{name} curator", "curator")
  contributor = account("{name} contributor", "contributor")
  listener = account("{name} listener", "listener")

  (poet, reciter) = (new_person(curator, "{name} poet"), new_person(curator, "{name} reciter"))
  poem = new_poem(curator, poet)
  _ = teach(curator, poem, new_person(curator, "{name} wrong teacher"), reciter)
  _ = teach(curator, poem, poet, reciter)
  recording = added(record(curator, poem, reciter, ["{name} kow", "{name} laba"]))
  _ = line_up(curator, recording, `{"lines":[1,2],"left_out":[3,4],"is_complete":true}`)
  _ = curator.put("/poems/{poem}/spelling", `{"ignore":["case","spaces"]}`)
  for word in ["koow", "hal", "haal"] {
    other = added(record(curator, poem, new_person(curator, "{name} {word}"), ["{name} {word}"]))
    _ = line_up(curator, other, `{"lines":[1],"is_complete":false}`)
  }

  same: List<List<Text>> = [["{name} kow", "{name} koow"], ["{name} hal", "{name} haal"]]
  _ = curator.put("/poems/{poem}/lines/1/spellings", json.object().put("same", same).finish())
  next = curator.get("/poems/{poem}/lines?limit=1").text_at("next")
  _ = curator.get("/poems/{poem}/lines?after={next}")
  _ = curator.get("/poems/{poem}/lines/1")
  _ = curator.get("/poems/{poem}/people/{poet}/version")

  Customer {
    people: [curator, contributor, listener],
    staff: [admin()],
    staff_only: ["/accounts/*"],
    refused: [
      (listener, "POST PUT PATCH DELETE /*"),
      (contributor, "PUT /recordings/:id/alignment"),
      (contributor, "PUT /poems/:poem_id/spelling"),
      (contributor, "PUT /poems/:poem_id/lines/:line/spellings"),
      (contributor, "GET /poems/:poem_id/whom-to-ask"),
    ],
    never_changes: [
      (
        [contributor],
        "select * from person where entered_by in (select id from account where role = 'curator')",
      ),
      (
        [contributor],
        "select * from poem where entered_by in (select id from account where role = 'curator')",
      ),
      (
        [contributor],
        "select * from teaching where entered_by in (select id from account where role = 'curator')",
      ),
      (
        [contributor],
        "select * from recording where entered_by in (select id from account where role = 'curator')",
      ),
      ([contributor], "select * from reading"),
      ([contributor], "select * from complete_recording"),
      ([contributor], "select * from overruled_teaching"),
      ([contributor], "select * from spelling"),
      ([contributor], "select * from grouped_text"),
    ],
  }
}

// This finds each route by itself, including any that's added later. Everyone shares one archive,
// so it's the roles that are kept apart.
test "no route lets a role do more than it may" {
  set_time_limit(5m)
  access_test.run(with_server, set_up_team, [:shared("/*")], read_rows: test_db.rows)
}
