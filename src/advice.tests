import keys
import server/scenarios
import ./scenes { account, family, hear, new_person, new_poem, teach, test_keys, with_server }

with scenarios
with Keys, keys.KeyChecks = test_keys()

const path: Str = "/poems/1/whom-to-ask"

fn asked(curator: scenarios.TestClient) -> List<(Text, List<Int>, List<Int>)> {
  advice = json.decode<Advice>(curator.get(path).body)
  advice.ask.map(one => (one.person.name, one.could_settle, one.could_narrow))
}

// Faarax is alive too, but whatever he says, Cali's other two pupils outvote him.
test "the curator is sent to the reciter whose answer settles the line" {
  with_server(() => {
    hodan = family()
    expect asked(hodan) == [("Guuleed", [2], [])]
    expect account("ayaan", "contributor").get(path).status() == 403

    hear(hodan, 7, ["laba"], `{"lines":[2]}`)
    expect hodan.get(path).body == `{"ask":[],"nobody_to_ask":[],"missing_teachers":[]}`
    line = hodan.get("/poems/1/lines/2")
    expect line.json_at("is_uncertain") == "false"
    expect line.json_at("wordings.0.inferred_entries")
      == `[{"person_id":2,"teacher_id":1,"certainty":"certain"}]`
  })
}

test "the curator is never sent to someone who isn't known to be living" {
  with_server(() => {
    hodan = family()
    for status in [`{"status":"deceased"}`, `{"status":"unknown"}`] {
      expect hodan.patch("/people/7", status).status() == 204
      expect hodan.get(path).body == `{"ask":[],"nobody_to_ask":[2],"missing_teachers":[]}`
    }
  })
}

test "those who could settle most come first, and those who could only narrow come last" {
  with_server(() => {
    hodan = family()
    var last = 5
    for name in ["Near", "Middle", "Far", "Recorded"] {
      next = new_person(hodan, name, "living")
      _ = teach(hodan, 1, last, next)
      last = next
    }

    hear(hodan, last, ["hal", "laba", "seddex"], `{"lines":[1,2,3]}`)
    expect asked(hodan)
      == [("Near", [1, 3], []), ("Far", [1, 3], []), ("Guuleed", [2], []), ("Middle", [], [1, 3])]
  })
}

// Unexpected answers, such as those in these two tests, don't count.
//
//     Poet, "kow" ── Cali, living ─┬─ Asli, "kow"
//                                  └─ Bile ── Deeqa, "hal"
test "nobody is asked if it takes an unexpected answer to end a tie" {
  with_server(() => {
    hodan = account("hodan", "curator")
    (poet, cali) = (new_person(hodan, "Poet"), new_person(hodan, "Cali", "living"))
    (asli, bile) = (new_person(hodan, "Asli"), new_person(hodan, "Bile"))
    deeqa = new_person(hodan, "Deeqa")
    _ = new_poem(hodan, poet)
    for (teacher, learner) in [(poet, cali), (cali, asli), (cali, bile), (bile, deeqa)] {
      _ = teach(hodan, 1, teacher, learner)
    }

    for (reciter, text) in [(poet, "kow"), (asli, "kow"), (deeqa, "hal")] {
      hear(hodan, reciter, [text], `{"lines":[1]}`)
    }

    expect hodan.get(path).body == `{"ask":[],"nobody_to_ask":[1],"missing_teachers":[]}`

    hear(hodan, cali, ["hal"], `{"lines":[1]}`)
    expect hodan.get("/poems/1/lines/1").json_at("is_uncertain") == "false"
  })
}

test "someone is only said to narrow a tie if it takes an unexpected answer to settle it" {
  with_server(() => {
    hodan = account("hodan", "curator")
    (poet, pupil) = (new_person(hodan, "Poet", "living"), new_person(hodan, "Pupil"))
    _ = teach(hodan, new_poem(hodan, poet), poet, pupil)
    heard = [(poet, "A"), (poet, "A"), (poet, "B"), (poet, "B"), (pupil, "Y"), (pupil, "Z")]
    for (teacher, text) in heard {
      reciter = new_person(hodan, "Reciter")
      _ = teach(hodan, 1, teacher, reciter)
      hear(hodan, reciter, [text], `{"lines":[1]}`)
    }

    expect asked(hodan) == [("Poet", [], [1])]

    hear(hodan, poet, ["Z"], `{"lines":[1]}`)
    expect hodan.get("/poems/1/lines/1").json_at("is_uncertain") == "false"
  })
}
