import keys
import server/scenarios
import ./cast {
  add_family, asli, ayaan, bile, cali, deeqa, entries, guuleed, hear, hodan, roob, warsame,
  with_roob,
}
import ./scenes { new_person, teach, test_keys }

with scenarios
with Keys, keys.KeyChecks = test_keys()

const path: Text = "/poems/{roob}/whom-to-ask"

fn asked() -> List<(Text, List<Int>, List<Int>)> {
  advice = json.decode<Advice>(hodan.get(path).body)
  advice.ask.map(one => (one.person.name, one.could_settle, one.could_narrow))
}

// Faarax is alive too, but whatever he says, Cali's other two pupils outvote him.
test "the curator is sent to the reciter whose answer settles the line" {
  with_roob(() => {
    add_family()
    expect asked() == [("Guuleed", [2], [])]
    expect ayaan.get(path).status() == 403

    hear(guuleed, ["laba"], `{"lines":[2]}`)
    expect hodan.get(path).body == `{"ask":[],"nobody_to_ask":[],"missing_teachers":[]}`
    line = hodan.get("/poems/{roob}/lines/2")
    expect line.json_at("is_uncertain") == "false"
    expect line.json_at("wordings.0.inferred_entries") == entries([(cali, warsame, "certain")])
  })
}

test "the curator is never sent to someone who isn't known to be living" {
  with_roob(() => {
    add_family()
    for status in [`{"status":"deceased"}`, `{"status":"unknown"}`] {
      expect hodan.patch("/people/{guuleed}", status).status() == 204
      expect hodan.get(path).body == `{"ask":[],"nobody_to_ask":[2],"missing_teachers":[]}`
    }
  })
}

test "those who could settle most come first, and those who could only narrow come last" {
  with_roob(() => {
    add_family()
    var last = deeqa
    for name in ["Near", "Middle", "Far", "Recorded"] {
      next = new_person(hodan, name, "living")
      _ = teach(hodan, roob, last, next)
      last = next
    }

    hear(last, ["hal", "laba", "seddex"], `{"lines":[1,2,3]}`)
    expect asked()
      == [("Near", [1, 3], []), ("Far", [1, 3], []), ("Guuleed", [2], []), ("Middle", [], [1, 3])]
  })
}

// Unexpected answers, such as those in these two tests, don't count.
//
//     Warsame, "kow" ── Cali ─┬─ Asli, "kow"
//                             └─ Bile, who has died ── Deeqa, "hal"
test "nobody is asked if it takes an unexpected answer to end a tie" {
  with_roob(() => {
    expect hodan.patch("/people/{bile}", `{"status":"deceased"}`).status() == 204
    for (teacher, learner) in [(warsame, cali), (cali, asli), (cali, bile), (bile, deeqa)] {
      _ = teach(hodan, roob, teacher, learner)
    }

    for (reciter, text) in [(warsame, "kow"), (asli, "kow"), (deeqa, "hal")] {
      hear(reciter, [text], `{"lines":[1]}`)
    }

    expect hodan.get(path).body == `{"ask":[],"nobody_to_ask":[1],"missing_teachers":[]}`

    hear(cali, ["hal"], `{"lines":[1]}`)
    expect hodan.get("/poems/{roob}/lines/1").json_at("is_uncertain") == "false"
  })
}

test "someone is only said to narrow a tie if it takes an unexpected answer to settle it" {
  with_roob(() => {
    expect hodan.patch("/people/{warsame}", `{"status":"living"}`).status() == 204
    expect hodan.patch("/people/{asli}", `{"status":"deceased"}`).status() == 204
    _ = teach(hodan, roob, warsame, asli)
    heard = [
      (warsame, "A"),
      (warsame, "A"),
      (warsame, "B"),
      (warsame, "B"),
      (asli, "Y"),
      (asli, "Z"),
    ]
    for (teacher, text) in heard {
      reciter = new_person(hodan, "Reciter")
      _ = teach(hodan, roob, teacher, reciter)
      hear(reciter, [text], `{"lines":[1]}`)
    }

    expect asked() == [("Warsame", [], [1])]

    hear(warsame, ["Z"], `{"lines":[1]}`)
    expect hodan.get("/poems/{roob}/lines/1").json_at("is_uncertain") == "false"
  })
}
