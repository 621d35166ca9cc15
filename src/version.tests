import keys
import server/scenarios { anonymous }
import ./cast {
  add_family, asli, bile, cali, deeqa, faarax, group, guuleed, hear, hear_pupils, hodan, ignore,
  liban, roob, teach_pupils, unknown_id, version_of, warsame, with_roob,
}
import ./scenes { added, line_up, new_poem, record, teach, test_keys }

with scenarios
with Keys, keys.KeyChecks = test_keys()

fn items_of(person_id: Int) -> Text { version_of(person_id).json_at("lines") }

test "a reciter's version is their own recording, and their teacher's is inferred" {
  with_roob(() => {
    teach_pupils()
    for pupil in [asli, bile] { hear(pupil, ["roob", "geel"], `{"lines":[1,2]}`) }
    hear(cali, ["roob", "ari"], `{"lines":[1,2]}`)
    expect items_of(cali)
      == `[{"basis":"recorded","line":1,"text":"roob","recording_id":3},`
        + `{"basis":"recorded","line":2,"text":"ari","recording_id":3}]`
    expect items_of(warsame)
      == `[{"basis":"inferred","line":1,"likely_text":"roob"},`
        + `{"basis":"inferred","line":2,"likely_text":"geel"}]`
  })
}

test "a recorded line keeps its own spelling, and an inferred one has the commonest" {
  with_roob(() => {
    teach_pupils()
    hear_pupils(["Roob", "roob", "roob"])
    ignore(["case"])
    expect items_of(asli) == `[{"basis":"recorded","line":1,"text":"Roob","recording_id":1}]`
    expect items_of(warsame) == `[{"basis":"inferred","line":1,"likely_text":"roob"}]`
  })
}

test "an omission is left out by a reciter, and is a null text where it's inferred" {
  with_roob(() => {
    teach_pupils()
    for pupil in [asli, bile] { hear(pupil, ["roob"], `{"lines":[1],"left_out":[2]}`) }
    hear(cali, ["roob", "geel"], `{"lines":[1,2]}`)
    expect items_of(asli)
      == `[{"basis":"recorded","line":1,"text":"roob","recording_id":1},`
        + `{"basis":"left_out","line":2,"recording_id":1}]`
    expect items_of(warsame)
      == `[{"basis":"inferred","line":1,"likely_text":"roob"},`
        + `{"basis":"inferred","line":2,"likely_text":null}]`
  })
}

test "a pupil's version follows their teacher's recording, until that's withdrawn" {
  with_roob(() => {
    teach_pupils()
    hear_pupils(["geel", "geel", "ari"])
    _ = teach(hodan, roob, cali, deeqa)
    expect items_of(deeqa) == `[{"basis":"inferred","line":1,"likely_text":"ari"}]`

    _ = hodan.post("/recordings/3/withdraw", "")
    for id in [cali, deeqa] {
      expect items_of(id) == `[{"basis":"inferred","line":1,"likely_text":"geel"}]`
    }
  })
}

test "a version has everyone's lines in order of number, and none that isn't placed" {
  with_roob(() => {
    teach_pupils()
    hear(asli, ["laba", "hees", "kow"], `{"lines":[20,null,10]}`)
    hear(bile, ["saddex"], `{"lines":[30]}`)
    expect items_of(asli)
      == `[{"basis":"recorded","line":10,"text":"kow","recording_id":1},`
        + `{"basis":"recorded","line":20,"text":"laba","recording_id":1},`
        + `{"basis":"inferred","line":30,"likely_text":"saddex"}]`
  })
}

test "a line is unknown for a chain that has no reading of it" {
  with_roob(() => {
    teach_pupils()
    hear_pupils(["roob"])
    hear(deeqa, ["ari"], `{"lines":[2]}`)
    expect items_of(deeqa)
      == `[{"basis":"unknown","line":1},{"basis":"recorded","line":2,"text":"ari","recording_id":2}]`
    expect items_of(warsame)
      == `[{"basis":"inferred","line":1,"likely_text":"roob"},{"basis":"unknown","line":2}]`

    // Her recording was her only part in the poem.
    _ = hodan.post("/recordings/2/withdraw", "")
    expect version_of(deeqa).status() == 404
  })
}

test "a listener may read the version of any of a poem's people, and of nobody else" {
  with_roob(() => {
    teach_pupils()
    _ = added(record(hodan, roob, asli, ["roob"]))
    reply = liban.get("/poems/{roob}/people/{asli}/version")
    expect reply.status() == 200 and reply.header("content-type") == "application/json"
    expect reply.body == `{"person":{"id":2,"name":"Asli"},"waiting_recording_ids":[1],"lines":[]}`
    expect anonymous().get("/poems/{roob}/people/{asli}/version").status() == 401

    // Deeqa only has a part in another poem.
    other = new_poem(hodan, deeqa)
    expect liban.get("/poems/{other}/people/{deeqa}/version").status() == 200
    for (poem_id, person_id) in [(roob, deeqa), (roob, unknown_id), (unknown_id, asli)] {
      expect liban.get("/poems/{poem_id}/people/{person_id}/version").status() == 404
    }
  })
}

test "wordings that tie are all listed, and none is called the likely one" {
  with_roob(() => {
    teach_pupils()
    hear_pupils(["roob", "Geel"])
    hear(cali, ["hees"], `{"lines":[null],"left_out":[1]}`)
    tie = `[{"basis":"inferred","line":1,"possible_texts":["roob","Geel",null]}]`
    expect items_of(warsame) == tie

    _ = group(hodan, 1, [["Geel", "roob"]])
    expect items_of(warsame) == `[{"basis":"inferred","line":1,"likely_text":"roob"}]`
    _ = group(hodan, 1, [])
    expect items_of(warsame) == tie
  })
}

test "a tie elsewhere in the tree doesn't put a person's own wording in doubt" {
  with_roob(() => {
    add_family()
    expect version_of(guuleed).json_at("lines.1")
      == `{"basis":"inferred","line":2,"possible_texts":["LABA","laba"]}`
    expect version_of(faarax).json_at("lines.1")
      == `{"basis":"inferred","line":2,"likely_text":"LABA"}`
  })
}

fn waiting_for(person_id: Int) -> Text { version_of(person_id).json_at("waiting_recording_ids") }

test "a version lists the person's own recordings that are waiting to be lined up" {
  with_roob(() => {
    teach_pupils()
    hear(bile, ["geel"], `{"lines":[1]}`)
    id = added(record(hodan, roob, asli, ["ari"]))
    expect items_of(asli) == `[{"basis":"inferred","line":1,"likely_text":"geel"}]`
    expect waiting_for(asli) == "[{id}]"
    expect waiting_for(bile) == "[]" and waiting_for(warsame) == "[]"

    for unplaced in [`{"lines":[null]}`, `{"lines":[null],"left_out":[2]}`] {
      expect line_up(hodan, id, unplaced).status() == 204
      expect waiting_for(asli) == "[{id}]"
    }

    expect line_up(hodan, id, `{"lines":[1]}`).status() == 204
    expect waiting_for(asli) == "[]"
    expect items_of(asli) == `[{"basis":"recorded","line":1,"text":"ari","recording_id":2}]`

    withdrawn = added(record(hodan, roob, cali, ["lo"]))
    _ = hodan.post("/recordings/{withdrawn}/withdraw", "")
    expect waiting_for(cali) == "[]"
  })
}

test "a version has the person's exact name, and just this poem's waiting recordings" {
  with_roob(() => {
    teach_pupils()
    first = added(record(hodan, roob, asli, ["kow"]))
    _ = added(record(hodan, new_poem(hodan, warsame), asli, ["geel"]))
    second = added(record(hodan, roob, asli, ["laba"]))
    name: Text = `Asli "Dheer" \`
    expect hodan.patch("/people/{asli}", json.object().put("name", name).finish()).status() == 204

    expect version_of(asli).text_at("person.name") == name
    expect waiting_for(asli) == "[{first},{second}]"
    expect items_of(asli) == "[]"
  })
}

test "an inferred line shows what only other chains have, until spelling or a link explains it" {
  with_roob(() => {
    _ = teach(hodan, roob, warsame, asli)
    hear(asli, ["roob", "geel", "kow"], `{"lines":[1,2,3]}`)
    hear(bile, ["Roob", "ari"], `{"lines":[1,2],"left_out":[3]}`)
    hear(cali, ["roob", "ari"], `{"lines":[1,2]}`)
    rest = `{"basis":"inferred","line":2,"likely_text":"geel","other_chain_texts":["ari"]},`
      + `{"basis":"inferred","line":3,"likely_text":"kow","other_chain_texts":[null]}]`
    expect items_of(warsame)
      == `[{"basis":"inferred","line":1,"likely_text":"roob","other_chain_texts":["Roob"]},` + rest
    expect not items_of(asli).contains("other_chain_texts")

    ignore(["case"])
    expect items_of(warsame) == `[{"basis":"inferred","line":1,"likely_text":"roob"},` + rest

    for pupil in [bile, cali] { _ = teach(hodan, roob, warsame, pupil) }
    expect not items_of(warsame).contains("other_chain_texts")
  })
}

test "another chain's wording isn't repeated if it's one of those that tie" {
  with_roob(() => {
    for pupil in [asli, bile] { _ = teach(hodan, roob, warsame, pupil) }
    hear(asli, ["geel", "geel"], `{"lines":[1,2]}`)
    hear(bile, ["ari", "ari"], `{"lines":[1,2]}`)
    hear(cali, ["ari", "lo"], `{"lines":[1,2]}`)
    expect items_of(warsame)
      == `[{"basis":"inferred","line":1,"possible_texts":["geel","ari"]},`
        + `{"basis":"inferred","line":2,"possible_texts":["geel","ari"],"other_chain_texts":["lo"]}]`
  })
}

test "a wording that lost in the person's own chain is only shown if another chain has it too" {
  with_roob(() => {
    teach_pupils()
    hear_pupils(["geel", "geel", "Ari"])
    ignore(["case"])
    expect items_of(warsame) == `[{"basis":"inferred","line":1,"likely_text":"geel"}]`

    hear(deeqa, ["lo"], `{"lines":[1]}`)
    hear(faarax, ["ari"], `{"lines":[1]}`)

    expect items_of(warsame)
      == `[{"basis":"inferred","line":1,"likely_text":"geel","other_chain_texts":["Ari","lo"]}]`
  })
}
