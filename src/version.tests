import keys
import server/scenarios { TestClient, anonymous }
import ./scenes {
  account, added, asli, bile, cali, warsame, family, group, hear, ignore, line_up, new_person,
  new_poem, record, roob, taught_and_heard, teach, test_keys, with_server,
}

with scenarios
with Keys, keys.KeyChecks = test_keys()

fn version_of(by: TestClient, person_id: Int) -> Text {
  by.get("/poems/1/people/{person_id}/version").json_at("lines")
}

test "a reciter's version is their own recording, and their teacher's is inferred" {
  with_server(() => {
    hodan = taught_and_heard([])
    for pupil in [asli, bile] { hear(hodan, pupil, ["roob", "geel"], `{"lines":[1,2]}`) }
    hear(hodan, cali, ["roob", "ari"], `{"lines":[1,2]}`)
    expect version_of(hodan, cali)
      == `[{"basis":"recorded","line":1,"text":"roob","recording_id":3},`
        + `{"basis":"recorded","line":2,"text":"ari","recording_id":3}]`
    expect version_of(hodan, warsame)
      == `[{"basis":"inferred","line":1,"likely_text":"roob"},`
        + `{"basis":"inferred","line":2,"likely_text":"geel"}]`
  })
}

test "a recorded line keeps its own spelling, and an inferred one has the commonest" {
  with_server(() => {
    hodan = taught_and_heard(["Roob", "roob", "roob"])
    ignore(hodan, ["case"])
    expect version_of(hodan, asli)
      == `[{"basis":"recorded","line":1,"text":"Roob","recording_id":1}]`
    expect version_of(hodan, warsame) == `[{"basis":"inferred","line":1,"likely_text":"roob"}]`
  })
}

test "an omission is left out by a reciter, and is a null text where it's inferred" {
  with_server(() => {
    hodan = taught_and_heard([])
    for pupil in [asli, bile] { hear(hodan, pupil, ["roob"], `{"lines":[1],"left_out":[2]}`) }
    hear(hodan, cali, ["roob", "geel"], `{"lines":[1,2]}`)
    expect version_of(hodan, asli)
      == `[{"basis":"recorded","line":1,"text":"roob","recording_id":1},`
        + `{"basis":"left_out","line":2,"recording_id":1}]`
    expect version_of(hodan, warsame)
      == `[{"basis":"inferred","line":1,"likely_text":"roob"},`
        + `{"basis":"inferred","line":2,"likely_text":null}]`
  })
}

test "a pupil's version follows their teacher's recording, until that's withdrawn" {
  with_server(() => {
    hodan = taught_and_heard(["geel", "geel", "ari"])
    deeqa = new_person(hodan, "Deeqa")
    _ = teach(hodan, 1, cali, deeqa)
    expect version_of(hodan, deeqa) == `[{"basis":"inferred","line":1,"likely_text":"ari"}]`

    _ = hodan.post("/recordings/3/withdraw", "")
    for id in [cali, deeqa] {
      expect version_of(hodan, id) == `[{"basis":"inferred","line":1,"likely_text":"geel"}]`
    }
  })
}

test "a version has everyone's lines in order of number, and none that isn't placed" {
  with_server(() => {
    hodan = taught_and_heard([])
    hear(hodan, asli, ["laba", "hees", "kow"], `{"lines":[20,null,10]}`)
    hear(hodan, bile, ["saddex"], `{"lines":[30]}`)
    expect version_of(hodan, asli)
      == `[{"basis":"recorded","line":10,"text":"kow","recording_id":1},`
        + `{"basis":"recorded","line":20,"text":"laba","recording_id":1},`
        + `{"basis":"inferred","line":30,"likely_text":"saddex"}]`
  })
}

test "a line is unknown for a chain that has no reading of it" {
  with_server(() => {
    hodan = taught_and_heard(["roob"])
    deeqa = new_person(hodan, "Deeqa")
    hear(hodan, deeqa, ["ari"], `{"lines":[2]}`)
    expect version_of(hodan, deeqa)
      == `[{"basis":"unknown","line":1},{"basis":"recorded","line":2,"text":"ari","recording_id":2}]`
    expect version_of(hodan, warsame)
      == `[{"basis":"inferred","line":1,"likely_text":"roob"},{"basis":"unknown","line":2}]`

    // Her recording was her only part in the poem.
    _ = hodan.post("/recordings/2/withdraw", "")
    expect hodan.get("/poems/1/people/{deeqa}/version").status() == 404
  })
}

test "a listener may read the version of any of a poem's people, and of nobody else" {
  with_server(() => {
    hodan = taught_and_heard([])
    _ = added(record(hodan, 1, asli, ["roob"]))
    liban = account("liban", "listener")
    reply = liban.get("/poems/1/people/{asli}/version")
    expect reply.status() == 200 and reply.header("content-type") == "application/json"
    expect reply.body == `{"person":{"id":2,"name":"Asli"},"waiting_recording_ids":[1],"lines":[]}`
    expect anonymous().get("/poems/1/people/{asli}/version").status() == 401

    // Deeqa only has a part in another poem.
    deeqa = new_person(hodan, "Deeqa")
    other = new_poem(hodan, deeqa)
    expect liban.get("/poems/{other}/people/{deeqa}/version").status() == 200
    for (poem_id, person_id) in [(1, deeqa), (1, 99), (99, asli)] {
      expect liban.get("/poems/{poem_id}/people/{person_id}/version").status() == 404
    }
  })
}

test "wordings that tie are all listed, and none is called the likely one" {
  with_server(() => {
    hodan = taught_and_heard(["roob", "Geel"])
    hear(hodan, cali, ["hees"], `{"lines":[null],"left_out":[1]}`)
    tie = `[{"basis":"inferred","line":1,"possible_texts":["roob","Geel",null]}]`
    expect version_of(hodan, warsame) == tie

    _ = group(hodan, 1, [["Geel", "roob"]])
    expect version_of(hodan, warsame) == `[{"basis":"inferred","line":1,"likely_text":"roob"}]`
    _ = group(hodan, 1, [])
    expect version_of(hodan, warsame) == tie
  })
}

test "a tie elsewhere in the tree doesn't put a person's own wording in doubt" {
  with_server(() => {
    hodan = family()
    expect hodan.get("/poems/1/people/7/version").json_at("lines.1")
      == `{"basis":"inferred","line":2,"possible_texts":["LABA","laba"]}`
    expect hodan.get("/poems/1/people/6/version").json_at("lines.1")
      == `{"basis":"inferred","line":2,"likely_text":"LABA"}`
  })
}

fn waiting_for(by: TestClient, person_id: Int) -> Text {
  by.get("/poems/1/people/{person_id}/version").json_at("waiting_recording_ids")
}

test "a version lists the person's own recordings that are waiting to be lined up" {
  with_server(() => {
    hodan = taught_and_heard([])
    hear(hodan, bile, ["geel"], `{"lines":[1]}`)
    id = added(record(hodan, 1, asli, ["ari"]))
    expect version_of(hodan, asli) == `[{"basis":"inferred","line":1,"likely_text":"geel"}]`
    expect waiting_for(hodan, asli) == "[{id}]"
    expect waiting_for(hodan, bile) == "[]" and waiting_for(hodan, warsame) == "[]"

    for unplaced in [`{"lines":[null]}`, `{"lines":[null],"left_out":[2]}`] {
      expect line_up(hodan, id, unplaced).status() == 204
      expect waiting_for(hodan, asli) == "[{id}]"
    }

    expect line_up(hodan, id, `{"lines":[1]}`).status() == 204
    expect waiting_for(hodan, asli) == "[]"
    expect version_of(hodan, asli)
      == `[{"basis":"recorded","line":1,"text":"ari","recording_id":2}]`

    withdrawn = added(record(hodan, 1, cali, ["lo"]))
    _ = hodan.post("/recordings/{withdrawn}/withdraw", "")
    expect waiting_for(hodan, cali) == "[]"
  })
}

test "a version has the person's exact name, and just this poem's waiting recordings" {
  with_server(() => {
    hodan = taught_and_heard([])
    first = added(record(hodan, 1, asli, ["kow"]))
    _ = added(record(hodan, new_poem(hodan, warsame), asli, ["geel"]))
    second = added(record(hodan, 1, asli, ["laba"]))
    name: Text = `Asli "Dheer" \`
    expect hodan.patch("/people/{asli}", json.object().put("name", name).finish()).status() == 204

    expect hodan.get("/poems/1/people/{asli}/version").text_at("person.name") == name
    expect waiting_for(hodan, asli) == "[{first},{second}]"
    expect version_of(hodan, asli) == "[]"
  })
}

test "an inferred line shows what only other chains have, until spelling or a link explains it" {
  with_server(() => {
    (_, _, hodan) = roob()
    _ = teach(hodan, 1, warsame, asli)
    hear(hodan, asli, ["roob", "geel", "kow"], `{"lines":[1,2,3]}`)
    hear(hodan, bile, ["Roob", "ari"], `{"lines":[1,2],"left_out":[3]}`)
    hear(hodan, cali, ["roob", "ari"], `{"lines":[1,2]}`)
    rest = `{"basis":"inferred","line":2,"likely_text":"geel","other_chain_texts":["ari"]},`
      + `{"basis":"inferred","line":3,"likely_text":"kow","other_chain_texts":[null]}]`
    expect version_of(hodan, warsame)
      == `[{"basis":"inferred","line":1,"likely_text":"roob","other_chain_texts":["Roob"]},` + rest
    expect not version_of(hodan, asli).contains("other_chain_texts")

    ignore(hodan, ["case"])
    expect version_of(hodan, warsame)
      == `[{"basis":"inferred","line":1,"likely_text":"roob"},` + rest

    for pupil in [bile, cali] { _ = teach(hodan, 1, warsame, pupil) }
    expect not version_of(hodan, warsame).contains("other_chain_texts")
  })
}

test "another chain's wording isn't repeated if it's one of those that tie" {
  with_server(() => {
    (_, _, hodan) = roob()
    for pupil in [asli, bile] { _ = teach(hodan, 1, warsame, pupil) }
    hear(hodan, asli, ["geel", "geel"], `{"lines":[1,2]}`)
    hear(hodan, bile, ["ari", "ari"], `{"lines":[1,2]}`)
    hear(hodan, cali, ["ari", "lo"], `{"lines":[1,2]}`)
    expect version_of(hodan, warsame)
      == `[{"basis":"inferred","line":1,"possible_texts":["geel","ari"]},`
        + `{"basis":"inferred","line":2,"possible_texts":["geel","ari"],"other_chain_texts":["lo"]}]`
  })
}

test "a wording that lost in the person's own chain is only shown if another chain has it too" {
  with_server(() => {
    hodan = taught_and_heard(["geel", "geel", "Ari"])
    ignore(hodan, ["case"])
    expect version_of(hodan, warsame) == `[{"basis":"inferred","line":1,"likely_text":"geel"}]`

    for text in ["lo", "ari"] {
      hear(hodan, new_person(hodan, "Deeqa"), [text], `{"lines":[1]}`)
    }

    expect version_of(hodan, warsame)
      == `[{"basis":"inferred","line":1,"likely_text":"geel","other_chain_texts":["Ari","lo"]}]`
  })
}
