// A line that a complete recording lacks counts in every answer as a listed omission does.
import keys
import server/scenarios
import ./cast { asli, bile, cali, hear, hodan, roob, teach_pupils, version_of, warsame, with_roob }
import ./scenes { teach, test_keys }

with scenarios
with Keys, keys.KeyChecks = test_keys()

test "an implied omission can tie with a text, and a third pupil could settle that" {
  with_roob(() => {
    teach_pupils()
    hear(asli, ["kow"], `{"lines":[1],"is_complete":true}`)
    hear(bile, ["kow", "laba"], `{"lines":[1,2]}`)
    expect version_of(warsame).json_at("lines.1")
      == `{"basis":"inferred","line":2,"possible_texts":[null,"laba"]}`

    advice = hodan.get("/poems/{roob}/whom-to-ask")
    expect advice.int_at("ask.size") == 1 and advice.int_at("ask.0.person.id") == cali
    expect advice.json_at("ask.0.could_settle") == "[2]"
    expect advice.json_at("ask.0.could_narrow") == "[]"
    expect advice.json_at("nobody_to_ask") == "[]" and advice.json_at("missing_teachers") == "[]"
  })
}

test "an implied omission in another chain splits the line" {
  with_roob(() => {
    for pupil in [asli, cali] { expect teach(hodan, roob, warsame, pupil).status() == 204 }
    hear(asli, ["kow", "laba"], `{"lines":[1,2]}`)
    hear(bile, ["kow"], `{"lines":[1],"is_complete":true}`)
    expect version_of(warsame).json_at("lines")
      == `[{"basis":"inferred","line":1,"likely_text":"kow"},`
        + `{"basis":"inferred","line":2,"likely_text":"laba","other_chain_texts":[null]}]`

    line = hodan.get("/poems/{roob}/lines/2")
    expect line.int_at("chain_count") == 2 and line.int_at("fewest_changes") == 0

    advice = hodan.get("/poems/{roob}/whom-to-ask")
    expect advice.int_at("missing_teachers.size") == 1
    expect advice.int_at("missing_teachers.0.person.id") == bile
    expect advice.json_at("missing_teachers.0.lines") == "[2]"
  })
}

test "an implied omission and a listed one are one wording, even if nobody has words for the line" {
  with_roob(() => {
    teach_pupils()
    hear(asli, ["kow"], `{"lines":[1],"is_complete":true}`)
    hear(bile, ["kow"], `{"lines":[1],"left_out":[2]}`)
    line = hodan.get("/poems/{roob}/lines/2")
    expect line.int_at("fewest_changes") == 0 and line.int_at("wordings.size") == 1
    expect line.json_at("wordings.0.text") == "null"
    expect line.json_at("wordings.0.sources")
      == `[{"reciter_id":2,"recording_id":1,"position":null,"text":null},`
        + `{"reciter_id":3,"recording_id":2,"position":null,"text":null}]`
    expect version_of(warsame).json_at("lines.1")
      == `{"basis":"inferred","line":2,"likely_text":null}`
  })
}
