import keys
import server/scenarios
import ./scenes { account, family, hear, new_person, teach, test_keys, with_server }

with scenarios
with Keys, keys.KeyChecks = test_keys()

test "a tie is shown as two explanations, and neither is called certain" {
  with_server(() => {
    _ = family()
    line = account("liban", "listener").get("/poems/1/lines/2")
    expect line.int_at("fewest_changes") == 1 and line.json_at("is_uncertain") == "true"
    expect line.text_at("wordings.1.text") == "laba"
    expect line.json_at("wordings.1.sources")
      == `[{"reciter_id":5,"recording_id":3,"position":2,"text":"laba"}]`
    expect line.json_at("wordings.1.inferred_entries")
      == `[{"person_id":1,"teacher_id":null,"certainty":"possible"},`
        + `{"person_id":5,"teacher_id":1,"certainty":"possible"}]`
    expect line.json_at("explanations")
      == `[{"inferred_changes":[{"teacher_id":1,"learner_id":5,"from":1,"to":2}]},`
        + `{"inferred_changes":[{"teacher_id":1,"learner_id":2,"from":2,"to":1}]}]`
    expect line.json_at("has_more_explanations") == "false"
    expect line.json_at("people.0.line") == `{"basis":"inferred","possible_wordings":[1,2]}`
  })
}

test "only a person's own recording is shown as their words, even where all agree" {
  with_server(() => {
    line = family().get("/poems/1/lines/1")
    expect line.int_at("fewest_changes") == 0 and line.int_at("wordings.0.sources.size") == 3
    for at in 0..7 {
      id = line.int_at("people.{at}.id")
      expect line.json_at("people.{at}.line")
        == if 3 <= id <= 5 {
          "\{\"basis\":\"recorded\",\"wording\":1,\"text\":\"kow\",\"recording_id\":{id - 2},\"position\":1}"
        } else {
          `{"basis":"inferred","possible_wordings":[1]}`
        }
    }
  })
}

test "leaving a line out is a change, and saying nothing of it isn't" {
  with_server(() => {
    hodan = family()
    line = hodan.get("/poems/1/lines/3")
    expect line.int_at("fewest_changes") == 1 and line.json_at("wordings.1.text") == "null"
    expect line.json_at("wordings.1.inferred_entries")
      == `[{"person_id":4,"teacher_id":2,"certainty":"certain"}]`
    expect line.json_at("people.5.line") == `{"basis":"left_out","wording":2,"recording_id":2}`

    _ = scenes.line_up(hodan, 2, `{"lines":[1,2]}`)
    expect hodan.get("/poems/1/lines/3").int_at("fewest_changes") == 0
    expect hodan.get("/poems/1/lines/4").status() == 404
  })
}

test "no link is invented for a chain that isn't joined to the others" {
  with_server(() => {
    hodan = family()
    hear(hodan, new_person(hodan, "Stranger"), ["hal"], `{"lines":[1]}`)
    line = hodan.get("/poems/1/lines/1")
    expect line.int_at("fewest_changes") == 0 and line.int_at("chain_count") == 2
    expect line.json_at("wordings.1.inferred_entries")
      == `[{"person_id":8,"teacher_id":null,"certainty":"certain"}]`

    other = hodan.get("/poems/1/lines/2")
    expect other.json_at("people.1")
      == `{"id":8,"name":"Stranger","teacher_id":null,"line":{"basis":"unknown"}}`
    expect other.int_at("explanations.size") == 2 and other.int_at("chain_count") == 1

    _ = teach(hodan, 1, 5, 8)
    expect hodan.get("/poems/1/lines/1").int_at("fewest_changes") == 1
  })
}

test "a withdrawn recording is no longer evidence" {
  with_server(() => {
    hodan = family()
    _ = hodan.post("/recordings/3/withdraw", "")
    line = hodan.get("/poems/1/lines/2")
    expect line.int_at("fewest_changes") == 0 and not line.contains("laba")
  })
}

test "a report says when there are more explanations than it lists" {
  with_server(() => {
    hodan = family()
    var last = 5
    for links in 1..=11 {
      next = new_person(hodan, "Pupil")
      _ = teach(hodan, 1, last, next)
      last = next
      if links < 10 { continue }

      id = scenes.added(scenes.record(hodan, 1, last, ["hal"]))
      _ = scenes.line_up(hodan, id, `{"lines":[1]}`)
      line = hodan.get("/poems/1/lines/1")
      expect line.int_at("explanations.size") == 10
      expect line.json_at("has_more_explanations") == "{links > 10}"
      expect line.int_at("wordings.1.inferred_entries.size") == links
      _ = hodan.post("/recordings/{id}/withdraw", "")
    }
  })
}

test "a poem's lines are listed in order, a page at a time" {
  with_server(() => {
    hodan = family()
    first = hodan.get("/poems/1/lines?limit=2")
    expect first.int_at("items.size") == 2
    expect first.int_at("items.0.wordings.size") == 1
      and first.int_at("items.0.fewest_changes") == 0
    expect first.json_at("items.1.is_uncertain") == "true"
    expect first.text_at("items.1.wordings.0.text") == "LABA"

    expect hodan.get("/poems/1/lines?after={first.text_at("next")}").json_at("items")
      == `[{"line":3,"fewest_changes":1,"chain_count":1,"is_uncertain":false,"wordings":[`
        + `{"text":"saddex","sources":[`
        + `{"reciter_id":3,"recording_id":1,"position":3,"text":"saddex"},`
        + `{"reciter_id":5,"recording_id":3,"position":3,"text":"saddex"}]},`
        + `{"text":null,"sources":[`
        + `{"reciter_id":4,"recording_id":2,"position":null,"text":null}]}]}]`
    expect hodan.get("/poems/{scenes.new_poem(hodan, 1)}/lines").json_at("items") == "[]"
    expect hodan.get("/poems/9/lines").status() == 404
  })
}
