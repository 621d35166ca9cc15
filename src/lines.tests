import json
import keys
import server/scenarios
import ./cast {
  add_family, asli, bile, cali, deeqa, entries, hear, hodan, liban, roob, unknown_id, warsame,
  with_roob,
}
import ./scenes { added, line_up, new_person, new_poem, record, teach, test_keys }

with scenarios
with Keys, keys.KeyChecks = test_keys()

// Returns the JSON of an explanation that has just one change, between two wordings' numbers.
fn one_change(teacher_id: Int, learner_id: Int, from: Int, to: Int) -> Text {
  change = json.object().put("teacher_id", teacher_id).put("learner_id", learner_id)
  `{"inferred_changes":[` + change.put("from", from).put("to", to).finish() + "]}"
}

test "a tie is shown as two explanations, and neither is called certain" {
  with_roob(() => {
    add_family()
    line = liban.get("/poems/{roob}/lines/2")
    expect line.int_at("fewest_changes") == 1 and line.json_at("is_uncertain") == "true"
    expect line.text_at("wordings.1.text") == "laba"
    expect line.json_at("wordings.1.sources")
      == `[{"reciter_id":5,"recording_id":3,"position":2,"text":"laba"}]`
    expect line.json_at("wordings.1.inferred_entries")
      == entries([(warsame, none, "possible"), (deeqa, warsame, "possible")])
    expect line.json_at("explanations")
      == "[{one_change(warsame, deeqa, 1, 2)},{one_change(warsame, cali, 2, 1)}]"
    expect line.json_at("has_more_explanations") == "false"
    expect line.json_at("people.0.line") == `{"basis":"inferred","possible_wordings":[1,2]}`
  })
}

test "only a person's own recording is shown as their words, even where all agree" {
  with_roob(() => {
    add_family()
    line = hodan.get("/poems/{roob}/lines/1")
    expect line.int_at("fewest_changes") == 0 and line.int_at("wordings.0.sources.size") == 3
    for at in 0..7 {
      place = [asli, bile, deeqa].find(line.int_at("people.{at}.id"))
      expect line.json_at("people.{at}.line")
        == if place is some(earlier) {
          "\{\"basis\":\"recorded\",\"wording\":1,\"text\":\"kow\",\"recording_id\":{earlier + 1},\"position\":1}"
        } else {
          `{"basis":"inferred","possible_wordings":[1]}`
        }
    }
  })
}

test "leaving a line out is a change, and saying nothing of it isn't" {
  with_roob(() => {
    add_family()
    line = hodan.get("/poems/{roob}/lines/3")
    expect line.int_at("fewest_changes") == 1 and line.json_at("wordings.1.text") == "null"
    expect line.json_at("wordings.1.inferred_entries") == entries([(bile, cali, "certain")])
    expect line.json_at("people.5.line") == `{"basis":"left_out","wording":2,"recording_id":2}`

    _ = line_up(hodan, 2, `{"lines":[1,2]}`)
    expect hodan.get("/poems/{roob}/lines/3").int_at("fewest_changes") == 0
    expect hodan.get("/poems/{roob}/lines/4").status() == 404
  })
}

test "no link is invented for a chain that isn't joined to the others" {
  with_roob(() => {
    add_family()
    stranger = new_person(hodan, "Stranger")
    hear(stranger, ["hal"], `{"lines":[1]}`)
    line = hodan.get("/poems/{roob}/lines/1")
    expect line.int_at("fewest_changes") == 0 and line.int_at("chain_count") == 2
    expect line.json_at("wordings.1.inferred_entries") == entries([(stranger, none, "certain")])

    other = hodan.get("/poems/{roob}/lines/2")
    expect other.json_at("people.1")
      == `{"id":8,"name":"Stranger","teacher_id":null,"line":{"basis":"unknown"}}`
    expect other.int_at("explanations.size") == 2 and other.int_at("chain_count") == 1

    _ = teach(hodan, roob, deeqa, stranger)
    expect hodan.get("/poems/{roob}/lines/1").int_at("fewest_changes") == 1
  })
}

test "a withdrawn recording is no longer evidence" {
  with_roob(() => {
    add_family()
    _ = hodan.post("/recordings/3/withdraw", "")
    line = hodan.get("/poems/{roob}/lines/2")
    expect line.int_at("fewest_changes") == 0 and not line.contains("laba")
  })
}

test "a report says when there are more explanations than it lists" {
  with_roob(() => {
    add_family()
    var last = deeqa
    for links in 1..=11 {
      next = new_person(hodan, "Pupil")
      _ = teach(hodan, roob, last, next)
      last = next
      if links < 10 { continue }

      id = added(record(hodan, roob, last, ["hal"]))
      _ = line_up(hodan, id, `{"lines":[1]}`)
      line = hodan.get("/poems/{roob}/lines/1")
      expect line.int_at("explanations.size") == 10
      expect line.json_at("has_more_explanations") == "{links > 10}"
      expect line.int_at("wordings.1.inferred_entries.size") == links
      _ = hodan.post("/recordings/{id}/withdraw", "")
    }
  })
}

test "a poem's lines are listed in order, a page at a time" {
  with_roob(() => {
    add_family()
    first = hodan.get("/poems/{roob}/lines?limit=2")
    expect first.int_at("items.size") == 2
    expect first.int_at("items.0.wordings.size") == 1
      and first.int_at("items.0.fewest_changes") == 0
    expect first.json_at("items.1.is_uncertain") == "true"
    expect first.text_at("items.1.wordings.0.text") == "LABA"

    expect hodan.get("/poems/{roob}/lines?after={first.text_at("next")}").json_at("items")
      == `[{"line":3,"fewest_changes":1,"chain_count":1,"is_uncertain":false,"wordings":[`
        + `{"text":"saddex","sources":[`
        + `{"reciter_id":2,"recording_id":1,"position":3,"text":"saddex"},`
        + `{"reciter_id":5,"recording_id":3,"position":3,"text":"saddex"}]},`
        + `{"text":null,"sources":[`
        + `{"reciter_id":3,"recording_id":2,"position":null,"text":null}]}]}]`
    expect hodan.get("/poems/{new_poem(hodan, warsame)}/lines").json_at("items") == "[]"
    expect hodan.get("/poems/{unknown_id}/lines").status() == 404
  })
}
