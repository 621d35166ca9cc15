// Compares what the server says about a poem with the model in plain_poem.tests.
import json
import server/test_db
import ./advice
import ./cast { hodan }
import ./model
import ./plain_poem { PlainPoem, line_count, person_count }
import ./readings { Reading }
import ./report

// Checks the people, the settings, each line and whom to ask. The expected reports come from the
// proved functions and a slow model of spelling.
pub fn check_answers(plain: PlainPoem) {
  (path, carriers) = ("/poems/{plain.id}", plain.lineage())
  expect hodan.get("{path}/people").json_at("people") == json.encode(carriers.members)

  expect hodan.get("{path}/spelling").json_at("ignore") == json.encode(plain.ignore)

  each_line = List.filled_by(line_count, at => plain.spelled(at + 1))
  var readings = List<Reading>()
  for at, spelled in each_line {
    readings.append(model.compared(spelled, plain.ignore, plain.groups_of(at + 1)))
  }

  var summaries = List<report.Summary>()
  for line in 1..=line_count {
    expect hodan.get("{path}/lines/{line}/spellings").json_at("same")
      == json.encode(plain.groups_of(line))
    (same, reply) = (readings.filter(one => one.line == line), hodan.get("{path}/lines/{line}"))
    if same.is_empty() {
      expect reply.status() == 404
    } else {
      expect reply.body == json.encode(report.in_full(carriers, line, same))
      summaries.push(report.summary(carriers, line, same))
    }
  }

  expect hodan.get("{path}/lines").json_at("items") == json.encode(summaries)
  asked = hodan.get("{path}/whom-to-ask")
  expect asked.body == json.encode(advice.whom_to_ask(carriers, readings))
  expect asked.json_at("missing_teachers") == json.encode(plain.missing_teachers())
}

// Puts a person's item together from the line's own reply, as a listener could by hand.
fn looked_up(plain: PlainPoem, line_reply: Str, person_id: Int) -> Text {
  reply = json.parse(line_reply)
  person = reply.at("people").items().first_where(one => one.at("id").as_int() == person_id)
    else panic("a line's reply has all of the poem's people")
  said = person.at("line")
  basis = said.at("basis").text()
  var item = json.object().put("basis", basis).put("line", reply.at("line").int())
  if basis == "recorded" { item = item.put("text", said.at("text").text()) }
  if basis is "recorded" | "left_out" {
    item = item.put("recording_id", said.at("recording_id").int())
  } else if basis == "inferred" {
    numbers = said.at("possible_wordings").decode<List<Int>>()
    possible =
      numbers.map(number => reply.at("wordings").item(number - 1).at("text").decode<Text?>())
    item = if possible is [only] {
      item.put("likely_text", only)
    } else {
      item.put("possible_texts", possible)
    }

    var others = List<Text?>()
    for wording in reply.at("wordings").items() {
      heads = wording.at("sources").items().map(one => plain.head_of(one.at("reciter_id").int()))
      if heads.any(head => head != plain.head_of(person_id))
          and not numbers.has(wording.at("number").int()) {
        others.push(wording.at("text").decode<Text?>())
      }
    }

    if not others.is_empty() { item = item.put("other_chain_texts", others) }
  }

  item.finish()
}

pub fn check_versions(plain: PlainPoem) {
  numbers = Set.of(plain.recordings.flat_map(one => one.alignment.named())).keys().sorted()
  line_replies = numbers.map(line => hodan.get("/poems/{plain.id}/lines/{line}").body)
  for id in 1..=person_count {
    reply = hodan.get("/poems/{plain.id}/people/{id}/version")
    if plain.lineage().members.any(member => member.id == id) {
      expect reply.int_at("person.id") == id and reply.text_at("person.name") == "Person {id}"
      expect reply.json_at("lines")
        == "[{line_replies.map(line => looked_up(plain, line, id)).join(",")}]"

      // Each of their recordings is either quoted or said to be waiting.
      quoted = json.parse(reply.body)
        .at("lines")
        .items()
        .filter(item => item.at("basis").as_text() == "recorded")
        .map(item => item.at("recording_id").int())
      standing = plain.recordings.filter(one => one.reciter_id == id and not one.is_withdrawn)
      expect reply.json_at("waiting_recording_ids")
        == json.encode(standing.map(one => one.id).filter(own => not quoted.has(own)))
    } else {
      expect reply.status() == 404
    }
  }
}

pub fn check_recordings(plain: PlainPoem) {
  listed = hodan.get("/poems/{plain.id}/recordings")
  for at, one in plain.recordings {
    expect listed.json_at("items.{at}.teacher_id") == json.encode(one.teacher_id)
    expect hodan.get("/recordings/{one.id}/alignment").body == json.encode(one.alignment)
  }
}

// No reply says whose a link is.
pub fn check_links(plain: PlainPoem) {
  saved = test_db.rows("""
    select poem_id, concat_ws(' ', learner_id, teacher_id, name)
    from teaching join account on id = entered_by order by learner_id
    """)
  expected = plain.links.map((id, link) => "{id} {link.teacher_id} {link.entered_by.name}")
  expect saved.filter(row => row[0] == "{plain.id}").filter_map(row => row[1]) == expected.sorted()
}
