import keys
import random
import server/scenarios { Reply, TestClient }
import ./model
import ./scenes {
  added, group, hear, ignore, new_person, roob, taught_and_heard, teach, test_keys, with_server,
}

with scenarios
with Keys, keys.KeyChecks = test_keys()

const all_four: List<Text> = ["case", "apostrophes", "punctuation", "spaces"]

data ShownSource is Json { text: Text? }
data ShownWording is Json { text: Text?, sources: List<ShownSource> }

// Returns each wording's text and its sources' texts. The list of lines has to agree.
fn wordings_of(by: TestClient, line: Int) -> List<(Text?, List<Text?>)> {
  shown = json.decode<List<ShownWording>>(by.get("/poems/1/lines/{line}").json_at("wordings"))
  listed = by.get("/poems/1/lines").json_at("items.{line - 1}.wordings")
  expect json.decode<List<ShownWording>>(listed) == shown
  shown.map(wording => (wording.text, wording.sources.map(source => source.text)))
}

fn changes_and_doubt(line: Reply) -> (Int, Bool) {
  (line.int_at("fewest_changes"), line.json_at("is_uncertain") == "true")
}

test "ignored habits aren't changes, each person keeps their spelling, and undoing it is exact" {
  with_server(() => {
    (asli, bile, cali) = ("Roob la'aan", "roob la’aan,", "Roobla'aan")
    hodan = taught_and_heard([asli, bile, cali])
    first = hodan.get("/poems/1/lines/1")
    expect first.int_at("wordings.size") == 3 and changes_and_doubt(first) == (2, true)

    ignore(hodan, ["case", "apostrophes", "punctuation"])
    second = hodan.get("/poems/1/lines/1")
    expect wordings_of(hodan, 1) == [(asli, [asli, bile]), (cali, [cali])]
    expect changes_and_doubt(second) == (1, false)
    expect second.json_at("wordings.1.inferred_entries")
      == `[{"person_id":4,"teacher_id":1,"certainty":"certain"}]`

    ignore(hodan, all_four)
    third = hodan.get("/poems/1/lines/1")
    expect wordings_of(hodan, 1) == [(asli, [asli, bile, cali])]
    expect changes_and_doubt(third) == (0, false)
    expect third.text_at("people.2.name") == "Bile" and third.text_at("people.2.line.text") == bile
    expect hodan.get("/recordings/2").text_at("lines.0") == bile

    ignore(hodan, [])
    expect hodan.get("/poems/1/lines/1").body == first.body
  })
}

test "an apostrophe is never skipped, an omission is never a text, and only A to Z have a case" {
  with_server(() => {
    hodan = taught_and_heard([])
    ignore(hodan, all_four)
    hear(hodan, 2, ["go'aan", "...", "É"], `{"lines":[1,2,3]}`)
    hear(hodan, 3, ["goaan", "?", "é"], `{"lines":[1,2,3]}`)
    hear(hodan, 4, ["go'an"], `{"lines":[1],"left_out":[2]}`)
    expect wordings_of(hodan, 1).size == 3
    expect wordings_of(hodan, 2) == [("...", ["...", "?"]), (none, [none])]
    expect hodan.get("/poems/1/lines/2").int_at("fewest_changes") == 1
    expect wordings_of(hodan, 3).size == 2
  })
}

test "ignoring a habit can bring out a tie" {
  with_server(() => {
    hodan = taught_and_heard(["geel", "geel", "ari"])
    deeqa = new_person(hodan, "Deeqa", "living")
    _ = teach(hodan, 1, 1, deeqa)
    hear(hodan, deeqa, ["Ari"], `{"lines":[1]}`)
    expect changes_and_doubt(hodan.get("/poems/1/lines/1")) == (2, false)

    ignore(hodan, ["case"])
    line = hodan.get("/poems/1/lines/1")
    expect changes_and_doubt(line) == (2, true) and line.int_at("explanations.size") == 2
    expect hodan.get("/poems/1/whom-to-ask").json_at("nobody_to_ask") == "[1]"
  })
}

test "chains that differ only in spelling aren't split, in the poem that ignores it" {
  with_server(() => {
    (_, _, hodan) = roob()
    for poem in [1, scenes.new_poem(hodan, 1)] {
      for pupil in 2..=4 { _ = teach(hodan, poem, 1, pupil) }
      expect hodan.delete("/poems/{poem}/people/3/teacher").status() == 204
      for (reciter, text) in [(2, "Roob"), (3, "roob")] {
        id = added(scenes.record(hodan, poem, reciter, [text]))
        _ = scenes.line_up(hodan, id, `{"lines":[1]}`)
      }

      advice = hodan.get("/poems/{poem}/whom-to-ask")
      expect advice.int_at("missing_teachers.size") == 1
      expect advice.text_at("missing_teachers.0.person.name") == "Bile"
      expect advice.json_at("missing_teachers.0.lines") == "[1]"
    }

    before = hodan.get("/poems/2/whom-to-ask").body
    ignore(hodan, ["case"])
    expect hodan.get("/poems/1/whom-to-ask").json_at("missing_teachers") == "[]"
    expect hodan.get("/poems/2/whom-to-ask").body == before
  })
}

test "a wording has its commonest spelling, and in a tie the earliest recording's of those" {
  with_server(() => {
    hodan = taught_and_heard([])
    ignore(hodan, ["case"])
    _ = new_person(hodan, "Deeqa")

    // The recordings aren't in the order of their reciters.
    for (reciter, text, shown) in [
      (5, "ARI", "ARI"),
      (4, "ari", "ARI"),
      (3, "Ari", "ARI"),
      (2, "Ari", "Ari"),
      (1, "ari", "ari"),
    ] {
      hear(hodan, reciter, [text], `{"lines":[1]}`)
      expect wordings_of(hodan, 1).map(wording => wording.0) == [shown]
    }
  })
}

test "a group makes one wording on its line alone, and applies to a later recording" {
  with_server(() => {
    hodan = taught_and_heard([])
    hear(hodan, 2, ["gabadh", "gabadh"], `{"lines":[1,2]}`)
    hear(hodan, 3, ["gabar", "gabar"], `{"lines":[1,2]}`)
    before = hodan.get("/poems/1/whom-to-ask")
    expect before.text_at("ask.0.person.name") == "Cali"
    expect before.json_at("ask.0.could_settle") == "[1,2]"

    expect group(hodan, 1, [["gabadh", "gabar"]]).status() == 204
    line = hodan.get("/poems/1/lines/1")
    expect line.int_at("fewest_changes") == 0
    expect wordings_of(hodan, 1) == [("gabadh", ["gabadh", "gabar"])]
    expect line.text_at("people.3.name") == "Cali"
    expect line.json_at("people.3.line") == `{"basis":"inferred","possible_wordings":[1]}`
    expect hodan.get("/poems/1/whom-to-ask").json_at("ask.0.could_settle") == "[2]"

    expect group(hodan, 1, []).status() == 204
    expect hodan.get("/poems/1/whom-to-ask").body == before.body
    expect group(hodan, 1, [["gabadh", "gabar"]]).status() == 204

    hear(hodan, 4, ["gabar"], `{"lines":[1]}`)
    expect wordings_of(hodan, 1) == [("gabar", ["gabadh", "gabar", "gabar"])]
  })
}

test "a grouped text still joins others once it's withdrawn, but isn't shown" {
  with_server(() => {
    hodan = taught_and_heard(["gabadh", "gabar", "Gabar"])
    ignore(hodan, ["case"])
    expect group(hodan, 1, [["gabadh", "gabar"]]).status() == 204
    expect wordings_of(hodan, 1).size == 1

    expect hodan.post("/recordings/2/withdraw", "").status() == 204
    expect wordings_of(hodan, 1) == [("gabadh", ["gabadh", "Gabar"])]
    expect not hodan.get("/poems/1/lines/1").contains("gabar")
    expect hodan.get("/poems/1/lines/1/spellings").body == `{"same":[["gabadh","gabar"]]}`
    expect group(hodan, 1, [["gabadh", "gabar"]]).status() == 204

    ignore(hodan, [])
    expect wordings_of(hodan, 1).size == 2
  })
}

test "two groups are one wording if a text of each matches, even where nobody has either now" {
  with_server(() => {
    hodan = taught_and_heard(["a", "b", "B"])
    hear(hodan, 1, ["c"], `{"lines":[1]}`)
    expect group(hodan, 1, [["a", "b"], ["c", "B"]]).status() == 204
    for id in [2, 3] { _ = hodan.post("/recordings/{id}/withdraw", "") }
    expect wordings_of(hodan, 1) == [("a", ["a"]), ("c", ["c"])]

    ignore(hodan, ["case"])
    expect wordings_of(hodan, 1) == [("a", ["a", "c"])]
  })
}

// Fails unless the code and the slow model put the same readings together.
fn check_against_model(texts: [Text?], ignore: [Habit], groups: [List<Text>]) {
  same_line = List.filled_by(texts.size, at => {
    Spelled {
      line: 1,
      reciter_id: at,
      recording_id: at,
      position: texts[at].map(_ => 1),
      text: texts[at],
    }
  })

  found = compare_line(same_line, ignore, groups.map(group => Group(group)))
  for at, expected in model.compared(same_line, ignore, groups) {
    first = found.find_where(other => other.wording == found[at].wording)
    expect Reading { ..found[at], wording: if found[at].wording is none { none } else { first } }
      == expected
  }
}

test "each habit covers just the characters that it should" {
  ignore = Habit.all.filter(_ => each(false, true))
  var text = ""
  for code in 1..0x3100 {
    text.push_char(Char.of(u32(code)) else panic("it's below the surrogates"))
  }

  expect key_of(text, ignore) == model.evened_out(text, ignore)
}

test "random texts and groups make the same wordings as in the slow model" {
  pieces: List<Text> = ["a", "A", "b", "B", "é", "É", "'", "’", "`", ",", "“", " ", "\u{a0}"]
  var rng = random.new(1)
  for _ in 0..500 {
    texts = List.filled_by(12, _ => {
      List.filled_by(1 + rng.below(2), _ => pieces[rng.below(pieces.size)]).join("")
    })

    // No reading has the last four, but they may be grouped.
    heard: List<Text?> = texts[..8].map(text => if rng.below(8) == 0 { none } else { some(text) })
    check_against_model(heard, model.random_habits(edit rng), model.random_groups(edit rng, texts))
  }
}
