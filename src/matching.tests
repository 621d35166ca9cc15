import keys
import random
import server/scenarios { Reply }
import ./cast {
  asli, bile, cali, deeqa, entries, group, hear, hear_pupils, hodan, ignore, pupils, roob,
  teach_pupils, warsame, with_roob,
}
import ./model
import ./scenes { added, line_up, new_poem, record, teach, test_keys, unlink }

with scenarios
with Keys, keys.KeyChecks = test_keys()

const all_four: List<Text> = ["case", "apostrophes", "punctuation", "spaces"]

data ShownSource is Json { text: Text? }
data ShownWording is Json { text: Text?, sources: List<ShownSource> }

// Returns each wording's text and its sources' texts. The list of lines has to agree.
fn wordings_of(line: Int) -> List<(Text?, List<Text?>)> {
  shown =
    json.decode<List<ShownWording>>(hodan.get("/poems/{roob}/lines/{line}").json_at("wordings"))
  listed = hodan.get("/poems/{roob}/lines").json_at("items.{line - 1}.wordings")
  expect json.decode<List<ShownWording>>(listed) == shown
  shown.map(wording => (wording.text, wording.sources.map(source => source.text)))
}

fn changes_and_doubt(line: Reply) -> (Int, Bool) {
  (line.int_at("fewest_changes"), line.json_at("is_uncertain") == "true")
}

test "ignored habits aren't changes, each person keeps their spelling, and undoing it is exact" {
  with_roob(() => {
    (asli_text, bile_text, cali_text) = ("Roob la'aan", "roob la’aan,", "Roobla'aan")
    teach_pupils()
    hear_pupils([asli_text, bile_text, cali_text])
    first = hodan.get("/poems/{roob}/lines/1")
    expect first.int_at("wordings.size") == 3 and changes_and_doubt(first) == (2, true)

    ignore(["case", "apostrophes", "punctuation"])
    second = hodan.get("/poems/{roob}/lines/1")
    expect wordings_of(1) == [(asli_text, [asli_text, bile_text]), (cali_text, [cali_text])]
    expect changes_and_doubt(second) == (1, false)
    expect second.json_at("wordings.1.inferred_entries") == entries([(cali, warsame, "certain")])

    ignore(all_four)
    third = hodan.get("/poems/{roob}/lines/1")
    expect wordings_of(1) == [(asli_text, [asli_text, bile_text, cali_text])]
    expect changes_and_doubt(third) == (0, false)
    expect third.text_at("people.2.name") == "Bile"
      and third.text_at("people.2.line.text") == bile_text
    expect hodan.get("/recordings/2").text_at("lines.0") == bile_text

    ignore([])
    expect hodan.get("/poems/{roob}/lines/1").body == first.body
  })
}

test "an apostrophe is never skipped, an omission is never a text, and only A to Z have a case" {
  with_roob(() => {
    teach_pupils()
    ignore(all_four)
    hear(asli, ["go'aan", "...", "É"], `{"lines":[1,2,3]}`)
    hear(bile, ["goaan", "?", "é"], `{"lines":[1,2,3]}`)
    hear(cali, ["go'an"], `{"lines":[1],"left_out":[2]}`)
    expect wordings_of(1).size == 3
    expect wordings_of(2) == [("...", ["...", "?"]), (none, [none])]
    expect hodan.get("/poems/{roob}/lines/2").int_at("fewest_changes") == 1
    expect wordings_of(3).size == 2
  })
}

test "ignoring a habit can bring out a tie" {
  with_roob(() => {
    teach_pupils()
    hear_pupils(["geel", "geel", "ari"])
    _ = teach(hodan, roob, warsame, deeqa)
    hear(deeqa, ["Ari"], `{"lines":[1]}`)
    expect changes_and_doubt(hodan.get("/poems/{roob}/lines/1")) == (2, false)

    ignore(["case"])
    line = hodan.get("/poems/{roob}/lines/1")
    expect changes_and_doubt(line) == (2, true) and line.int_at("explanations.size") == 2
    expect hodan.get("/poems/{roob}/whom-to-ask").json_at("nobody_to_ask") == "[1]"
  })
}

test "chains that differ only in spelling aren't split, in the poem that ignores it" {
  with_roob(() => {
    other = new_poem(hodan, warsame)
    for poem in [roob, other] {
      for pupil in pupils { _ = teach(hodan, poem, warsame, pupil) }
      expect unlink(hodan, poem, bile).status() == 204
      for (reciter, text) in [(asli, "Roob"), (bile, "roob")] {
        id = added(record(hodan, poem, reciter, [text]))
        _ = line_up(hodan, id, `{"lines":[1]}`)
      }

      advice = hodan.get("/poems/{poem}/whom-to-ask")
      expect advice.int_at("missing_teachers.size") == 1
      expect advice.text_at("missing_teachers.0.person.name") == "Bile"
      expect advice.json_at("missing_teachers.0.lines") == "[1]"
    }

    before = hodan.get("/poems/{other}/whom-to-ask").body
    ignore(["case"])
    expect hodan.get("/poems/{roob}/whom-to-ask").json_at("missing_teachers") == "[]"
    expect hodan.get("/poems/{other}/whom-to-ask").body == before
  })
}

test "a wording has its commonest spelling, and in a tie the earliest recording's of those" {
  with_roob(() => {
    teach_pupils()
    ignore(["case"])

    // The recordings aren't in the order of their reciters.
    for (reciter, text, shown) in [
      (deeqa, "ARI", "ARI"),
      (cali, "ari", "ARI"),
      (bile, "Ari", "ARI"),
      (asli, "Ari", "Ari"),
      (warsame, "ari", "ari"),
    ] {
      hear(reciter, [text], `{"lines":[1]}`)
      expect wordings_of(1).map(wording => wording.0) == [shown]
    }
  })
}

test "a group makes one wording on its line alone, and applies to a later recording" {
  with_roob(() => {
    teach_pupils()
    hear(asli, ["gabadh", "gabadh"], `{"lines":[1,2]}`)
    hear(bile, ["gabar", "gabar"], `{"lines":[1,2]}`)
    before = hodan.get("/poems/{roob}/whom-to-ask")
    expect before.text_at("ask.0.person.name") == "Cali"
    expect before.json_at("ask.0.could_settle") == "[1,2]"

    expect group(hodan, 1, [["gabadh", "gabar"]]).status() == 204
    line = hodan.get("/poems/{roob}/lines/1")
    expect line.int_at("fewest_changes") == 0
    expect wordings_of(1) == [("gabadh", ["gabadh", "gabar"])]
    expect line.text_at("people.3.name") == "Cali"
    expect line.json_at("people.3.line") == `{"basis":"inferred","possible_wordings":[1]}`
    expect hodan.get("/poems/{roob}/whom-to-ask").json_at("ask.0.could_settle") == "[2]"

    expect group(hodan, 1, []).status() == 204
    expect hodan.get("/poems/{roob}/whom-to-ask").body == before.body
    expect group(hodan, 1, [["gabadh", "gabar"]]).status() == 204

    hear(cali, ["gabar"], `{"lines":[1]}`)
    expect wordings_of(1) == [("gabar", ["gabadh", "gabar", "gabar"])]
  })
}

test "a grouped text still joins others once it's withdrawn, but isn't shown" {
  with_roob(() => {
    teach_pupils()
    hear_pupils(["gabadh", "gabar", "Gabar"])
    ignore(["case"])
    expect group(hodan, 1, [["gabadh", "gabar"]]).status() == 204
    expect wordings_of(1).size == 1

    expect hodan.post("/recordings/2/withdraw", "").status() == 204
    expect wordings_of(1) == [("gabadh", ["gabadh", "Gabar"])]
    expect not hodan.get("/poems/{roob}/lines/1").contains("gabar")
    expect hodan.get("/poems/{roob}/lines/1/spellings").body == `{"same":[["gabadh","gabar"]]}`
    expect group(hodan, 1, [["gabadh", "gabar"]]).status() == 204

    ignore([])
    expect wordings_of(1).size == 2
  })
}

test "two groups are one wording if a text of each matches, even where nobody has either now" {
  with_roob(() => {
    teach_pupils()
    hear_pupils(["a", "b", "B"])
    hear(warsame, ["c"], `{"lines":[1]}`)
    expect group(hodan, 1, [["a", "b"], ["c", "B"]]).status() == 204
    for id in [2, 3] { _ = hodan.post("/recordings/{id}/withdraw", "") }
    expect wordings_of(1) == [("a", ["a"]), ("c", ["c"])]

    ignore(["case"])
    expect wordings_of(1) == [("a", ["a", "c"])]
  })
}

// Fails unless the code and the slow model put the same readings together.
fn check_against_model(texts: [Text?], ignore: [Habit], groups: [List<Text>]) {
  same_line = List.filled_by(texts.size, at => {
    Spelled {
      line: 1,
      reciter_id: at,
      recording_id: at,
      position: texts[at].map(_ => 1),
      text: texts[at],
    }
  })

  found = compare_line(same_line, ignore, groups.map(group => Group(group)))
  for at, expected in model.compared(same_line, ignore, groups) {
    first = found.find_where(other => other.wording == found[at].wording)
    expect Reading { ..found[at], wording: if found[at].wording is none { none } else { first } }
      == expected
  }
}

test "each habit covers just the characters that it should" {
  ignore = Habit.all.filter(_ => each(false, true))
  var text = ""
  for code in 1..0x3100 {
    text.push_char(Char.of(u32(code)) else panic("it's below the surrogates"))
  }

  expect key_of(text, ignore) == model.evened_out(text, ignore)
}

test "random texts and groups make the same wordings as in the slow model" {
  pieces: List<Text> = ["a", "A", "b", "B", "é", "É", "'", "’", "`", ",", "“", " ", "\u{a0}"]
  var rng = random.new(1)
  for _ in 0..500 {
    texts = List.filled_by(12, _ => {
      List.filled_by(1 + rng.below(2), _ => pieces[rng.below(pieces.size)]).join("")
    })

    // No reading has the last four, but they may be grouped.
    heard: List<Text?> = texts[..8].map(text => if rng.below(8) == 0 { none } else { some(text) })
    check_against_model(heard, model.random_habits(edit rng), model.random_groups(edit rng, texts))
  }
}
