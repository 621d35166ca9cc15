import keys
import server/scenarios
import ./cast {
  asli, ayaan, ayaan_account, bile, group, hear, hear_pupils, hodan, idil, ignore, liban, roob,
  teach_pupils, unknown_id, warsame, with_old_data, with_roob,
}
import ./scenes { added, line_up, new_poem, record, refusal_of, test_keys }

with scenarios
with Keys, keys.KeyChecks = test_keys()

test "what a poem ignores is replaced whole, and reads back as it was sent" {
  with_roob(() => {
    other = new_poem(ayaan, warsame)
    expect liban.get("/poems/{roob}/spelling").body == `{"ignore":[]}`
    for body in [
      `{"ignore":["spaces","case","punctuation","apostrophes"]}`,
      `{"ignore":["punctuation"]}`,
      `{"ignore":[]}`,
    ] {
      expect hodan.put("/poems/{roob}/spelling", body).status() == 204
      expect liban.get("/poems/{roob}/spelling").body == body
      expect liban.get("/poems/{other}/spelling").body == `{"ignore":[]}`
    }

    expect liban.get("/poems/{unknown_id}/spelling").status() == 404
    expect hodan.put("/poems/{unknown_id}/spelling", `{"ignore":[]}`).status() == 404
  })
}

test "a setting that's refused changes nothing" {
  with_roob(() => {
    teach_pupils()
    hear_pupils(["a", "b", "c"])
    expect group(hodan, 1, [["a", "b"]]).status() == 204

    expect idil.put("/poems/{roob}/spelling", `{"ignore":["case"]}`).status() == 403
    expect group(idil, 1, [["a", "c"]]).status() == 403

    for body in [`{"ignore":["vowels"]}`, `{"ignore":["case","case"]}`, `{"ignore":null}`, `{}`] {
      expect hodan.put("/poems/{roob}/spelling", body).status() == 400
    }

    expect group(hodan, 1, [["a"]]).status() == 400
    expect group(hodan, 1, [[]]).status() == 400
    expect group(hodan, 1, [["a", "a"]]).status() == 400
    expect group(hodan, 1, [["a", "b"], ["b", "c"]]).status() == 400
    expect hodan.put("/poems/{roob}/lines/1/spellings", `{}`).status() == 400
    expect refusal_of(group(hodan, 1, [["a", "c"], ["b", "d"]])) == (409, "not_recorded")
    expect refusal_of(group(hodan, 2, [["a", "b"]])) == (409, "not_recorded")

    expect liban.get("/poems/{roob}/spelling").body == `{"ignore":[]}`
    expect liban.get("/poems/{roob}/lines/1/spellings").body == `{"same":[["a","b"]]}`
    expect liban.get("/poems/{roob}/lines/2/spellings").body == `{"same":[]}`
  })
}

test "a spelling setting neither corrects a poem nor puts it in use" {
  with_roob(() => {
    ignore(["case"])
    for reciter in [asli, bile] {
      id = added(record(ayaan, roob, reciter, ["text {reciter}"]))
      _ = line_up(hodan, id, `{"lines":[1]}`)
    }

    expect group(hodan, 1, [["text {asli}", "text {bile}"]]).status() == 204
    for id in [1, 2] { _ = line_up(hodan, id, `{"lines":[null]}`) }

    expect ayaan.patch("/poems/{roob}", `{"title":"Geel"}`).status() == 204
    expect ayaan.patch("/people/{warsame}", `{"name":"Warsame Cali"}`).status() == 204
    expect ayaan.patch("/people/{asli}", `{"name":"Asli Nuur"}`).status() == 204
    expect ayaan.get("/poems/{roob}/spelling").body == `{"ignore":["case"]}`
  })
}

test "a line's groups are replaced whole, and read back as they were sent" {
  with_roob(() => {
    odd: Text = `{"a\", b}`
    teach_pupils()
    hear_pupils([odd, "NULL", " c\t"])
    hear(warsame, ["’"], `{"lines":[1]}`)
    other = new_poem(hodan, warsame)
    each_value: List<List<List<Text>>> = [
      [["’", odd], ["NULL", " c\t"]],
      [[" c\t", "’", "NULL"]],
      [],
    ]
    for same in each_value {
      expect group(hodan, 1, same).status() == 204
      expect hodan.get("/poems/{roob}/lines/1/spellings").json_at("same") == json.encode(same)
      expect hodan.get("/poems/{other}/lines/1/spellings").body == `{"same":[]}`
    }

    expect hodan.get("/poems/{unknown_id}/lines/1/spellings").status() == 404
    expect hodan.put("/poems/{unknown_id}/lines/1/spellings", `{"same":[]}`).status() == 404
  })
}

test "a grouped text has to be exactly a present reading's, or already in the line's groups" {
  with_roob(() => {
    teach_pupils()
    hear_pupils(["a", "b", "c"])
    ignore(["case"])
    hear(warsame, ["unplaced", "second"], `{"lines":[null,2],"left_out":[1]}`)
    elsewhere = added(record(hodan, new_poem(hodan, warsame), asli, ["elsewhere"]))
    _ = line_up(hodan, elsewhere, `{"lines":[1]}`)
    for text in ["A", "unplaced", "second", "elsewhere", "", "\u{0}", "a".repeat(1001)] {
      expect refusal_of(group(hodan, 1, [["a", text]])) == (409, "not_recorded")
    }

    expect group(hodan, 1, [["b", "c"]]).status() == 204
    _ = hodan.post("/recordings/2/withdraw", "")
    _ = line_up(hodan, 3, `{"lines":[2]}`)
    expect hodan.get("/poems/{roob}/lines/1/spellings").body == `{"same":[["b","c"]]}`
    expect refusal_of(group(hodan, 2, [["b", "c"]])) == (409, "not_recorded")
    expect group(hodan, 1, [["c", "a", "b"]]).status() == 204
    expect group(hodan, 1, [["a", "c"]]).status() == 204
    expect refusal_of(group(hodan, 1, [["a", "b"]])) == (409, "not_recorded")
  })
}

test "over 200 texts in all are refused before any is looked for" {
  with_roob(() => {
    teach_pupils()
    var same = List.filled_by(100, at => List.filled_by(2, place => "{at}.{place}"))
    expect group(hodan, 1, same).status() == 409
    same[0].push("one too many")
    expect group(hodan, 1, same).status() == 400
  })
}

test "a poem that was saved before there were settings starts with none" {
  inserts: List<Sql> = [
    "insert into recording values (1, {roob}, {asli}, '', 1, {ayaan_account})",
    "insert into recording values (2, {roob}, {bile}, '', 1, {ayaan_account})",
    "insert into recorded_line values (1, 1, 'Roob'), (2, 1, 'roob')",
    "insert into reading values ({roob}, 1, {asli}, 1, 1), ({roob}, 1, {bile}, 2, 1)",
  ]

  // This is the last release that compared texts byte for byte.
  with_old_data(next_migration: "create table spelling", inserts, () => {
    expect hodan.get("/poems/{roob}/spelling").body == `{"ignore":[]}`
    expect hodan.get("/poems/{roob}/lines/1").int_at("wordings.size") == 2
    expect group(hodan, 1, [["Roob", "roob"]]).status() == 204
    expect hodan.get("/poems/{roob}/lines/1").int_at("wordings.size") == 1
  })
}
