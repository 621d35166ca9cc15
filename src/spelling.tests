import keys
import server/db { Schema }
import server/scenarios
import server/test_db
import ./database { Migrations }
import ./main
import ./scenes {
  account, group, hear, ignore, line_up, new_poem, refusal_of, roob, taught_and_heard, test_keys,
  with_server,
}

with scenarios
with Keys, keys.KeyChecks = test_keys()

test "what a poem ignores is replaced whole, and reads back as it was sent" {
  with_server(() => {
    (ayaan, _, hodan) = roob()
    (liban, other) = (account("liban", "listener"), new_poem(ayaan, 1))
    expect liban.get("/poems/1/spelling").body == `{"ignore":[]}`
    for body in [
      `{"ignore":["spaces","case","punctuation","apostrophes"]}`,
      `{"ignore":["punctuation"]}`,
      `{"ignore":[]}`,
    ] {
      expect hodan.put("/poems/1/spelling", body).status() == 204
      expect liban.get("/poems/1/spelling").body == body
      expect liban.get("/poems/{other}/spelling").body == `{"ignore":[]}`
    }

    expect liban.get("/poems/9/spelling").status() == 404
    expect hodan.put("/poems/9/spelling", `{"ignore":[]}`).status() == 404
  })
}

test "a setting that's refused changes nothing" {
  with_server(() => {
    hodan = taught_and_heard(["a", "b", "c"])
    expect group(hodan, 1, [["a", "b"]]).status() == 204

    faarax = account("faarax", "contributor")
    expect faarax.put("/poems/1/spelling", `{"ignore":["case"]}`).status() == 403
    expect group(faarax, 1, [["a", "c"]]).status() == 403

    for body in [`{"ignore":["vowels"]}`, `{"ignore":["case","case"]}`, `{"ignore":null}`, `{}`] {
      expect hodan.put("/poems/1/spelling", body).status() == 400
    }

    expect group(hodan, 1, [["a"]]).status() == 400
    expect group(hodan, 1, [[]]).status() == 400
    expect group(hodan, 1, [["a", "a"]]).status() == 400
    expect group(hodan, 1, [["a", "b"], ["b", "c"]]).status() == 400
    expect hodan.put("/poems/1/lines/1/spellings", `{}`).status() == 400
    expect refusal_of(group(hodan, 1, [["a", "c"], ["b", "d"]])) == (409, "not_recorded")
    expect refusal_of(group(hodan, 2, [["a", "b"]])) == (409, "not_recorded")

    liban = account("liban", "listener")
    expect liban.get("/poems/1/spelling").body == `{"ignore":[]}`
    expect liban.get("/poems/1/lines/1/spellings").body == `{"same":[["a","b"]]}`
    expect liban.get("/poems/1/lines/2/spellings").body == `{"same":[]}`
  })
}

test "a spelling setting neither corrects a poem nor puts it in use" {
  with_server(() => {
    (ayaan, _, hodan) = roob()
    ignore(hodan, ["case"])
    for reciter in [2, 3] {
      id = scenes.added(scenes.record(ayaan, 1, reciter, ["text {reciter}"]))
      _ = line_up(hodan, id, `{"lines":[1]}`)
    }

    expect group(hodan, 1, [["text 2", "text 3"]]).status() == 204
    for id in [1, 2] { _ = line_up(hodan, id, `{"lines":[null]}`) }

    expect ayaan.patch("/poems/1", `{"title":"Geel"}`).status() == 204
    expect ayaan.patch("/people/1", `{"name":"Cali"}`).status() == 204
    expect ayaan.patch("/people/2", `{"name":"Deeqa"}`).status() == 204
    expect ayaan.get("/poems/1/spelling").body == `{"ignore":["case"]}`
  })
}

test "a line's groups are replaced whole, and read back as they were sent" {
  with_server(() => {
    odd: Text = `{"a\", b}`
    hodan = taught_and_heard([odd, "NULL", " c\t"])
    hear(hodan, 1, ["’"], `{"lines":[1]}`)
    other = new_poem(hodan, 1)
    each_value: List<List<List<Text>>> = [
      [["’", odd], ["NULL", " c\t"]],
      [[" c\t", "’", "NULL"]],
      [],
    ]
    for same in each_value {
      expect group(hodan, 1, same).status() == 204
      expect hodan.get("/poems/1/lines/1/spellings").json_at("same") == json.encode(same)
      expect hodan.get("/poems/{other}/lines/1/spellings").body == `{"same":[]}`
    }

    expect hodan.get("/poems/9/lines/1/spellings").status() == 404
    expect hodan.put("/poems/9/lines/1/spellings", `{"same":[]}`).status() == 404
  })
}

test "a grouped text has to be exactly a present reading's, or already in the line's groups" {
  with_server(() => {
    hodan = taught_and_heard(["a", "b", "c"])
    ignore(hodan, ["case"])
    hear(hodan, 1, ["unplaced", "second"], `{"lines":[null,2],"left_out":[1]}`)
    elsewhere = scenes.added(scenes.record(hodan, new_poem(hodan, 1), 2, ["elsewhere"]))
    _ = line_up(hodan, elsewhere, `{"lines":[1]}`)
    for text in ["A", "unplaced", "second", "elsewhere", "", "\u{0}", "a".repeat(1001)] {
      expect refusal_of(group(hodan, 1, [["a", text]])) == (409, "not_recorded")
    }

    expect group(hodan, 1, [["b", "c"]]).status() == 204
    _ = hodan.post("/recordings/2/withdraw", "")
    _ = line_up(hodan, 3, `{"lines":[2]}`)
    expect hodan.get("/poems/1/lines/1/spellings").body == `{"same":[["b","c"]]}`
    expect refusal_of(group(hodan, 2, [["b", "c"]])) == (409, "not_recorded")
    expect group(hodan, 1, [["c", "a", "b"]]).status() == 204
    expect group(hodan, 1, [["a", "c"]]).status() == 204
    expect refusal_of(group(hodan, 1, [["a", "b"]])) == (409, "not_recorded")
  })
}

test "over 200 texts in all are refused before any is looked for" {
  with_server(() => {
    hodan = taught_and_heard([])
    var same = List.filled_by(100, at => List.filled_by(2, place => "{at}.{place}"))
    expect group(hodan, 1, same).status() == 409
    same[0].push("one too many")
    expect group(hodan, 1, same).status() == 400
  })
}

test "a poem that was saved before there were settings starts with none" {
  inserts: List<Sql> = [
    "insert into person (name, status, entered_by) values ('Asli', 'living', 1), ('Bile', 'living', 1)",
    "insert into poem (title, entered_by) values ('Roob', 1)",
    "insert into recording values (1, 1, 1, '', 1, 1), (2, 1, 2, '', 1, 1)",
    "insert into recorded_line values (1, 1, 'Roob'), (2, 1, 'roob')",
    "insert into reading values (1, 1, 1, 1, 1), (1, 1, 2, 2, 1)",
  ]

  // These are the migrations of the last release that compared texts byte for byte.
  test_db.run(main.main, Migrations.steps[..25], inserts: inserts, () => {
    admin = scenes.admin()
    expect admin.get("/poems/1/spelling").body == `{"ignore":[]}`
    expect admin.get("/poems/1/lines/1").int_at("wordings.size") == 2
    expect group(admin, 1, [["Roob", "roob"]]).status() == 204
    expect admin.get("/poems/1/lines/1").int_at("wordings.size") == 1
  })
}
