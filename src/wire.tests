import keys
import random
import server/scenarios
import server/test_db
import ./cast { ayaan, ayaan_account, roob, warsame, with_old_data, with_roob }
import ./database { Migrations }
import ./main
import ./scenes { added, admin, test_keys }

with scenarios
with Keys, keys.KeyChecks = test_keys()

test "a name of only white space is refused, and no other is trimmed" {
  with_roob(() => {
    person = ayaan.post("/people", `{"name":" "}`)
    expect person.status() == 400 and person.text_at("field") == "name"
    poem = ayaan.post("/poems", `{"title":"\t\u00a0"}`)
    expect poem.status() == 400 and poem.text_at("field") == "title"
    id = added(ayaan.post("/people", `{"name":" Asli "}`))
    expect ayaan.get("/people/{id}").text_at("name") == " Asli "

    // A search isn't a name, so it may be blank.
    expect ayaan.get("/people?name=%20").int_at("items.size") == 1
  })
}

test "an invisible name is refused, and a mark beside other text is kept" {
  with_roob(() => {
    for (path, field, name) in [
      ("/people", "name", "\u{200e}"),
      ("/accounts", "name", "\u{ad}"),
      ("/people/{warsame}", "name", "\u{7}"),
      ("/poems", "title", " \u{200f}"),
      ("/people", "name", "\u{0}"),
      ("/poems/{roob}", "title", "\u{0}"),
    ] {
      refusal = send_name(path, field, name)
      expect refusal.status() == 400 and refusal.text_at("field") == field
    }

    id = added(send_name("/people", "name", "\u{200f}Asli"))
    expect admin().get("/people/{id}").text_at("name") == "\u{200f}Asli"
  })
}

// Whether a name of only this is refused: blanks, controls, the soft hyphen and format marks.
fn is_unseen(c: Char) -> Bool {
  n = Int(c)
  "{c}".is_blank()
    or n < 0x20
    or 0x7f <= n <= 0x9f
    or [0xad, 0x61c, 0x200e, 0x200f].has(n)
    or 0x202a <= n <= 0x202e
    or 0x2060 <= n <= 0x2069
}

test "of all Unicode's characters, just the unseen ones can't make a name" {
  for n in 0..=0x10ffff {
    c = Char.of(u32(n)) else continue
    for name in ["{c}", " {c}\u{200e}"] { expect (NewName.of(name) is none) == is_unseen(c) }
  }
}

// All of Unicode's White_Space characters.
const white_space: Text =
  " \t\n\u{b}\u{c}\r\u{85}\u{a0}\u{1680}\u{2028}\u{2029}\u{202f}\u{205f}\u{3000}"
    + "\u{2000}\u{2001}\u{2002}\u{2003}\u{2004}\u{2005}\u{2006}\u{2007}\u{2008}\u{2009}\u{200a}"

test "each route that takes a name refuses what's unseen alone, and keeps it around other text" {
  set_time_limit(120s)
  var rng = random.new(1)
  marks = "\u{1}\u{1f}\u{7f}\u{9f}\u{ad}\u{61c}\u{200e}\u{200f}\u{202a}\u{202e}\u{2061}\u{2069}"
  spaces = "{white_space}\u{200b}\u{feff}{marks}".char_list()
  with_roob(() => {
    for space in spaces {
      blank = "{space}" + "{spaces[rng.below(spaces.size)]}".repeat(rng.below(3))
      for (path, field) in [
        ("/accounts", "name"),
        ("/people", "name"),
        ("/people/{warsame}", "name"),
        ("/poems", "title"),
        ("/poems/{roob}", "title"),
      ] {
        before = stored_names()
        refusal = send_name(path, field, blank)
        expect refusal.status() == 400 and refusal.text_at("field") == field
        expect stored_names() == before

        name = "{blank}{path}{blank}"
        _ = send_name(path, field, name)
        expect stored_names().has([name])
      }
    }
  })
}

fn send_name(path: Str, field: Str, name: Str) -> scenarios.Reply {
  body = json.object().put(field, name)
  match path {
    "/accounts" => admin().post(path, body.put("role", "listener").finish())
    "/people" | "/poems" => admin().post(path, body.finish())
    else => admin().patch(path, body.finish())
  }
}

fn stored_names() -> List<List<Text?>> {
  test_db.rows("""
    select name from account union all select name from person union all select title from poem
    order by 1
    """)
}

test "a blank name that's already stored still opens, and can be kept or corrected" {
  inserts: List<Sql> = [
    "update account set name = ' ' where id = {ayaan_account}",
    "update person set name = ' ' where id = {warsame}",
    "update poem set title = ' ', poet_id = null where id = {roob}",
  ]

  // This is the last release that took a blank name.
  with_old_data(next_migration: "create index recording_by_reciter", inserts, () => {
    expect ayaan.patch("/people/{warsame}", `{"status":"deceased"}`).status() == 204
    expect ayaan.patch("/poems/{roob}", `{"poet_id":1}`).status() == 204
    expect ayaan.get("/people/{warsame}").body == `{"id":1,"name":" ","status":"deceased"}`
    expect ayaan.get("/poems/{roob}/people").json_at("poem")
      == `{"id":1,"title":" ","poet_id":1,"poet":" "}`

    for (path, field) in [("/people/{warsame}", "name"), ("/poems/{roob}", "title")] {
      for (name, status) in [(" ", 204), ("  ", 400), ("Asli", 204), (" ", 400)] {
        expect ayaan.patch(path, json.object().put(field, name).finish()).status() == status
      }

      expect ayaan.get(path).text_at(field) == "Asli"
    }
  })
}

test "an invisible name that's already stored can be kept or corrected" {
  inserts: List<Sql> = [
    "insert into person (name, status, entered_by) values (chr(8206), 'living', 1)",
    "insert into poem (title, entered_by) values (chr(8206), 1)",
  ]

  test_db.run(main.main, Migrations.steps, inserts: inserts, () => {
    for (path, field) in [("/people/{warsame}", "name"), ("/poems/{roob}", "title")] {
      expect admin().get(path).text_at(field) == "\u{200e}"
      for (name, status) in [
        ("\u{200e}", 204),
        ("\u{200f}", 400),
        ("Asli", 204),
        ("\u{200e}", 400),
      ] {
        expect send_name(path, field, name).status() == status
      }
    }
  })
}
