// A new name or title can't be blank, which means that it has only white space, controls and
// invisible marks.
import json
import keys
import random
import sql
import server/scenarios { Reply, TestClient }
import server/test_db
import ./cast { ayaan, ayaan_account, roob, warsame, with_old_data, with_roob }
import ./scenes { added, admin, test_keys }

with scenarios
with Keys, keys.KeyChecks = test_keys()

const person_path: Text = "/people/{warsame}"
const poem_path: Text = "/poems/{roob}"

fn name_field(path: Str) -> Str {
  if path.starts_with("/poems") { "title" } else { "name" }
}

// Adds an account, a person or a poem, or else corrects the one at this path.
fn send_name(by: TestClient, path: Str, name: Str) -> Reply {
  body = json.object().put(name_field(path), name)
  match path {
    "/accounts" => by.post(path, body.put("role", "listener").finish())
    "/people" | "/poems" => by.post(path, body.finish())
    else => by.patch(path, body.finish())
  }
}

fn is_refused(by: TestClient, path: Str, name: Str) -> Bool {
  reply = send_name(by, path, name)
  reply.status() == 400 and reply.text_at("field") == name_field(path)
}

fn stored_names() -> List<List<Text?>> {
  test_db.rows("""
    select name from account union all select name from person union all select title from poem
    order by 1
    """)
}

test "a blank name is refused, and no other is trimmed" {
  with_roob(() => {
    expect is_refused(admin(), "/accounts", "\u{ad}")
    by = each(ayaan, admin())
    for name in [" ", "\u{200e}", "\u{0}"] { expect is_refused(by, "/people", name) }
    for title in ["\t\u{a0}", " \u{200f}"] { expect is_refused(by, "/poems", title) }
    expect is_refused(by, person_path, "\u{7}") and is_refused(by, poem_path, "\u{0}")

    for name in [" Asli ", "\u{200f}Asli"] {
      id = added(send_name(by, "/people", name))
      expect by.get("/people/{id}").text_at("name") == name
    }

    // A search isn't a name, so it may be blank.
    expect by.get("/people?name=%20").int_at("items.size") == 1
  })
}

// Whether a name of only this is refused: blanks, controls, the soft hyphen and format marks.
fn is_unseen(c: Char) -> Bool {
  n = Int(c)
  "{c}".is_blank()
    or n < 0x20
    or 0x7f <= n <= 0x9f
    or [0xad, 0x61c, 0x200e, 0x200f].has(n)
    or 0x202a <= n <= 0x202e
    or 0x2060 <= n <= 0x2069
}

test "of all Unicode's characters, just the unseen ones can't make a name" {
  for n in 0..=0x10ffff {
    c = Char.of(u32(n)) else continue
    for name in ["{c}", " {c}\u{200e}"] { expect (NewName.of(name) is none) == is_unseen(c) }
  }
}

// All of Unicode's White_Space characters.
const white_space: Text =
  " \t\n\u{b}\u{c}\r\u{85}\u{a0}\u{1680}\u{2028}\u{2029}\u{202f}\u{205f}\u{3000}"
    + "\u{2000}\u{2001}\u{2002}\u{2003}\u{2004}\u{2005}\u{2006}\u{2007}\u{2008}\u{2009}\u{200a}"

// A sample of the other characters that are unseen.
const controls: Text = "\u{1}\u{1f}\u{7f}\u{9f}"
const marks: Text = "\u{ad}\u{61c}\u{200b}\u{200e}\u{200f}\u{202a}\u{202e}\u{2061}\u{2069}\u{feff}"

test "each route that takes a name refuses what's unseen alone, and keeps it around other text" {
  set_time_limit(120s)
  var rng = random.new(1)
  unseen = "{white_space}{controls}{marks}".char_list()
  with_roob(() => {
    for c in unseen {
      blank = "{c}" + "{unseen[rng.below(unseen.size)]}".repeat(rng.below(3))
      for path in ["/accounts", "/people", person_path, "/poems", poem_path] {
        before = stored_names()
        expect is_refused(admin(), path, blank)
        expect stored_names() == before

        name = "{blank}{path}{blank}"
        _ = send_name(admin(), path, name)
        expect stored_names().has([name])
      }
    }
  })
}

test "a blank name that's already stored still opens, and can be kept or corrected" {
  (stored, other_blank) = each((" ", "  "), ("\u{200e}", "\u{200f}"))
  by = each(ayaan, admin())
  inserts: List<Sql> = [
    "update account set name = {stored} where id = {ayaan_account}",
    "update person set name = {stored} where id = {warsame}",
    "update poem set title = {stored}, poet_id = null where id = {roob}",
  ]

  // This is the last release that took any name.
  with_old_data(next_migration: "create index recording_by_reciter", inserts, () => {
    expect by.patch(person_path, `{"status":"unknown"}`).status() == 204
    expect by.patch(poem_path, json.object().put("poet_id", warsame).finish()).status() == 204
    expect by.get(person_path).body
      == json.object().put("id", warsame).put("name", stored).put("status", "unknown").finish()
    expect by.get("{poem_path}/people").json_at("poem")
      == json.object()
        .put("id", roob)
        .put("title", stored)
        .put("poet_id", warsame)
        .put("poet", stored)
        .finish()

    for path in [person_path, poem_path] {
      expect by.get(path).text_at(name_field(path)) == stored
      for (name, status) in [(stored, 204), (other_blank, 400), ("Asli", 204), (stored, 400)] {
        expect send_name(by, path, name).status() == status
      }

      expect by.get(path).text_at(name_field(path)) == "Asli"
    }
  })
}
