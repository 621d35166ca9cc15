// The accounts, people and poem that scenes share. Each has the same name and id in every test.
// They're put straight into the database, so their ids and tokens are known beforehand.
import json
import sql
import server/db { Schema }
import server/scenarios { Reply, TestClient }
import server/test_db
import ./database { Migrations }
import ./main
import ./scenes { added, line_up, record, teach, with_token }

// ## Accounts

pub const ayaan = with_token("ayaan", "for ayaan")  // a contributor
pub const idil = with_token("idil", "for idil")     // another contributor
pub const hodan = with_token("hodan", "for hodan")  // a curator
pub const liban = with_token("liban", "for liban")  // a listener

// Those who may write, as a model knows them.
pub type Caller = ayaan | idil | hodan

pub fn Caller.client(self) -> TestClient {
  match self {
    :ayaan => ayaan
    :idil => idil
    :hodan => hodan
  }
}

pub fn Caller.is_curator(self) -> Bool { self == :hodan }

// Account 1 is the admin's.
pub const ayaan_account = 2
pub const hodan_account = 4

const add_accounts: Sql = """
  insert into account (name, role, token_hash) values
    ('ayaan', 'contributor', sha256('for ayaan')), ('idil', 'contributor', sha256('for idil')),
    ('hodan', 'curator', sha256('for hodan')), ('liban', 'listener', sha256('for liban'))
  """

// Starts with just those accounts.
pub fn with_accounts(scene: fn()) {
  test_db.run(main.main, Migrations.steps, inserts: [add_accounts], scene)
}

// ## Roob and its people

pub const roob = 1

pub const warsame = 1  // the poet, who is the only one who has died
pub const asli = 2
pub const bile = 3
pub const cali = 4
pub const deeqa = 5
pub const faarax = 6
pub const guuleed = 7

// No poem, person or recording has this id.
pub const unknown_id = 99

const add_people: Sql = """
  insert into person (name, status, entered_by) values
    ('Warsame', 'deceased', {ayaan_account}), ('Asli', 'living', {ayaan_account}),
    ('Bile', 'living', {ayaan_account}), ('Cali', 'living', {ayaan_account}),
    ('Deeqa', 'living', {ayaan_account}), ('Faarax', 'living', {ayaan_account}),
    ('Guuleed', 'living', {ayaan_account})
  """

const add_roob: Sql =
  "insert into poem (title, poet_id, entered_by) values ('Roob', {warsame}, {ayaan_account})"

// Starts with the accounts, and with Roob and its people, which Ayaan entered. Nobody has a teacher
// or a recording yet.
pub fn with_roob(scene: fn()) {
  test_db.run(main.main, Migrations.steps, inserts: [add_accounts, add_people, add_roob], scene)
}

// Like `with_roob`, on data that an older release saved, which the server then migrates. That
// release had the migrations before the one that contains `next_migration`, and `inserts` add to
// its data.
pub fn with_old_data(next_migration: Str, inserts: List<Sql>, scene: fn()) {
  count = Migrations.steps.find_where(step => {
    step.statement().text_if_constant() is some(text) and text.contains(next_migration)
  }) else panic("no migration contains that")

  saved = [add_accounts, add_people, add_roob] + inserts
  test_db.run(main.main, Migrations.steps[..count], inserts: saved, scene)
}

// ## Steps in the story of Roob
// Unless a step says who takes it, Hodan does.

pub const pupils = [asli, bile, cali]

// Warsame taught Asli, Bile and Cali.
pub fn teach_pupils() {
  for pupil in pupils { expect teach(hodan, roob, warsame, pupil).status() == 204 }
}

// Adds a recording, and lines it up. Recordings are numbered from 1, in the order that they're
// sent.
pub fn hear(reciter_id: Int, lines: List<Text>, alignment: Str) {
  expect line_up(hodan, added(record(hodan, roob, reciter_id, lines)), alignment).status() == 204
}

// Records Asli, then Bile and then Cali, for as many texts as there are. Each is lined up as
// line 1.
pub fn hear_pupils(texts: List<Text>) {
  for at, text in texts { hear(pupils[at], [text], `{"lines":[1]}`) }
}

// Gives Roob this tree. Asli, Bile and Deeqa have recordings 1 to 3, lined up as lines 1 to 3.
//
//     Warsame ─┬─ Cali ─┬─ Asli    kow  LABA  saddex
//              │        ├─ Bile    kow  LABA  (left out)
//              │        └─ Faarax
//              ├─ Deeqa            kow  laba  saddex
//              └─ Guuleed
pub fn add_family() {
  for pupil in [cali, deeqa, guuleed] { expect teach(hodan, roob, warsame, pupil).status() == 204 }
  for pupil in [asli, bile, faarax] { expect teach(hodan, roob, cali, pupil).status() == 204 }
  hear(asli, ["kow", "LABA", "saddex"], `{"lines":[1,2,3]}`)
  hear(bile, ["kow", "LABA"], `{"lines":[1,2],"left_out":[3]}`)
  hear(deeqa, ["kow", "laba", "saddex"], `{"lines":[1,2,3]}`)
}

// Sets what Roob ignores.
pub fn ignore(habits: List<Text>) {
  body = json.object().put("ignore", habits).finish()
  expect hodan.put("/poems/{roob}/spelling", body).status() == 204
}

// Replaces the groups of one of its lines.
pub fn group(by: TestClient, line: Int, same: List<List<Text>>) -> Reply {
  by.put("/poems/{roob}/lines/{line}/spellings", json.object().put("same", same).finish())
}

// Returns the version of Roob that someone had.
pub fn version_of(person_id: Int) -> Reply { hodan.get("/poems/{roob}/people/{person_id}/version") }

// Returns the JSON of a wording's entries. Each is a person, their teacher and its certainty.
pub fn entries(listed: [(Int, Int?, Str)]) -> Text {
  objects = listed.map(((person_id, teacher_id, certainty)) => {
    json.object()
      .put("person_id", person_id)
      .put("teacher_id", teacher_id)
      .put("certainty", certainty)
      .finish()
  })

  "[{objects.join(",")}]"
}
