// Helpers for tests that run the real server beside an empty database, on a simulated network and
// clock.
import json
import keys { FakeKeys }
import server/db { Schema }
import server/scenarios { Reply, TestClient, as_user }
import server/test_db
import ./database
import ./main

const admin_token: Str = "the admin's token for tests"

// The test database accepts any client, so its password is empty.
pub fn test_keys() -> FakeKeys {
  FakeKeys.with_keys([("DATABASE_URL", "".bytes), ("ADMIN_TOKEN", admin_token.bytes)])
}

pub fn with_server(scene: fn()) { test_db.run(main.main, database.Migrations.steps, scene) }

pub fn with_token(name: Str, token: Str) -> TestClient {
  as_user(name).with_header("authorization", "Bearer {token}")
}

pub fn admin() -> TestClient { with_token("admin", admin_token) }

pub fn added(reply: Reply) -> Int {
  expect reply.status() == 201
  reply.int_at("id")
}

pub fn account(name: Str, role: Str) -> TestClient {
  id = added(admin().post("/accounts", json.object().put("name", name).put("role", role).finish()))
  with_token(name, admin().post("/accounts/{id}/token", "").text_at("token"))
}

pub fn new_person(by: TestClient, name: Str, status: Str = "deceased") -> Int {
  added(by.post("/people", json.object().put("name", name).put("status", status).finish()))
}

pub fn new_poem(by: TestClient, poet_id: Int) -> Int {
  added(by.post("/poems", json.object().put("title", "Roob").put("poet_id", poet_id).finish()))
}

pub fn teach(by: TestClient, poem_id: Int, teacher_id: Int, learner_id: Int) -> Reply {
  body = json.object().put("teacher_id", teacher_id).finish()
  by.put("/poems/{poem_id}/people/{learner_id}/teacher", body)
}

pub fn unlink(by: TestClient, poem_id: Int, learner_id: Int) -> Reply {
  by.delete("/poems/{poem_id}/people/{learner_id}/teacher")
}

pub fn record(
  by: TestClient,
  poem_id: Int,
  reciter_id: Int,
  lines: List<Text>,
  teacher_id: Int? = none,
) -> Reply {
  var body = json.object().put("reciter_id", reciter_id).put("lines", lines)
  if teacher_id is some(id) { body = body.put("teacher_id", id) }
  by.post("/poems/{poem_id}/recordings", body.finish())
}

pub fn line_up(by: TestClient, recording_id: Int, alignment: Str) -> Reply {
  by.put("/recordings/{recording_id}/alignment", alignment)
}

// Records a reciter of poem 1, and lines that up.
pub fn hear(curator: TestClient, reciter_id: Int, lines: List<Text>, alignment: Str) {
  expect line_up(curator, added(record(curator, 1, reciter_id, lines)), alignment).status() == 204
}

// Sets what poem 1 ignores.
pub fn ignore(curator: TestClient, habits: List<Text>) {
  body = json.object().put("ignore", habits).finish()
  expect curator.put("/poems/1/spelling", body).status() == 204
}

// Replaces the groups of a line of poem 1.
pub fn group(by: TestClient, line: Int, same: List<List<Text>>) -> Reply {
  by.put("/poems/1/lines/{line}/spellings", json.object().put("same", same).finish())
}

// These are the ids that `roob` gives.
pub const warsame = 1
pub const asli = 2
pub const bile = 3
pub const cali = 4

// Adds people 1 to 4, who are Warsame, Asli, Bile and Cali, and poem 1, by Warsame. Only he has
// died. Returns the contributor who entered them, a second contributor and a curator.
pub fn roob() -> (TestClient, TestClient, TestClient) {
  ayaan = account("ayaan", "contributor")
  _ = new_person(ayaan, "Warsame")
  for name in ["Asli", "Bile", "Cali"] { _ = new_person(ayaan, name, "living") }
  _ = new_poem(ayaan, 1)
  (ayaan, account("idil", "contributor"), account("hodan", "curator"))
}

// Warsame taught Asli, Bile and Cali, and the first of them are recorded with these texts as
// line 1. Returns a curator.
pub fn taught_and_heard(texts: List<Text>) -> TestClient {
  (_, _, hodan) = roob()
  for pupil in 2..=4 { _ = teach(hodan, 1, 1, pupil) }
  for at, text in texts { hear(hodan, at + 2, [text], `{"lines":[1]}`) }
  hodan
}

pub fn refusal_of(reply: Reply) -> (Int, Text)? {
  if reply.status() < 400 { none } else { (reply.status(), reply.text_at("code")) }
}
