// Helpers for tests that run the real server beside an empty database, on a simulated network and
// clock. cast.tests has the accounts, people and poem that most of them start with.
import json
import keys { FakeKeys }
import server/db { Schema }
import server/scenarios { Reply, TestClient, as_user }
import server/test_db
import ./database
import ./main

const admin_token: Str = "the admin's token for tests"

// The test database accepts any client, so its password is empty.
pub fn test_keys() -> FakeKeys {
  FakeKeys.with_keys([("DATABASE_URL", "".bytes), ("ADMIN_TOKEN", admin_token.bytes)])
}

pub fn with_server(scene: fn()) { test_db.run(main.main, database.Migrations.steps, scene) }

pub fn with_token(name: Str, token: Str) -> TestClient {
  as_user(name).with_header("authorization", "Bearer {token}")
}

pub fn admin() -> TestClient { with_token("admin", admin_token) }

pub fn added(reply: Reply) -> Int {
  expect reply.status() == 201
  reply.int_at("id")
}

pub fn account(name: Str, role: Str) -> TestClient {
  id = added(admin().post("/accounts", json.object().put("name", name).put("role", role).finish()))
  with_token(name, admin().post("/accounts/{id}/token", "").text_at("token"))
}

pub fn new_person(by: TestClient, name: Str, status: Str = "deceased") -> Int {
  added(by.post("/people", json.object().put("name", name).put("status", status).finish()))
}

pub fn new_poem(by: TestClient, poet_id: Int) -> Int {
  added(by.post("/poems", json.object().put("title", "Roob").put("poet_id", poet_id).finish()))
}

pub fn teach(by: TestClient, poem_id: Int, teacher_id: Int, learner_id: Int) -> Reply {
  body = json.object().put("teacher_id", teacher_id).finish()
  by.put("/poems/{poem_id}/people/{learner_id}/teacher", body)
}

pub fn unlink(by: TestClient, poem_id: Int, learner_id: Int) -> Reply {
  by.delete("/poems/{poem_id}/people/{learner_id}/teacher")
}

pub fn record(
  by: TestClient,
  poem_id: Int,
  reciter_id: Int,
  lines: List<Text>,
  teacher_id: Int? = none,
) -> Reply {
  var body = json.object().put("reciter_id", reciter_id).put("lines", lines)
  if teacher_id is some(id) { body = body.put("teacher_id", id) }
  by.post("/poems/{poem_id}/recordings", body.finish())
}

pub fn line_up(by: TestClient, recording_id: Int, alignment: Str) -> Reply {
  by.put("/recordings/{recording_id}/alignment", alignment)
}

pub fn refusal_of(reply: Reply) -> (Int, Text)? {
  if reply.status() < 400 { none } else { (reply.status(), reply.text_at("code")) }
}
