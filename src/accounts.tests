import keys
import random
import sql
import server/db
import server/scenarios { TestClient, anonymous }
import server/test_db
import ./cast { with_old_data }
import ./scenes { account, admin, test_keys, with_server, with_token }

with scenarios
with Keys, keys.KeyChecks = test_keys()

test "only the admin hands out tokens, and a new token ends the last one" {
  with_server(() => {
    (hodan, body) = (account("hodan", "curator"), `{"name":"Cali"}`)
    expect hodan.post("/people", body).status() == 201
    expect anonymous().post("/people", body).status() == 401
    expect hodan.post("/accounts", `{"name":"x","role":"admin"}`).status() == 403
    expect hodan.post("/accounts/2/token", "").status() == 403
    expect admin().post("/accounts/2/token", "").status() == 201
    expect hodan.post("/people", body).status() == 401
  })
}

test "the first admin's token is a setting, so the route doesn't pretend to replace it" {
  with_server(() => {
    refusal = admin().post("/accounts/1/token", "")
    expect refusal.status() == 409 and refusal.text_at("code") == "token_is_a_setting"
    expect admin().get("/poems").status() == 200
  })
}

test "of all the tokens that an account has had, just the newest works" {
  set_time_limit(120s)
  var rng = random.new(each(1..=2))
  with_server(() => {
    // Each account's tokens, oldest first. The first admin is account 1.
    var held: List<List<TestClient>> = [[admin()]]
    for role in Role.all { held.push([account(role.name, role.name)]) }

    for step in 0..20 {
      name = "the token of step {step}"
      if rng.below(4) == 0 {
        Keys.put("ADMIN_TOKEN", name.bytes)
        scenarios.start([])
        held[0].push(with_token(name, name))
      } else {
        at = rng.below(held.size)
        reply = held[0][held[0].size - 1].post("/accounts/{at + 1}/token", "")
        if reply.status() == 201 {
          held[at].push(with_token(name, reply.text_at("token")))
        } else {
          expect at == 0 and reply.status() == 409
        }
      }

      for tokens in held {
        statuses = tokens.map(client => client.get("/poems").status())
        expect statuses == List.filled(tokens.size - 1, 401) + [200]
      }
    }
  })
}

test "an upgrade ends a token that was stored for the first admin, and no other" {
  inserts: List<Sql> = [
    "update account set token_hash = sha256('stored for the admin') where id = 1",
    "insert into account (name, role, token_hash) values ('second', 'admin', sha256('for another'))",
  ]

  // This is the last release that could store one.
  with_old_data(next_migration: "first_admin_has_no_stored_token", inserts, () => {
    expect with_token("stored", "stored for the admin").get("/poems").status() == 401
    expect with_token("second", "for another").get("/poems").status() == 200
    expect admin().get("/poems").status() == 200
    with db.Pool = db.new_pool(), db.Db = test_db.of_scene() {
      expect db.execute("update account set token_hash = sha256('again') where id = 1") fails _
    }
  })
}
