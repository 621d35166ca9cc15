import keys
import server/scenarios { anonymous }
import ./scenes { account, admin, test_keys, with_server }

with scenarios
with Keys, keys.KeyChecks = test_keys()

test "only the admin hands out tokens, and a new token ends the last one" {
  with_server(() => {
    (hodan, body) = (account("hodan", "curator"), `{"name":"Cali"}`)
    expect hodan.post("/people", body).status() == 201
    expect anonymous().post("/people", body).status() == 401
    expect hodan.post("/accounts", `{"name":"x","role":"admin"}`).status() == 403
    expect hodan.post("/accounts/2/token", "").status() == 403
    expect admin().post("/accounts/2/token", "").status() == 201
    expect hodan.post("/people", body).status() == 401
  })
}

test "the first admin's token is a setting, so the route doesn't pretend to replace it" {
  with_server(() => {
    refusal = admin().post("/accounts/1/token", "")
    expect refusal.status() == 409 and refusal.text_at("code") == "token_is_a_setting"
    expect admin().get("/poems").status() == 200
  })
}
