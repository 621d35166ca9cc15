import keys
import server/scenarios { anonymous }
import ./scenes { account, admin, test_keys, with_server }

with scenarios
with Keys, keys.KeyChecks = test_keys()

test "only the admin hands out tokens, and a new token ends the last one" {
  with_server(() => {
    (hodan, body) = (account("hodan", "curator"), `{"name":"Cali"}`)
    expect hodan.post("/people", body).status() == 201
    expect anonymous().post("/people", body).status() == 401
    expect hodan.post("/accounts", `{"name":"x","role":"admin"}`).status() == 403
    expect hodan.post("/accounts/2/token", "").status() == 403
    expect admin().post("/accounts/2/token", "").status() == 201
    expect hodan.post("/people", body).status() == 401
  })
}
