import keys
import server/scenarios
import ./scenes { account, ignore, new_poem, roob, test_keys, with_server }

with scenarios
with Keys, keys.KeyChecks = test_keys()

test "what a poem ignores is replaced whole, and reads back as it was sent" {
  with_server(() => {
    (ayaan, _, hodan) = roob()
    (liban, other) = (account("liban", "listener"), new_poem(ayaan, 1))
    expect liban.get("/poems/1/spelling").body == `{"ignore":[]}`
    for body in [
      `{"ignore":["spaces","case","punctuation","apostrophes"]}`,
      `{"ignore":["punctuation"]}`,
      `{"ignore":[]}`,
    ] {
      expect hodan.put("/poems/1/spelling", body).status() == 204
      expect liban.get("/poems/1/spelling").body == body
      expect liban.get("/poems/{other}/spelling").body == `{"ignore":[]}`
    }

    expect liban.get("/poems/9/spelling").status() == 404
    expect hodan.put("/poems/9/spelling", `{"ignore":[]}`).status() == 404
  })
}

test "only a curator says what's ignored, and only with known items that don't repeat" {
  with_server(() => {
    (ayaan, _, hodan) = roob()
    expect ayaan.put("/poems/1/spelling", `{"ignore":["case"]}`).status() == 403
    for body in [`{"ignore":["vowels"]}`, `{"ignore":["case","case"]}`, `{"ignore":null}`, `{}`] {
      expect hodan.put("/poems/1/spelling", body).status() == 400
    }

    expect account("liban", "listener").get("/poems/1/spelling").body == `{"ignore":[]}`
  })
}

test "a spelling setting neither corrects a poem nor puts it in use" {
  with_server(() => {
    (ayaan, _, hodan) = roob()
    ignore(hodan, ["case"])
    expect ayaan.patch("/poems/1", `{"title":"Geel"}`).status() == 204
    expect ayaan.patch("/people/1", `{"name":"Cali"}`).status() == 204
    expect ayaan.get("/poems/1/spelling").body == `{"ignore":["case"]}`
  })
}
