import keys
import server/scenarios
import ./scenes { added, line_up, record, refusal_of, roob, teach, test_keys, with_server }

with scenarios
with Keys, keys.KeyChecks = test_keys()

fn is_in_use(reply: scenarios.Reply) -> Bool { refusal_of(reply) is some((403, "in_use")) }

test "a curator's recording stays under its names, even once it's withdrawn" {
  with_server(() => {
    (ayaan, _, hodan) = roob()
    _ = added(record(hodan, 1, 2, ["a"]))
    for _ in 0..2 {
      expect is_in_use(ayaan.patch("/people/2", `{"name":"Bile"}`))
      expect is_in_use(ayaan.patch("/poems/1", `{"title":"Geel"}`))
      expect is_in_use(ayaan.patch("/poems/1", `{"poet_id":null}`))

      // Renaming the poet would show it as another poet's too.
      expect is_in_use(ayaan.patch("/people/1", `{"name":"Cali"}`))
      expect hodan.post("/recordings/1/withdraw", "").status() == 204
    }
  })
}

test "once a recording is lined up, only a curator changes its reciter's name or its poet" {
  with_server(() => {
    (ayaan, _, hodan) = roob()
    _ = added(record(ayaan, 1, 2, ["a"]))
    expect ayaan.patch("/people/2", `{"name":"Asli Nuur"}`).status() == 204
    expect line_up(hodan, 1, `{"lines":[1]}`).status() == 204
    expect is_in_use(ayaan.patch("/people/2", `{"name":"Bile","status":"deceased"}`))
    expect ayaan.get("/people/2").body == `{"id":2,"name":"Asli Nuur","status":"living"}`
    expect ayaan.patch("/people/2", `{"name":"Asli Nuur","status":"deceased"}`).status() == 204
    expect is_in_use(ayaan.patch("/poems/1", `{"poet_id":4}`))
    expect ayaan.patch("/poems/1", `{"title":"Roob","poet_id":1}`).status() == 204
    expect hodan.patch("/people/2", `{"name":"Asli Cali"}`).status() == 204
    expect ayaan.get("/people/2").body == `{"id":2,"name":"Asli Cali","status":"deceased"}`
  })
}

test "someone else's link holds both of its people and its poem, for as long as it stands" {
  with_server(() => {
    (ayaan, idil, _) = roob()
    expect teach(idil, 1, 4, 3).status() == 204
    expect is_in_use(ayaan.patch("/people/3", `{"name":"Xasan"}`))
    expect is_in_use(ayaan.patch("/people/4", `{"name":"Xasan"}`))
    expect is_in_use(ayaan.patch("/poems/1", `{"title":"Geel"}`))
    expect ayaan.patch("/people/2", `{"name":"Asli Nuur"}`).status() == 204
    expect idil.delete("/poems/1/people/3/teacher").status() == 204
    expect ayaan.patch("/people/4", `{"name":"Xasan"}`).status() == 204
  })
}
